// COMMIT, RECORDS and HISTORY.
import server/scenarios { power_loss, start }
import ./helpers { commit, on, plan_for, record, send, with_tunnel }

with scenarios

// ## Committing

test "records are listed as they were committed, and survive a power failure" {
  with_tunnel([], () => {
    lines: List<Text> = [
      "LEAK 4000-5000 10-2 {on("04-01")}",
      "LINING 0-5000 all {on("03-01")} brick",
      "CRACK 0-1 11-12 2020-03-02T12:00:00.123456Z",
      "REPAIR 50-60 12-1 {on("03-01")} crack,leak",
    ]
    expect commit("a", lines) == "OK 4"

    power_loss()
    start([])
    expect send("b", "RECORDS t all") == "{lines.join("\n")}\nOK 4"
    expect send("b", "RECORDS t 60-4000") == "{lines[1]}\nOK 1"
    expect send("b", "RECORDS t 0-5001").starts_with("ERR outside ")
    expect send("b", "RECORDS x all").starts_with("ERR missing ")
  })
}

test "a time is listed in UTC, with at least three decimal places" {
  sent = each("2026-03-01T00:00:00Z", "2026-03-01T02:00:00+02:00")
  with_tunnel(["CRACK 0-5 1-2 {sent}"], () => {
    expect send("a", "RECORDS t all") == "CRACK 0-5 1-2 2026-03-01T00:00:00.000Z\nOK 1"
  })
}

test "one rejected line rejects the whole commit, and the connection carries on" {
  with_tunnel([], () => {
    good: Text = "CRACK 0-5 1-2 {on("03-01")}"
    for (line, reply) in [
      ("CRACK 5-0 1-2 {on("03-01")}", "ERR bad line 2: "),
      ("TUNNEL x 5", "ERR bad line 2: "),
      ("CRACK 0-5001 1-2 {on("03-01")}", "ERR outside "),
      ("CRACK 0-5 1-2 9999-01-01T00:00:00Z", "ERR future "),
      ("REPAIR 0-5 1-2 9999-01-01T00:00:00Z crack", "ERR future "),
    ] {
      expect commit("a", [good, line, good]).starts_with(reply)
    }

    expect send("a", "COMMIT\n{good}\nEND") == "ERR bad usage: COMMIT tunnel"
    expect send("a", "COMMIT x\nEND") == "ERR missing there's no tunnel x"
    expect send("a", "RECORDS t all") == "OK 0"
  })
}

// This runs many times, with a crash, a power loss or a disk fault at each write and sync in turn.
test "whatever fails, a commit is saved whole or not at all, and a confirmed one is kept" {
  with_tunnel([], () => {
    lines: List<Text> = ["CRACK 0-5 1-2 {on("03-01")}", "LEAK 0-500 all {on("03-01")}"]
    reply = simulate(() => commit("writer", lines))

    listing = send("reader", "RECORDS t all")
    was_saved = listing == "{lines.join("\n")}\nOK 2"
    expect if was_saved {
      not reply.starts_with("ERR down")
    } else {
      listing == "OK 0" and reply != "OK 2"
    }
  })
}

// ## History

test "each tunnel's records are numbered from 1 as they're saved, with those that RECORD adds" {
  with_tunnel(["CRACK 1000-1100 1-2 {on("03-01")}", "LEAK 0-5000 all {on("02-01")}"], () => {
    expect send("a", "TUNNEL u 5") == "OK"
    expect commit("a", ["LINING 0-5 all {on("03-01")} brick"], "u") == "OK 1"
    expect plan_for("crack").ends_with("OK 1 1")
    expect record("a", ["DONE 1 {on("04-01")}"]) == "OK 1"

    expect send("a", "HISTORY t all") == """
      ENTRY 1 CRACK 1000-1100 1-2 {on("03-01")}
      ENTRY 2 LEAK 0-5000 all {on("02-01")}
      ENTRY 3 REPAIR 1000-1100 1-2 {on("04-01")} crack
      OK 3
      """
    expect send("a", "HISTORY t 0-1000") == "ENTRY 2 LEAK 0-5000 all {on("02-01")}\nOK 1"
    expect send("a", "HISTORY u all") == "ENTRY 1 LINING 0-5 all {on("03-01")} brick\nOK 1"
  })
}

test "a history that can't be listed is told why" {
  with_tunnel([], () => {
    expect send("a", "HISTORY t") == "ERR bad usage: HISTORY tunnel span"
    expect send("a", "HISTORY t 0-5001").starts_with("ERR outside ")
    expect send("a", "HISTORY x all").starts_with("ERR missing ")
  })
}
