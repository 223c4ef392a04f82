// WITHDRAW, in a COMMIT.
import tasks
import time
import server/scenarios { power_loss, send_sigterm, start, wait }
import ./helpers {
  commit, crack_then_leak, crack_then_leak_jobs, expect_commit, history, on, one_crack, plan_for,
  record, send, two_cracks, with_tunnel, withdraw, without_times,
}

with scenarios

test "a mistaken repair is withdrawn along with its correction, and stays in the history" {
  with_tunnel(two_cracks() + ["REPAIR 100-2000 1-2 {on("04-01")} crack"], () => {
    expect send("a", "QUERY t all all cracked") == "OK 0 0"
    expect_commit(["WITHDRAW 3 typo", "REPAIR 100-200 1-2 {on("04-01")} crack"])
    send_sigterm()
    start([])

    expect send("b", "QUERY t all all cracked") == "AREA 1000-1100 1-2\nOK 1 100"
    expect send("b", "QUERY t all all ever-repaired") == "AREA 100-200 1-2\nOK 1 100"
    expect send("b", "RECORDS t all") == """
      CRACK 100-200 1-2 {on("03-01")}
      CRACK 1000-1100 1-2 {on("03-01")}
      REPAIR 100-200 1-2 {on("04-01")} crack
      OK 3
      """
    expect history("1000-1100") == """
      ENTRY 2 CRACK 1000-1100 1-2 {on("03-01")}
      ENTRY 3 REPAIR 100-2000 1-2 {on("04-01")} crack withdrawn NOW typo
      OK 2
      """
  })
}

test "a withdrawal is listed with the server's time, which is the same after a power failure" {
  with_tunnel(one_crack(), () => {
    wait(1m)
    before = Clock.now().round_down(1ms)
    expect withdraw([1]) == "OK 1"
    after = Clock.now()
    reply = send("a", "HISTORY t all")
    when = time.parse(reply.words().list()[7]) else panic("the entry has no time")
    expect before <= when <= after

    power_loss()
    start([])
    expect send("b", "HISTORY t all") == reply
  })
}

test "a withdrawn record counts for nothing, and one that's like it still counts" {
  lines: List<Text> = [
    "LINING 0-5000 all {on("01-01")} brick",
    "LINING 0-500 all {on("01-01")} rock",
    "LEAK 0-100 all {on("03-01")}",
    "LEAK 0-100 all {on("03-01")}",
  ]
  with_tunnel(lines, () => {
    expect withdraw([2, 3]) == "OK 2"
    expect send("a", "QUERY t all all wet and lining=brick") == "AREA 0-100 all\nOK 1 1200"
    expect withdraw([4]) == "OK 1"
    expect send("a", "QUERY t all all ever-wet") == "OK 0 0"
    expect plan_for("leak").starts_with("ERR nothing ")

    expect withdraw([1]) == "OK 1"
    expect send("a", "TUNNEL u 5000") == "OK"
    expect commit("a", [lines[2]], "u") == "OK 1"
    expect send("a", "HISTORY u all") == "ENTRY 1 LEAK 0-100 all {on("03-01")}\nOK 1"
  })
}

test "a repair that was sent twice hides its crack until both copies are withdrawn" {
  with_tunnel(one_crack(), () => {
    for _ in 0..2 { expect_commit(["REPAIR 100-200 1-2 {on("04-01")} crack"]) }
    expect withdraw([2]) == "OK 1"
    expect send("a", "QUERY t all all cracked") == "OK 0 0"
    expect withdraw([3]) == "OK 1"
    expect send("a", "QUERY t all all cracked") == "AREA 100-200 1-2\nOK 1 100"
  })
}

test "a COMMIT that's refused withdraws nothing, and uses up no number" {
  with_tunnel(one_crack(), () => {
    outside: Text = "CRACK 100-6000 1-2 {on("03-01")}"
    another: Text = "CRACK 300-400 1-2 {on("03-01")}"
    expect commit("inspector", ["WITHDRAW 1 typo", outside]).starts_with("ERR outside ")
    expect withdraw([1, 1]).starts_with("ERR withdrawn ")
    expect commit("inspector", [another, "WITHDRAW 2 typo"]) == "ERR missing there's no record 2"
    expect withdraw([0]).starts_with("ERR missing ")
    for line in ["WITHDRAW 1", "WITHDRAW 1 Typo", "WITHDRAW one typo", "WITHDRAW 1 a typo"] {
      expect commit("inspector", [line]).starts_with("ERR bad line 1: ")
    }

    expect send("a", "COMMIT x\nWITHDRAW 1 typo\nEND") == "ERR missing there's no tunnel x"
    expect history() == "ENTRY 1 CRACK 100-200 1-2 {on("03-01")}\nOK 1"

    expect withdraw([1]) == "OK 1"
    expect withdraw([1]) == "ERR withdrawn record 1 is already withdrawn"
    expect_commit([another])
    expect history("300-400") == "ENTRY 2 CRACK 300-400 1-2 {on("03-01")}\nOK 1"
  })
}

test "the first WITHDRAW that's refused decides the error" {
  with_tunnel(one_crack(), () => {
    expect withdraw([1, 1, 2]).starts_with("ERR withdrawn ")
    expect withdraw([1, 2, 1]).starts_with("ERR missing ")
    expect commit("inspector", ["CRACK 0-6000 1-2 {on("03-01")}", "WITHDRAW 2 typo"])
      .starts_with("ERR missing ")
  })
}

test "a job's own repairs are held until its plan is closed, and no others are" {
  with_tunnel(crack_then_leak(), () => {
    expect plan_for("crack,leak") == crack_then_leak_jobs
    expect record("a", ["DONE 2 {on("04-01")}", "DONE 1 {on("04-01")}"]) == "OK 3"
    expect_commit(["REPAIR 300-450 1-3 {on("04-01")} leak"])  // This is just like record 5.
    power_loss()
    start([])

    for (number, job) in [(3, 2), (4, 1), (5, 1)] {
      reply = send("b", "COMMIT t\nWITHDRAW {number} typo\nWITHDRAW 7 typo\nEND")
      expect reply == "ERR held record {number} is held by plan 1 job {job}"
    }

    expect send("b", "COMMIT t\nWITHDRAW 2 typo\nWITHDRAW 6 typo\nEND") == "OK 2"
    expect send("b", "CLOSE 1") == "OK"
    expect send("b", "COMMIT t\nWITHDRAW 4 typo\nEND") == "OK 1"
    expect send("b", "QUERY t all all unrepaired") == "AREA 0-300 1-3\nOK 1 600"
  })
}

test "when clients correct the same record at once, only one correction is saved" {
  with_tunnel([], () => {
    expect commit("a", ["CRACK 0-500 1-2 {on("03-01")}"]) == "OK 1"
    correction: List<Text> = ["WITHDRAW 1 typo", "CRACK 0-5 1-2 {on("03-01")}"]
    replies = simulate(only: [], () => tasks.map_index(3, i => {
      if i < 2 { commit("writer-{i}", correction) } else { send("reader", "RECORDS t all") }
    }))

    expect replies[..2].sorted() == ["ERR withdrawn record 1 is already withdrawn", "OK 2"]
    expect replies[2].ends_with("\nOK 1")
    expect send("a", "RECORDS t all") == "{correction[1]}\nOK 1"
  })
}

test "whatever fails, a withdrawal and its correction are saved together or not at all" {
  with_tunnel([], () => {
    (wrong, right) = ("CRACK 0-500 1-2 {on("03-01")}", "CRACK 0-5 1-2 {on("03-01")}")
    expect commit("setup", [wrong]) == "OK 1"
    reply = simulate(() => commit("writer", ["WITHDRAW 1 typo", right]))

    entries = without_times(send("reader", "HISTORY t all"))
    expect if entries == "ENTRY 1 {wrong} withdrawn NOW typo\nENTRY 2 {right}\nOK 2" {
      not reply.starts_with("ERR down")
    } else {
      entries == "ENTRY 1 {wrong}\nOK 1" and reply != "OK 2"
    }
  })
}
