// QUERY, and the conditions that it shares with PLAN.
import tasks
import server/scenarios { send_sigterm, set_disk_fault, start, wait, write_bytes }
import ./helpers { commit, night, no_lining, on, one_crack, plan_for, send, with_tunnel }

with scenarios

// ## Areas

test "a query cuts the layers at every boundary" {
  with_tunnel([], () => {
    expect commit("a", [
      "LINING 0-5000 all {on("03-01")} brick",
      "LINING 1400-5000 all {on("04-01")} shotcrete",
      "CRACK 1000-1600 10-2 {on("03-01")}",
      "LEAK 1200-2000 11-4 {on("03-01")}",
      "REPAIR 1300-1350 12-1 {on("04-01")} crack,leak",
    ]) == "OK 5"

    expect send("b", "QUERY t all all wet and cracked and unrepaired")
      == "AREA 1200-1300 11-2\nAREA 1300-1350 1-2\nAREA 1300-1350 11-12\nAREA 1350-1600 11-2\nOK 4 1150"
    expect send("b", "QUERY t 1390-1500 1-9 wet and lining=brick") == "AREA 1390-1400 1-4\nOK 1 30"
    expect send("b", "QUERY t 0-1000 all unrepaired") == "OK 0 0"
  })
}

test "bare surface matches a negative condition, up to the tunnel's ends" {
  with_tunnel([], () => {
    expect send("a", "QUERY t all all not wet") == "AREA 0-5000 all\nOK 1 60000"
  })
}

test "a repair that's reported late doesn't hide newer damage" {
  with_tunnel([], () => {
    expect commit("a", ["LEAK 0-100 2-3 {on("03-01")}", "LEAK 40-50 2-3 {on("05-01")}"]) == "OK 2"
    expect commit("b", ["REPAIR 0-90 all {on("04-01")} leak"]) == "OK 1"
    expect send("a", "QUERY t all all wet") == "AREA 40-50 2-3\nAREA 90-100 2-3\nOK 2 20"
  })
}

test "a query that can't be answered is told why" {
  with_tunnel([], () => {
    expect send("a", "QUERY t all all") == "ERR bad usage: QUERY tunnel span arc condition"
    expect send("a", "QUERY t all all damp").starts_with("ERR bad word 1 ")
    expect send("a", "QUERY t 0-5001 all wet").starts_with("ERR outside ")
    expect send("a", "QUERY x all all wet").starts_with("ERR missing ")
  })
}

test "a query sees all of a commit or none of it, while clients commit at once" {
  with_tunnel([], () => {
    replies = simulate(only: [], () => tasks.map_index(4, i => {
      if i < 2 {
        commit("writer-{i}", [
          "CRACK 0-5 {i + 1}-{i + 2} {on("03-01")}",
          "LEAK 0-5 {i + 1}-{i + 2} {on("03-01")}",
        ])
      } else {
        send("reader-{i}", "QUERY t all all unrepaired and not (wet and cracked)")
      }
    }))

    expect replies == ["OK 2", "OK 2", "OK 0 0", "OK 0 0"]
    expect send("a", "QUERY t all all wet and cracked") == "AREA 0-5 1-3\nOK 1 10"
  })
}

// ## Linings that a condition names

fn two_linings() -> List<Text> {
  ["LINING 0-1000 all {on("01-01")} brick", "LINING 4000-5000 all {on("01-01")} rock"]
}

test "a condition that names a lining which its tunnel lacks gets neither an answer nor a plan" {
  with_tunnel(two_linings() + one_crack(), () => {
    for condition in [
      "cracked and lining=brik",
      "not lining=brik",
      "cracked or lining=brik",
      "lining=rock or lining=brik or lining=stone",
    ] {
      expect send("a", "QUERY t all all {condition}") == no_lining("brik")
      expect plan_for("crack", condition) == no_lining("brik")
    }

    expect plan_for("leak", "lining=bric") == no_lining("bric")
    expect send("a", "PLANS") == "OK 0"
    expect send("a", "QUERY t 0-1000 all lining=rock") == "OK 0 0"
  })
}

test "a missing lining comes after a malformed request, an unknown tunnel and a span outside it" {
  with_tunnel(two_linings(), () => {
    expect send("a", "QUERY t all all lining=brik and").starts_with("ERR bad ")
    expect send("a", "QUERY u all all lining=brick") == "ERR missing there's no tunnel u"
    expect send("a", "QUERY t 0-5001 all lining=brik").starts_with("ERR outside ")
    expect send("a", "PLAN t 0-5001 all crack {night} lining=brik").starts_with("ERR outside ")

    expect send("a", "TUNNEL u 5000") == "OK"
    expect send("a", "QUERY u all all lining=brick") == no_lining("brick", "u")
  })
}

test "a plan isn't saved if its lining's withdrawal was still being saved when it began" {
  with_tunnel(two_linings() + one_crack(), () => {
    set_disk_fault(:slow(1s))
    expect write_bytes("b", "COMMIT t\nWITHDRAW 1 typo\nEND\n", 100ms).bytes().is_empty()
    expect plan_for("crack", "lining=brick") == no_lining("brick")
    expect send("a", "PLANS") == "OK 0"
  })
}

test "while a lining is renamed, a query finds all of it or is told that it's missing" {
  with_tunnel(two_linings(), () => {
    replies = simulate(only: [], () => tasks.map_index(3, i => match i {
      0 => commit("inspector", ["WITHDRAW 1 typo", "LINING 0-1000 all {on("03-01")} stone"])
      1 => send("a", "QUERY t all all lining=brick")
      else => send("b", "QUERY t all all lining=stone")
    }))

    whole = "AREA 0-1000 all\nOK 1 12000"
    expect replies[0] == "OK 2"
    expect replies[1] == whole or replies[1] == no_lining("brick")
    expect replies[2] == whole or replies[2] == no_lining("stone")
  })
}

test "whatever fails, the linings that can be named are those that were saved" {
  with_tunnel(two_linings(), () => {
    reply = simulate(() => commit("inspector", [
      "WITHDRAW 1 typo",
      "LINING 0-1000 all {on("03-01")} stone",
    ]))
    if reply.is_empty() { wait(5s) }  // It may still be on its way to disk.

    saved = send("reader", "RECORDS t all")
    for name in ["brick", "rock", "stone"] {
      expect send("reader", "QUERY t 2000-2001 all lining={name}")
        == if saved.contains(name) { "OK 0 0" } else { no_lining(name) }
    }
  })
}

test "the server starts on a full disk, and knows its linings" {
  with_tunnel(two_linings(), () => {
    send_sigterm()
    set_disk_fault(:full)
    start([])
    expect send("a", "QUERY t 0-1000 all lining=rock") == "OK 0 0"
  })
}
