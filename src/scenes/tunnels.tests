// TUNNEL, TUNNELS and RESIZE.
import tasks
import server/scenarios { power_loss, send_sigterm, set_disk_fault, start, write_bytes }
import ../main { with_server }
import ./helpers {
  commit, expect_commit, history, night, on, one_crack, one_crack_job, plan_for, record, resize,
  send, statuses, two_cracks, with_tunnel, withdraw,
}

with scenarios

// ## Adding a tunnel

test "tunnels are listed by name, and survive a power failure" {
  with_server(() => {
    expect send("a", "TUNNEL west 500") == "OK"
    expect send("a", "TUNNEL east 100000000") == "OK"
    expect send("a", "TUNNEL west 600").starts_with("ERR exists ")

    power_loss()
    start([])
    expect send("b", "TUNNELS") == "TUNNEL east 100000000\nTUNNEL west 500\nOK 2"
  })
}

test "a malformed tunnel is rejected" {
  with_server(() => {
    for request in ["TUNNEL", "TUNNEL West 5", "TUNNEL t 0", "TUNNEL t 100000001", "TUNNEL t 1.5"] {
      expect send("a", request).starts_with("ERR bad ")
    }

    expect send("a", "TUNNELS") == "OK 0"
  })
}

test "when clients add the same tunnel at once, only one succeeds" {
  with_server(() => {
    replies = simulate(only: [], () => tasks.map_index(3, i => send("client-{i}", "TUNNEL t 5")))
    expect replies.count(reply => reply == "OK") == 1
    expect replies.count(reply => reply.starts_with("ERR exists ")) == 2
  })
}

test "a write that can't be saved is reported, and later reads don't see it" {
  with_server(() => {
    expect send("a", "TUNNEL east 5") == "OK"
    set_disk_fault(:full)
    expect send("a", "TUNNEL west 5") == "ERR down nothing was saved"
    expect send("b", "TUNNELS") == "TUNNEL east 5\nOK 1"
  })
}

// ## Correcting a tunnel's length

test "a longer tunnel takes records in its new part, on any connection and after a restart" {
  with_tunnel([], () => {
    leak: Text = "LEAK 4900-5100 1-2 {on("03-01")}"
    expect commit("inspector", [leak]).starts_with("ERR outside ")
    expect resize(6000) == "OK"
    expect_commit([leak])
    send_sigterm()
    start([])

    expect send("a", "TUNNELS") == "TUNNEL t 6000\nOK 1"
    expect send("a", "QUERY t all all wet") == "AREA 4900-5100 1-2\nOK 1 200"
  })
}

test "a lining isn't stretched to the new end, and the next record takes the next number" {
  with_tunnel(["LINING 0-5000 all {on("01-01")} brick"], () => {
    expect resize(5200) == "OK"
    expect send("a", "QUERY t all all lining=brick") == "AREA 0-5000 all\nOK 1 60000"
    expect send("a", "QUERY t all all not lining=brick") == "AREA 5000-5200 all\nOK 1 2400"
    expect_commit(["LINING 5000-5200 all {on("02-01")} concrete"])
    expect history("5000-5200") == "ENTRY 2 LINING 5000-5200 all {on("02-01")} concrete\nOK 1"
  })
}

test "a shorter tunnel has no surface past its new end" {
  with_tunnel(one_crack(), () => {
    expect resize(500) == "OK"
    expect send("a", "QUERY t all all not wet") == "AREA 0-500 all\nOK 1 6000"
    expect send("a", "QUERY t 0-501 all cracked").starts_with("ERR outside ")
    expect send("a", "RECORDS t 0-501").starts_with("ERR outside ")
    expect send("a", "HISTORY t 0-501").starts_with("ERR outside ")
    expect send("a", "PLAN t 0-501 all crack {night} cracked").starts_with("ERR outside ")
    expect commit("inspector", ["LEAK 499-501 all {on("03-01")}"]).starts_with("ERR outside ")
    expect_commit(["LEAK 499-500 all {on("03-01")}"])
  })
}

test "a plan stays open when its tunnel is resized" {
  with_tunnel(one_crack(), () => {
    expect plan_for("crack") == one_crack_job
    for length in [8000, 3000] { expect resize(length) == "OK" }
    expect send("a", "JOBS 1") == one_crack_job
    expect record("a", ["DONE 1 {on("04-01")}"]) == "OK 1"
    expect send("a", "QUERY t all all cracked") == "OK 0 0"
  })
}

test "RESIZE takes the lengths that TUNNEL does, and checks them before its tunnel" {
  with_tunnel([], () => {
    for rest in ["t 0", "t 100000001", "t 50m", "t", "u 0", "T 5", "t 5 5"] {
      expect send("a", "RESIZE {rest}").starts_with("ERR bad ")
    }

    expect send("a", "RESIZE u 100") == "ERR missing there's no tunnel u"
    expect send("a", "TUNNEL t 6000").starts_with("ERR exists ")
    expect send("a", "TUNNELS") == "TUNNEL t 5000\nOK 1"

    for length in [5000, 100_000_000, 1] { expect resize(length) == "OK" }
    expect send("a", "QUERY t all all not wet") == "AREA 0-1 all\nOK 1 12"
  })
}

test "a tunnel can end where its furthest record does, and can't cut off any of it" {
  line = each<Text>(
    "CRACK 400-600 1-2 {on("03-01")}",
    "LEAK 599-600 all {on("03-01")}",
    "REPAIR 400-600 1-2 {on("03-01")} crack",
    "LINING 0-600 all {on("03-01")} brick",
  )
  with_tunnel(one_crack() + [line], () => {
    for length in [200, 599] {
      expect resize(length) == "ERR outside record 2 would pass the tunnel's end at {length}"
    }

    expect send("a", "TUNNELS") == "TUNNEL t 5000\nOK 1"
    expect resize(600) == "OK"
  })
}

test "withdrawn records can be cut off, and stay in the whole history" {
  with_tunnel(
    ["LINING 0-5000 all {on("03-01")} brick", "CRACK 4000-4100 1-2 {on("03-01")}"],
    () => {
      expect_commit(["WITHDRAW 1 typo", "WITHDRAW 2 typo", "LINING 0-500 all {on("03-01")} brick"])
      entries = send("a", "HISTORY t all")
      expect resize(500) == "OK"

      expect send("a", "HISTORY t all") == entries and entries.ends_with("\nOK 3")
      expect history("0-500").ends_with("\nOK 2")
      expect history("4000-4100").starts_with("ERR outside ")
      expect send("a", "QUERY t all all not ever-cracked") == "AREA 0-500 all\nOK 1 6000"
    },
  )
}

test "a job can be cut off only if it isn't done, and then keeps its areas but can't be recorded" {
  with_tunnel(two_cracks(), () => {
    expect plan_for("crack").ends_with("OK 1 2")
    expect record("a", ["DONE 2 {on("04-01")}"]) == "OK 1"
    expect withdraw([2]) == "OK 1"
    expect resize(1050).starts_with("ERR outside record 3 ")

    expect record("a", ["UNDO 2 typo"]) == "OK 1"
    jobs = send("a", "JOBS 1")
    expect resize(1050) == "OK"
    both: List<Text> = ["DONE 1 {on("04-01")}", "DONE 2 {on("04-01")}"]
    expect record("a", both).starts_with("ERR outside ")
    expect send("a", "JOBS 1") == jobs and statuses() == ["planned", "stale"]

    expect resize(1100) == "OK"
    expect record("a", both) == "OK 2"
  })
}

test "when a tunnel is shortened as a leak is committed at its end, just one of them succeeds" {
  with_tunnel([], () => {
    replies = simulate(only: [], () => tasks.map_index(2, i => {
      if i == 0 { resize(500) } else { commit("inspector", ["LEAK 4900-5000 1-2 {on("03-01")}"]) }
    }))

    saved = (send("a", "TUNNELS"), history())
    expect if replies[0] == "OK" {
      replies[1].starts_with("ERR outside ") and saved == ("TUNNEL t 500\nOK 1", "OK 0")
    } else {
      replies == ["ERR outside record 1 would pass the tunnel's end at 500", "OK 1"]
        and saved == ("TUNNEL t 5000\nOK 1", "ENTRY 1 LEAK 4900-5000 1-2 {on("03-01")}\nOK 1")
    }
  })
}

test "a commit goes by the length at its END" {
  (length, reply) =
    each<(Int, Text)>((500, "ERR outside 4900-5000 passes the tunnel's end at 500"), (6000, "OK 2"))
  with_tunnel([], () => {
    expect send("a", "COMMIT t\nLEAK 4900-5000 1-2 {on("03-01")}") == ""
    expect resize(length) == "OK"
    expect send("a", "LEAK 5000-5100 1-2 {on("03-01")}\nEND") == reply
  })
}

test "a RESIZE to a length that's still being saved isn't confirmed until it is" {
  with_tunnel([], () => {
    set_disk_fault(:slow(1s))
    for name in ["a", "b"] {
      expect write_bytes(name, "RESIZE t 500\n", 100ms).bytes().is_empty()
    }

    expect resize(500) == "OK"
    expect send("c", "TUNNELS") == "TUNNEL t 500\nOK 1"
  })
}

test "whatever fails, a confirmed length is kept" {
  with_tunnel([], () => {
    reply = simulate(() => resize(500))

    listing = send("reader", "TUNNELS")
    expect if listing == "TUNNEL t 500\nOK 1" {
      not reply.starts_with("ERR down")
    } else {
      listing == "TUNNEL t 5000\nOK 1" and reply != "OK"
    }
  })
}
