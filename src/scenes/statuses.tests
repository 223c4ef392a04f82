// Whether JOBS and PLAN list a job as planned or as stale.
import tasks
import server/scenarios { send_sigterm, set_disk_fault, start, write_bytes }
import ./helpers {
  commit, crack_and_leak, expect_commit, no_lining, on, one_crack, one_crack_job, plan_for, record,
  send, statuses, two_cracks, with_tunnel, withdraw,
}

with scenarios

// ## Records that are withdrawn

test "a job is stale once a defect that it lists is withdrawn, and is recorded as before" {
  with_tunnel(two_cracks() + ["LEAK 100-200 1-2 {on("03-01")}"], () => {
    expect plan_for("crack").ends_with("OK 1 2")
    expect_commit(["CRACK 100-200 2-3 {on("03-01")}"])
    expect withdraw([2, 3, 4]) == "OK 3"
    send_sigterm()
    start([])

    expect send("a", "JOBS 1") == """
      JOB 1 100-200 100 80 planned
      AREA 100-200 1-2 crack
      JOB 2 1000-1100 100 80 stale
      AREA 1000-1100 1-2 crack
      OK 1 2
      """
    expect record("a", ["DONE 2 {on("02-01")}"]).starts_with("ERR early ")
    expect record("a", ["DONE 2 {on("04-01")}"]) == "OK 1"
    expect statuses() == ["planned", "done {on("04-01")}"]
    expect record("a", ["UNDO 2 typo"]) == "OK 1"
    expect statuses() == ["planned", "stale"]
  })
}

test "a job is stale only for a defect that's withdrawn where the job lists it" {
  (line, status) = each<(Text, Text)>(
    ("CRACK 299-300 2-3 {on("02-01")}", "stale"),
    ("LEAK 0-201 12-3 {on("02-01")}", "stale"),
    ("LEAK 399-5000 3-4 {on("02-01")}", "stale"),
    ("LEAK 0-200 all {on("02-01")}", "planned"),
    ("LEAK 0-5000 4-2 {on("02-01")}", "planned"),
    ("CRACK 300-400 all {on("02-01")}", "planned"),
    ("REPAIR 0-5000 all {on("02-01")} crack,leak", "planned"),
    ("LINING 0-5000 all {on("02-01")} brick", "planned"),
  )
  with_tunnel(crack_and_leak(), () => {
    expect plan_for("crack,leak").ends_with("OK 1 1")
    expect_commit([line])
    expect statuses() == ["planned"]
    expect withdraw([3]) == "OK 1"
    expect statuses() == [status]
  })
}

test "a job isn't stale for what was withdrawn before its plan, or in another tunnel" {
  with_tunnel(one_crack() + one_crack(), () => {
    expect plan_for("crack").ends_with("OK 1 1")
    expect withdraw([1]) == "OK 1"
    expect plan_for("crack").starts_with("JOB 1 100-200 100 80 planned\n")

    expect send("a", "TUNNEL u 5000") == "OK"
    expect commit("a", one_crack() + one_crack(), "u") == "OK 2"
    expect commit("a", ["WITHDRAW 1 typo", "WITHDRAW 2 typo"], "u") == "OK 2"
    expect (statuses(1), statuses(2)) == (["stale"], ["planned"])
  })
}

test "a job that's undone is stale for a crack withdrawn while it was done, even if another stands" {
  with_tunnel(one_crack() + one_crack(), () => {
    expect plan_for("crack") == one_crack_job
    expect record("a", ["DONE 1 {on("04-01")}"]) == "OK 1"
    expect_commit(["WITHDRAW 2 twice"])
    expect statuses() == ["done {on("04-01")}"]

    expect record("a", ["UNDO 1 typo"]) == "OK 1"
    expect statuses() == ["stale"]
    expect send("a", "QUERY t all all cracked") == "AREA 100-200 1-2\nOK 1 100"
  })
}

test "a job stays planned when the lining that its plan named is withdrawn" {
  with_tunnel(["LINING 0-5000 all {on("01-01")} brick"] + one_crack(), () => {
    expect plan_for("crack", "lining=brick") == one_crack_job
    expect withdraw([1]) == "OK 1"

    expect send("a", "JOBS 1") == one_crack_job
    expect plan_for("crack", "lining=brick") == no_lining("brick")
    expect record("a", ["DONE 1 {on("04-01")}"]) == "OK 1"
  })
}

// ## Work that is repaired

test "a job is stale while another plan's job has done its work, and is recorded as before" {
  with_tunnel(two_cracks(), () => {
    for id in 1..=2 { expect plan_for("crack").ends_with("OK {id} 2") }
    expect record("crew", ["DONE 1 {on("04-01")}"]) == "OK 1"
    listing = """
      JOB 1 100-200 100 80 stale
      AREA 100-200 1-2 crack
      JOB 2 1000-1100 100 80 planned
      AREA 1000-1100 1-2 crack
      OK 2 2
      """
    expect send("b", "JOBS 2") == listing
    send_sigterm()
    start([])
    expect send("a", "JOBS 2") == listing

    expect record("a", ["UNDO 1 typo"]) == "OK 1"
    expect statuses(1) + statuses(2) == ["planned", "planned", "planned", "planned"]
    expect record("a", ["DONE 1 {on("04-01")}"]) == "OK 1"
    expect record("a", ["DONE 1 {on("04-02")}"], plan: 2) == "OK 1"
  })
}

test "a job is stale while any of its work is repaired, and for good after a withdrawal" {
  with_tunnel(one_crack() + ["LEAK 100-200 1-2 {on("03-01")}"], () => {
    expect plan_for("crack,leak")
      == "JOB 1 100-200 100 80 planned\nAREA 100-200 1-2 crack,leak\nOK 1 1"
    for (line, status) in [
      ("REPAIR 100-200 1-2 {on("03-01")} crack", "planned"),
      ("REPAIR 200-300 1-2 {on("04-01")} crack,leak", "planned"),
      ("REPAIR 100-200 2-3 {on("04-01")} crack,leak", "planned"),
      ("REPAIR 199-200 1-2 {on("04-01")} leak", "stale"),
      ("LEAK 199-200 1-2 {on("05-01")}", "planned"),
      ("WITHDRAW 1 typo", "stale"),
      ("CRACK 100-200 1-2 {on("05-01")}", "stale"),
    ] {
      expect_commit([line])
      expect statuses() == [status]
    }
  })
}

test "a job is stale only for a repair that reaches one of its own places" {
  with_tunnel(["CRACK 100-200 11-1 {on("03-01")}", "CRACK 1000-1100 5-7 {on("03-01")}"], () => {
    expect plan_for("crack") == """
      JOB 1 100-200 200 100 planned
      AREA 100-200 11-1 crack
      JOB 2 1000-1100 200 100 planned
      AREA 1000-1100 5-7 crack
      OK 1 2
      """
    beside = ["0-5000 1-5", "0-5000 7-11", "200-1000 all"]
    expect_commit(beside.map(area => "REPAIR {area} {on("04-01")} crack"))
    expect statuses() == ["planned", "planned"]

    expect_commit(["REPAIR 0-101 12-1 {on("04-01")} crack"])
    expect statuses() == ["stale", "planned"]
    expect_commit(["WITHDRAW 6 typo", "REPAIR 1099-5000 6-7 {on("04-01")} crack"])
    expect statuses() == ["planned", "stale"]
  })
}

test "another plan's JOBS sees all of a RECORD or none of it" {
  with_tunnel(two_cracks(), () => {
    for id in 1..=2 { expect plan_for("crack").ends_with("OK {id} 2") }
    replies = simulate(only: [], () => tasks.map_index(2, i => {
      if i == 0 { return statuses(2) }
      [record("crew", ["DONE 1 {on("04-01")}", "DONE 2 {on("04-01")}"])]
    }))

    expect replies[1] == ["OK 2"]
    expect replies[0] == ["planned", "planned"] or replies[0] == ["stale", "stale"]
    expect statuses(2) == ["stale", "stale"]
  })
}

// ## Changes while a plan is being made

test "when a crack is withdrawn as a plan is made, the plan either leaves it out or is stale" {
  with_tunnel(two_cracks(), () => {
    _ = simulate(only: [], () => tasks.all(() => plan_for("crack"), () => withdraw([2])))
    expect statuses() == ["planned"] or statuses() == ["planned", "stale"]
  })
}

test "a new plan is listed as stale if a withdrawal was still being saved when it began" {
  with_tunnel(one_crack(), () => {
    set_disk_fault(:slow(1s))
    expect write_bytes("b", "COMMIT t\nWITHDRAW 1 typo\nEND\n", 100ms).bytes().is_empty()
    expect plan_for("crack") == "JOB 1 100-200 100 80 stale\nAREA 100-200 1-2 crack\nOK 1 1"
    expect statuses() == ["stale"]
  })
}

test "a new plan is listed as stale if a repair was still being saved when it began" {
  with_tunnel(one_crack(), () => {
    set_disk_fault(:slow(1s))
    repair = "COMMIT t\nREPAIR 100-101 1-2 {on("04-01")} crack\nEND\n"
    expect write_bytes("b", repair, 100ms).bytes().is_empty()
    expect plan_for("crack") == "JOB 1 100-200 100 80 stale\nAREA 100-200 1-2 crack\nOK 1 1"
  })
}

test "a repair that's withdrawn as a plan is made leaves it planned, and doesn't hide a new repair" {
  (correction, status) =
    each<(Text, Text)>(("", "planned"), ("REPAIR 100-101 1-2 {on("04-01")} crack\n", "stale"))
  with_tunnel(["CRACK 100-200 1-3 {on("03-01")}", "REPAIR 100-200 2-3 {on("04-01")} crack"], () => {
    set_disk_fault(:slow(1s))
    request = "COMMIT t\nWITHDRAW 2 typo\n{correction}END\n"
    expect write_bytes("b", request, 100ms).bytes().is_empty()
    expect plan_for("crack") == one_crack_job.replace("planned", status)
    expect statuses() == [status]
  })
}
