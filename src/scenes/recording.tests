// RECORD, with its DONE and UNDO lines.
import tasks
import server/scenarios { close, send_sigterm, set_disk_fault, start, wait, write_bytes }
import ./helpers {
  commit, crack_and_leak, crack_then_leak, crack_then_leak_jobs, expect_commit, first_job, history,
  on, one_crack, one_crack_job, plan_for, record, send, statuses, two_jobs, with_plan, with_tunnel,
  withdraw,
}

with scenarios

// ## Recording jobs

test "recording a job repairs its areas for the plan's defects, and nothing else" {
  with_plan(() => {
    expect record("a", ["DONE 1 {on("04-01")}"]) == "OK 2"
    expect send("a", "JOBS 1").starts_with("JOB 1 100-260 140 160 done {on("04-01")}\n")
    expect send("a", "CLOSE 1") == "OK"
    expect send("a", "QUERY t all all unrepaired")
      == "AREA 140-170 12-1\nAREA 4000-4010 all\nOK 2 150"
  })
}

test "jobs that are recorded together each keep their own time" {
  with_plan(() => {
    between = on("04-15")
    expect commit("a", ["CRACK 110-120 12-1 {between}", "CRACK 4000-4001 all {between}"]) == "OK 2"
    expect record("a", ["DONE 1 {on("04-01")}", "DONE 2 {on("05-01")}"]) == "OK 3"
    expect send("a", "QUERY t all all cracked") == "AREA 110-120 12-1\nOK 1 10"
  })
}

test "if one job is rejected, none is recorded" {
  with_plan(() => {
    for (line, reply) in [
      ("DONE 3 {on("04-01")}", "ERR missing "),
      ("DONE 0 {on("04-01")}", "ERR missing "),
      ("DONE 1 {on("04-01")}", "ERR done "),
      ("DONE 2 {on("03-01")}", "ERR early job 2 "),
      ("DONE 2 9999-01-01T00:00:00Z", "ERR future "),
      ("DONE 2", "ERR bad line 2: "),
    ] {
      expect record("a", ["DONE 1 {on("04-01")}", line]).starts_with(reply)
    }

    expect send("a", "RECORD one\nDONE 1 {on("04-01")}\nEND").starts_with("ERR bad ")
    expect send("a", "RECORD 2\nEND").starts_with("ERR missing ")
    expect send("a", "JOBS 1") == two_jobs
    expect send("a", "QUERY t all all ever-repaired") == "OK 0 0"
  })
}

test "when clients record the same job at once, it's recorded once" {
  with_plan(() => {
    replies = simulate(only: [], () => tasks.map_index(2, i => record("crew-{i}", [
      "DONE 2 {on("04-01")}",
    ])))
    expect replies.sorted() == ["ERR done job 2 is already done", "OK 1"]
    expect send("a", "RECORDS t all").count("REPAIR") == 1
  })
}

test "when a plan is closed as a job is recorded, its repairs are saved only if that's confirmed" {
  with_plan(() => {
    replies = simulate(only: [], () => tasks.map_index(2, i => {
      if i == 0 { record("crew", ["DONE 2 {on("04-01")}"]) } else { send("planner", "CLOSE 1") }
    }))

    repairs = send("a", "RECORDS t all").count("REPAIR")
    expect replies[1] == "OK"
    expect (replies[0], repairs) == ("OK 1", 1)
      or (replies[0], repairs) == ("ERR missing there's no plan 1", 0)
  })
}

fn record_both_jobs() -> Text {
  record("writer", ["DONE 1 {on("04-01")}", "DONE 2 {on("04-01")}"])
}

fn expect_both_jobs_or_neither(reply: Str) {
  // A write that got no reply may still be on its way to disk, and land between these two reads.
  if reply.is_empty() { wait(5s) }

  (jobs, cracks) = (send("reader", "JOBS 1"), send("reader", "QUERY t all all cracked"))
  was_saved = jobs == two_jobs.replace("planned", "done {on("04-01")}") and cracks == "OK 0 0"
  was_dropped = jobs == two_jobs and cracks.ends_with("OK 3 260")
  expect (was_saved and not reply.starts_with("ERR down")) or (was_dropped and reply != "OK 3")
}

test "whatever fails, jobs and their repairs are recorded together or not at all" {
  with_plan(() => expect_both_jobs_or_neither(simulate(record_both_jobs)))
}

test "jobs and their repairs stay together if the connection is lost during a slow save" {
  with_plan(() => {
    set_disk_fault(:slow(1s))
    request = "RECORD 1\nDONE 1 {on("04-01")}\nDONE 2 {on("04-01")}\nEND\n"
    expect write_bytes("writer", request, 100ms).bytes().is_empty()
    close("writer")
    expect_both_jobs_or_neither("")
  })
}

test "jobs and their repairs stay together through a power failure and then a kill" {
  faults = "random_fault(step, 1), random_fault(step, 2), random_fault(step, 4), "
    + "order(4266108288), dice(813363987868)"
  with_plan(() => expect_both_jobs_or_neither(simulate(replay: faults, record_both_jobs)))
}

// ## What a job is planned for

test "a job doesn't close a leak that was reported after it was planned" {
  with_tunnel(one_crack(), () => {
    expect plan_for("crack,leak") == one_crack_job
    expect_commit(["LEAK 100-200 1-2 {on("04-01")}"])
    expect send("a", "JOBS 1") == one_crack_job

    expect record("a", ["DONE 1 {on("05-01")}"]) == "OK 1"
    expect send("a", "QUERY t all all wet") == "AREA 100-200 1-2\nOK 1 100"
    expect send("a", "QUERY t all all cracked") == "OK 0 0"
  })
}

test "a job that's dated no later than its damage is refused, and can still be recorded" {
  with_tunnel(one_crack(), () => {
    expect plan_for("crack") == one_crack_job
    send_sigterm()
    start([])

    refusal = "ERR early job 1 is for damage observed as late as 2026-03-01T00:00:00.000Z"
    expect record("a", ["DONE 1 2025-05-01T00:00:00Z"]) == refusal
    expect record("a", ["DONE 1 {on("03-01")}"]) == refusal
    expect send("a", "JOBS 1") == one_crack_job
    expect send("a", "RECORDS t all").ends_with("\nOK 1")

    expect record("a", ["DONE 1 2026-03-01T00:00:00.000001Z"]) == "OK 1"
    expect send("a", "QUERY t all all cracked") == "OK 0 0"
    expect record("a", ["DONE 1 2025-05-01T00:00:00Z"]).starts_with("ERR done ")
  })
}

test "one early job refuses the whole RECORD" {
  with_tunnel(crack_then_leak(), () => {
    expect plan_for("crack,leak") == crack_then_leak_jobs
    expect record("a", ["DONE 2 {on("03-11")}", "DONE 1 {on("03-05")}"])
      == "ERR early job 1 is for damage observed as late as 2026-03-10T00:00:00.000Z"
    expect send("a", "JOBS 1") == crack_then_leak_jobs
    expect record("a", ["DONE 2 {on("03-11")}", "DONE 1 {on("03-12")}"]) == "OK 3"
  })
}

test "a job isn't early for another job's damage, or for a defect that it doesn't list" {
  lines: List<Text> = [
    "CRACK 100-200 1-2 {on("03-01")}",
    "CRACK 1000-1100 1-2 {on("04-01")}",
    "LEAK 100-200 1-2 {on("06-01")}",
  ]
  with_tunnel(lines, () => {
    expect plan_for("crack") == """
      JOB 1 100-200 100 80 planned
      AREA 100-200 1-2 crack
      JOB 2 1000-1100 100 80 planned
      AREA 1000-1100 1-2 crack
      OK 1 2
      """
    expect record("a", ["DONE 1 {on("03-15")}"]) == "OK 1"
    expect record("a", ["DONE 2 {on("03-15")}"]).starts_with("ERR early job 2 ")
  })
}

test "damage that's committed after the plan doesn't make a job early, and stays open" {
  with_tunnel(one_crack(), () => {
    expect plan_for("crack").ends_with("OK 1 1")
    expect_commit(["CRACK 150-200 1-2 {on("06-01")}"])
    expect record("a", ["DONE 1 {on("05-01")}"]) == "OK 1"
    expect send("a", "QUERY t all all cracked") == "AREA 150-200 1-2\nOK 1 50"
  })
}

test "a job whose damage was redated is still early by the old date, until it's planned again" {
  with_tunnel(["CRACK 100-200 1-2 {on("12-01")}"], () => {
    expect plan_for("crack") == one_crack_job
    expect_commit(["WITHDRAW 1 typo", "CRACK 100-200 1-2 {on("01-12")}"])
    expect statuses() == ["stale"]
    expect record("a", ["DONE 1 {on("04-01")}"])
      == "ERR early job 1 is for damage observed as late as {on("12-01")}"

    expect plan_for("crack") == one_crack_job.replace("OK 1 1", "OK 2 1")
    expect record("a", ["DONE 1 {on("04-01")}"], plan: 2) == "OK 1"
  })
}

test "when damage is committed as a plan is made, a job is held to it only if it lists it" {
  with_tunnel(one_crack(), () => {
    _ = simulate(
      only: [],
      () => tasks.all(
        () => plan_for("crack,leak"),
        () => expect_commit(["LEAK 100-200 1-2 {on("06-01")}"]),
      ),
    )

    lists_leak = send("a", "JOBS 1").contains(" crack,leak\n")
    reply = record("a", ["DONE 1 {on("05-01")}"])
    expect if lists_leak { reply.starts_with("ERR early ") } else { reply == "OK 1" }
    expect send("a", "QUERY t all all wet") == "AREA 100-200 1-2\nOK 1 100"
  })
}

// ## Undoing a job

// Returns the number and the reason of each entry that's withdrawn.
fn withdrawn_entries() -> List<Text> {
  history().lines().filter(line => line.contains(" withdrawn ")).map(line => {
    words = line.words().list()
    "{words[1]} {words[words.size - 1]}"
  })
}

test "a job's date is corrected by undoing it and recording it again" {
  with_tunnel(one_crack(), () => {
    expect plan_for("crack").ends_with("OK 1 1")
    expect record("a", ["DONE 1 {on("06-01")}"]) == "OK 1"
    expect_commit(["CRACK 150-200 1-2 {on("05-01")}"])
    expect send("a", "QUERY t all all cracked") == "OK 0 0"
    expect withdraw([2]) == "ERR held record 2 is held by plan 1 job 1"

    expect record("a", ["UNDO 1 wrong-date", "DONE 1 {on("02-01")}"]).starts_with("ERR early ")
    expect first_job() == "JOB 1 100-200 100 80 done {on("06-01")}"
    expect record("a", ["UNDO 1 wrong-date", "DONE 1 {on("04-01")}"]) == "OK 2"
    expect first_job() == "JOB 1 100-200 100 80 done {on("04-01")}"

    expect send("a", "QUERY t all all cracked") == "AREA 150-200 1-2\nOK 1 50"
    expect history().ends_with("\nOK 4")
    expect withdrawn_entries() == ["2 wrong-date"]
    expect withdraw([2]).starts_with("ERR withdrawn ")
    expect withdraw([4]).starts_with("ERR held ")
  })
}

test "undoing a job withdraws its own repairs, and no others that are like them" {
  with_tunnel(one_crack(), () => {
    expect plan_for("crack").ends_with("OK 1 1")
    expect plan_for("crack").ends_with("OK 2 1")
    for plan in 1..=2 { expect record("a", ["DONE 1 {on("04-01")}"], plan) == "OK 1" }

    expect_commit(["REPAIR 100-200 1-2 {on("04-01")} crack"])

    expect record("a", ["UNDO 1 wrong-plan"]) == "OK 1"
    expect withdrawn_entries() == ["2 wrong-plan"]
    expect first_job() == "JOB 1 100-200 100 80 stale"
    expect record("a", ["UNDO 1 wrong-plan"]).starts_with("ERR planned ")

    expect withdraw([4]) == "OK 1"
    expect send("a", "QUERY t all all cracked") == "OK 0 0"
    expect withdraw([3]) == "ERR held record 3 is held by plan 2 job 1"
    expect send("a", "CLOSE 2") == "OK"
    expect withdraw([3]) == "OK 1"
    expect send("a", "QUERY t all all cracked") == "AREA 100-200 1-2\nOK 1 100"
    expect first_job() == "JOB 1 100-200 100 80 planned"
  })
}

test "a job isn't early for withdrawn damage, and all of its repairs are undone together" {
  with_tunnel(crack_and_leak() + ["CRACK 100-200 1-2 {on("06-01")}"], () => {
    expect withdraw([3]) == "OK 1"
    jobs = plan_for("crack,leak")
    expect jobs.starts_with("JOB 1 100-400 700 200 planned\n") and jobs.count("AREA") == 5

    expect record("a", ["DONE 1 {on("04-01")}", "UNDO 1 typo"]).starts_with("ERR planned ")
    expect record("a", ["DONE 1 {on("04-01")}"]) == "OK 5"
    expect record("a", ["UNDO 1 typo", "DONE 1 {on("04-02")}"]) == "OK 10"
    expect history().ends_with("\nOK 13")
    expect withdrawn_entries() == List.filled_by(6, i => "{i + 3} typo")
    expect send("a", "RECORDS t all").ends_with("\nOK 7")
  })
}

test "the first line that's refused decides a RECORD's error, and nothing is undone" {
  with_plan(() => {
    expect record("a", ["DONE 1 {on("04-01")}"]) == "OK 2"
    (jobs, entries) = (send("a", "JOBS 1"), send("a", "HISTORY t all"))
    (undo, redo) = ("UNDO 1 typo", "DONE 1 {on("05-01")}")
    for (lines, reply) in [
      ("{undo}\nUNDO 3 typo\nUNDO 2 typo", "ERR missing "),
      ("{undo}\nUNDO 2 typo\nUNDO 3 typo", "ERR planned "),
      ("{undo}\n{undo}", "ERR planned "),
      ("{undo}\n{redo}\n{undo}", "ERR planned "),
      ("{undo}\n{redo}\n{redo}", "ERR done "),
      ("{redo}\n{undo}", "ERR done "),
      ("DONE 2 {on("03-01")}\nUNDO 3 typo", "ERR early "),
      ("{undo}\nDONE 1 9999-01-01T00:00:00Z", "ERR future "),
      ("DONE 2 9999-01-01T00:00:00Z\nUNDO 3 typo", "ERR missing "),
      ("{undo}\nUNDO 2", "ERR bad line 2: "),
      ("UNDO 1 Typo", "ERR bad line 1: "),
      ("WITHDRAW 1 typo", "ERR bad line 1: "),
    ] {
      expect record("a", [lines]).starts_with(reply)
    }

    expect (send("a", "JOBS 1"), send("a", "HISTORY t all")) == (jobs, entries)
  })
}

test "when clients undo the same job at once, it's undone once" {
  with_plan(() => {
    expect record("a", ["DONE 1 {on("04-01")}"]) == "OK 2"
    replies = simulate(only: [], () => tasks.map_index(3, i => {
      if i < 2 { record("crew-{i}", ["UNDO 1 typo"]) } else { commit("b", ["WITHDRAW 5 typo"]) }
    }))

    expect replies[..2].sorted() == ["ERR planned job 1 has nothing to undo", "OK 2"]
    expect replies[2].starts_with("ERR held ") or replies[2].starts_with("ERR withdrawn ")
    expect send("a", "JOBS 1") == two_jobs
  })
}

test "whatever fails, a job is undone and recorded again together or not at all" {
  with_plan(() => {
    expect record("setup", ["DONE 2 {on("05-01")}"]) == "OK 1"
    reply = simulate(() => record("writer", ["UNDO 2 wrong-date", "DONE 2 {on("04-01")}"]))
    if reply.is_empty() { wait(5s) }  // It may still be on its way to disk.

    was_saved = send("reader", "JOBS 1").contains("150 done {on("04-01")}\n")
    when = if was_saved { on("04-01") } else { on("05-01") }
    expect send("reader", "JOBS 1") == two_jobs.replace("150 planned", "150 done {when}")
    expect send("reader", "RECORDS t 4000-4010")
      == "CRACK 4000-4010 all {on("03-01")}\nREPAIR 4000-4010 all {when} crack\nOK 2"
    expect if was_saved { not reply.starts_with("ERR down") } else { reply != "OK 2" }
  })
}
