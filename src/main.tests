// These tests run the real main on a simulated network, disk and clock.
import tasks
import time
import server/scenarios {
  checkpoint, close, power_loss, send_sigterm, set_disk_fault, start, wait, write_bytes,
}
import ./scenes/helpers {
  commit, crack_and_leak, crack_then_leak, crack_then_leak_jobs, expect_commit, first_job, history,
  night, no_lining, on, one_crack, plan_for, record, send, statuses, two_cracks, two_jobs,
  with_plan, with_tunnel, withdraw, without_times,
}
import ./turns

with scenarios

pub fn with_server(scenario: fn()) {
  scenarios.run(main, settings: ["--listen", "127.0.0.1:8090"], scenario)
}

// ## Tunnels and connections

test "tunnels are listed by name, and survive a power failure" {
  with_server(() => {
    expect send("a", "TUNNEL west 500") == "OK"
    expect send("a", "TUNNEL east 100000000") == "OK"
    expect send("a", "TUNNEL west 600").starts_with("ERR exists ")

    power_loss()
    start([])
    expect send("b", "TUNNELS") == "TUNNEL east 100000000\nTUNNEL west 500\nOK 2"
  })
}

test "a malformed tunnel is rejected" {
  with_server(() => {
    for request in ["TUNNEL", "TUNNEL West 5", "TUNNEL t 0", "TUNNEL t 100000001", "TUNNEL t 1.5"] {
      expect send("a", request).starts_with("ERR bad ")
    }

    expect send("a", "TUNNELS") == "OK 0"
  })
}

test "when clients add the same tunnel at once, only one succeeds" {
  with_server(() => {
    replies = simulate(only: [], () => tasks.map_index(3, i => send("client-{i}", "TUNNEL t 5")))
    expect replies.count(reply => reply == "OK") == 1
    expect replies.count(reply => reply.starts_with("ERR exists ")) == 2
  })
}

test "a line that isn't a command closes the connection, and the lines after it aren't run" {
  with_server(() => {
    reply = write_bytes("stranger", "HELLO\nTUNNEL t 5\n", 1s)
    expect reply.bytes() == "ERR unknown there's no such command\n"
    expect reply.is_closed()
    expect send("a", "x".repeat(5_000)) == "ERR long a line has at most 4096 bytes"
    expect send("b", "TUNNELS") == "OK 0"
  })
}

test "a write that can't be saved is reported, and later reads don't see it" {
  with_server(() => {
    expect send("a", "TUNNEL east 5") == "OK"
    set_disk_fault(:full)
    expect send("a", "TUNNEL west 5") == "ERR down nothing was saved"
    expect send("b", "TUNNELS") == "TUNNEL east 5\nOK 1"
  })
}

test "a shutdown doesn't wait for an idle client" {
  with_server(() => {
    expect send("a", "TUNNELS") == "OK 0"
    since = checkpoint()
    send_sigterm()
    expect since.exit_codes() == [0]
    expect checkpoint().at - since.at < 1000
  })
}

test "--check opens the data and exits, and can't be given with --listen" {
  with_tunnel([], () => {
    expect scenarios.run_command("--check").exit_code == 3
    send_sigterm()
    for (arguments, code) in [("--check", 0), ("--check --listen 127.0.0.1:8090", 2), ("", 2)] {
      ended = scenarios.run_command(arguments)
      expect ended.exit_code == code and ended.stdout == ""
    }

    start([])
    expect send("a", "TUNNELS") == "TUNNEL t 5000\nOK 1"
  })
}

// ## Records

test "records are listed as they were committed, and survive a power failure" {
  with_tunnel([], () => {
    lines: List<Text> = [
      "LEAK 4000-5000 10-2 {on("04-01")}",
      "LINING 0-5000 all {on("03-01")} brick",
      "CRACK 0-1 11-12 2020-03-02T12:00:00.123456Z",
      "REPAIR 50-60 12-1 {on("03-01")} crack,leak",
    ]
    expect commit("a", lines) == "OK 4"

    power_loss()
    start([])
    expect send("b", "RECORDS t all") == "{lines.join("\n")}\nOK 4"
    expect send("b", "RECORDS t 60-4000") == "{lines[1]}\nOK 1"
    expect send("b", "RECORDS t 0-5001").starts_with("ERR outside ")
    expect send("b", "RECORDS x all").starts_with("ERR missing ")
  })
}

test "a time is listed in UTC, with at least three decimal places" {
  sent = each("2026-03-01T00:00:00Z", "2026-03-01T02:00:00+02:00")
  with_tunnel(["CRACK 0-5 1-2 {sent}"], () => {
    expect send("a", "RECORDS t all") == "CRACK 0-5 1-2 2026-03-01T00:00:00.000Z\nOK 1"
  })
}

test "one rejected line rejects the whole commit, and the connection carries on" {
  with_tunnel([], () => {
    good: Text = "CRACK 0-5 1-2 {on("03-01")}"
    for (line, reply) in [
      ("CRACK 5-0 1-2 {on("03-01")}", "ERR bad line 2: "),
      ("TUNNEL x 5", "ERR bad line 2: "),
      ("CRACK 0-5001 1-2 {on("03-01")}", "ERR outside "),
      ("CRACK 0-5 1-2 9999-01-01T00:00:00Z", "ERR future "),
      ("REPAIR 0-5 1-2 9999-01-01T00:00:00Z crack", "ERR future "),
    ] {
      expect commit("a", [good, line, good]).starts_with(reply)
    }

    expect send("a", "COMMIT\n{good}\nEND") == "ERR bad usage: COMMIT tunnel"
    expect send("a", "COMMIT x\nEND") == "ERR missing there's no tunnel x"
    expect send("a", "RECORDS t all") == "OK 0"
  })
}

test "a commit that never reaches its END saves nothing" {
  with_tunnel([], () => {
    expect send("a", "COMMIT t\nCRACK 0-5 1-2 {on("03-01")}") == ""
    close("a")
    expect send("b", "RECORDS t all") == "OK 0"
  })
}

// This runs many times, with a crash, a power loss or a disk fault at each write and sync in turn.
test "whatever fails, a commit is saved whole or not at all, and a confirmed one is kept" {
  with_tunnel([], () => {
    lines: List<Text> = ["CRACK 0-5 1-2 {on("03-01")}", "LEAK 0-500 all {on("03-01")}"]
    reply = simulate(() => commit("writer", lines))

    listing = send("reader", "RECORDS t all")
    was_saved = listing == "{lines.join("\n")}\nOK 2"
    expect if was_saved {
      not reply.starts_with("ERR down")
    } else {
      listing == "OK 0" and reply != "OK 2"
    }
  })
}

// ## Queries

test "a query cuts the layers at every boundary" {
  with_tunnel([], () => {
    expect commit("a", [
      "LINING 0-5000 all {on("03-01")} brick",
      "LINING 1400-5000 all {on("04-01")} shotcrete",
      "CRACK 1000-1600 10-2 {on("03-01")}",
      "LEAK 1200-2000 11-4 {on("03-01")}",
      "REPAIR 1300-1350 12-1 {on("04-01")} crack,leak",
    ]) == "OK 5"

    expect send("b", "QUERY t all all wet and cracked and unrepaired")
      == "AREA 1200-1300 11-2\nAREA 1300-1350 1-2\nAREA 1300-1350 11-12\nAREA 1350-1600 11-2\nOK 4 1150"
    expect send("b", "QUERY t 1390-1500 1-9 wet and lining=brick") == "AREA 1390-1400 1-4\nOK 1 30"
    expect send("b", "QUERY t 0-1000 all unrepaired") == "OK 0 0"
  })
}

test "bare surface matches a negative condition, up to the tunnel's ends" {
  with_tunnel([], () => {
    expect send("a", "QUERY t all all not wet") == "AREA 0-5000 all\nOK 1 60000"
  })
}

test "a repair that's reported late doesn't hide newer damage" {
  with_tunnel([], () => {
    expect commit("a", ["LEAK 0-100 2-3 {on("03-01")}", "LEAK 40-50 2-3 {on("05-01")}"]) == "OK 2"
    expect commit("b", ["REPAIR 0-90 all {on("04-01")} leak"]) == "OK 1"
    expect send("a", "QUERY t all all wet") == "AREA 40-50 2-3\nAREA 90-100 2-3\nOK 2 20"
  })
}

test "a query that can't be answered is told why" {
  with_tunnel([], () => {
    expect send("a", "QUERY t all all") == "ERR bad usage: QUERY tunnel span arc condition"
    expect send("a", "QUERY t all all damp").starts_with("ERR bad word 1 ")
    expect send("a", "QUERY t 0-5001 all wet").starts_with("ERR outside ")
    expect send("a", "QUERY x all all wet").starts_with("ERR missing ")
  })
}

test "a query sees all of a commit or none of it, while clients commit at once" {
  with_tunnel([], () => {
    replies = simulate(only: [], () => tasks.map_index(4, i => {
      if i < 2 {
        commit("writer-{i}", [
          "CRACK 0-5 {i + 1}-{i + 2} {on("03-01")}",
          "LEAK 0-5 {i + 1}-{i + 2} {on("03-01")}",
        ])
      } else {
        send("reader-{i}", "QUERY t all all unrepaired and not (wet and cracked)")
      }
    }))

    expect replies == ["OK 2", "OK 2", "OK 0 0", "OK 0 0"]
    expect send("a", "QUERY t all all wet and cracked") == "AREA 0-5 1-3\nOK 1 10"
  })
}

// ## Plans

test "a plan survives a power failure, and repairs nothing by itself" {
  with_plan(() => {
    power_loss()
    start([])
    expect send("a", "PLANS") == "PLAN 1 t crack\nOK 1"
    expect send("a", "JOBS 1") == two_jobs
    expect send("a", "QUERY t all all cracked").ends_with("OK 3 260")
  })
}

test "a plan takes only the surface that's in its window, meets its condition and needs its repair" {
  with_plan(() => {
    expect send("a", "PLAN t 0-165 12-6 crack,leak {night} not cracked")
      == "JOB 1 150-165 15 98 planned\nAREA 150-165 12-1 leak\nOK 2 1"
    expect send("a", "PLAN t all all leak {night} not wet").starts_with("ERR nothing ")
  })
}

test "a request that's cut off partway through its line isn't run" {
  with_plan(() => {
    expect write_bytes("a", "CLOSE 1", 1s).bytes().is_empty()  // It could have been "CLOSE 12".
    close("a")
    expect send("b", "JOBS 1") == two_jobs
  })
}

test "a closed plan is gone, and its number isn't used again" {
  with_plan(() => {
    expect send("a", "CLOSE 1") == "OK"
    expect send("a", "CLOSE 1").starts_with("ERR missing ")
    expect send("a", "JOBS 1").starts_with("ERR missing ")
    expect send("a", "PLANS") == "OK 0"
    expect send("a", "PLAN t all all leak {night} wet").ends_with("OK 2 1")
  })
}

test "a plan with too many jobs is rejected" {
  with_server(() => {
    expect send("a", "TUNNEL t 10001") == "OK"
    expect commit("a", ["LEAK 0-10001 all {on("03-01")}"]) == "OK 1"
    expect send("a", "PLAN t all all leak closure=1 setup=0 rate=12 reach=9 gap=0 wet")
      .starts_with("ERR full ")
    expect send("a", "PLANS") == "OK 0"
  })
}

// ## Recording jobs

test "recording a job repairs its areas for the plan's defects, and nothing else" {
  with_plan(() => {
    expect record("a", ["DONE 1 {on("04-01")}"]) == "OK 2"
    expect send("a", "JOBS 1").starts_with("JOB 1 100-260 140 160 done {on("04-01")}\n")
    expect send("a", "CLOSE 1") == "OK"
    expect send("a", "QUERY t all all unrepaired")
      == "AREA 140-170 12-1\nAREA 4000-4010 all\nOK 2 150"
  })
}

test "jobs that are recorded together each keep their own time" {
  with_plan(() => {
    between = on("04-15")
    expect commit("a", ["CRACK 110-120 12-1 {between}", "CRACK 4000-4001 all {between}"]) == "OK 2"
    expect record("a", ["DONE 1 {on("04-01")}", "DONE 2 {on("05-01")}"]) == "OK 3"
    expect send("a", "QUERY t all all cracked") == "AREA 110-120 12-1\nOK 1 10"
  })
}

test "if one job is rejected, none is recorded" {
  with_plan(() => {
    for (line, reply) in [
      ("DONE 3 {on("04-01")}", "ERR missing "),
      ("DONE 0 {on("04-01")}", "ERR missing "),
      ("DONE 1 {on("04-01")}", "ERR done "),
      ("DONE 2 {on("03-01")}", "ERR early job 2 "),
      ("DONE 2 9999-01-01T00:00:00Z", "ERR future "),
      ("DONE 2", "ERR bad line 2: "),
    ] {
      expect record("a", ["DONE 1 {on("04-01")}", line]).starts_with(reply)
    }

    expect send("a", "RECORD one\nDONE 1 {on("04-01")}\nEND").starts_with("ERR bad ")
    expect send("a", "RECORD 2\nEND").starts_with("ERR missing ")
    expect send("a", "JOBS 1") == two_jobs
    expect send("a", "QUERY t all all ever-repaired") == "OK 0 0"
  })
}

test "when clients record the same job at once, it's recorded once" {
  with_plan(() => {
    replies = simulate(only: [], () => tasks.map_index(2, i => record("crew-{i}", [
      "DONE 2 {on("04-01")}",
    ])))
    expect replies.sorted() == ["ERR done job 2 is already done", "OK 1"]
    expect send("a", "RECORDS t all").count("REPAIR") == 1
  })
}

test "when a plan is closed as a job is recorded, its repairs are saved only if that's confirmed" {
  with_plan(() => {
    replies = simulate(only: [], () => tasks.map_index(2, i => {
      if i == 0 { record("crew", ["DONE 2 {on("04-01")}"]) } else { send("planner", "CLOSE 1") }
    }))

    repairs = send("a", "RECORDS t all").count("REPAIR")
    expect replies[1] == "OK"
    expect (replies[0], repairs) == ("OK 1", 1)
      or (replies[0], repairs) == ("ERR missing there's no plan 1", 0)
  })
}

test "whatever fails, a plan is saved with all of its jobs or not at all" {
  with_plan(() => {
    reply = simulate(() => send("writer", "PLAN t all all crack {night} unrepaired"))

    (jobs, whole) = (send("reader", "JOBS 2"), two_jobs.replace("OK 1 2", "OK 2 2"))
    expect if jobs == whole {
      not reply.starts_with("ERR down")
    } else {
      jobs == "ERR missing there's no plan 2" and not reply.contains("JOB")
    }
  })
}

fn record_both_jobs() -> Text {
  record("writer", ["DONE 1 {on("04-01")}", "DONE 2 {on("04-01")}"])
}

fn expect_both_jobs_or_neither(reply: Str) {
  // A write that got no reply may still be on its way to disk, and land between these two reads.
  if reply.is_empty() { wait(5s) }

  (jobs, cracks) = (send("reader", "JOBS 1"), send("reader", "QUERY t all all cracked"))
  was_saved = jobs == two_jobs.replace("planned", "done {on("04-01")}") and cracks == "OK 0 0"
  was_dropped = jobs == two_jobs and cracks.ends_with("OK 3 260")
  expect (was_saved and not reply.starts_with("ERR down")) or (was_dropped and reply != "OK 3")
}

test "whatever fails, jobs and their repairs are recorded together or not at all" {
  with_plan(() => expect_both_jobs_or_neither(simulate(record_both_jobs)))
}

test "jobs and their repairs stay together if the connection is reset during a slow save" {
  faults = "random_fault(step, 1), random_fault(step, 2), random_fault(step, 4), "
    + "order(4266108288), dice(813363987868)"
  with_plan(() => expect_both_jobs_or_neither(simulate(replay: faults, record_both_jobs)))
}

// ## What a job is planned for

test "a job doesn't close a leak that was reported after it was planned" {
  with_tunnel(["CRACK 100-200 1-2 {on("03-01")}"], () => {
    listing = "JOB 1 100-200 100 80 planned\nAREA 100-200 1-2 crack\nOK 1 1"
    expect plan_for("crack,leak") == listing
    expect_commit(["LEAK 100-200 1-2 {on("04-01")}"])
    expect send("a", "JOBS 1") == listing

    expect record("a", ["DONE 1 {on("05-01")}"]) == "OK 1"
    expect send("a", "QUERY t all all wet") == "AREA 100-200 1-2\nOK 1 100"
    expect send("a", "QUERY t all all cracked") == "OK 0 0"
  })
}

test "each area is listed and repaired with its own defects" {
  with_tunnel(crack_and_leak(), () => {
    expect plan_for("crack,leak") == """
      JOB 1 100-400 700 200 planned
      AREA 100-200 1-3 crack
      AREA 200-300 1-2 crack
      AREA 200-300 2-3 crack,leak
      AREA 200-300 3-4 leak
      AREA 300-400 2-4 leak
      OK 1 1
      """
    expect record("a", ["DONE 1 {on("05-01")}"]) == "OK 5"
    expect send("a", "RECORDS t all") == """
      CRACK 100-300 1-3 2026-03-01T00:00:00.000Z
      LEAK 200-400 2-4 2026-03-01T00:00:00.000Z
      REPAIR 100-200 1-3 2026-05-01T00:00:00.000Z crack
      REPAIR 200-300 1-2 2026-05-01T00:00:00.000Z crack
      REPAIR 200-300 2-3 2026-05-01T00:00:00.000Z crack,leak
      REPAIR 200-300 3-4 2026-05-01T00:00:00.000Z leak
      REPAIR 300-400 2-4 2026-05-01T00:00:00.000Z leak
      OK 7
      """
    expect send("a", "QUERY t all all unrepaired") == "OK 0 0"
  })
}

test "an area lists the plan's open defects, whichever the condition names" {
  with_tunnel(crack_and_leak(), () => {
    expect plan_for("crack,leak", "cracked") == """
      JOB 1 100-300 400 140 planned
      AREA 100-200 1-3 crack
      AREA 200-300 1-2 crack
      AREA 200-300 2-3 crack,leak
      OK 1 1
      """
    expect plan_for("leak") == "JOB 1 200-400 400 140 planned\nAREA 200-400 2-4 leak\nOK 2 1"
  })
}

test "a change of defects doesn't move the end of a job" {
  with_tunnel(crack_then_leak(), () => expect plan_for("crack,leak") == crack_then_leak_jobs)
}

test "a job that's dated no later than its damage is refused, and can still be recorded" {
  with_tunnel(["CRACK 100-200 1-2 {on("03-01")}"], () => {
    listing = "JOB 1 100-200 100 80 planned\nAREA 100-200 1-2 crack\nOK 1 1"
    expect plan_for("crack") == listing
    send_sigterm()
    start([])

    refusal = "ERR early job 1 is for damage observed as late as 2026-03-01T00:00:00.000Z"
    expect record("a", ["DONE 1 2025-05-01T00:00:00Z"]) == refusal
    expect record("a", ["DONE 1 {on("03-01")}"]) == refusal
    expect send("a", "JOBS 1") == listing
    expect send("a", "RECORDS t all").ends_with("\nOK 1")

    expect record("a", ["DONE 1 2026-03-01T00:00:00.000001Z"]) == "OK 1"
    expect send("a", "QUERY t all all cracked") == "OK 0 0"
    expect record("a", ["DONE 1 2025-05-01T00:00:00Z"]).starts_with("ERR done ")
  })
}

test "one early job refuses the whole RECORD" {
  with_tunnel(crack_then_leak(), () => {
    expect plan_for("crack,leak") == crack_then_leak_jobs
    expect record("a", ["DONE 2 {on("03-11")}", "DONE 1 {on("03-05")}"])
      == "ERR early job 1 is for damage observed as late as 2026-03-10T00:00:00.000Z"
    expect send("a", "JOBS 1") == crack_then_leak_jobs
    expect record("a", ["DONE 2 {on("03-11")}", "DONE 1 {on("03-12")}"]) == "OK 3"
  })
}

test "a job isn't early for another job's damage, or for a defect that it doesn't list" {
  lines: List<Text> = [
    "CRACK 100-200 1-2 {on("03-01")}",
    "CRACK 1000-1100 1-2 {on("04-01")}",
    "LEAK 100-200 1-2 {on("06-01")}",
  ]
  with_tunnel(lines, () => {
    expect plan_for("crack") == """
      JOB 1 100-200 100 80 planned
      AREA 100-200 1-2 crack
      JOB 2 1000-1100 100 80 planned
      AREA 1000-1100 1-2 crack
      OK 1 2
      """
    expect record("a", ["DONE 1 {on("03-15")}"]) == "OK 1"
    expect record("a", ["DONE 2 {on("03-15")}"]).starts_with("ERR early job 2 ")
  })
}

test "damage that's committed after the plan doesn't make a job early, and stays open" {
  with_tunnel(["CRACK 100-200 1-2 {on("03-01")}"], () => {
    expect plan_for("crack").ends_with("OK 1 1")
    expect_commit(["CRACK 150-200 1-2 {on("06-01")}"])
    expect record("a", ["DONE 1 {on("05-01")}"]) == "OK 1"
    expect send("a", "QUERY t all all cracked") == "AREA 150-200 1-2\nOK 1 50"
  })
}

test "when damage is committed as a plan is made, a job is held to it only if it lists it" {
  with_tunnel(["CRACK 100-200 1-2 {on("03-01")}"], () => {
    _ = simulate(
      only: [],
      () => tasks.all(
        () => plan_for("crack,leak"),
        () => expect_commit(["LEAK 100-200 1-2 {on("06-01")}"]),
      ),
    )

    lists_leak = send("a", "JOBS 1").contains(" crack,leak\n")
    reply = record("a", ["DONE 1 {on("05-01")}"])
    expect if lists_leak { reply.starts_with("ERR early ") } else { reply == "OK 1" }
    expect send("a", "QUERY t all all wet") == "AREA 100-200 1-2\nOK 1 100"
  })
}

// The server wrote these files before areas had defects. They hold `crack_and_leak` in tunnel t,
// and a plan for both.
const old_plan: [(Str, [u8])] = embed "../test/old-data/"

fn with_old_data(old_files: [(Str, [u8])], scenario: fn()) {
  paths = old_files.map(file => "data/{file.0}")
  files = List.filled_by(paths.size, i => (paths[i][..], old_files[i].1))
  scenarios.run(main, settings: ["--listen", "127.0.0.1:8090"], files: files, scenario)
}

test "a plan from before areas had defects keeps its areas, and has its defects on each" {
  with_old_data(old_plan, () => {
    expect send("a", "JOBS 1") == """
      JOB 1 100-400 700 200 stale
      AREA 100-200 1-3 crack,leak
      AREA 200-300 1-4 crack,leak
      AREA 300-400 2-4 crack,leak
      OK 1 1
      """
    expect record("a", ["DONE 1 {on("05-01")}"]) == "OK 3"

    power_loss()
    start([])
    expect send("b", "RECORDS t all").count(" 2026-05-01T00:00:00.000Z crack,leak\n") == 3
    expect send("b", "QUERY t all all unrepaired") == "OK 0 0"
  })
}

test "a job from before areas had defects is never early" {
  with_old_data(old_plan, () => {
    expect record("a", ["DONE 1 2025-05-01T00:00:00Z"]) == "OK 3"
    expect send("a", "QUERY t all all unrepaired").ends_with("OK 3 700")
  })
}

// ## History

test "each tunnel's records are numbered from 1 as they're saved, with those that RECORD adds" {
  with_tunnel(["CRACK 1000-1100 1-2 {on("03-01")}", "LEAK 0-5000 all {on("02-01")}"], () => {
    expect send("a", "TUNNEL u 5") == "OK"
    expect commit("a", ["LINING 0-5 all {on("03-01")} brick"], "u") == "OK 1"
    expect plan_for("crack").ends_with("OK 1 1")
    expect record("a", ["DONE 1 {on("04-01")}"]) == "OK 1"

    expect send("a", "HISTORY t all") == """
      ENTRY 1 CRACK 1000-1100 1-2 {on("03-01")}
      ENTRY 2 LEAK 0-5000 all {on("02-01")}
      ENTRY 3 REPAIR 1000-1100 1-2 {on("04-01")} crack
      OK 3
      """
    expect send("a", "HISTORY t 0-1000") == "ENTRY 2 LEAK 0-5000 all {on("02-01")}\nOK 1"
    expect send("a", "HISTORY u all") == "ENTRY 1 LINING 0-5 all {on("03-01")} brick\nOK 1"
  })
}

test "a history that can't be listed is told why" {
  with_tunnel([], () => {
    expect send("a", "HISTORY t") == "ERR bad usage: HISTORY tunnel span"
    expect send("a", "HISTORY t 0-5001").starts_with("ERR outside ")
    expect send("a", "HISTORY x all").starts_with("ERR missing ")
  })
}

// ## Withdrawing

test "a mistaken repair is withdrawn along with its correction, and stays in the history" {
  with_tunnel(two_cracks() + ["REPAIR 100-2000 1-2 {on("04-01")} crack"], () => {
    expect send("a", "QUERY t all all cracked") == "OK 0 0"
    expect_commit(["WITHDRAW 3 typo", "REPAIR 100-200 1-2 {on("04-01")} crack"])
    send_sigterm()
    start([])

    expect send("b", "QUERY t all all cracked") == "AREA 1000-1100 1-2\nOK 1 100"
    expect send("b", "QUERY t all all ever-repaired") == "AREA 100-200 1-2\nOK 1 100"
    expect send("b", "RECORDS t all") == """
      CRACK 100-200 1-2 {on("03-01")}
      CRACK 1000-1100 1-2 {on("03-01")}
      REPAIR 100-200 1-2 {on("04-01")} crack
      OK 3
      """
    expect history("1000-1100") == """
      ENTRY 2 CRACK 1000-1100 1-2 {on("03-01")}
      ENTRY 3 REPAIR 100-2000 1-2 {on("04-01")} crack withdrawn NOW typo
      OK 2
      """
  })
}

test "a withdrawal is listed with the server's time, which is the same after a power failure" {
  with_tunnel(one_crack(), () => {
    wait(1m)
    before = Clock.now().round_down(1ms)
    expect withdraw([1]) == "OK 1"
    after = Clock.now()
    reply = send("a", "HISTORY t all")
    when = time.parse(reply.words().list()[7]) else panic("the entry has no time")
    expect before <= when <= after

    power_loss()
    start([])
    expect send("b", "HISTORY t all") == reply
  })
}

test "a withdrawn record counts for nothing, and one that's like it still counts" {
  lines: List<Text> = [
    "LINING 0-5000 all {on("01-01")} brick",
    "LINING 0-500 all {on("01-01")} rock",
    "LEAK 0-100 all {on("03-01")}",
    "LEAK 0-100 all {on("03-01")}",
  ]
  with_tunnel(lines, () => {
    expect withdraw([2, 3]) == "OK 2"
    expect send("a", "QUERY t all all wet and lining=brick") == "AREA 0-100 all\nOK 1 1200"
    expect withdraw([4]) == "OK 1"
    expect send("a", "QUERY t all all ever-wet") == "OK 0 0"
    expect plan_for("leak").starts_with("ERR nothing ")

    expect withdraw([1]) == "OK 1"
    expect send("a", "TUNNEL u 5000") == "OK"
    expect commit("a", [lines[2]], "u") == "OK 1"
    expect send("a", "HISTORY u all") == "ENTRY 1 LEAK 0-100 all {on("03-01")}\nOK 1"
  })
}

test "a COMMIT that's refused withdraws nothing, and uses up no number" {
  with_tunnel(one_crack(), () => {
    outside: Text = "CRACK 100-6000 1-2 {on("03-01")}"
    another: Text = "CRACK 300-400 1-2 {on("03-01")}"
    expect commit("inspector", ["WITHDRAW 1 typo", outside]).starts_with("ERR outside ")
    expect withdraw([1, 1]).starts_with("ERR withdrawn ")
    expect commit("inspector", [another, "WITHDRAW 2 typo"]) == "ERR missing there's no record 2"
    expect withdraw([0]).starts_with("ERR missing ")
    for line in ["WITHDRAW 1", "WITHDRAW 1 Typo", "WITHDRAW one typo", "WITHDRAW 1 a typo"] {
      expect commit("inspector", [line]).starts_with("ERR bad line 1: ")
    }

    expect send("a", "COMMIT x\nWITHDRAW 1 typo\nEND") == "ERR missing there's no tunnel x"
    expect history() == "ENTRY 1 CRACK 100-200 1-2 {on("03-01")}\nOK 1"

    expect withdraw([1]) == "OK 1"
    expect withdraw([1]) == "ERR withdrawn record 1 is already withdrawn"
    expect_commit([another])
    expect history("300-400") == "ENTRY 2 CRACK 300-400 1-2 {on("03-01")}\nOK 1"
  })
}

test "the first WITHDRAW that's refused decides the error" {
  with_tunnel(one_crack(), () => {
    expect withdraw([1, 1, 2]).starts_with("ERR withdrawn ")
    expect withdraw([1, 2, 1]).starts_with("ERR missing ")
    expect commit("inspector", ["CRACK 0-6000 1-2 {on("03-01")}", "WITHDRAW 2 typo"])
      .starts_with("ERR missing ")
  })
}

test "when clients correct the same record at once, only one correction is saved" {
  with_tunnel([], () => {
    expect commit("a", ["CRACK 0-500 1-2 {on("03-01")}"]) == "OK 1"
    correction: List<Text> = ["WITHDRAW 1 typo", "CRACK 0-5 1-2 {on("03-01")}"]
    replies = simulate(only: [], () => tasks.map_index(3, i => {
      if i < 2 { commit("writer-{i}", correction) } else { send("reader", "RECORDS t all") }
    }))

    expect replies[..2].sorted() == ["ERR withdrawn record 1 is already withdrawn", "OK 2"]
    expect replies[2].ends_with("\nOK 1")
    expect send("a", "RECORDS t all") == "{correction[1]}\nOK 1"
  })
}

test "whatever fails, a withdrawal and its correction are saved together or not at all" {
  with_tunnel([], () => {
    (wrong, right) = ("CRACK 0-500 1-2 {on("03-01")}", "CRACK 0-5 1-2 {on("03-01")}")
    expect commit("setup", [wrong]) == "OK 1"
    reply = simulate(() => commit("writer", ["WITHDRAW 1 typo", right]))

    entries = without_times(send("reader", "HISTORY t all"))
    expect if entries == "ENTRY 1 {wrong} withdrawn NOW typo\nENTRY 2 {right}\nOK 2" {
      not reply.starts_with("ERR down")
    } else {
      entries == "ENTRY 1 {wrong}\nOK 1" and reply != "OK 2"
    }
  })
}

// ## Repairs that are held

test "a job's own repairs are held until its plan is closed, and no others are" {
  with_tunnel(crack_then_leak(), () => {
    expect plan_for("crack,leak") == crack_then_leak_jobs
    expect record("a", ["DONE 2 {on("04-01")}", "DONE 1 {on("04-01")}"]) == "OK 3"
    expect_commit(["REPAIR 300-450 1-3 {on("04-01")} leak"])  // This is just like record 5.
    power_loss()
    start([])

    for (number, job) in [(3, 2), (4, 1), (5, 1)] {
      reply = send("b", "COMMIT t\nWITHDRAW {number} typo\nWITHDRAW 7 typo\nEND")
      expect reply == "ERR held record {number} is held by plan 1 job {job}"
    }

    expect send("b", "COMMIT t\nWITHDRAW 2 typo\nWITHDRAW 6 typo\nEND") == "OK 2"
    expect send("b", "CLOSE 1") == "OK"
    expect send("b", "COMMIT t\nWITHDRAW 4 typo\nEND") == "OK 1"
    expect send("b", "QUERY t all all unrepaired") == "AREA 0-300 1-3\nOK 1 600"
  })
}

// The server wrote these files before jobs knew their own repairs. They hold `two_cracks` in tunnel
// t, and a plan for them whose first job was done on 04-01.
const old_done_job: [(Str, [u8])] = embed "../test/old-data-done/"

test "a job that an earlier version recorded holds every repair in its tunnel that's like its own" {
  with_old_data(old_done_job, () => {
    alike: Text = "REPAIR 100-200 1-2 {on("04-01")} crack"
    expect_commit([
      alike,
      alike.replace("crack", "crack,leak"),
      alike.replace("04-01", "04-02"),
      alike.replace("1-2", "1-3"),
      alike.replace("200", "201"),
    ])
    expect withdraw([3]) == "ERR held record 3 is held by plan 1 job 1"
    expect withdraw([4]) == "ERR held record 4 is held by plan 1 job 1"
    expect withdraw([5, 6, 7, 8]) == "OK 4"

    expect send("a", "TUNNEL u 5000") == "OK"
    expect commit("a", [alike, alike, alike], "u") == "OK 3"
    expect commit("a", ["WITHDRAW 3 typo"], "u") == "OK 1"

    expect send("a", "CLOSE 1") == "OK"
    expect withdraw([3, 4]) == "OK 2"
  })
}

// ## Undoing a job

// Returns the number and the reason of each entry that's withdrawn.
fn withdrawn_entries() -> List<Text> {
  history().lines().filter(line => line.contains(" withdrawn ")).map(line => {
    words = line.words().list()
    "{words[1]} {words[words.size - 1]}"
  })
}

test "a job's date is corrected by undoing it and recording it again" {
  with_tunnel(one_crack(), () => {
    expect plan_for("crack").ends_with("OK 1 1")
    expect record("a", ["DONE 1 {on("06-01")}"]) == "OK 1"
    expect_commit(["CRACK 150-200 1-2 {on("05-01")}"])
    expect send("a", "QUERY t all all cracked") == "OK 0 0"
    expect withdraw([2]) == "ERR held record 2 is held by plan 1 job 1"

    expect record("a", ["UNDO 1 wrong-date", "DONE 1 {on("02-01")}"]).starts_with("ERR early ")
    expect first_job() == "JOB 1 100-200 100 80 done {on("06-01")}"
    expect record("a", ["UNDO 1 wrong-date", "DONE 1 {on("04-01")}"]) == "OK 2"
    expect first_job() == "JOB 1 100-200 100 80 done {on("04-01")}"

    expect send("a", "QUERY t all all cracked") == "AREA 150-200 1-2\nOK 1 50"
    expect history().ends_with("\nOK 4")
    expect withdrawn_entries() == ["2 wrong-date"]
    expect withdraw([2]).starts_with("ERR withdrawn ")
    expect withdraw([4]).starts_with("ERR held ")
  })
}

test "undoing a job withdraws its own repairs, and no others that are like them" {
  with_tunnel(one_crack(), () => {
    expect plan_for("crack").ends_with("OK 1 1")
    expect plan_for("crack").ends_with("OK 2 1")
    for plan in 1..=2 { expect record("a", ["DONE 1 {on("04-01")}"], plan) == "OK 1" }

    expect_commit(["REPAIR 100-200 1-2 {on("04-01")} crack"])

    expect record("a", ["UNDO 1 wrong-plan"]) == "OK 1"
    expect withdrawn_entries() == ["2 wrong-plan"]
    expect first_job() == "JOB 1 100-200 100 80 stale"
    expect record("a", ["UNDO 1 wrong-plan"]).starts_with("ERR planned ")

    expect withdraw([4]) == "OK 1"
    expect send("a", "QUERY t all all cracked") == "OK 0 0"
    expect withdraw([3]) == "ERR held record 3 is held by plan 2 job 1"
    expect send("a", "CLOSE 2") == "OK"
    expect withdraw([3]) == "OK 1"
    expect send("a", "QUERY t all all cracked") == "AREA 100-200 1-2\nOK 1 100"
    expect first_job() == "JOB 1 100-200 100 80 planned"
  })
}

test "a job isn't early for withdrawn damage, and all of its repairs are undone together" {
  with_tunnel(crack_and_leak() + ["CRACK 100-200 1-2 {on("06-01")}"], () => {
    expect withdraw([3]) == "OK 1"
    jobs = plan_for("crack,leak")
    expect jobs.starts_with("JOB 1 100-400 700 200 planned\n") and jobs.count("AREA") == 5

    expect record("a", ["DONE 1 {on("04-01")}", "UNDO 1 typo"]).starts_with("ERR planned ")
    expect record("a", ["DONE 1 {on("04-01")}"]) == "OK 5"
    expect record("a", ["UNDO 1 typo", "DONE 1 {on("04-02")}"]) == "OK 10"
    expect history().ends_with("\nOK 13")
    expect withdrawn_entries() == List.filled_by(6, i => "{i + 3} typo")
    expect send("a", "RECORDS t all").ends_with("\nOK 7")
  })
}

test "the first line that's refused decides a RECORD's error, and nothing is undone" {
  with_plan(() => {
    expect record("a", ["DONE 1 {on("04-01")}"]) == "OK 2"
    (jobs, entries) = (send("a", "JOBS 1"), send("a", "HISTORY t all"))
    (undo, redo) = ("UNDO 1 typo", "DONE 1 {on("05-01")}")
    for (lines, reply) in [
      ("{undo}\nUNDO 3 typo\nUNDO 2 typo", "ERR missing "),
      ("{undo}\nUNDO 2 typo\nUNDO 3 typo", "ERR planned "),
      ("{undo}\n{undo}", "ERR planned "),
      ("{undo}\n{redo}\n{undo}", "ERR planned "),
      ("{undo}\n{redo}\n{redo}", "ERR done "),
      ("{redo}\n{undo}", "ERR done "),
      ("DONE 2 {on("03-01")}\nUNDO 3 typo", "ERR early "),
      ("{undo}\nDONE 1 9999-01-01T00:00:00Z", "ERR future "),
      ("DONE 2 9999-01-01T00:00:00Z\nUNDO 3 typo", "ERR missing "),
      ("{undo}\nUNDO 2", "ERR bad line 2: "),
      ("UNDO 1 Typo", "ERR bad line 1: "),
      ("WITHDRAW 1 typo", "ERR bad line 1: "),
    ] {
      expect record("a", [lines]).starts_with(reply)
    }

    expect (send("a", "JOBS 1"), send("a", "HISTORY t all")) == (jobs, entries)
  })
}

test "a job that an earlier version recorded can't be undone" {
  with_old_data(old_done_job, () => {
    expect record("a", ["UNDO 1 typo", "DONE 1 {on("04-02")}"]).starts_with("ERR held ")
    expect first_job() == "JOB 1 100-200 100 80 done {on("04-01")}"
  })
}

test "a job from before areas had defects can be undone, if this version recorded it" {
  with_old_data(old_plan, () => {
    expect record("a", ["DONE 1 {on("05-01")}"]) == "OK 3"
    expect record("a", ["UNDO 1 typo"]) == "OK 3"
    expect send("a", "QUERY t all all unrepaired").ends_with("OK 3 700")
  })
}

test "when clients undo the same job at once, it's undone once" {
  with_plan(() => {
    expect record("a", ["DONE 1 {on("04-01")}"]) == "OK 2"
    replies = simulate(only: [], () => tasks.map_index(3, i => {
      if i < 2 { record("crew-{i}", ["UNDO 1 typo"]) } else { commit("b", ["WITHDRAW 5 typo"]) }
    }))

    expect replies[..2].sorted() == ["ERR planned job 1 has nothing to undo", "OK 2"]
    expect replies[2].starts_with("ERR held ") or replies[2].starts_with("ERR withdrawn ")
    expect send("a", "JOBS 1") == two_jobs
  })
}

test "whatever fails, a job is undone and recorded again together or not at all" {
  with_plan(() => {
    expect record("setup", ["DONE 2 {on("05-01")}"]) == "OK 1"
    reply = simulate(() => record("writer", ["UNDO 2 wrong-date", "DONE 2 {on("04-01")}"]))
    if reply.is_empty() { wait(5s) }  // It may still be on its way to disk.

    was_saved = send("reader", "JOBS 1").contains("150 done {on("04-01")}\n")
    when = if was_saved { on("04-01") } else { on("05-01") }
    expect send("reader", "JOBS 1") == two_jobs.replace("150 planned", "150 done {when}")
    expect send("reader", "RECORDS t 4000-4010")
      == "CRACK 4000-4010 all {on("03-01")}\nREPAIR 4000-4010 all {when} crack\nOK 2"
    expect if was_saved { not reply.starts_with("ERR down") } else { reply != "OK 2" }
  })
}

// ## Stale jobs

test "a job is stale once a defect that it lists is withdrawn, and is recorded as before" {
  with_tunnel(two_cracks() + ["LEAK 100-200 1-2 {on("03-01")}"], () => {
    expect plan_for("crack").ends_with("OK 1 2")
    expect_commit(["CRACK 100-200 2-3 {on("03-01")}"])
    expect withdraw([2, 3, 4]) == "OK 3"
    send_sigterm()
    start([])

    expect send("a", "JOBS 1") == """
      JOB 1 100-200 100 80 planned
      AREA 100-200 1-2 crack
      JOB 2 1000-1100 100 80 stale
      AREA 1000-1100 1-2 crack
      OK 1 2
      """
    expect record("a", ["DONE 2 {on("02-01")}"]).starts_with("ERR early ")
    expect record("a", ["DONE 2 {on("04-01")}"]) == "OK 1"
    expect statuses() == ["planned", "done {on("04-01")}"]
    expect record("a", ["UNDO 2 typo"]) == "OK 1"
    expect statuses() == ["planned", "stale"]
  })
}

test "a job is stale only for a defect that's withdrawn where the job lists it" {
  (line, status) = each<(Text, Text)>(
    ("CRACK 299-300 2-3 {on("02-01")}", "stale"),
    ("LEAK 0-201 12-3 {on("02-01")}", "stale"),
    ("LEAK 399-5000 3-4 {on("02-01")}", "stale"),
    ("LEAK 0-200 all {on("02-01")}", "planned"),
    ("LEAK 0-5000 4-2 {on("02-01")}", "planned"),
    ("CRACK 300-400 all {on("02-01")}", "planned"),
    ("REPAIR 0-5000 all {on("02-01")} crack,leak", "planned"),
    ("LINING 0-5000 all {on("02-01")} brick", "planned"),
  )
  with_tunnel(crack_and_leak(), () => {
    expect plan_for("crack,leak").ends_with("OK 1 1")
    expect_commit([line])
    expect statuses() == ["planned"]
    expect withdraw([3]) == "OK 1"
    expect statuses() == [status]
  })
}

test "a job isn't stale for what was withdrawn before its plan, or in another tunnel" {
  with_tunnel(one_crack() + one_crack(), () => {
    expect plan_for("crack").ends_with("OK 1 1")
    expect withdraw([1]) == "OK 1"
    expect plan_for("crack").starts_with("JOB 1 100-200 100 80 planned\n")

    expect send("a", "TUNNEL u 5000") == "OK"
    expect commit("a", one_crack() + one_crack(), "u") == "OK 2"
    expect commit("a", ["WITHDRAW 1 typo", "WITHDRAW 2 typo"], "u") == "OK 2"
    expect (statuses(1), statuses(2)) == (["stale"], ["planned"])
  })
}

test "when a crack is withdrawn as a plan is made, the plan either leaves it out or is stale" {
  with_tunnel(two_cracks(), () => {
    _ = simulate(only: [], () => tasks.all(() => plan_for("crack"), () => withdraw([2])))
    expect statuses() == ["planned"] or statuses() == ["planned", "stale"]
  })
}

test "a new plan is listed as stale if a withdrawal was still being saved when it began" {
  with_tunnel(one_crack(), () => {
    set_disk_fault(:slow(1s))
    expect write_bytes("b", "COMMIT t\nWITHDRAW 1 typo\nEND\n", 100ms).bytes().is_empty()
    expect plan_for("crack") == "JOB 1 100-200 100 80 stale\nAREA 100-200 1-2 crack\nOK 1 1"
    expect statuses() == ["stale"]
  })
}

test "data from before this version has a history, and its jobs go stale and are undone" {
  with_old_data(old_done_job, () => {
    expect history("100-200") == """
      ENTRY 1 CRACK 100-200 1-2 {on("03-01")}
      ENTRY 3 REPAIR 100-200 1-2 {on("04-01")} crack
      OK 2
      """
    expect withdraw([3]).starts_with("ERR held ")
    expect record("a", ["UNDO 1 typo"]).starts_with("ERR held ")

    expect withdraw([2]) == "OK 1"
    expect statuses() == ["done {on("04-01")}", "stale"]
    expect record("a", ["DONE 2 {on("04-02")}"]) == "OK 1"
    expect record("a", ["UNDO 2 typo"]) == "OK 1"
    expect send("a", "CLOSE 1") == "OK"
    expect withdraw([3]) == "OK 1"
  })
}

test "a job from before areas had defects is stale unless it's done, even if all is open" {
  with_old_data(old_plan, () => {
    expect_commit(["CRACK 100-400 all {on("03-15")}", "LEAK 100-400 all {on("03-15")}"])
    expect statuses() == ["stale"]
    expect record("a", ["DONE 1 {on("04-01")}"]) == "OK 3"
    expect statuses() == ["done {on("04-01")}"]
    expect record("a", ["UNDO 1 typo"]) == "OK 3"
    expect statuses() == ["stale"]
  })
}

test "a job from before areas had defects is stale for any of its plan's" {
  with_old_data(old_plan, () => {
    expect_commit(["LEAK 100-101 1-2 {on("02-01")}"])
    expect withdraw([3]) == "OK 1"
    expect statuses() == ["stale"]
  })
}

test "a job is stale while another plan's job has done its work, and is recorded as before" {
  with_tunnel(two_cracks(), () => {
    for id in 1..=2 { expect plan_for("crack").ends_with("OK {id} 2") }
    expect record("crew", ["DONE 1 {on("04-01")}"]) == "OK 1"
    listing = """
      JOB 1 100-200 100 80 stale
      AREA 100-200 1-2 crack
      JOB 2 1000-1100 100 80 planned
      AREA 1000-1100 1-2 crack
      OK 2 2
      """
    expect send("b", "JOBS 2") == listing
    send_sigterm()
    start([])
    expect send("a", "JOBS 2") == listing

    expect record("a", ["UNDO 1 typo"]) == "OK 1"
    expect statuses(1) + statuses(2) == ["planned", "planned", "planned", "planned"]
    expect record("a", ["DONE 1 {on("04-01")}"]) == "OK 1"
    expect record("a", ["DONE 1 {on("04-02")}"], plan: 2) == "OK 1"
  })
}

test "a job is stale while any of its work is repaired, and for good after a withdrawal" {
  with_tunnel(one_crack() + ["LEAK 100-200 1-2 {on("03-01")}"], () => {
    expect plan_for("crack,leak")
      == "JOB 1 100-200 100 80 planned\nAREA 100-200 1-2 crack,leak\nOK 1 1"
    for (line, status) in [
      ("REPAIR 100-200 1-2 {on("03-01")} crack", "planned"),
      ("REPAIR 200-300 1-2 {on("04-01")} crack,leak", "planned"),
      ("REPAIR 100-200 2-3 {on("04-01")} crack,leak", "planned"),
      ("REPAIR 199-200 1-2 {on("04-01")} leak", "stale"),
      ("LEAK 199-200 1-2 {on("05-01")}", "planned"),
      ("WITHDRAW 1 typo", "stale"),
      ("CRACK 100-200 1-2 {on("05-01")}", "stale"),
    ] {
      expect_commit([line])
      expect statuses() == [status]
    }
  })
}

test "a job that an earlier version planned is stale while its work is repaired" {
  with_old_data(old_done_job, () => {
    expect statuses()[1] == "planned"
    expect_commit(["REPAIR 1000-1001 all {on("04-01")} crack"])
    expect statuses()[1] == "stale"
    expect withdraw([4]) == "OK 1"
    expect statuses()[1] == "planned"
  })
}

test "another plan's JOBS sees all of a RECORD or none of it" {
  with_tunnel(two_cracks(), () => {
    for id in 1..=2 { expect plan_for("crack").ends_with("OK {id} 2") }
    replies = simulate(only: [], () => tasks.map_index(2, i => {
      if i == 0 { return statuses(2) }
      [record("crew", ["DONE 1 {on("04-01")}", "DONE 2 {on("04-01")}"])]
    }))

    expect replies[1] == ["OK 2"]
    expect replies[0] == ["planned", "planned"] or replies[0] == ["stale", "stale"]
    expect statuses(2) == ["stale", "stale"]
  })
}

test "a new plan is listed as stale if a repair was still being saved when it began" {
  with_tunnel(one_crack(), () => {
    set_disk_fault(:slow(1s))
    repair = "COMMIT t\nREPAIR 100-101 1-2 {on("04-01")} crack\nEND\n"
    expect write_bytes("b", repair, 100ms).bytes().is_empty()
    expect plan_for("crack") == "JOB 1 100-200 100 80 stale\nAREA 100-200 1-2 crack\nOK 1 1"
  })
}

// ## Correcting a tunnel's length

fn resize(length: Int) -> Text { send("owner", "RESIZE t {length}") }

test "a longer tunnel takes records in its new part, on any connection and after a restart" {
  with_tunnel([], () => {
    leak: Text = "LEAK 4900-5100 1-2 {on("03-01")}"
    expect commit("inspector", [leak]).starts_with("ERR outside ")
    expect resize(6000) == "OK"
    expect_commit([leak])
    send_sigterm()
    start([])

    expect send("a", "TUNNELS") == "TUNNEL t 6000\nOK 1"
    expect send("a", "QUERY t all all wet") == "AREA 4900-5100 1-2\nOK 1 200"
  })
}

test "a lining isn't stretched to the new end, and the next record takes the next number" {
  with_tunnel(["LINING 0-5000 all {on("01-01")} brick"], () => {
    expect resize(5200) == "OK"
    expect send("a", "QUERY t all all lining=brick") == "AREA 0-5000 all\nOK 1 60000"
    expect send("a", "QUERY t all all not lining=brick") == "AREA 5000-5200 all\nOK 1 2400"
    expect_commit(["LINING 5000-5200 all {on("02-01")} concrete"])
    expect history("5000-5200") == "ENTRY 2 LINING 5000-5200 all {on("02-01")} concrete\nOK 1"
  })
}

test "a shorter tunnel has no surface past its new end" {
  with_tunnel(one_crack(), () => {
    expect resize(500) == "OK"
    expect send("a", "QUERY t all all not wet") == "AREA 0-500 all\nOK 1 6000"
    expect send("a", "QUERY t 0-501 all cracked").starts_with("ERR outside ")
    expect send("a", "RECORDS t 0-501").starts_with("ERR outside ")
    expect send("a", "HISTORY t 0-501").starts_with("ERR outside ")
    expect send("a", "PLAN t 0-501 all crack {night} cracked").starts_with("ERR outside ")
    expect commit("inspector", ["LEAK 499-501 all {on("03-01")}"]).starts_with("ERR outside ")
    expect_commit(["LEAK 499-500 all {on("03-01")}"])
  })
}

test "a plan stays open when its tunnel is resized" {
  with_tunnel(one_crack(), () => {
    listing = "JOB 1 100-200 100 80 planned\nAREA 100-200 1-2 crack\nOK 1 1"
    expect plan_for("crack") == listing
    for length in [8000, 3000] { expect resize(length) == "OK" }
    expect send("a", "JOBS 1") == listing
    expect record("a", ["DONE 1 {on("04-01")}"]) == "OK 1"
    expect send("a", "QUERY t all all cracked") == "OK 0 0"
  })
}

test "RESIZE takes the lengths that TUNNEL does, and checks them before its tunnel" {
  with_tunnel([], () => {
    for rest in ["t 0", "t 100000001", "t 50m", "t", "u 0", "T 5", "t 5 5"] {
      expect send("a", "RESIZE {rest}").starts_with("ERR bad ")
    }

    expect send("a", "RESIZE u 100") == "ERR missing there's no tunnel u"
    expect send("a", "TUNNEL t 6000").starts_with("ERR exists ")
    expect send("a", "TUNNELS") == "TUNNEL t 5000\nOK 1"

    for length in [5000, 100_000_000, 1] { expect resize(length) == "OK" }
    expect send("a", "QUERY t all all not wet") == "AREA 0-1 all\nOK 1 12"
  })
}

// The server wrote these files before RESIZE existed. They hold tunnels t and u, both 50 m long,
// and `one_crack` in t.
const old_lengths: [(Str, [u8])] = embed "../test/old-data-lengths/"

test "a tunnel from before RESIZE existed can be resized, and no other changes" {
  with_old_data(old_lengths, () => {
    expect resize(7000) == "OK"
    expect send("a", "TUNNELS") == "TUNNEL t 7000\nTUNNEL u 5000\nOK 2"
    expect send("a", "QUERY t 0-7000 all cracked") == "AREA 100-200 1-2\nOK 1 100"
    expect send("a", "QUERY u 0-7000 all cracked").starts_with("ERR outside ")
  })
}

test "a tunnel can end where its furthest record does, and can't cut off any of it" {
  line = each<Text>(
    "CRACK 400-600 1-2 {on("03-01")}",
    "LEAK 599-600 all {on("03-01")}",
    "REPAIR 400-600 1-2 {on("03-01")} crack",
    "LINING 0-600 all {on("03-01")} brick",
  )
  with_tunnel(one_crack() + [line], () => {
    for length in [200, 599] {
      expect resize(length) == "ERR outside record 2 would pass the tunnel's end at {length}"
    }

    expect send("a", "TUNNELS") == "TUNNEL t 5000\nOK 1"
    expect resize(600) == "OK"
  })
}

test "withdrawn records can be cut off, and stay in the whole history" {
  with_tunnel(
    ["LINING 0-5000 all {on("03-01")} brick", "CRACK 4000-4100 1-2 {on("03-01")}"],
    () => {
      expect_commit(["WITHDRAW 1 typo", "WITHDRAW 2 typo", "LINING 0-500 all {on("03-01")} brick"])
      entries = send("a", "HISTORY t all")
      expect resize(500) == "OK"

      expect send("a", "HISTORY t all") == entries and entries.ends_with("\nOK 3")
      expect history("0-500").ends_with("\nOK 2")
      expect history("4000-4100").starts_with("ERR outside ")
      expect send("a", "QUERY t all all not ever-cracked") == "AREA 0-500 all\nOK 1 6000"
    },
  )
}

test "a job can be cut off only if it isn't done, and then keeps its areas but can't be recorded" {
  with_tunnel(two_cracks(), () => {
    expect plan_for("crack").ends_with("OK 1 2")
    expect record("a", ["DONE 2 {on("04-01")}"]) == "OK 1"
    expect withdraw([2]) == "OK 1"
    expect resize(1050).starts_with("ERR outside record 3 ")

    expect record("a", ["UNDO 2 typo"]) == "OK 1"
    jobs = send("a", "JOBS 1")
    expect resize(1050) == "OK"
    both: List<Text> = ["DONE 1 {on("04-01")}", "DONE 2 {on("04-01")}"]
    expect record("a", both).starts_with("ERR outside ")
    expect send("a", "JOBS 1") == jobs and statuses() == ["planned", "stale"]

    expect resize(1100) == "OK"
    expect record("a", both) == "OK 2"
  })
}

test "when a tunnel is shortened as a leak is committed at its end, just one of them succeeds" {
  with_tunnel([], () => {
    replies = simulate(only: [], () => tasks.map_index(2, i => {
      if i == 0 { resize(500) } else { commit("inspector", ["LEAK 4900-5000 1-2 {on("03-01")}"]) }
    }))

    saved = (send("a", "TUNNELS"), history())
    expect if replies[0] == "OK" {
      replies[1].starts_with("ERR outside ") and saved == ("TUNNEL t 500\nOK 1", "OK 0")
    } else {
      replies == ["ERR outside record 1 would pass the tunnel's end at 500", "OK 1"]
        and saved == ("TUNNEL t 5000\nOK 1", "ENTRY 1 LEAK 4900-5000 1-2 {on("03-01")}\nOK 1")
    }
  })
}

test "a commit goes by the length at its END" {
  (length, reply) =
    each<(Int, Text)>((500, "ERR outside 4900-5000 passes the tunnel's end at 500"), (6000, "OK 2"))
  with_tunnel([], () => {
    expect send("a", "COMMIT t\nLEAK 4900-5000 1-2 {on("03-01")}") == ""
    expect resize(length) == "OK"
    expect send("a", "LEAK 5000-5100 1-2 {on("03-01")}\nEND") == reply
  })
}

test "a RESIZE to a length that's still being saved isn't confirmed until it is" {
  with_tunnel([], () => {
    set_disk_fault(:slow(1s))
    for name in ["a", "b"] {
      expect write_bytes(name, "RESIZE t 500\n", 100ms).bytes().is_empty()
    }

    expect resize(500) == "OK"
    expect send("c", "TUNNELS") == "TUNNEL t 500\nOK 1"
  })
}

test "whatever fails, a confirmed length is kept" {
  with_tunnel([], () => {
    reply = simulate(() => resize(500))

    listing = send("reader", "TUNNELS")
    expect if listing == "TUNNEL t 500\nOK 1" {
      not reply.starts_with("ERR down")
    } else {
      listing == "TUNNEL t 5000\nOK 1" and reply != "OK"
    }
  })
}

// ## Linings that a condition names

fn two_linings() -> List<Text> {
  ["LINING 0-1000 all {on("01-01")} brick", "LINING 4000-5000 all {on("01-01")} rock"]
}

test "a condition that names a lining which its tunnel lacks gets neither an answer nor a plan" {
  with_tunnel(two_linings() + one_crack(), () => {
    for condition in [
      "cracked and lining=brik",
      "not lining=brik",
      "cracked or lining=brik",
      "lining=rock or lining=brik or lining=stone",
    ] {
      expect send("a", "QUERY t all all {condition}") == no_lining("brik")
      expect plan_for("crack", condition) == no_lining("brik")
    }

    expect plan_for("leak", "lining=bric") == no_lining("bric")
    expect send("a", "PLANS") == "OK 0"
    expect send("a", "QUERY t 0-1000 all lining=rock") == "OK 0 0"
  })
}

test "a missing lining comes after a malformed request, an unknown tunnel and a span outside it" {
  with_tunnel(two_linings(), () => {
    expect send("a", "QUERY t all all lining=brik and").starts_with("ERR bad ")
    expect send("a", "QUERY u all all lining=brick") == "ERR missing there's no tunnel u"
    expect send("a", "QUERY t 0-5001 all lining=brik").starts_with("ERR outside ")
    expect send("a", "PLAN t 0-5001 all crack {night} lining=brik").starts_with("ERR outside ")

    expect send("a", "TUNNEL u 5000") == "OK"
    expect send("a", "QUERY u all all lining=brick") == no_lining("brick", "u")
  })
}

test "a plan isn't saved if its lining's withdrawal was still being saved when it began" {
  with_tunnel(two_linings() + one_crack(), () => {
    set_disk_fault(:slow(1s))
    expect write_bytes("b", "COMMIT t\nWITHDRAW 1 typo\nEND\n", 100ms).bytes().is_empty()
    expect plan_for("crack", "lining=brick") == no_lining("brick")
    expect send("a", "PLANS") == "OK 0"
  })
}

test "while a lining is renamed, a query finds all of it or is told that it's missing" {
  with_tunnel(two_linings(), () => {
    replies = simulate(only: [], () => tasks.map_index(3, i => match i {
      0 => commit("inspector", ["WITHDRAW 1 typo", "LINING 0-1000 all {on("03-01")} stone"])
      1 => send("a", "QUERY t all all lining=brick")
      else => send("b", "QUERY t all all lining=stone")
    }))

    whole = "AREA 0-1000 all\nOK 1 12000"
    expect replies[0] == "OK 2"
    expect replies[1] == whole or replies[1] == no_lining("brick")
    expect replies[2] == whole or replies[2] == no_lining("stone")
  })
}

test "whatever fails, the linings that can be named are those that were saved" {
  with_tunnel(two_linings(), () => {
    reply = simulate(() => commit("inspector", [
      "WITHDRAW 1 typo",
      "LINING 0-1000 all {on("03-01")} stone",
    ]))
    if reply.is_empty() { wait(5s) }  // It may still be on its way to disk.

    saved = send("reader", "RECORDS t all")
    for name in ["brick", "rock", "stone"] {
      expect send("reader", "QUERY t 2000-2001 all lining={name}")
        == if saved.contains(name) { "OK 0 0" } else { no_lining(name) }
    }
  })
}

test "the server starts on a full disk, and knows its linings" {
  with_tunnel(two_linings(), () => {
    send_sigterm()
    set_disk_fault(:full)
    start([])
    expect send("a", "QUERY t 0-1000 all lining=rock") == "OK 0 0"
  })
}

// The server wrote these files before it checked a condition's linings. All of tunnel t is lined
// with brick twice, and then with concrete.
const old_linings: [(Str, [u8])] = embed "../test/old-data-linings/"

test "a lining can be named until its last record is withdrawn, even if it's under another" {
  with_old_data(old_linings, () => {
    query = "QUERY t all all lining=brick"
    for number in [1, 2] {
      expect send("a", query) == "OK 0 0"
      expect withdraw([number]) == "OK 1"
    }

    expect send("a", query) == no_lining("brick")
    send_sigterm()
    start([])
    expect send("b", query) == no_lining("brick")
    expect send("b", "COMMIT t\nLINING 0-100 all {on("03-01")} brick\nEND") == "OK 1"
    expect send("b", query) == "AREA 0-100 all\nOK 1 1200"
  })
}

// ## Large and slow requests

// Makes tunnel t large, and has clients that stop reading take all of this address's turns.
fn take_every_turn() {
  count = turns.max_small_read + 1
  expect commit("setup", List.filled_by(count, _ => "CRACK 0-5 1-2 {on("03-01")}")) == "OK {count}"
  for name in ["stalled-1", "stalled-2"] { _ = write_bytes(name, "RECORDS t all\n", 0s) }
}

test "clients that stop reading large replies hold up only large requests, and not for long" {
  with_tunnel([], () => {
    take_every_turn()

    expect send("a", "QUERY t 100-200 all cracked") == "OK 0 0"
    expect write_bytes("a", "QUERY t all all cracked\n", 40s).bytes().starts_with("ERR busy ")
    expect write_bytes("a", "QUERY t all all cracked\n", 40s).bytes() == "AREA 0-5 1-2\nOK 1 5\n"
  })
}

test "a query that was waiting for its turn goes by the new length" {
  with_tunnel([], () => {
    take_every_turn()
    expect write_bytes("a", "QUERY t all all not wet\n", 1s).bytes().is_empty()
    expect send("b", "RESIZE t 500") == "OK"
    close("stalled-1")
    expect write_bytes("a", "", 10s).bytes() == "AREA 0-500 all\nOK 1 6000\n"
  })
}

test "a query's linings are checked before it waits for its turn, and again when that begins" {
  with_tunnel([], () => {
    expect commit("b", ["LINING 0-5 all {on("03-01")} brick"]) == "OK 1"
    take_every_turn()
    expect send("a", "QUERY t all all lining=brik") == no_lining("brik", "t")
    expect write_bytes("a", "QUERY t all all lining=brick\n", 1s).bytes().is_empty()
    expect commit("b", ["WITHDRAW 1 typo"]) == "OK 1"
    close("stalled-1")
    expect write_bytes("a", "", 10s).bytes() == "{no_lining("brick", "t")}\n"
  })
}

test "JOBS waits for a turn only if its jobs are among many records" {
  with_plan(() => {
    expect commit("a", ["LEAK 0-5 all {on("03-01")}"]) == "OK 1"
    expect send("a", "PLAN t all all leak {night} wet").ends_with("OK 2 2")
    take_every_turn()

    expect send("a", "JOBS 1") == two_jobs
    expect write_bytes("a", "JOBS 2\n", 40s).bytes().starts_with("ERR busy ")
  })
}

test "a commit is confirmed without waiting for a large query that was sent after it" {
  with_tunnel([], () => {
    take_every_turn()
    expect send("a", "COMMIT t\nLEAK 0-5 all {on("03-01")}\nEND\nQUERY t all all wet") == "OK 1"
  })
}

test "no reply waits for a later request, whether that needs the disk or a turn" {
  (first, reply) = each<(Text, Text)>(
    ("COMMIT t\nLEAK 0-5 all {on("03-01")}\nEND", "OK 1"),
    ("JOBS 1", two_jobs),
    ("CLOSE 9", "ERR missing there's no plan 9"),
  )
  (second, is_large) = each<(Text, Bool)>(
    ("TUNNEL x 5", false),
    ("RESIZE t 20000", false),
    ("COMMIT t\nLEAK 0-5 all {on("03-01")}\nEND", false),
    ("PLAN t all all leak {night} wet", false),
    ("RECORD 1\nDONE 1 {on("04-01")}\nEND", false),
    ("CLOSE 1", false),
    ("RECORDS t all", true),
    ("HISTORY t all", true),
    ("QUERY t all all wet", true),
    ("PLAN t all all leak {night} wet", true),
  )
  with_plan(() => {
    if is_large { take_every_turn() } else { set_disk_fault(:slow(1s)) }
    expect send("a", "{first}\n{second}") == reply
  })
}

test "a body that trickles in is cut off in the end, and saves nothing" {
  with_tunnel([], () => {
    expect send("slow", "COMMIT t") == ""
    for _ in 0..11 {
      expect not write_bytes("slow", "CRACK 0-5 1-2 {on("03-01")}\n", 50s).is_closed()
    }

    expect write_bytes("slow", "CRACK 0-5 1-2 {on("03-01")}\n", 50s).is_closed()
    expect send("a", "RECORDS t all") == "OK 0"
  })
}
