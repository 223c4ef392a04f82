// PLAN, PLANS and CLOSE.
import server/scenarios { power_loss, start }
import ../main { with_server }
import ./helpers {
  commit, crack_and_leak, crack_then_leak, crack_then_leak_jobs, night, on, plan_for, record, send,
  two_jobs, with_plan, with_tunnel,
}

with scenarios

// ## What a plan lists

test "a plan takes only the surface that's in its window, meets its condition and needs its repair" {
  with_plan(() => {
    expect send("a", "PLAN t 0-165 12-6 crack,leak {night} not cracked")
      == "JOB 1 150-165 15 98 planned\nAREA 150-165 12-1 leak\nOK 2 1"
    expect send("a", "PLAN t all all leak {night} not wet").starts_with("ERR nothing ")
  })
}

test "each area is listed and repaired with its own defects" {
  with_tunnel(crack_and_leak(), () => {
    expect plan_for("crack,leak") == """
      JOB 1 100-400 700 200 planned
      AREA 100-200 1-3 crack
      AREA 200-300 1-2 crack
      AREA 200-300 2-3 crack,leak
      AREA 200-300 3-4 leak
      AREA 300-400 2-4 leak
      OK 1 1
      """
    expect record("a", ["DONE 1 {on("05-01")}"]) == "OK 5"
    expect send("a", "RECORDS t all") == """
      CRACK 100-300 1-3 2026-03-01T00:00:00.000Z
      LEAK 200-400 2-4 2026-03-01T00:00:00.000Z
      REPAIR 100-200 1-3 2026-05-01T00:00:00.000Z crack
      REPAIR 200-300 1-2 2026-05-01T00:00:00.000Z crack
      REPAIR 200-300 2-3 2026-05-01T00:00:00.000Z crack,leak
      REPAIR 200-300 3-4 2026-05-01T00:00:00.000Z leak
      REPAIR 300-400 2-4 2026-05-01T00:00:00.000Z leak
      OK 7
      """
    expect send("a", "QUERY t all all unrepaired") == "OK 0 0"
  })
}

test "an area lists the plan's open defects, whichever the condition names" {
  with_tunnel(crack_and_leak(), () => {
    expect plan_for("crack,leak", "cracked") == """
      JOB 1 100-300 400 140 planned
      AREA 100-200 1-3 crack
      AREA 200-300 1-2 crack
      AREA 200-300 2-3 crack,leak
      OK 1 1
      """
    expect plan_for("leak") == "JOB 1 200-400 400 140 planned\nAREA 200-400 2-4 leak\nOK 2 1"
  })
}

test "a change of defects doesn't move the end of a job" {
  with_tunnel(crack_then_leak(), () => expect plan_for("crack,leak") == crack_then_leak_jobs)
}

test "a plan with too many jobs is rejected" {
  with_server(() => {
    expect send("a", "TUNNEL t 10001") == "OK"
    expect commit("a", ["LEAK 0-10001 all {on("03-01")}"]) == "OK 1"
    expect send("a", "PLAN t all all leak closure=1 setup=0 rate=12 reach=9 gap=0 wet")
      .starts_with("ERR full ")
    expect send("a", "PLANS") == "OK 0"
  })
}

// ## Saving and closing a plan

test "a plan survives a power failure, and repairs nothing by itself" {
  with_plan(() => {
    power_loss()
    start([])
    expect send("a", "PLANS") == "PLAN 1 t crack\nOK 1"
    expect send("a", "JOBS 1") == two_jobs
    expect send("a", "QUERY t all all cracked").ends_with("OK 3 260")
  })
}

test "a closed plan is gone, and its number isn't used again" {
  with_plan(() => {
    expect send("a", "CLOSE 1") == "OK"
    expect send("a", "CLOSE 1").starts_with("ERR missing ")
    expect send("a", "JOBS 1").starts_with("ERR missing ")
    expect send("a", "PLANS") == "OK 0"
    expect send("a", "PLAN t all all leak {night} wet").ends_with("OK 2 1")
  })
}

test "whatever fails, a plan is saved with all of its jobs or not at all" {
  with_plan(() => {
    reply = simulate(() => send("writer", "PLAN t all all crack {night} unrepaired"))

    (jobs, whole) = (send("reader", "JOBS 2"), two_jobs.replace("OK 1 2", "OK 2 2"))
    expect if jobs == whole {
      not reply.starts_with("ERR down")
    } else {
      jobs == "ERR missing there's no plan 2" and not reply.contains("JOB")
    }
  })
}
