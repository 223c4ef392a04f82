// Data that the server saved before one of its features existed. Each section has its own files.
import server/scenarios { power_loss, send_sigterm, start }
import ../main { with_old_data }
import ./helpers {
  commit, expect_commit, first_job, history, no_lining, on, record, resize, send, statuses,
  withdraw,
}

with scenarios

// ## From before areas had defects

// These hold `crack_and_leak` in tunnel t, and a plan for both.
const old_plan: [(Str, [u8])] = embed "../../test/old-data/"

test "a plan from before areas had defects keeps its areas, and has its defects on each" {
  with_old_data(old_plan, () => {
    expect send("a", "JOBS 1") == """
      JOB 1 100-400 700 200 stale
      AREA 100-200 1-3 crack,leak
      AREA 200-300 1-4 crack,leak
      AREA 300-400 2-4 crack,leak
      OK 1 1
      """
    expect record("a", ["DONE 1 {on("05-01")}"]) == "OK 3"

    power_loss()
    start([])
    expect send("b", "RECORDS t all").count(" 2026-05-01T00:00:00.000Z crack,leak\n") == 3
    expect send("b", "QUERY t all all unrepaired") == "OK 0 0"
  })
}

test "a job from before areas had defects is never early" {
  with_old_data(old_plan, () => {
    expect record("a", ["DONE 1 2025-05-01T00:00:00Z"]) == "OK 3"
    expect send("a", "QUERY t all all unrepaired").ends_with("OK 3 700")
  })
}

test "a job from before areas had defects can be undone, if it's recorded now" {
  with_old_data(old_plan, () => {
    expect record("a", ["DONE 1 {on("05-01")}"]) == "OK 3"
    expect record("a", ["UNDO 1 typo"]) == "OK 3"
    expect send("a", "QUERY t all all unrepaired").ends_with("OK 3 700")
  })
}

test "a job from before areas had defects is stale unless it's done, even if all is open" {
  with_old_data(old_plan, () => {
    expect_commit(["CRACK 100-400 all {on("03-15")}", "LEAK 100-400 all {on("03-15")}"])
    expect statuses() == ["stale"]
    expect record("a", ["DONE 1 {on("04-01")}"]) == "OK 3"
    expect statuses() == ["done {on("04-01")}"]
    expect record("a", ["UNDO 1 typo"]) == "OK 3"
    expect statuses() == ["stale"]
  })
}

test "a job from before areas had defects stays stale when damage under it is withdrawn" {
  with_old_data(old_plan, () => {
    expect_commit(["LEAK 100-101 1-2 {on("02-01")}"])
    expect statuses() == ["stale"]
    expect withdraw([3]) == "OK 1"
    expect statuses() == ["stale"]
  })
}

// ## From before UNDO existed

// These hold `two_cracks` in tunnel t, and a plan for them whose first job was done on 04-01.
const old_done_job: [(Str, [u8])] = embed "../../test/old-data-done/"

test "a job recorded before UNDO existed holds every repair in its tunnel that's like its own" {
  with_old_data(old_done_job, () => {
    alike: Text = "REPAIR 100-200 1-2 {on("04-01")} crack"
    expect_commit([
      alike,
      alike.replace("crack", "crack,leak"),
      alike.replace("04-01", "04-02"),
      alike.replace("1-2", "1-3"),
      alike.replace("200", "201"),
    ])
    expect withdraw([3]) == "ERR held record 3 is held by plan 1 job 1"
    expect withdraw([4]) == "ERR held record 4 is held by plan 1 job 1"
    expect withdraw([5, 6, 7, 8]) == "OK 4"

    expect send("a", "TUNNEL u 5000") == "OK"
    expect commit("a", [alike, alike, alike], "u") == "OK 3"
    expect commit("a", ["WITHDRAW 3 typo"], "u") == "OK 1"

    expect send("a", "CLOSE 1") == "OK"
    expect withdraw([3, 4]) == "OK 2"
  })
}

test "a job recorded before UNDO existed can't be undone" {
  with_old_data(old_done_job, () => {
    expect record("a", ["UNDO 1 typo", "DONE 1 {on("04-02")}"]).starts_with("ERR held ")
    expect first_job() == "JOB 1 100-200 100 80 done {on("04-01")}"
  })
}

test "data from before UNDO existed has a history, and its jobs go stale and are undone" {
  with_old_data(old_done_job, () => {
    expect history("100-200") == """
      ENTRY 1 CRACK 100-200 1-2 {on("03-01")}
      ENTRY 3 REPAIR 100-200 1-2 {on("04-01")} crack
      OK 2
      """
    expect withdraw([3]).starts_with("ERR held ")
    expect record("a", ["UNDO 1 typo"]).starts_with("ERR held ")

    expect withdraw([2]) == "OK 1"
    expect statuses() == ["done {on("04-01")}", "stale"]
    expect record("a", ["DONE 2 {on("04-02")}"]) == "OK 1"
    expect record("a", ["UNDO 2 typo"]) == "OK 1"
    expect send("a", "CLOSE 1") == "OK"
    expect withdraw([3]) == "OK 1"
  })
}

test "a job planned before UNDO existed is stale while its work is repaired" {
  with_old_data(old_done_job, () => {
    expect statuses()[1] == "planned"
    expect_commit(["REPAIR 1000-1001 all {on("04-01")} crack"])
    expect statuses()[1] == "stale"
    expect withdraw([4]) == "OK 1"
    expect statuses()[1] == "planned"
  })
}

// ## From before RESIZE existed

// These hold tunnels t and u, both 50 m long, and `one_crack` in t.
const old_lengths: [(Str, [u8])] = embed "../../test/old-data-lengths/"

test "a tunnel from before RESIZE existed can be resized, and no other changes" {
  with_old_data(old_lengths, () => {
    expect resize(7000) == "OK"
    expect send("a", "TUNNELS") == "TUNNEL t 7000\nTUNNEL u 5000\nOK 2"
    expect send("a", "QUERY t 0-7000 all cracked") == "AREA 100-200 1-2\nOK 1 100"
    expect send("a", "QUERY u 0-7000 all cracked").starts_with("ERR outside ")
  })
}

// ## From before a condition's linings were checked

// In these, all of tunnel t is lined with brick twice, and then with concrete.
const old_linings: [(Str, [u8])] = embed "../../test/old-data-linings/"

test "a lining can be named until its last record is withdrawn, even if it's under another" {
  with_old_data(old_linings, () => {
    query = "QUERY t all all lining=brick"
    for number in [1, 2] {
      expect send("a", query) == "OK 0 0"
      expect withdraw([number]) == "OK 1"
    }

    expect send("a", query) == no_lining("brick")
    send_sigterm()
    start([])
    expect send("b", query) == no_lining("brick")
    expect send("b", "COMMIT t\nLINING 0-100 all {on("03-01")} brick\nEND") == "OK 1"
    expect send("b", query) == "AREA 0-100 all\nOK 1 1200"
  })
}
