// What the tests in this folder share. They run the real main on a simulated network, disk and
// clock. Unless a test says otherwise, its tunnel is t and its plan is 1.
import server/scenarios { write_bytes }
import ../main { with_server }

// ## Requests

// Sends a request on the named connection, which stays open. Returns the reply, which is empty if
// there wasn't one. A restart ends every connection, so use new names after one.
pub fn send(connection: Str, request: Str) -> Text {
  write_bytes(connection, "{request}\n", 10s).bytes().utf8_lossy().trim_end()
}

pub fn resize(length: Int) -> Text { send("owner", "RESIZE t {length}") }

pub fn commit(connection: Str, lines: [Text], tunnel: Str = "t") -> Text {
  send(connection, "COMMIT {tunnel}\n{lines.join("\n")}\nEND")
}

pub fn expect_commit(lines: [Text]) { expect commit("inspector", lines) == "OK {lines.size}" }

pub fn withdraw(numbers: [Int]) -> Text {
  commit("inspector", numbers.map(it => "WITHDRAW {it} typo"))
}

pub fn plan_for(defects: Str, condition: Str = "unrepaired") -> Text {
  settings = "closure=240 setup=60 rate=5 reach=2000 gap=300"
  send("planner", "PLAN t all all {defects} {settings} {condition}")
}

pub fn record(connection: Str, lines: [Text], plan: Int = 1) -> Text {
  send(connection, "RECORD {plan}\n{lines.join("\n")}\nEND")
}

// ## Replies

// Returns a reply with NOW in place of each withdrawal's time.
pub fn without_times(reply: Str) -> Text {
  lines = reply.lines().map(line => match line.cut_text(" withdrawn ") {
    (entry, some(rest)) => "{entry} withdrawn NOW {rest.cut(' ').1 else panic("no reason")}"
    (_, none) => "{line}"
  })

  lines.join("\n")
}

pub fn history(span: Str = "all") -> Text { without_times(send("auditor", "HISTORY t {span}")) }

pub fn first_job(plan: Int = 1) -> Text { send("a", "JOBS {plan}").lines()[0] }

pub fn statuses(plan: Int = 1) -> List<Text> {
  jobs = send("a", "JOBS {plan}").lines().filter(line => line.starts_with("JOB "))
  jobs.map(line => line.words().list()[5..].join(" "))
}

pub fn no_lining(name: Str, tunnel: Str = "t") -> Text {
  "ERR missing tunnel {tunnel} has no lining {name}"
}

// ## Where a test starts

// Returns a day such as "03-01" as a reply would list it. The simulated clock is in 2027.
pub fn on(day: Str) -> Text { "2026-{day}T00:00:00.000Z" }

pub fn one_crack() -> List<Text> { ["CRACK 100-200 1-2 {on("03-01")}"] }

// The reply to `plan_for("crack")`, for `one_crack`.
pub const one_crack_job = "JOB 1 100-200 100 80 planned\nAREA 100-200 1-2 crack\nOK 1 1"

pub fn two_cracks() -> List<Text> { one_crack() + ["CRACK 1000-1100 1-2 {on("03-01")}"] }

pub fn crack_and_leak() -> List<Text> {
  ["CRACK 100-300 1-3 {on("03-01")}", "LEAK 200-400 2-4 {on("03-01")}"]
}

pub fn crack_then_leak() -> List<Text> {
  ["CRACK 0-300 1-3 {on("03-01")}", "LEAK 300-600 1-3 {on("03-10")}"]
}

// The reply to `plan_for("crack,leak")`, for `crack_then_leak`.
pub const crack_then_leak_jobs = """
  JOB 1 0-450 900 240 planned
  AREA 0-300 1-3 crack
  AREA 300-450 1-3 leak
  JOB 2 450-600 300 120 planned
  AREA 450-600 1-3 leak
  OK 1 2
  """

// Starts the server with these records in a tunnel t, which is 50 m long.
pub fn with_tunnel(lines: [Text], scenario: fn()) {
  with_server(() => {
    expect send("setup", "TUNNEL t 5000") == "OK"
    if not lines.is_empty() { expect_commit(lines) }
    scenario()
  })
}

// This has room for 300 sector-centimeters.
pub const night = "closure=240 setup=90 rate=2 reach=1000 gap=100"

pub const two_jobs = """
  JOB 1 100-260 140 160 planned
  AREA 100-150 11-1 crack
  AREA 220-260 3-4 crack
  JOB 2 4000-4010 120 150 planned
  AREA 4000-4010 all crack
  OK 1 2
  """

// Starts the server with plan 1, which has `two_jobs` for the cracks, and leaves out a leak.
pub fn with_plan(scenario: fn()) {
  with_tunnel([], () => {
    expect commit("setup", [
      "CRACK 100-150 11-1 {on("03-01")}",
      "CRACK 220-260 3-4 {on("03-01")}",
      "CRACK 4000-4010 all {on("03-01")}",
      "LEAK 140-170 12-1 {on("03-01")}",
    ]) == "OK 4"
    expect send("setup", "PLAN t all all crack {night} unrepaired") == two_jobs
    scenario()
  })
}
