// Runs the built server on real sockets and the real clock, and with each request and each quota at
// its largest. The longest condition takes too long for the gate, so it's in slow/.
import net
import settings
import tasks
import ./serving { Client, body_lines, cracks, monday, with_server }

const tuesday = "2020-03-03T12:00:00Z"

fn main() {
  port = settings.port("PORT") else panic("PORT isn't set")
  with_server(port, "present", () => report_as_it_happens(port))
  with_server(port, "mixed", () => plan_most_areas_in_one_job(port))
  with_server(port, "largest", () => {
    var client = Client(port)
    plan_and_record_most_jobs(edit client)
    fill_tunnel(edit client)
    fill_quotas(edit client)
  })

  with_server(port, "largest", () => {
    name_linings_in_full_tunnel(port)
    read_full_tunnel(port)
    correct_full_tunnel(port)
    shorten_full_tunnel(port)
  })
}

// A time that has passed is accepted on every line that has one, however recent it is. Here a
// request can arrive within the millisecond that it was stamped in, as it can't in a scene.
fn report_as_it_happens(port: net.Port) {
  rounds = 100
  var client = Client(port)
  client.check("TUNNEL w 100000", "OK")
  client.check(cracks(0, rounds * 5), "OK {rounds * 5}")
  client.check("PLAN w all all crack {night} cracked", "OK 1 {rounds}", listed: rounds * 6)

  for job in 1..=rounds {
    client.check("RECORD 1\nDONE {job} {just_now()}\nEND", "OK 5")
    for (kind, last) in [("CRACK", ""), ("LEAK", ""), ("REPAIR", "leak"), ("LINING", "brick")] {
      older = "LEAK 0-5 all {monday}"
      client.check("COMMIT w\n{older}\n{kind} 0-5 all {just_now()} {last}\n{older}\nEND", "OK 3")
    }
  }
}

// Returns the present time, after a pause that may end at any point in a millisecond.
fn just_now() -> Moment {
  _ = Timer.sleep(1us * Random.below(1_000))
  Clock.now()
}

// A job for this closure reaches five cracks.
const night = "closure=240 setup=60 rate=10 reach=410 gap=100"

fn plan_and_record_most_jobs(edit client: Client) {
  client.check("TUNNEL w 100000000", "OK")
  client.check(cracks(0, body_lines + 1), "ERR full the limit is 50000 lines before END")
  client.check(cracks(0, body_lines), "OK 50000")
  client.check("PLAN w all all crack {night} cracked", "OK 1 10000", listed: 60_000)

  done = List.filled_by(10_000, i => "DONE {i + 1} {tuesday}")
  client.check("RECORD 1\n{done.join("\n")}\nEND", "OK 50000")
  client.check("QUERY w all all cracked", "OK 0 0")
}

// A leak along half of each crack's width doubles the areas that are listed, and adds no surface.
fn plan_most_areas_in_one_job(port: net.Port) {
  var client = Client(port)
  client.check("TUNNEL w 100000000", "OK")
  client.check(cracks(0, 25_001), "OK 25001")
  client.check(cracks(0, 25_000).replace("CRACK", "LEAK").replace("11-1", "12-1"), "OK 25000")

  rest = "all crack,leak closure=1000 setup=0 rate=999 reach=9999999 gap=100 unrepaired"
  client.check(
    "PLAN w all {rest}",
    "ERR full the limit is 10000 jobs and 50000 areas, so plan a shorter span",
  )
  client.check("PLAN w 0-2500000 {rest}", "OK 1 1", listed: 50_001)
  client.check("RECORD 1\nDONE 1 {tuesday}\nEND", "OK 50000")
  client.check("QUERY w all all unrepaired", "OK 1 20", listed: 1)

  client.check("RECORD 1\nUNDO 1 {longest_reason()}\nDONE 1 {tuesday}\nEND", "OK 100000")
  client.check("QUERY w all all unrepaired", "OK 1 20", listed: 1)
}

fn fill_tunnel(edit client: Client) {
  for batch in 1..=18 {
    client.check(cracks(batch * body_lines, body_lines), "OK 50000")
  }

  client.check(cracks(0, 1), "ERR full the limit is 1000000 records in a tunnel")

  // This would have few jobs, but 50,001 areas.
  client.check(
    "PLAN w 5000000-10000010 all crack closure=240 setup=0 rate=99 reach=99999 gap=100 cracked",
    "ERR full the limit is 10000 jobs and 50000 areas, so plan a shorter span",
  )
}

fn fill_quotas(edit client: Client) {
  small_plan = "PLAN w 5000000-5000010 all crack {night} cracked"
  for id in 2..=1_000 { client.check(small_plan, "OK {id} 1", listed: 2) }
  client.check(small_plan, "ERR full the limit is 1000 plans, so close one")

  for number in 2..=10_000 { client.check("TUNNEL t-{number} 5", "OK") }
  client.check("TUNNEL extra 5", "ERR full the limit is 10000 tunnels")
}

// These take under a second in all, and would take minutes if each looked through the tunnel.
fn name_linings_in_full_tunnel(port: net.Port) {
  var client = Client(port)
  condition = List.filled_by(100, i => "lining=kind-{i}").join(" or ")
  began = Clock.monotonic()
  for _ in 0..1_000 {
    client.check("QUERY w 0-100 all {condition}", "ERR missing tunnel w has no lining kind-0")
  }

  if Clock.monotonic() - began > 20s { panic("short queries are slow in a full tunnel") }
}

fn read_full_tunnel(port: net.Port) {
  checks: List<(Text, Text, Int)> = [
    ("QUERY w all all not wet and cracked", "OK 900000 18000000", 900_000),
    ("RECORDS w all", "OK 1000000", 1_000_000),
    ("QUERY w 4999900-5000105 all cracked", "OK 2 30", 2),
    ("JOBS 1", "OK 1 10000", 60_000),
    ("PLANS", "OK 1000", 1_000),
    ("TUNNELS", "OK 10000", 10_000),
  ]
  _ = tasks.map(checks, ((request, ending, listed)) => {
    var client = Client(port)
    client.check(request, ending, listed)
  })
}

fn longest_reason() -> Text { "x".repeat(64) }

fn withdrawals(first: Int, count: Size) -> Text {
  lines = List.filled_by(count, i => "WITHDRAW {first + i} {longest_reason()}")
  "COMMIT w\n{lines.join("\n")}\nEND"
}

// Plan 1 is for records 1 to 50,000, and its repairs are the next 50,000.
fn correct_full_tunnel(port: net.Port) {
  var client = Client(port)
  client.check(withdrawals(1, body_lines + 1), "ERR full the limit is 50000 lines before END")
  client.check(withdrawals(2, body_lines), "ERR held record 50001 is held by plan 1 job 1")
  client.check(withdrawals(1, body_lines), "OK 50000")

  // Withdrawing needs no room, and makes none.
  full = "ERR full the limit is 1000000 records in a tunnel"
  client.check("RECORD 1\nUNDO 1 typo\nDONE 1 {tuesday}\nEND", full)
  undone = List.filled_by(10_000, i => "UNDO {i + 1} {longest_reason()}")
  client.check("RECORD 1\n{undone.join("\n")}\nEND", "OK 50000")
  client.check(cracks(0, 1), full)

  client.check("JOBS 1", "OK 1 10000", listed: 60_000)
  client.check("RECORDS w all", "OK 900000", listed: 900_000)
  client.check("HISTORY w all", "OK 1000000", listed: 1_000_000)
}

// The last 50,000 records are the cracks past 900 km.
fn shorten_full_tunnel(port: net.Port) {
  var client = Client(port)
  client.check("RESIZE w 1", "ERR outside record 100001 would pass the tunnel's end at 1")
  client.check(withdrawals(950_001, body_lines), "OK 50000")
  client.check("RESIZE w 90000000", "OK")
  client.check("HISTORY w all", "OK 1000000", listed: 1_000_000)
  client.check("RESIZE w 100000000", "OK")
}
