// Handles one connection. A write gets its reply only once it's on disk, and a read sees only
// what's on disk.
import cores
import error
import net
import tasks
import server/listener { Connection }
import server/rules
import ./bands
import ./history { Entry, Mistake }
import ./job_lines
import ./listing { Listing }
import ./names { Name }
import ./planning { Closure }
import ./plans { Plan, PlanId, PlannedJob, Status }
import ./protocol { Request, Search }
import ./query
import ./records { Record, Remedy }
import ./rejection { Rejection }
import ./state { State, database }
import ./surface { Area, Length, Span }
import ./turns

const max_line_size = 4_096
const max_body_lines = 50_000

pub const options: listener.Options = listener.Options {
  idle_timeout: 30m,
  read_timeout: 1m,
  request_read_timeout: 10m,
  shutdown_timeout: 10s,
  memory_per_connection: 8 << 20,  // about what the largest body takes
}

pub fn handle_connection(edit connection: Connection) {
  loop {
    connection.mark_idle()  // A shutdown doesn't wait for a connection that is between requests.
    line = connection.read_line(max_line_size)
    respond(edit connection, line) catch e {
      match e {
        Rejection(rejection) => {
          connection.send("ERR {rejection.reason.name} {rejection.detail}\n")

          // The client may be speaking another protocol, so its later lines mustn't run.
          if rejection.reason is :unknown { return }
        }
        error.Error(failure) => connection.send(report_unsaved(failure))
        listener.EndReason(reason) => fail reason
      }
    }

    // If the next request has arrived, this reply would otherwise wait for it to be answered.
    connection.flush()
  }
}

fn report_unsaved(failure: error.Error) -> Str {
  Log.line("can't save a change: {failure}")
  if failure.had_no_effect() {
    "ERR down nothing was saved\n"
  } else {
    "ERR unsure it may or may not have been saved\n"
  }
}

// The listener calls this whenever a connection ends, unless handle_connection returned normally.
pub fn send_goodbye(socket: net.Conn, reason: listener.EndReason) {
  match reason {
    :full => _ = Net.write(socket, "ERR busy try again later\n")
    :too_long => _ = Net.write(socket, "ERR long a line has at most {max_line_size} bytes\n")
    :draining | :idle | :stopped(_) | :closed | :aborted => {}
  }
}

fn respond(edit connection: Connection, line: [u8]) {
  // A tunnel is resized only by a RESIZE that names it, and to the length that it gives.
  claim before resize(_, tunnel, length) {
    last protocol.parse_request returned parsed and parsed == :resize(tunnel, length)
  }

  request = protocol.parse_request(line) catch rejection {
    if protocol.has_body(line) { skip_body(edit connection) }
    fail rejection
  }

  record_count = count_to_read(database.state(), request)
  turns.run(record_count, () => carry_out(edit connection, request))
}

// Returns how many records a request would hold at once, which decides whether it needs a turn. A
// read that's already sure to be refused fails here, so that it doesn't wait to be told so.
fn count_to_read(state: State, request: Request) -> Int {
  match request {
    :list_records(tunnel, asked) => state.count_near(tunnel, state.span_in(tunnel, asked))
    :list_history(tunnel, asked) => state.count_near(tunnel, state.history_span(tunnel, asked))
    :query(search) | :plan(search, _, _) =>
      state.count_near(search.tunnel, window_of(state, search).span)
    :list_jobs(id) => {
      plan = state.plan(id)
      max(state.count_near_jobs(plan, state.jobs_of(id)), state.count_withdrawn_since(plan))
    }
    :list_tunnels | :list_plans => 0
    :add_tunnel(_, _) | :resize(_, _) | :commit(_) | :record_jobs(_) | :close_plan(_) => 0
  }
}

fn window_of(state: State, search: Search) -> Area {
  span = state.span_in(search.tunnel, search.span)
  state.check_linings(search.tunnel, search.condition)
  Area { span, arc: search.arc }
}

// The data may have changed during the wait for a turn, so each command fetches and checks it anew.
fn carry_out(edit connection: Connection, request: Request) {
  match request {
    :add_tunnel(name, length) => {
      database.change(rules.no_caller(), (state, _) => state.add_tunnel(name, length))
      connection.send("OK\n")
    }
    :resize(tunnel, length) => resize(edit connection, tunnel, length)
    :list_tunnels => list_tunnels(edit connection)
    :commit(tunnel) => commit(edit connection, tunnel)
    :list_records(tunnel, asked) => list_records(edit connection, tunnel, asked)
    :list_history(tunnel, asked) => list_history(edit connection, tunnel, asked)
    :query(search) => list_areas(edit connection, search)
    :plan(search, remedy, closure) => add_plan(edit connection, search, remedy, closure)
    :list_plans => list_plans(edit connection)
    :list_jobs(id) => list_saved_jobs(edit connection, id)
    :record_jobs(id) => record_jobs(edit connection, id)
    :close_plan(id) => close_plan(edit connection, id)
  }
}

// ## Bodies

// Reads through END even if a line is rejected, so that the rest aren't taken for commands.
fn read_body<T: Owned>(
  edit connection: Connection,
  parse: fn([u8]) -> T fails Rejection,
) -> List<T> {
  var items = List<T>()
  while next_body_line(edit connection) is some(line) {
    if items.size == max_body_lines {
      skip_body(edit connection)
      fail Rejection(:full, "the limit is {max_body_lines} lines before END")
    }

    item = parse(line) catch rejection {
      skip_body(edit connection)
      fail Rejection(rejection.reason, "line {items.size + 1}: {rejection.detail}")
    }

    items.push(item)
  }

  items
}

fn skip_body(edit connection: Connection) {
  while next_body_line(edit connection) is not none {}
}

fn next_body_line(edit connection: Connection) -> List<u8>? {
  line = connection.read_line(max_line_size)
  if protocol.is_end_of_body(line) { none } else { line }
}

// ## Commands

fn resize(edit connection: Connection, tunnel: Name, length: Length) {
  database.change(rules.no_caller(), (state, _) => state.resize(tunnel, length))
  connection.send("OK\n")
}

fn list_tunnels(edit connection: Connection) {
  tunnels = database.state().tunnels.all().to_list()
  var reply = Listing()
  for (name, tunnel) in tunnels { reply.add(edit connection, "TUNNEL {name} {tunnel.length}") }
  reply.finish(edit connection, "OK {tunnels.size}")
}

fn commit(edit connection: Connection, tunnel: Name) {
  var records = List<Record>(), mistakes = List<Mistake>()
  for line in read_body(edit connection, protocol.parse_commit_line) {
    match line {
      :add(record) => records.push(record)
      :withdraw(mistake) => mistakes.push(mistake)
    }
  }

  let_store_catch_up(records.map(record => record.time))
  database.change(rules.no_caller(), (state, tx) => {
    state.withdraw(tunnel, mistakes, tx.now)
    state.commit(tunnel, records, tx.now)
  })

  connection.send("OK {records.size + mistakes.size}\n")
}

fn list_records(edit connection: Connection, tunnel: Name, asked: Span?) {
  span = database.state().span_in(tunnel, asked)
  records = read_records(database.state(), tunnel, span)
  var reply = Listing()
  for record in records.value { reply.add(edit connection, "{record}") }
  reply.finish(edit connection, "OK {records.size}")
}

fn list_history(edit connection: Connection, tunnel: Name, asked: Span?) {
  span = database.state().history_span(tunnel, asked)
  entries = read_history(database.state(), tunnel, span)
  var reply = Listing()
  for entry in entries.value { reply.add(edit connection, "{entry}") }
  reply.finish(edit connection, "OK {entries.size}")
}

fn list_areas(edit connection: Connection, search: Search) {
  found = examine(
    database.state(),
    search,
    (records, window) => query.find(records, window, search.condition),
  )
  var reply = Listing(), count = 0
  for band in found.value {
    for area in band.areas() {
      reply.add(edit connection, "AREA {area}")
      count += 1
    }
  }

  reply.finish(edit connection, "OK {count} {bands.surface_of(found.value)}")
}

fn add_plan(edit connection: Connection, search: Search, remedy: Remedy, closure: Closure) {
  // The count is from the same moment as the records, so that whatever is withdrawn while the plan
  // is being worked out makes its jobs stale.
  seen = database.state()
  damage_withdrawn = seen.count_withdrawn_damage(search.tunnel)
  plan = Plan { tunnel: search.tunnel, remedy, closure, damage_withdrawn }
  draft = examine(seen, search, (records, window) => plan.draft(records, window, search.condition))
  id = database.change(rules.no_caller(), (state, _) => {
    state.check_linings(search.tunnel, search.condition)  // One may have been withdrawn meanwhile.
    state.add_plan(draft.value)
  })

  // The records needn't be overlaid a second time, unless they've changed since.
  saved = database.state()
  statuses = if saved.is_draft_current(draft.value, seen) {
    Frozen.of(List.filled(draft.jobs.size, Status.planned))
  } else {
    find_statuses(saved, plan, draft.jobs)
  }

  list_jobs(edit connection, id, plan, draft.jobs, statuses.value)
}

fn list_plans(edit connection: Connection) {
  plans = database.state().plans.all().to_list()
  var reply = Listing()
  for (id, plan) in plans {
    reply.add(edit connection, "PLAN {id} {plan.tunnel} {plan.remedy.word}")
  }

  reply.finish(edit connection, "OK {plans.size}")
}

fn list_saved_jobs(edit connection: Connection, id: PlanId) {
  state = database.state()
  (plan, jobs) = (state.plan(id), state.jobs_of(id))
  list_jobs(edit connection, id, plan, jobs, find_statuses(state, plan, jobs).value)
}

fn list_jobs(
  edit connection: Connection,
  id: PlanId,
  plan: Plan,
  jobs: [PlannedJob],
  statuses: [Status],
) {
  var reply = Listing()
  for index, planned in jobs {
    job = planned.job
    status = statuses[index]
    minutes = job.minutes(plan.closure)
    reply.add(edit connection, "JOB {index + 1} {job.span()} {job.surface()} {minutes} {status}")
    for target in plan.targets_of(planned) {
      reply.add(edit connection, "AREA {target.area} {target.remedy.word}")
    }
  }

  reply.finish(edit connection, "OK {id} {jobs.size}")
}

fn record_jobs(edit connection: Connection, id: PlanId) {
  lines = read_body(edit connection, protocol.parse_job_line)
  let_store_catch_up(job_lines.completions_in(lines).map(completion => completion.time))
  count = database.change(rules.no_caller(), (state, tx) => state.record_jobs(id, lines, tx.now))
  connection.send("OK {count}\n")
}

fn close_plan(edit connection: Connection, id: PlanId) {
  database.change(rules.no_caller(), (state, _) => state.close_plan(id))
  connection.send("OK\n")
}

// The store's clock counts whole milliseconds, so it would take a time from earlier in the present
// one for the future.
fn let_store_catch_up(times: [Moment]) {
  store_time = Clock.now().round_down(1ms)
  if times.any(when => when > store_time) { _ = tasks.sleep(1ms) }
}

// ## Long work
// Each read takes its caller's State, so that it can be dropped before the reply is sent.

// Other clients are served while `work` runs. Its result is frozen so that it needn't be copied.
fn compute<T: Copy + Owned, E: Copy>(
  work: pure fn() -> T fails E allowing tasks.Pauses,
) -> Frozen<T> {
  cores.compute(() => Frozen.of(work())) else fail listener.EndReason.aborted
}

// Runs `study` on the part of the tunnel that a search names, and the records there.
fn examine<T: Copy + Owned>(
  take state: Frozen<State>,
  search: Search,
  study: pure fn([Record], Area) -> T fails Rejection,
) -> Frozen<T> {
  window = window_of(state, search)
  records = read_records(state, search.tunnel, window.span)
  compute(() => study(records.value, window))
}

// The records are all from one moment, so they never include just part of a commit.
fn read_records(take state: Frozen<State>, tunnel: Name, span: Span) -> Frozen<List<Record>> {
  compute(() => state.records_in(tunnel, span))
}

fn read_history(take state: Frozen<State>, tunnel: Name, span: Span) -> Frozen<List<Entry>> {
  compute(() => state.history_in(tunnel, span))
}

fn find_statuses(
  take state: Frozen<State>,
  plan: Plan,
  jobs: [PlannedJob],
) -> Frozen<List<Status>> {
  compute(() => state.statuses(plan, jobs))
}
