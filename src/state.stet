// The saved data, the rules that every change to it has to follow, and how tunnels, records and
// plans are added to it and found.
part withdrawing, recording, linings, state_terms, proofs/state

import time
import server/saved_state
import server/store
import ./conditions { Condition }
import ./history { Entry, Mistake, Numbers, Withdrawal }
import ./job_lines { Completion, JobLine, Undo }
import ./names { Name }
import ./plans { Draft, Plan, PlanId, PlannedJob, Status }
import ./records { Record, Remedy, overlapping }
import ./rejection { Rejection }
import ./surface { Distance, Length, Sector, Span }

const max_tunnels = 10_000
const max_records_per_tunnel = 1_000_000
const max_open_plans = 1_000

pub data Tunnel { length: Length }

// A record's key is its tunnel, its scale, where it starts, and its position in the tunnel's
// history. A record of scale n is at most 2^n cm long, so those that reach a span start near it.
//
// A position counts from 0, and is kept because keys are saved that way. Only `key_of` and
// `number_of` know of it. All other code uses a record's number, which counts from 1 as in HISTORY.
type RecordKey = (Name, Int, Distance, Int)

const max_scale = 27  // enough for surface.max_distance

type JobKey = (PlanId, Int)  // A plan's jobs count from 1.

// This lets a withdrawal find the jobs that hold repairs, without reading all of the others.
data JobIndexes { done: store.Index<PlanId> }

JobIndexes is store.Indexes<JobKey, PlannedJob> {
  fn add_keys(edit self, key: JobKey, planned: PlannedJob) {
    if planned.done is not none { @done.add(key.0) }
  }
}

type RecordTable = store.Table<RecordKey, Record>
type WithdrawalTable = store.Table<(Name, Int), Withdrawal>  // by tunnel and the record's number
type RecordLog = store.Table<(Name, Int), Record>
type JobTable = store.Table<JobKey, PlannedJob, store.InMemory, JobIndexes>

pub type State {
  pub readonly tunnels: store.Table<Name, Tunnel> = store.Table(),
  records: RecordTable = store.Table(),
  withdrawals: WithdrawalTable = store.Table(),

  // A copy of each crack or leak that's withdrawn, in that order from 0, for finding stale jobs.
  withdrawn_damage: RecordLog = store.Table(),

  linings: LiningCounts = LiningCounts {},

  pub readonly plans: store.Table<PlanId, Plan> = store.Table(),
  jobs: JobTable = store.Table(),
  plans_made: Int = 0,
}

pub State is store.Tables

pub const database = saved_state.Database<State>.new()

pub State is saved_state.Stored {
  // This runs after every change, and nothing is saved if a rule is broken. It's also proved that
  // no request can break one.
  fn rules(before: State, after: State, edit tx: saved_state.Tx) {
    tunnels_stay = after.tunnels.all_changes(before.tunnels, (_, _, tunnel) => tunnel is not none)
    kept_tunnels = tx.keeps_rule("a tunnel is never removed", tunnels_stay)
    proved require kept_tunnels

    records_are_fixed = after.records.all_old_rows(before.records, _ => false)
    kept_records = tx.keeps_rule("a record is never changed or removed", records_are_fixed)
    proved require kept_records

    // A repair that was dated ahead would hide whatever is observed until that date.
    are_past = after.records.all_new_values(before.records, it => it.time, time => time <= tx.now)
    kept_past = tx.keeps_rule("no record is dated in the future", are_past)
    proved require kept_past

    withdrawals_are_fixed = after.withdrawals.all_old_rows(before.withdrawals, _ => false)
      and after.withdrawn_damage.all_old_rows(before.withdrawn_damage, _ => false)
    kept_withdrawals =
      tx.keeps_rule("a withdrawal is never changed or removed", withdrawals_are_fixed)
    proved require kept_withdrawals

    // If an unused number were withdrawn, the record that later took it would be lost. The proof of
    // this one is in `is_sound`.
    are_in_use = after.withdrawals.all_changes(before.withdrawals, (key, _, _) => {
      1 <= key.1 <= after.records.count_under(key.0)
    })

    tx.guard_rule("only a saved record is withdrawn", are_in_use)

    // If a number were used again, a crew could record its night's work against another plan.
    plans_are_fixed = before.plans_made <= after.plans_made
      and after.plans.all_changes(before.plans, (id, was, plan) => {
        plan is none or (was is none and before.plans_made < Int(id) <= after.plans_made)
      })

    kept_plans =
      tx.keeps_rule("a plan never changes, and its number isn't used again", plans_are_fixed)
    proved require kept_plans

    jobs_are_fixed = after.jobs.all_changes(
      before.jobs,
      (key, old_job, new_job) => match (old_job, new_job) {
        (some(was), some(planned)) => planned.job == was.job
          and planned.findings == was.findings
          and (was.done is none
            or (planned.done == was.done and planned.repairs == was.repairs)
            or after.has_withdrawn_repairs_of(key.0, was))
        (none, some(planned)) =>
          planned.done is none and after.plans.has(key.0) and not before.plans.has(key.0)
        (_, none) => not after.plans.has(key.0)
      },
    )
    kept_jobs = tx.keeps_rule(
      "a job comes and goes with its plan, keeps its areas, and keeps its time unless it's undone",
      jobs_are_fixed,
    )
    proved require kept_jobs

    // These are only proved, since checking them would read every row. `records_in` relies on the
    // first.
    if not tx.skips_proof {
      proved require if has_histories(before.records) { has_histories(after.records) }
      proved require if before.is_sound() { after.is_sound() }
      proved require if before.is_sound() and before.are_records_inside() {
        after.are_records_inside()
      }

      proved require if before.is_sound() and before.has_right_counts() { after.has_right_counts() }
    }
  }
}

fn State.has_withdrawn_repairs_of(self, id: PlanId, planned: PlannedJob) -> Bool {
  claim result
    == (@plans.row(id) is some(plan) and planned.repairs is some(own) and every number: Int {
      if own.has(number) { is_withdrawn(@withdrawals, plan.tunnel, number) }
    })

  plan = @plans.get(id) else return false
  own = planned.repairs else return false
  for number in own.first..own.end {
    if @stands(plan.tunnel, number) { return false }
  }

  true
}

// ## Tunnels

pub fn State.add_tunnel(edit self, name: Name, length: Length) {
  claim fails == (old @tunnels.row(name) is not none or old @tunnels.size() >= 10_000)
  claim if succeeds { @tunnels.row(name) == Tunnel { length } }
  claim every other: Name {
    other == name or @tunnels.row(other) == (old @tunnels).row(other)
  }

  if @tunnels.has(name) { fail Rejection(:exists, "there's already a tunnel {name}") }
  if @tunnels.size() >= max_tunnels { fail Rejection(:full, "the limit is {max_tunnels} tunnels") }
  @tunnels.insert(name, Tunnel { length })
}

// Moves the far end. A record that passed it would drop out of queries and plans unnoticed.
pub fn State.resize(edit self, name: Name, length: Length) {
  // It's refused only if the tunnel is missing, or has a record that isn't withdrawn and won't fit.
  claim if has_histories(@records) and (old self).are_records_inside() {
    succeeds == (old @tunnels.row(name) is not none and @records_fit(name, length))
  }

  // That tunnel's length is all that changes.
  claim if succeeds { @tunnels.row(name) == Tunnel { length } }
  claim every other: Name {
    other == name or @tunnels.row(other) == (old @tunnels).row(other)
  }

  claim identical(self, State { ..old self, tunnels: @tunnels })

  end = @tunnel(name).length
  if length < end and @find_standing(name, Span { start: length, end }) is some(number) {
    fail Rejection(:outside, "record {number} would pass the tunnel's end at {length}")
  }

  @tunnels.put(name, Tunnel { length })
}

// Returns the span that a client asked for, which is the whole tunnel if it's none.
pub fn State.span_in(self, tunnel: Name, asked: Span?) -> Span {
  claim if @tunnels.row(tunnel) is some(found) {
    match asked {
      none => succeeds and result.start == 0 and result.end == found.length
      some(given) => if given.end <= found.length { succeeds and result == given } else { fails }
    }
  } else {
    fails
  }

  length = @tunnel(tunnel).length
  span = asked else Span { start: 0, end: length }
  if span.end > length {
    fail Rejection(:outside, "{span} passes the tunnel's end at {length}")
  }

  span
}

// Like `span_in`, but a whole history also has the withdrawn records that a RESIZE cut off.
pub fn State.history_span(self, tunnel: Name, asked: Span?) -> Span {
  claim if @span_in(tunnel, asked) returns within {
    succeeds
      and if asked is none {
        every record: Record { record.area.span.overlaps(result) }
      } else {
        result == within
      }
  } else {
    fails
  }

  span = @span_in(tunnel, asked)
  if asked is none { Span { start: 0, end: surface.max_distance } } else { span }
}

fn State.tunnel(self, name: Name) -> Tunnel {
  @tunnels.get(name) else fail Rejection(:missing, "there's no tunnel {name}")
}

// ## Records

// If this fails, discard the State, since some of the records may have been added.
pub fn State.commit(edit self, tunnel: Name, records: [Record], now: Moment) {
  // Records are accepted exactly when they should be, and are then added to the tunnel's history.
  claim succeeds == (old self).can_commit(records, tunnel, now)
  claim if succeeds { appends(old @records, @records, tunnel, records) }
  claim if succeeds { adds_rows(old @records, @records, tunnel, records) }
  claim identical(@tunnels, old @tunnels)

  // The store's rules need these.
  claim only_adds(old @records, @records, now)
  claim if succeeds and has_histories(old @records) { has_histories(@records) }
  claim if succeeds and (old self).is_sound() { @is_sound() }
  claim if succeeds and (old self).are_records_inside() { @are_records_inside() }
  claim if succeeds and (old self).withdraws_only_saved() and (old self).has_right_counts() {
    @has_right_counts()
  }

  _ = @tunnel(tunnel)
  count = @records.count_under(tunnel)
  if count + records.size > max_records_per_tunnel {
    fail Rejection(:full, "the limit is {max_records_per_tunnel} records in a tunnel")
  }

  for index, record in records {
    invariant appends(old @records, @records, tunnel, records[..index])
    invariant adds_rows(old @records, @records, tunnel, records[..index])
    invariant only_adds(old @records, @records, now)
    invariant if (old self).withdraws_only_saved() and (old self).has_right_counts() {
      @has_right_counts()
    }

    _ = @span_in(tunnel, record.area.span)
    if record.time > now { fail Rejection(:future, "{record.time} hasn't come yet") }
    key = key_of(tunnel, record, count + index + 1)
    @records.insert(key, record)
    @linings.add(key, record)
  }

  prove if (old self).is_sound() { @is_sound() } by {
    adding_is_sound(old self, self, tunnel, records)
  }
}

// A saved record stands until it's withdrawn.
fn State.stands(self, tunnel: Name, number: Int) -> Bool { not @withdrawals.has((tunnel, number)) }

// Returns the records that overlap a span and aren't withdrawn, in the order of their commits.
pub fn State.records_in(self, tunnel: Name, span: Span) -> List<Record> {
  claim every history: [Record] {
    if is_history(history, @records, tunnel) {
      result == overlapping(standing(history, @withdrawals, tunnel), span)
    }
  }

  var found = @find_records(tunnel, span)
  spec all = found
  found.retain(((number, _)) => @stands(tunnel, number))
  prove every history: [Record] {
    if is_history(history, @records, tunnel) {
      found.map(it => it.1) == overlapping(standing(history, @withdrawals, tunnel), span)
    }
  } by {
    picked_in_order(all, history, span, @withdrawals, tunnel)
  }

  found.map(((_, record)) => record)
}

pub fn State.history_in(self, tunnel: Name, span: Span) -> List<Entry> {
  // Every record that overlaps the span is listed once, in order, with its number and withdrawal.
  claim every history: [Record] {
    if is_history(history, @records, tunnel) {
      result.sorted((a, b) => a.number < b.number)
        and (every entry in result {
          1 <= entry.number <= history.size
            and entry.record == history[entry.number - 1]
            and entry.withdrawal == @withdrawals.row((tunnel, entry.number))
        })
        and every index, record in history {
          (any entry in result { entry.number == index + 1 }) == record.area.span.overlaps(span)
        }
    }
  }

  @find_records(tunnel, span).map(((number, record)) => {
    Entry { number, record, withdrawal: @withdrawals.get((tunnel, number)) }
  })
}

// Returns each record that overlaps a span with its number, in that order.
fn State.find_records(self, tunnel: Name, span: Span) -> List<(Int, Record)> {
  claim every history: [Record] {
    if is_history(history, @records, tunnel) { are_all_in_order(result, history, span) }
  }

  var found = List<(Int, Record)>()
  for scale in 0..max_scale + 1 {
    invariant every history: [Record] {
      if is_history(history, @records, tunnel) {
        are_picked(found, history) and every index, record in history {
          has_number(found, index + 1)
            == (record.area.span.overlaps(span) and scale_of(record.area.span.length()) < scale)
        }
      }
    }

    for row in @records_near(tunnel, span, scale) {
      invariant every history: [Record] {
        if is_history(history, @records, tunnel) {
          are_picked(found, history) and every index, record in history {
            has_number(found, index + 1)
              == (record.area.span.overlaps(span)
                and scale_of(record.area.span.length()) <= scale
                and not _rest.rows_left().has(key_of(tunnel, record, index + 1)))
          }
        }
      }

      record = row.value()
      if record.area.span.overlaps(span) { found.push((number_of(row.key()), record)) }
    }
  }

  found.sort_by_int(((number, _)) => number)
  found
}

// Returns the number of a record that overlaps a span and isn't withdrawn. It stops at the first
// that it finds, since it runs in a change, which holds up other requests.
fn State.find_standing(self, tunnel: Name, span: Span) -> Int? {
  claim if has_histories(@records) {
    (result is none) == every key: RecordKey { not @stands_in(key, tunnel, span) }
  }

  for scale in 0..max_scale + 1 {
    invariant every key: RecordKey {
      if has_histories(@records) and @stands_in(key, tunnel, span) { key.1 >= scale }
    }

    for row in @records_near(tunnel, span, scale) {
      invariant every key: RecordKey {
        if has_histories(@records) and @stands_in(key, tunnel, span) {
          key.1 > scale or _rest.rows_left().has(key)
        }
      }

      number = number_of(row.key())
      if row.value().area.span.overlaps(span) and @stands(tunnel, number) { return number }
    }
  }

  none
}

// Returns how many records `records_in` would look at, without reading them.
pub fn State.count_near(self, tunnel: Name, span: Span) -> Int {
  var count = 0
  for scale in 0..=max_scale { count += @records_near(tunnel, span, scale).count() }
  count
}

// Returns the records of one scale that start where they could overlap a span.
fn State.records_near(self, tunnel: Name, span: Span, scale: Int) -> store.Iter<RecordKey, Record> {
  require 0 <= scale <= max_scale
  claim every key: RecordKey {
    result.rows_left().has(key)
      == (@records.row(key) is not none
        and key.0 == tunnel
        and key.1 == scale
        and span.start - (1 << scale) <= key.2 < span.end)
  }

  earliest: Distance = max(span.start - (1 << scale), 0)
  proof keys_sort_by_start(tunnel, scale, earliest)
  proof keys_sort_by_start(tunnel, scale, span.end)
  @records.all()
    .under((tunnel, scale))
    .from((tunnel, scale, earliest))
    .before((tunnel, scale, span.end))
}

fn key_of(tunnel: Name, record: Record, number: Int) -> RecordKey {
  require number >= 1

  span = record.area.span
  (tunnel, scale_of(span.length()), span.start, number - 1)
}

fn number_of(key: RecordKey) -> Int {
  claim result == record_number(key)

  key.3 + 1
}

fn scale_of(length: Length) -> Int {
  claim 0 <= result <= max_scale and length <= 1 << result
  claim never panics
  claim terminates

  var scale = 0
  while (1 << scale) < length { scale += 1 }
  scale
}

// ## Plans

pub fn State.add_plan(edit self, draft: Draft) -> PlanId {
  claim fails == (old @plans.size() >= 1_000)
  claim if succeeds {
    @plans.row(result) == draft.plan
      and every index, planned in draft.jobs { @jobs.row((result, index + 1)) == planned }
  }

  // It has no other jobs, and no other plan changes.
  claim if succeeds and (old self).are_jobs_sound() {
    every number: Int {
      if @jobs.row((result, number)) is not none { 1 <= number <= draft.jobs.size }
    }
  }

  claim if succeeds { @keeps_other_plans(old self, result) }
  claim identical(@tunnels, old @tunnels)
  claim if succeeds and (old self).is_sound() { @is_sound() }

  if @plans.size() >= max_open_plans {
    fail Rejection(:full, "the limit is {max_open_plans} plans, so close one")
  }

  @plans_made += 1
  id = PlanId(@plans_made)
  @plans.insert(id, draft.plan)
  for index, planned in draft.jobs { @jobs.insert((id, index + 1), planned) }
  prove if (old self).is_sound() { @is_sound() } by { replacing_plan_is_sound(old self, self, id) }
  id
}

pub fn State.plan(self, id: PlanId) -> Plan {
  @plans.get(id) else fail Rejection(:missing, "there's no plan {id}")
}

pub fn State.jobs_of(self, id: PlanId) -> List<PlannedJob> {
  // A job is listed under the number that records it.
  claim every index, planned in result { @jobs.row((id, index + 1)) == planned }
  claim @jobs.row((id, result.size + 1)) is none

  var found = List<PlannedJob>()
  while @jobs.get((id, found.size + 1)) is some(planned) { found.push(planned) }
  found
}

pub fn State.statuses(self, plan: Plan, jobs: [PlannedJob]) -> List<Status> {
  // A status goes by all of the tunnel's standing records, and the damage withdrawn since the plan.
  claim result.size == jobs.size
  claim every history: [Record] {
    if is_history(history, @records, plan.tunnel) and is_sound_log(@withdrawn_damage) {
      spec all = standing(history, @withdrawals, plan.tunnel)
      every index, planned in jobs {
        plan.has_status(planned, result[index], @damage_withdrawn_since(plan), all)
      }
    }
  }

  area = plan.area_to_check(jobs) else return plan.statuses(jobs, [], [])
  nearby = @records_in(plan.tunnel, area.span)
  prove every history: [Record] {
    if is_history(history, @records, plan.tunnel) {
      plan.are_as_open(jobs, nearby, standing(history, @withdrawals, plan.tunnel))
    }
  } by {
    plans.distant_records_change_no_status(
      plan,
      jobs,
      standing(history, @withdrawals, plan.tunnel),
      area,
    )
  }

  plan.statuses(jobs, @damage_withdrawn_since(plan), nearby)
}

// Returns how many records near the jobs `statuses` would look at, without reading them.
pub fn State.count_near_jobs(self, plan: Plan, jobs: [PlannedJob]) -> Int {
  area = plan.area_to_check(jobs) else return 0
  @count_near(plan.tunnel, area.span)
}

// Returns true only if all of a draft's jobs are still `planned`, as they were in the State that it
// was made from. It reads no records, so false means only that `statuses` has to be asked.
//
// Just two things can make a new job stale, and each raises a count that never falls. One is that
// damage is withdrawn. The other is that a repair is added near the job, and a record is counted
// there even once it's withdrawn. Withdrawing a repair changes neither count, and needn't, since it
// can only reopen a defect. Linings have no bearing on a status.
pub fn State.is_draft_current(self, draft: Draft, made_from: State) -> Bool {
  @count_withdrawn_since(draft.plan) == 0
    and @count_near_jobs(draft.plan, draft.jobs)
      == made_from.count_near_jobs(draft.plan, draft.jobs)
}

// The repairs that were recorded from the plan stay.
pub fn State.close_plan(edit self, id: PlanId) {
  claim succeeds == (old @plans.row(id) is not none)
  claim @plans.row(id) is none and @keeps_other_plans(old self, id)
  claim identical(@tunnels, old @tunnels)
  claim if succeeds and (old self).is_sound() { @is_sound() }

  _ = @plan(id)
  @plans.remove(id)
  _ = @jobs.remove_range(:under(id))
  prove if (old self).is_sound() { @is_sound() } by { replacing_plan_is_sound(old self, self, id) }
}
