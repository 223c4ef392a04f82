import ./surface { Area }
import ./planning

fn crack(span: Span, time: Moment = Moment.epoch()) -> Record {
  Record { fact: :damage(:crack), area: Area { span, arc: surface.whole_ring }, time }
}

fn state_with(records: [Record]) -> State {
  var state = State {}
  for name in ["v", "w", "w-2"] {
    state.add_tunnel(name, surface.max_distance)
    for record in records { state.commit(name, [record], Moment.epoch()) }
  }

  state
}

test "the records in a span are those that overlap it, in order" (spans: List<Span>, asked: Span) {
  records = spans.map(span => crack(span))
  expect state_with(records).records_in("w", asked)
    == records.filter(it => it.area.span.start < asked.end and it.area.span.end > asked.start)
}

test "a record of any length is found from its first and last centimeters, and no further" {
  length = (1 << each(1..27)) + each(-1, 0, 1)
  state = state_with([crack(Span { start: 7, end: 7 + length })])
  for (start, count) in [(6, 0), (7, 1), (6 + length, 1), (7 + length, 0)] {
    expect state.records_in("w", Span { start, end: start + 1 }).size == count
  }
}

const night = planning.Closure { minutes: 60, setup: 0, rate: 1, reach: 1, gap: 0 }

// Tunnel w has one crack, and plan 1 has two jobs for it, of which the first is done. Tunnel v's
// crack is withdrawn.
fn state_with_plan() -> State {
  record = crack(Span { start: 0, end: 2 }, Moment.epoch() - 1h)
  var state = state_with([record])
  plan = Plan { tunnel: "w", remedy: :crack, closure: night }
  id = state.add_plan(plan.draft([record], record.area, :open(:crack)))
  _ = state.record_jobs(id, [:done(Completion { job: 1, time: Moment.epoch() })], Moment.epoch())
  state.withdraw("v", [Mistake { number: 1, reason: "wrong-tunnel" }], Moment.epoch())
  state
}

// Returns whether the rules allow this edit to that State. The crack has the key `saved`.
fn is_allowed(make_edit: fn(edit State, RecordKey)) -> Bool {
  before = state_with_plan()
  var after = copy before, tx = saved_state.fake_tx("", Moment.epoch())
  make_edit(edit after, ("w", 1, 0, 0))
  saved_state.run_rules(before, after, edit tx)
  tx.broken_rule is none
}

test "the store refuses to lose or change a record, or to save one from the future" {
  span = Span { start: 0, end: 1 }
  expect is_allowed((state, _) => state.records.put(("w", 0, 0, 2), crack(span)))
  expect not is_allowed((state, _) => state.tunnels.remove("w"))
  expect not is_allowed((state, saved) => state.records.remove(saved))
  expect not is_allowed(
    (state, saved) => state.records.put(saved, crack(span, Moment.epoch() - 1s))
  )
  expect not is_allowed((state, _) => {
    state.records.put(("w", 0, 0, 2), crack(span, Moment.epoch() + 1ms))
  })
}

test "the store refuses to lose or change a withdrawal, or to save one for no record" {
  typo = Withdrawal { time: Moment.epoch(), reason: "typo" }
  expect is_allowed((state, _) => state.withdrawals.put(("w", 1), typo))
  expect not is_allowed((state, _) => state.withdrawals.put(("w", each(0, 3)), typo))
  expect not is_allowed((state, _) => state.withdrawals.put(("v", 1), typo))
  expect not is_allowed((state, _) => state.withdrawals.remove(("v", 1)))
  expect not is_allowed((state, _) => state.withdrawn_damage.remove(("v", 0)))
}

test "the store refuses to change a plan, or to use its number again" {
  (id, next) = (PlanId(1), PlanId(2))
  plan = state_with_plan().plan(id)
  expect is_allowed((state, _) => state.close_plan(id))
  expect is_allowed((state, _) => {
    state.plans_made = 2
    state.plans.put(next, plan)
  })

  expect not is_allowed((state, _) => state.plans.put(id, Plan { ..plan, tunnel: "v" }))
  expect not is_allowed((state, _) => state.plans.put(each(PlanId(0), next), plan))
  expect not is_allowed((state, _) => state.plans_made = 0)
}

test "the store refuses to change a job's areas or its time, or to add or drop one by itself" {
  id = PlanId(1)
  [done, planned] = state_with_plan().jobs_of(id) else panic("the plan has two jobs")
  expect is_allowed((state, _) => {
    _ = state.record_jobs(id, [:done(Completion { job: 2, time: Moment.epoch() })], Moment.epoch())
  })

  expect not is_allowed((state, _) => state.jobs.put((id, 2), PlannedJob {
    ..planned,
    job: done.job,
  }))

  expect not is_allowed((state, _) => {
    state.jobs.put((id, 2), PlannedJob { ..planned, findings: each(none, done.findings) })
  })

  expect not is_allowed((state, _) => {
    state.jobs.put((id, 1), PlannedJob { ..done, done: each<Moment?>(none, Moment.epoch() - 1s) })
  })

  expect not is_allowed((state, _) => {
    others = each<Numbers?>(none, Numbers { first: 1, end: 2 })
    state.jobs.put((id, 1), PlannedJob { ..done, repairs: others })
  })

  expect not is_allowed((state, _) => state.jobs.put(each((id, 3), (PlanId(2), 1)), planned))
  expect not is_allowed((state, _) => state.jobs.remove((id, 2)))
}

test "the store lets a job lose its time only along with its own repairs" {
  id = PlanId(1)
  done = state_with_plan().jobs_of(id)[0]
  expect is_allowed((state, _) => {
    _ = state.record_jobs(id, [:undo(Undo { job: 1, reason: "typo" })], Moment.epoch())
  })

  expect not is_allowed((state, _) => {
    state.withdrawals.put(("w", 1), Withdrawal { time: Moment.epoch(), reason: "typo" })
    state.jobs.put((id, 1), PlannedJob { ..done, done: none, repairs: none })
  })
}

test "undoing a job leaves the identical repair of one that was recorded before UNDO existed" {
  var state = state_with_plan()
  (first, now) = (PlanId(1), Moment.epoch())
  job = state.jobs_of(first)[0]
  state.jobs.put((first, 1), PlannedJob { ..job, repairs: none })

  damage = state.records_in("w", Span { start: 0, end: 2 })[0]
  second = state.add_plan(state.plan(first).draft([damage], damage.area, :open(:crack)))
  expect state.record_jobs(second, [:done(Completion { job: 1, time: now })], now) == 1
  for (number, plan) in [(2, first), (3, second)] {
    var draft = copy state
    expect draft.withdraw("w", [Mistake { number, reason: "typo" }], now) fails Rejection {
      reason: :held,
      detail,
    } and detail == "record {number} is held by plan {plan} job 1"
  }

  expect state.record_jobs(second, [:undo(Undo { job: 1, reason: "typo" })], now) == 1
  expect state.withdrawals.all().under("w").keys() == [("w", 3)]
}

test "a repair that several such jobs hold is refused in the name of the first plan" {
  var state = state_with_plan()
  job = PlannedJob { ..state.jobs_of(PlanId(1))[0], repairs: none }
  state.plans.put(PlanId(2), state.plan(PlanId(1)))
  for id in 1..=2 { state.jobs.put((PlanId(id), 1), job) }

  expect state.withdraw(
    "w",
    [Mistake { number: 2, reason: "typo" }],
    Moment.epoch(),
  ) fails Rejection { detail: "record 2 is held by plan 1 job 1", .. }
}

type Lining = brick | rock
type Number = Int where 1 <= it <= 4
type LiningStep = commit(is_w: Bool, Lining) | withdraw(is_w: Bool, Number) | count

test "the same linings are found, whenever they're counted and even if they never are" (
  steps: List<LiningStep>,
) {
  var state = state_with([])
  everywhere = Span { start: 0, end: surface.max_distance }
  for step in steps {
    match step {
      :commit(is_w, lining) => {
        name = Name.of(lining.name) else panic("it's a name")
        record = Record { ..crack(everywhere), fact: :lining(name) }
        state.commit(if is_w { "w" } else { "v" }, [record], Moment.epoch())
      }
      :withdraw(is_w, number) => {
        mistake = Mistake { number, reason: "typo" }
        state.withdraw(if is_w { "w" } else { "v" }, [mistake], Moment.epoch()) catch _ {}
      }
      :count => state.count_linings()
    }

    standing = state.records_in("w", everywhere).map(record => record.fact)
    expect state.linings_among("w", ["brick"]).has("brick") == standing.has(:lining("brick"))
  }
}
