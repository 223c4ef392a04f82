// What the claims about the saved data mean.
part of state

type JobKey = (PlanId, Int)
type JobTable = store.Table<JobKey, PlannedJob, store.InMemory, JobIndexes>
type WithdrawalTable = store.Table<(Name, Int), Withdrawal>
type RecordLog = store.Table<(Name, Int), Record>
type RecordTable = store.Table<RecordKey, Record>

// ## Records

// Whether `history` is all of a tunnel's records, in the order that they were committed.
spec fn is_history(history: [Record], table: RecordTable, tunnel: Name) -> Bool {
  table.count_in(:under(tunnel)) == history.size
    and (every number, record in history { table.row(key_of(tunnel, record, number)) == record })
    and every key: RecordKey {
      if key.0 == tunnel and table.row(key) is not none {
        0 <= key.3 < history.size and key == key_of(tunnel, history[key.3], key.3)
      }
    }
}

// Whether every saved record has its place in a history.
spec fn has_histories(table: RecordTable) -> Bool {
  every tunnel: Name {
    any history: [Record] { is_history(history, table, tunnel) }
  }
}

// Whether records were put at the end of their tunnel's history, and no other tunnel's changed.
spec fn appends(before: RecordTable, after: RecordTable, tunnel: Name, added: [Record]) -> Bool {
  every name: Name, history: [Record] {
    if is_history(history, before, name) {
      is_history(if name == tunnel { history + added } else { history }, after, name)
    }
  }
}

// Returns what a history would be if its withdrawn records had never been committed.
spec fn standing(history: [Record], withdrawals: WithdrawalTable, tunnel: Name) -> [Record] {
  last = history.last() else return []
  earlier = standing(history[..history.size - 1], withdrawals, tunnel)
  if is_withdrawn(withdrawals, tunnel, history.size) { earlier } else { earlier + [last] }
}

spec fn is_withdrawn(withdrawals: WithdrawalTable, tunnel: Name, number: Int) -> Bool {
  Int.min_value() <= number <= Int.max_value() and withdrawals.row((tunnel, number)) is not none
}

// Whether no saved record changed, and none was added from the future.
spec fn only_adds(before: RecordTable, after: RecordTable, now: Moment) -> Bool {
  after.has_same_origin(before) and every key: RecordKey {
    identical(after.row(key), before.row(key))
      or (before.row(key) is none and after.row(key) is some(record) and record.time <= now)
  }
}

spec fn has_record(table: RecordTable, tunnel: Name, record: Record) -> Bool {
  any key: RecordKey { key.0 == tunnel and table.row(key) == record }
}

spec fn State.can_commit(self, records: [Record], name: Name, now: Moment) -> Bool {
  @tunnels.row(name) is some(tunnel)
    and @records.count_in(:under(name)) + records.size <= 1_000_000
    and every record in records { record.area.span.end <= tunnel.length and record.time <= now }
}

// ## Jobs

// Whether every plan but this one is as it was, along with its jobs.
spec fn State.keeps_other_plans(self, before: State, id: PlanId) -> Bool {
  (every other: PlanId {
    other == id or identical(@plans.row(other), before.plans.row(other))
  })
    and every key: JobKey {
      key.0 == id or identical(@jobs.row(key), before.jobs.row(key))
    }
}

// Whether each job is there, isn't done yet, is dated after its damage, and is named once.
spec fn are_waiting(jobs: JobTable, id: PlanId, completions: [Completion]) -> Bool {
  (every completion in completions {
    jobs.row((id, completion.job)) is some(planned)
      and planned.done is none
      and not planned.is_early(completion.time)
  }) and every i in 0..completions.size, j in 0..i { completions[i].job != completions[j].job }
}

// Whether these jobs were given their times, and nothing else about any job changed.
spec fn marks_done(
  before: JobTable,
  after: JobTable,
  id: PlanId,
  completions: [Completion],
) -> Bool {
  after.has_same_origin(before)
    and (every completion in completions {
      before.row((id, completion.job)) is some(was)
        and after.row((id, completion.job)) is some(planned)
        and identical(planned.job, was.job)
        and identical(planned.findings, was.findings)
        and planned.done == completion.time
    })
    and every key: JobKey {
      identical(after.row(key), before.row(key))
        or (key.0 == id and any completion in completions { completion.job == key.1 })
    }
}

// Whether records repair exactly what these jobs list, and where they list it, each at its job's
// time. There's one for each area that was listed.
spec fn are_repairs_of(
  repairs: [Record],
  plan: Plan,
  jobs: JobTable,
  id: PlanId,
  completions: [Completion],
) -> Bool {
  repairs.size == completions.sum(completion => area_count(plan, jobs, (id, completion.job)))
    and (every repair in repairs { repair.fact is :repair(_) })
    and every x: Distance, sector: Sector, remedy: Remedy, time: Moment {
      (any repair in repairs {
        repair.fact == :repair(remedy) and repair.time == time and repair.area.has(x, sector)
      })
        == any completion in completions {
          completion.time == time
            and jobs.row((id, completion.job)) is some(planned)
            and plan.lists(planned, remedy, x, sector)
        }
    }
}

spec fn area_count(plan: Plan, jobs: JobTable, key: JobKey) -> Int {
  if jobs.row(key) is some(planned) { plan.targets_of(planned).size } else { 0 }
}

// Whether every saved job fits its plan's closure, and if it's done, is dated after its damage and
// has its repairs saved.
spec fn State.are_jobs_sound(self) -> Bool {
  every key: JobKey {
    if @jobs.row(key) is some(planned) {
      @plans.row(key.0) is some(plan)
        and planned.job.fits(plan.closure)
        and if planned.done is some(time) {
          not planned.is_early(time) and is_repaired(@records, plan, planned, time)
        }
    }
  }
}

spec fn is_repaired(table: RecordTable, plan: Plan, planned: PlannedJob, time: Moment) -> Bool {
  every x: Distance, sector: Sector, remedy: Remedy {
    if plan.lists(planned, remedy, x, sector) {
      any key: RecordKey {
        key.0 == plan.tunnel
          and table.row(key) is some(record)
          and record.fact == :repair(remedy)
          and record.time == time
          and record.area.has(x, sector)
      }
    }
  }
}

// ## A new server
// `State.rules` says that every change keeps these true.

pub proof fn new_state_is_sound(tunnel: Name) {
  claim is_history([], State {}.records, tunnel) and has_histories(State {}.records)
  claim State {}.are_jobs_sound()
}
