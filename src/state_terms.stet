// What the claims about the saved data mean.
part of state

// ## Records

// The number that HISTORY gives the record with this key.
spec fn record_number(key: RecordKey) -> Int { key.3 + 1 }

// Whether `history` is all of a tunnel's records, in the order that they were committed.
spec fn is_history(history: [Record], table: RecordTable, tunnel: Name) -> Bool {
  table.count_in(:under(tunnel)) == history.size
    and (every index, record in history { table.row(key_of(tunnel, record, index + 1)) == record })
    and every key: RecordKey {
      if key.0 == tunnel and table.row(key) is not none {
        number = record_number(key)
        1 <= number <= history.size and key == key_of(tunnel, history[number - 1], number)
      }
    }
}

// Whether every saved record has its place in a history.
spec fn has_histories(table: RecordTable) -> Bool {
  every tunnel: Name {
    any history: [Record] { is_history(history, table, tunnel) }
  }
}

// Whether records were put at the end of their tunnel's history, and no other tunnel's changed.
spec fn appends(before: RecordTable, after: RecordTable, tunnel: Name, added: [Record]) -> Bool {
  every name: Name, history: [Record] {
    if is_history(history, before, name) {
      is_history(if name == tunnel { history + added } else { history }, after, name)
    }
  }
}

// Returns what a history would be if its withdrawn records had never been committed.
spec fn standing(history: [Record], withdrawals: WithdrawalTable, tunnel: Name) -> [Record] {
  last = history.last() else return []
  earlier = standing(history[..history.size - 1], withdrawals, tunnel)
  if is_withdrawn(withdrawals, tunnel, history.size) { earlier } else { earlier + [last] }
}

spec fn is_withdrawn(withdrawals: WithdrawalTable, tunnel: Name, number: Int) -> Bool {
  Int.min_value() <= number <= Int.max_value() and withdrawals.row((tunnel, number)) is not none
}

// Whether no saved record changed, and none was added from the future.
spec fn only_adds(before: RecordTable, after: RecordTable, now: Moment) -> Bool {
  after.has_same_origin(before) and every key: RecordKey {
    identical(after.row(key), before.row(key))
      or (before.row(key) is none and after.row(key) is some(record) and record.time <= now)
  }
}

// The same as `appends`, in terms of the rows.
spec fn adds_rows(before: RecordTable, after: RecordTable, tunnel: Name, added: [Record]) -> Bool {
  count = before.count_in(:under(tunnel))
  (every name: Name {
    after.count_in(:under(name))
      == before.count_in(:under(name)) + if name == tunnel { added.size } else { 0 }
  })
    and (every index, record in added {
      any key: RecordKey {
        key.0 == tunnel and record_number(key) == count + index + 1 and after.row(key) == record
      }
    })
    and every key: RecordKey {
      identical(after.row(key), before.row(key))
        or (before.row(key) is none
          and key.0 == tunnel
          and count < record_number(key) <= count + added.size
          and after.row(key) == added[record_number(key) - count - 1])
    }
}

spec fn State.can_commit(self, records: [Record], name: Name, now: Moment) -> Bool {
  @tunnels.row(name) is some(tunnel)
    and @records.count_in(:under(name)) + records.size <= 1_000_000
    and every record in records { record.area.span.end <= tunnel.length and record.time <= now }
}

// Whether a key is that of a record in this tunnel, which overlaps the span and isn't withdrawn.
spec fn State.stands_in(self, key: RecordKey, tunnel: Name, span: Span) -> Bool {
  key.0 == tunnel
    and @records.row(key) is some(record)
    and record.area.span.overlaps(span)
    and not is_withdrawn(@withdrawals, tunnel, record_number(key))
}

// Whether each of a tunnel's records ends within this length, or is withdrawn.
spec fn State.records_fit(self, tunnel: Name, length: Int) -> Bool {
  every key: RecordKey {
    if key.0 == tunnel and @records.row(key) is some(record) {
      record.area.span.end <= length or is_withdrawn(@withdrawals, tunnel, record_number(key))
    }
  }
}

// ## Withdrawals

// Whether each record is in the history, isn't withdrawn or held, and is named once.
spec fn State.can_withdraw(self, mistakes: [Mistake], tunnel: Name, history: [Record]) -> Bool {
  (every mistake in mistakes {
    1 <= mistake.number <= history.size
      and not is_withdrawn(@withdrawals, tunnel, mistake.number)
      and not @is_held(tunnel, mistake.number, history[mistake.number - 1])
  }) and every i in 0..mistakes.size, j in 0..i { mistakes[i].number != mistakes[j].number }
}

spec fn State.is_held(self, tunnel: Name, number: Int, record: Record) -> Bool {
  any job: JobKey {
    @jobs.row(job) is some(planned)
      and @plans.row(job.0) is some(plan)
      and plan.tunnel == tunnel
      and plan.holds(planned, number, record)
  }
}

// Whether just these records were withdrawn, each at this time and for its own reason.
spec fn withdraws(
  before: WithdrawalTable,
  after: WithdrawalTable,
  tunnel: Name,
  mistakes: [Mistake],
  now: Moment,
) -> Bool {
  after.has_same_origin(before)
    and (every mistake in mistakes {
      after.row((tunnel, mistake.number)) == Withdrawal { time: now, reason: mistake.reason }
    })
    and every key: (Name, Int) {
      identical(after.row(key), before.row(key))
        or (before.row(key) is none
          and key.0 == tunnel
          and any mistake in mistakes { mistake.number == key.1 })
    }
}

spec fn only_grows(before: RecordLog, after: RecordLog) -> Bool {
  after.has_same_origin(before) and every key: (Name, Int) {
    before.row(key) is none or identical(after.row(key), before.row(key))
  }
}

// Whether a log kept its rows, and gained the damage among these mistakes at its tunnel's end.
spec fn logs_damage(
  before: RecordLog,
  after: RecordLog,
  tunnel: Name,
  mistakes: [Mistake],
  history: [Record],
) -> Bool {
  (every mistake in mistakes {
    1 <= mistake.number <= history.size
      and if history[mistake.number - 1].fact is :damage(_) {
        any key: (Name, Int) {
          before.row(key) is none and after.row(key) == history[mistake.number - 1]
        }
      }
  })
    and every key: (Name, Int) {
      identical(after.row(key), before.row(key))
        or (before.row(key) is none
          and key.0 == tunnel
          and before.count_in(:under(tunnel)) <= key.1 < after.count_in(:under(tunnel))
          and after.row(key) is some(record)
          and record.fact is :damage(_)
          and any mistake in mistakes {
            1 <= mistake.number <= history.size and history[mistake.number - 1] == record
          })
    }
}

spec fn State.is_withdrawn_since(self, key: (Name, Int), plan: Plan) -> Bool {
  key.0 == plan.tunnel and key.1 >= plan.damage_withdrawn and @withdrawn_damage.row(key) is not none
}

// ## Linings

// Whether a key is that of a record of this lining, which isn't withdrawn.
spec fn State.is_lining(self, key: RecordKey, name: Name) -> Bool {
  @records.row(key) is some(record)
    and record.fact == :lining(name)
    and not is_withdrawn(@withdrawals, key.0, record_number(key))
}

spec fn State.has_lining(self, tunnel: Name, name: Name) -> Bool {
  any key: RecordKey { key.0 == tunnel and @is_lining(key, name) }
}

// Whether just the linings that stand are counted, or else none is yet, as after a start.
spec fn State.has_right_counts(self) -> Bool {
  if @linings.are_counted() {
    @linings.is_exact()
      and every key: RecordKey, name: Name { @linings.has(key, name) == @is_lining(key, name) }
  } else {
    true
  }
}

spec fn LiningCounts.has(self, key: RecordKey, name: Name) -> Bool {
  @tallies.row((key.0, name)) is some(tally) and tally.keys.has(key)
}

spec fn LiningCounts.has_any(self, key: RecordKey) -> Bool {
  any name: Name { @has(key, name) }
}

// Whether each count is the number of its keys, and those are all in its own tunnel.
spec fn LiningCounts.is_exact(self) -> Bool {
  every at: (Name, Name) {
    if @tallies.row(at) is some(tally) {
      tally.count == tally.keys.size() and every key: RecordKey {
        if tally.keys.has(key) { key.0 == at.0 }
      }
    }
  }
}

// ## Jobs

// Whether every plan but this one is as it was, along with its jobs.
spec fn State.keeps_other_plans(self, before: State, id: PlanId) -> Bool {
  (every other: PlanId {
    other == id or identical(@plans.row(other), before.plans.row(other))
  })
    and every key: JobKey {
      key.0 == id or identical(@jobs.row(key), before.jobs.row(key))
    }
}

// Whether each line's job is there, and the line is allowed after those before it.
spec fn are_allowed(jobs: JobTable, id: PlanId, lines: [JobLine]) -> Bool {
  every index, line in lines {
    match line {
      :undo(undo) => jobs.row((id, undo.job)) is some(planned)
        and planned.done is not none
        and planned.repairs is not none
        and not has_undo(lines[..index], undo.job)
      :done(completion) => jobs.row((id, completion.job)) is some(planned)
        and (planned.done is none or has_undo(lines[..index], completion.job))
        and not has_done(lines[..index], completion.job)
        and not planned.is_early(completion.time)
    }
  }
}

spec fn has_undo(lines: [JobLine], job: Int) -> Bool {
  any line in lines { line is :undo(undo) and undo.job == job }
}

spec fn has_done(lines: [JobLine], job: Int) -> Bool {
  any line in lines { line is :done(completion) and completion.job == job }
}

// Whether no job was added or removed, and each has the same areas.
spec fn keeps_areas(before: JobTable, after: JobTable) -> Bool {
  after.has_same_origin(before) and every key: JobKey {
    match (before.row(key), after.row(key)) {
      (some(was), some(planned)) =>
        identical(planned.job, was.job) and identical(planned.findings, was.findings)
      (none, none) => true
      else => false
    }
  }
}

// Whether each job with a DONE has that time, each with only an UNDO has none, and no other
// changed.
spec fn marks_jobs(before: JobTable, after: JobTable, id: PlanId, lines: [JobLine]) -> Bool {
  keeps_areas(before, after) and every key: JobKey {
    if key.0 == id and has_done(lines, key.1) {
      after.row(key) is some(planned)
        and planned.repairs is not none
        and planned.done is some(time)
        and lines.has(:done(Completion { job: key.1, time }))
    } else if key.0 == id and has_undo(lines, key.1) {
      after.row(key) is some(planned) and planned.done is none and planned.repairs is none
    } else {
      identical(after.row(key), before.row(key))
    }
  }
}

// Whether a record is one of a job's own repairs.
spec fn State.owns(self, job: JobKey, tunnel: Name, number: Int) -> Bool {
  @jobs.row(job) is some(planned)
    and planned.repairs is some(own)
    and own.has(number)
    and @plans.row(job.0) is some(plan)
    and plan.tunnel == tunnel
}

// Whether each UNDO withdrew its job's own repairs with its reason, and nothing else was withdrawn.
spec fn State.withdraws_own(
  self,
  before: State,
  id: PlanId,
  lines: [JobLine],
  now: Moment,
) -> Bool {
  @withdrawals.has_same_origin(before.withdrawals)
    and (every line in lines, key: (Name, Int) {
      if line is :undo(undo) and before.owns((id, undo.job), key.0, key.1) {
        @withdrawals.row(key) == Withdrawal { time: now, reason: undo.reason }
      }
    })
    and every key: (Name, Int) {
      identical(@withdrawals.row(key), before.withdrawals.row(key))
        or (before.withdrawals.row(key) is none and any line in lines {
          line is :undo(undo) and before.owns((id, undo.job), key.0, key.1)
        })
    }
}

// The number of repairs that a line withdraws.
spec fn undone_count(jobs: JobTable, id: PlanId, line: JobLine) -> Int {
  if line is :undo(undo)
      and jobs.row((id, undo.job)) is some(planned)
      and planned.repairs is some(own) {
    own.end - own.first
  } else {
    0
  }
}

// Whether records repair exactly what these jobs list, and where they list it, each at its job's
// time. There's one for each area that was listed.
spec fn are_repairs_of(
  repairs: [Record],
  plan: Plan,
  jobs: JobTable,
  id: PlanId,
  completions: [Completion],
) -> Bool {
  repairs.size == completions.sum(completion => area_count(jobs, (id, completion.job)))
    and (every repair in repairs { repair.fact is :repair(_) })
    and every x: Distance, sector: Sector, remedy: Remedy, time: Moment {
      (any repair in repairs {
        repair.fact == :repair(remedy) and repair.time == time and repair.area.has(x, sector)
      })
        == any completion in completions {
          completion.time == time
            and jobs.row((id, completion.job)) is some(planned)
            and plan.lists(planned, remedy, x, sector)
        }
    }
}

spec fn area_count(jobs: JobTable, key: JobKey) -> Int {
  planned = jobs.row(key) else return 0
  if planned.findings is some(found) { found.targets.size } else { planned.job.areas().size }
}

// ## What's true of all saved data

spec fn State.is_sound(self) -> Bool {
  has_histories(@records)
    and @withdraws_only_saved()
    and is_sound_log(@withdrawn_damage)
    and @are_jobs_sound()
    and @has_one_owner_each()
}

// Whether a query of a whole tunnel reaches all of each record that isn't withdrawn.
spec fn State.are_records_inside(self) -> Bool {
  every name: Name { @records_fit(name, @tunnels.row(name)?.length else 0) }
}

// Whether each row is damage, and is below its tunnel's count, so that a new plan never takes it
// for later.
spec fn is_sound_log(log: RecordLog) -> Bool {
  every key: (Name, Int) {
    if log.row(key) is not none {
      key.1 < log.count_in(:under(key.0)) and log.row(key)?.fact is some(:damage(_))
    }
  }
}

// A number that isn't in use yet isn't withdrawn.
spec fn State.withdraws_only_saved(self) -> Bool {
  every key: (Name, Int) {
    if @withdrawals.row(key) is not none { 1 <= key.1 <= @records.count_in(:under(key.0)) }
  }
}

spec fn State.has_one_owner_each(self) -> Bool {
  every a: JobKey, b: JobKey, tunnel: Name, number: Int {
    if @owns(a, tunnel, number) and @owns(b, tunnel, number) { a == b }
  }
}

// Whether every saved job fits its plan's closure, and has repairs of its own only if it's done. If
// it is, it's dated after its damage, and has all of its repairs, none of them withdrawn.
spec fn State.are_jobs_sound(self) -> Bool {
  every job: JobKey {
    if @jobs.row(job) is some(planned) { @is_job_sound(job, planned) }
  }
}

spec fn State.is_job_sound(self, job: JobKey, planned: PlannedJob) -> Bool {
  @plans.row(job.0) is some(plan) and planned.job.fits(plan.closure) and match planned.done {
    none => planned.repairs is none
    some(time) => not planned.is_early(time)
      and @is_repaired(job, plan, planned, time)
      and if planned.repairs is some(own) { @are_repairs_only(own, plan, planned, time) }
  }
}

// Whether each place that a job lists has a repair, which the job holds.
spec fn State.is_repaired(
  self,
  job: JobKey,
  plan: Plan,
  planned: PlannedJob,
  time: Moment,
) -> Bool {
  every x: Distance, sector: Sector, remedy: Remedy {
    if plan.lists(planned, remedy, x, sector) {
      any key: RecordKey {
        key.0 == plan.tunnel
          and @records.row(key) is some(record)
          and record.fact == :repair(remedy)
          and record.time == time
          and record.area.has(x, sector)
          and plan.holds(planned, record_number(key), record)
          and @stands_for(job, key)
      }
    }
  }
}

// Whether a record isn't withdrawn, and no other job could withdraw it by being undone.
spec fn State.stands_for(self, job: JobKey, key: RecordKey) -> Bool {
  not is_withdrawn(@withdrawals, key.0, record_number(key))
    and every other: JobKey { other == job or not @owns(other, key.0, record_number(key)) }
}

// Whether each of these numbers is that of a repair for this job, which isn't withdrawn.
spec fn State.are_repairs_only(
  self,
  own: Numbers,
  plan: Plan,
  planned: PlannedJob,
  time: Moment,
) -> Bool {
  1 <= own.first <= own.end <= @records.count_in(:under(plan.tunnel)) + 1
    and (every key: (Name, Int) {
      if key.0 == plan.tunnel and own.has(key.1) { @withdrawals.row(key) is none }
    })
    and every key: RecordKey {
      if key.0 == plan.tunnel
          and own.has(record_number(key))
          and @records.row(key) is some(record) {
        plan.is_repair_for(record, planned, time)
      }
    }
}

// ## A new server
// `State.rules` says that every change keeps these true.

pub proof fn new_state_is_sound(tunnel: Name) {
  claim is_history([], State {}.records, tunnel) and has_histories(State {}.records)
  claim State {}.is_sound() and State {}.are_records_inside() and State {}.has_right_counts()
}
