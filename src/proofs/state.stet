// Lemmas about the saved data, and the terms that only its proofs need. They show that the records
// found by scale and start are those of a tunnel's history, and that each change keeps `is_sound`.
part of state

// ## Finding a span's records

// Whether each item is a record of the history with its number, and none comes twice.
spec fn are_picked(found: [(Int, Record)], history: [Record]) -> Bool {
  (every item in found {
    1 <= item.0 <= history.size and history[item.0 - 1] == item.1
  }) and every i in 0..found.size, j in 0..i { found[i].0 != found[j].0 }
}

spec fn has_number(found: [(Int, Record)], number: Int) -> Bool {
  any item in found { item.0 == number }
}

spec fn are_all_in_order(found: [(Int, Record)], history: [Record], span: Span) -> Bool {
  are_picked(found, history)
    and found.sorted((a, b) => a.0 < b.0)
    and every index, record in history {
      has_number(found, index + 1) == record.area.span.overlaps(span)
    }
}

spec fn still_standing(
  found: [(Int, Record)],
  withdrawals: WithdrawalTable,
  tunnel: Name,
) -> [(Int, Record)] {
  found.filter(it => not is_withdrawn(withdrawals, tunnel, it.0))
}

proof fn picked_in_order(
  found: [(Int, Record)],
  history: [Record],
  span: Span,
  withdrawals: WithdrawalTable,
  tunnel: Name,
) {
  require are_all_in_order(found, history, span)
  claim still_standing(found, withdrawals, tunnel).map(it => it.1)
    == overlapping(standing(history, withdrawals, tunnel), span)

  if history.size > 0 {
    last = history.size - 1
    if history[last].area.span.overlaps(span) {
      picked_in_order(found[..found.size - 1], history[..last], span, withdrawals, tunnel)
    } else {
      picked_in_order(found, history[..last], span, withdrawals, tunnel)
    }
  }
}

// ## The order of keys

spec fn as_bound(prefix: store.Prefix<RecordKey>) -> store.Prefix<RecordKey> { prefix }

// The prover finds these three one at a time, but not as one equation.
proof fn key_sorts_by_start(key: RecordKey, start: Distance) {
  claim if key.2 < start { as_bound((key.0, key.1, start)).follows(key) }
  claim if key.2 == start { not as_bound((key.0, key.1, start)).follows(key) }
  claim if key.2 > start { not as_bound((key.0, key.1, start)).follows(key) }
}

proof fn keys_sort_by_start(tunnel: Name, scale: Int, start: Distance) {
  claim every key: RecordKey {
    if key.0 == tunnel and key.1 == scale {
      as_bound((tunnel, scale, start)).follows(key) == (key.2 < start)
    }
  } by {
    key_sorts_by_start(key, start)
  }
}

// ## Adding records

proof fn adding_is_sound(before: State, after: State, tunnel: Name, added: [Record]) {
  require before.is_sound(), has_histories(after.records)
  require adds_rows(before.records, after.records, tunnel, added)
  require identical(after.plans, before.plans), identical(after.jobs, before.jobs)
  require identical(after.withdrawals, before.withdrawals),
    identical(after.withdrawn_damage, before.withdrawn_damage)
  claim after.is_sound()

  prove every job: JobKey {
    if before.jobs.row(job) is some(planned) { after.is_job_sound(job, planned) }
  } by {
    job_stays_sound(before, after, job)
  }
}

// A job stays sound if its repairs are left alone, and no other job comes to own them.
proof fn job_stays_sound(before: State, after: State, job: JobKey) {
  require before.jobs.row(job) is some(was) and before.is_job_sound(job, was)
  require identical(after.plans.row(job.0), before.plans.row(job.0))
  require identical(after.withdrawals, before.withdrawals)
  require every name: Name {
    before.records.count_in(:under(name)) <= after.records.count_in(:under(name))
  }

  require every key: RecordKey {
    identical(after.records.row(key), before.records.row(key))
      or (before.records.row(key) is none
        and record_number(key) > before.records.count_in(:under(key.0)))
  }

  require every key: RecordKey, other: JobKey {
    if before.records.row(key) is not none and after.owns(other, key.0, record_number(key)) {
      before.owns(other, key.0, record_number(key))
    }
  }

  claim before.jobs.row(job) is some(planned) and after.is_job_sound(job, planned)

  prove every key: RecordKey {
    if before.records.row(key) is not none and before.stands_for(job, key) {
      after.stands_for(job, key) and identical(after.records.row(key), before.records.row(key))
    }
  }
}

// ## Withdrawing

spec fn is_held_in(jobs: JobTable, id: PlanId, plan: Plan, number: Int, record: Record) -> Bool {
  any job: JobKey {
    job.0 == id and jobs.row(job) is some(planned) and plan.holds(planned, number, record)
  }
}

proof fn withdrawing_is_sound(
  before: State,
  after: State,
  tunnel: Name,
  mistakes: [Mistake],
  now: Moment,
) {
  require before.is_sound(), is_sound_log(after.withdrawn_damage)
  require identical(after.records, before.records),
    identical(after.plans, before.plans),
    identical(after.jobs, before.jobs)
  require every history: [Record] {
    if is_history(history, before.records, tunnel) {
      before.can_withdraw(mistakes, tunnel, history)
    }
  }

  require withdraws(before.withdrawals, after.withdrawals, tunnel, mistakes, now)
  claim after.is_sound()

  prove any history: [Record] { is_history(history, before.records, tunnel) }
  prove after.withdraws_only_saved()
  prove after.has_one_owner_each()
  prove every key: RecordKey {
    if before.records.row(key) is some(record)
        and before.is_held(key.0, record_number(key), record) {
      is_withdrawn(after.withdrawals, key.0, record_number(key))
        == is_withdrawn(before.withdrawals, key.0, record_number(key))
    }
  }

  prove every job: JobKey {
    if before.jobs.row(job) is some(planned) { after.is_job_sound(job, planned) }
  }
}

// ## The two halves of a RECORD

// Whether each job is there, isn't done yet, is dated after its damage, and is named once.
spec fn are_waiting(jobs: JobTable, id: PlanId, completions: [Completion]) -> Bool {
  (every completion in completions {
    jobs.row((id, completion.job)) is some(planned)
      and planned.done is none
      and not planned.is_early(completion.time)
  }) and every i in 0..completions.size, j in 0..i { completions[i].job != completions[j].job }
}

// Whether these jobs were given their times, and no other changed.
spec fn marks_done(
  before: JobTable,
  after: JobTable,
  id: PlanId,
  completions: [Completion],
) -> Bool {
  keeps_areas(before, after)
    and (every completion in completions {
      after.row((id, completion.job)) is some(planned)
        and planned.done == completion.time
        and planned.repairs is not none
    })
    and every key: JobKey {
      identical(after.row(key), before.row(key))
        or (key.0 == id and any completion in completions { completion.job == key.1 })
    }
}

// Whether the jobs with an UNDO lost their times, and no other changed.
spec fn marks_undone(before: JobTable, after: JobTable, id: PlanId, lines: [JobLine]) -> Bool {
  keeps_areas(before, after) and every key: JobKey {
    if key.0 == id and has_undo(lines, key.1) {
      after.row(key) is some(planned) and planned.done is none and planned.repairs is none
    } else {
      identical(after.row(key), before.row(key))
    }
  }
}

// Whether these jobs' numbers will be those of their own repairs, once `repairs` are added to a
// tunnel that has `count` records.
spec fn are_numbered(
  jobs: JobTable,
  id: PlanId,
  completions: [Completion],
  plan: Plan,
  repairs: [Record],
  count: Int,
) -> Bool {
  (every completion in completions {
    jobs.row((id, completion.job)) is some(planned)
      and is_numbered(planned, completion.time, plan, repairs, count)
  })
    and every i in 0..completions.size, j in 0..i {
      jobs.row((id, completions[j].job))?.repairs is some(earlier)
        and jobs.row((id, completions[i].job))?.repairs is some(later)
        and earlier.end <= later.first
    }
}

spec fn is_numbered(
  planned: PlannedJob,
  time: Moment,
  plan: Plan,
  repairs: [Record],
  count: Int,
) -> Bool {
  planned.repairs is some(own)
    and count < own.first <= own.end <= count + repairs.size + 1
    and (every index, repair in repairs {
      if own.has(count + index + 1) { plan.is_repair_for(repair, planned, time) }
    })
    and every x: Distance, sector: Sector, remedy: Remedy {
      if plan.lists(planned, remedy, x, sector) {
        any index in 0..repairs.size {
          own.has(count + index + 1)
            and repairs[index].fact == :repair(remedy)
            and repairs[index].area.has(x, sector)
        }
      }
    }
}

proof fn same_repairs(
  before: JobTable,
  after: JobTable,
  plan: Plan,
  id: PlanId,
  completions: [Completion],
) {
  require keeps_areas(before, after)
  claim every repairs: [Record] {
    are_repairs_of(repairs, plan, before, id, completions)
      == are_repairs_of(repairs, plan, after, id, completions)
  }
}

proof fn completing_is_sound(
  before: State,
  after: State,
  id: PlanId,
  plan: Plan,
  completions: [Completion],
  repairs: [Record],
) {
  require before.is_sound(), has_histories(after.records), before.plans.row(id) == plan
  require identical(after.plans, before.plans), identical(after.withdrawals, before.withdrawals)
  require are_waiting(before.jobs, id, completions),
    marks_done(before.jobs, after.jobs, id, completions)
  require are_numbered(
    after.jobs,
    id,
    completions,
    plan,
    repairs,
    before.records.count_in(:under(plan.tunnel)),
  )
  require adds_rows(before.records, after.records, plan.tunnel, repairs)
  require identical(after.withdrawn_damage, before.withdrawn_damage)
  claim after.is_sound()

  prove after.has_one_owner_each()
  prove every completion in completions {
    after.jobs.row((id, completion.job)) is some(planned)
      and after.is_repaired((id, completion.job), plan, planned, completion.time)
  }

  prove every job: JobKey {
    if before.jobs.row(job) is some(planned) { after.is_job_sound(job, planned) }
  } by {
    job_stays_sound(before, after, job)
  }
}

// ## Adding or closing a plan

proof fn replacing_plan_is_sound(before: State, after: State, id: PlanId) {
  require before.is_sound(), after.keeps_other_plans(before, id)
  require identical(after.records, before.records), identical(after.withdrawals, before.withdrawals)
  require identical(after.withdrawn_damage, before.withdrawn_damage)
  require every job: JobKey {
    if job.0 == id and after.jobs.row(job) is some(planned) {
      after.plans.row(id) is some(plan)
        and planned.job.fits(plan.closure)
        and planned.done is none
        and planned.repairs is none
    }
  }

  claim after.is_sound()

  prove every job: JobKey {
    if job.0 != id and before.jobs.row(job) is some(planned) { after.is_job_sound(job, planned) }
  } by {
    job_stays_sound(before, after, job)
  }
}
