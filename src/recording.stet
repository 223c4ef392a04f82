// Carrying out a RECORD, which undoes some of a plan's jobs and marks others as done.
part of state

// Returns how many records were added or withdrawn. If this fails, discard the State.
pub fn State.record_jobs(edit self, id: PlanId, lines: [JobLine], now: Moment) -> Int {
  // Just these jobs are undone or marked as done, each with its own time.
  claim if succeeds { marks_jobs(old @jobs, @jobs, id, lines) }

  // The own repairs of those that are undone, and no other records, are withdrawn.
  claim if succeeds { @withdraws_own(old self, id, lines, now) }
  claim identical(@withdrawn_damage, old @withdrawn_damage)
  claim identical(@tunnels, old @tunnels)

  // The repairs of those that are done, and no other records, are added to the plan's tunnel.
  claim if succeeds {
    @plans.row(id) is some(plan) and any repairs: [Record] {
      result == repairs.size + lines.sum(line => undone_count(old @jobs, id, line))
        and are_repairs_of(repairs, plan, old @jobs, id, job_lines.completions_in(lines))
        and appends(old @records, @records, plan.tunnel, repairs)
    }
  }

  // It's refused only if a line isn't allowed, or a commit of those repairs would be refused.
  claim if succeeds { are_allowed(old @jobs, id, lines) }
  claim if fails and @plans.row(id) is some(plan) and are_allowed(old @jobs, id, lines) {
    any repairs: [Record] {
      are_repairs_of(repairs, plan, old @jobs, id, job_lines.completions_in(lines))
        and not (old self).can_commit(repairs, plan.tunnel, now)
    }
  }

  // The store's rules need these.
  claim only_adds(old @records, @records, now)
  claim if succeeds and has_histories(old @records) { has_histories(@records) }
  claim if succeeds and (old self).is_sound() { @is_sound() }
  claim if succeeds and (old self).are_records_inside() { @are_records_inside() }
  claim if succeeds and (old self).is_sound() and (old self).has_right_counts() {
    @has_right_counts()
  }

  plan = @plan(id)
  @check_lines(id, lines)

  // No job is undone after its DONE, so every UNDO can go first.
  withdrawn = @undo_jobs(id, plan.tunnel, lines, now)
  completions = job_lines.completions_in(lines)
  proof same_repairs(old @jobs, @jobs, plan, id, completions)
  withdrawn + @complete_jobs(id, plan, completions, now)
}

// Fails for the first line that isn't allowed, given the lines before it.
fn State.check_lines(self, id: PlanId, lines: [JobLine]) {
  claim succeeds == are_allowed(@jobs, id, lines)

  var undone = Set<Int>(), completed = Set<Int>()
  for index, line in lines {
    invariant are_allowed(@jobs, id, lines[..index])
    invariant every job: Int {
      undone.has(job) == has_undo(lines[..index], job)
        and completed.has(job) == has_done(lines[..index], job)
    }

    job = line.job()
    planned = @jobs.get((id, job)) else fail Rejection(:missing, "plan {id} has no job {job}")
    is_still_done = planned.done is not none and not undone.has(job)
    match line {
      :undo(_) => {
        if not is_still_done { fail Rejection(:planned, "job {job} has nothing to undo") }
        if planned.predates_undo() {
          fail Rejection(:held, "plan {id} job {job} was recorded before jobs could be undone")
        }

        undone.add(job)
      }
      :done(completion) => {
        if is_still_done or completed.has(job) {
          fail Rejection(:done, "job {job} is already done")
        }

        if planned.findings is some(found) and completion.time <= found.latest_damage {
          latest = time.format(found.latest_damage)
          fail Rejection(:early, "job {job} is for damage observed as late as {latest}")
        }

        completed.add(job)
      }
    }
  }
}

// ## UNDO

// Carries out each UNDO, and returns how many repairs that withdrew.
fn State.undo_jobs(edit self, id: PlanId, tunnel: Name, lines: [JobLine], now: Moment) -> Int {
  proved require @plans.row(id)?.tunnel == tunnel and are_allowed(@jobs, id, lines)
  claim marks_undone(old @jobs, @jobs, id, lines) and @withdraws_own(old self, id, lines, now)
  claim result == lines.sum(line => undone_count(old @jobs, id, line))
  claim if (old self).is_sound() { @is_sound() }
  claim if (old self).is_sound() and (old self).has_right_counts() { @has_right_counts() }

  var count = 0
  for index, line in lines {
    // Each UNDO so far has taken its job's time, and withdrawn and counted its repairs.
    invariant marks_undone(old @jobs, @jobs, id, lines[..index])
    invariant @withdraws_own(old self, id, lines[..index], now)
    invariant count == lines[..index].sum(it => undone_count(old @jobs, id, it))

    :undo(undo) = line else continue
    planned = @jobs.get((id, undo.job)) else panic("check_lines found the job")
    own = planned.repairs else panic("check_lines found its repairs")
    withdraw_all(edit @withdrawals, tunnel, own, Withdrawal { time: now, reason: undo.reason })
    @jobs.put((id, undo.job), PlannedJob { ..planned, done: none, repairs: none })
    count += own.end - own.first
  }

  count
}

fn withdraw_all(
  edit table: WithdrawalTable,
  tunnel: Name,
  numbers: Numbers,
  withdrawal: Withdrawal,
) {
  claim table.has_same_origin(old table) and every key: (Name, Int) {
    if key.0 == tunnel and numbers.has(key.1) {
      (old table).row(key) is none and table.row(key) == withdrawal
    } else {
      identical(table.row(key), (old table).row(key))
    }
  }

  for number in numbers.first..numbers.end { table.insert((tunnel, number), withdrawal) }
}

// ## DONE

// Marks jobs as done and commits their repairs, and returns how many records that added.
fn State.complete_jobs(
  edit self,
  id: PlanId,
  plan: Plan,
  completions: [Completion],
  now: Moment,
) -> Int {
  proved require @plans.row(id) == plan and are_waiting(@jobs, id, completions)
  claim marks_done(old @jobs, @jobs, id, completions)
  claim any repairs: [Record] {
    are_repairs_of(repairs, plan, old @jobs, id, completions)
      and if succeeds {
        repairs.size == result and appends(old @records, @records, plan.tunnel, repairs)
      } else {
        not (old self).can_commit(repairs, plan.tunnel, now)
      }
  }

  claim only_adds(old @records, @records, now)
  claim if succeeds and has_histories(old @records) { has_histories(@records) }
  claim if succeeds and (old self).is_sound() { @is_sound() }
  claim if succeeds and (old self).are_records_inside() { @are_records_inside() }
  claim if succeeds and (old self).is_sound() and (old self).has_right_counts() {
    @has_right_counts()
  }

  count = @records.count_under(plan.tunnel)
  var repairs = List<Record>()
  for index, completion in completions {
    invariant marks_done(old @jobs, @jobs, id, completions[..index])
    invariant are_repairs_of(repairs, plan, old @jobs, id, completions[..index])
    invariant are_numbered(@jobs, id, completions[..index], plan, repairs, count)

    planned = @jobs.get((id, completion.job)) else panic("check_lines found the job")
    first = count + repairs.size + 1
    repairs.append(plan.repairs_for(planned, completion.time))
    own = Numbers { first, end: count + repairs.size + 1 }
    @jobs.put((id, completion.job), PlannedJob { ..planned, done: completion.time, repairs: own })
  }

  @commit(plan.tunnel, repairs, now)
  prove if (old self).is_sound() { @is_sound() } by {
    completing_is_sound(old self, self, id, plan, completions, repairs)
  }

  repairs.size
}
