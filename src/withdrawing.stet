// Carrying out a COMMIT's WITHDRAW lines, which take back mistaken records.
part of state

// Call this before adding the same COMMIT's records, which it mustn't withdraw. If it fails,
// discard the State.
pub fn State.withdraw(edit self, tunnel: Name, mistakes: [Mistake], now: Moment) {
  // Records are withdrawn exactly when they should be, and the damage among them is logged.
  claim every history: [Record] {
    if is_history(history, @records, tunnel) {
      succeeds
        == (@tunnels.row(tunnel) is not none and (old self).can_withdraw(mistakes, tunnel, history))
    }
  }

  claim if succeeds {
    withdraws(old @withdrawals, @withdrawals, tunnel, mistakes, now)
  }

  claim every history: [Record] {
    if succeeds and is_history(history, @records, tunnel) {
      logs_damage(old @withdrawn_damage, @withdrawn_damage, tunnel, mistakes, history)
    }
  }

  // The store's rules need these.
  claim only_grows(old @withdrawn_damage, @withdrawn_damage)
  claim identical(@tunnels, old @tunnels)
  claim if succeeds and (old self).is_sound() { @is_sound() }
  claim if succeeds and (old self).is_sound() and (old self).has_right_counts() {
    @has_right_counts()
  }

  _ = @tunnel(tunnel)
  if mistakes.is_empty() { return }

  named = @records_numbered(tunnel, Set.of(mistakes.map(it => it.number)))
  holds = @holds_in(tunnel)
  for index, mistake in mistakes {
    invariant withdraws(old @withdrawals, @withdrawals, tunnel, mistakes[..index], now)
    invariant only_grows(old @withdrawn_damage, @withdrawn_damage)
    invariant @withdrawn_damage.count_in(:under(tunnel))
      >= (old @withdrawn_damage).count_in(:under(tunnel))
    invariant if (old self).is_sound() and (old self).has_right_counts() { @has_right_counts() }
    invariant if is_sound_log(old @withdrawn_damage) { is_sound_log(@withdrawn_damage) }
    invariant every history: [Record] {
      if is_history(history, @records, tunnel) {
        (old self).can_withdraw(mistakes[..index], tunnel, history)
          and logs_damage(
            old @withdrawn_damage,
            @withdrawn_damage,
            tunnel,
            mistakes[..index],
            history,
          )
      }
    }

    number = mistake.number
    record = named.get(number) else fail Rejection(:missing, "there's no record {number}")
    prove every history: [Record] {
      if is_history(history, @records, tunnel) {
        1 <= number <= history.size and history[number - 1] == record
      }
    }

    if not @stands(tunnel, number) {
      fail Rejection(:withdrawn, "record {number} is already withdrawn")
    }

    if holds.job_for(number, record) is some((plan, job)) {
      fail Rejection(:held, "record {number} is held by plan {plan} job {job}")
    }

    @withdrawals.insert((tunnel, number), Withdrawal { time: now, reason: mistake.reason })
    @linings.remove(key_of(tunnel, record, number), record)
    if record.fact is :damage(_) {
      end = (tunnel, @withdrawn_damage.count_under(tunnel))
      @withdrawn_damage.insert(end, record)

      // Without this, the proof that the damage is logged takes a long search.
      prove (old @withdrawn_damage).row(end) is none and @withdrawn_damage.row(end) == record
    }
  }

  prove if (old self).is_sound() { @is_sound() } by {
    withdrawing_is_sound(old self, self, tunnel, mistakes, now)
  }
}

// This reads all of the tunnel's keys. Withdrawals are rare, and an index by number would make
// every commit and every start about half as slow again.
fn State.records_numbered(self, tunnel: Name, numbers: Set<Int>) -> Map<Int, Record> {
  claim every history: [Record], number: Int {
    if is_history(history, @records, tunnel) and numbers.has(number) {
      if 1 <= number <= history.size {
        result.get(number) == history[number - 1]
      } else {
        not result.has(number)
      }
    }
  }

  var found = Map<Int, Record>()
  for row in @records.all().under(tunnel) {
    invariant every number, record in found {
      any key: RecordKey {
        key.0 == tunnel and record_number(key) == number and @records.row(key) == record
      }
    }

    invariant every key: RecordKey {
      if key.0 == tunnel
          and @records.row(key) is not none
          and not _rest.rows_left().has(key)
          and record_number(key) <= Int.max_value()
          and numbers.has(record_number(key)) {
        found.has(record_number(key))
      }
    }

    number = number_of(row.key())
    if numbers.has(number) { found[number] = row.value() }
  }

  prove every history: [Record] {
    if is_history(history, @records, tunnel) {
      every index, record in history {
        if numbers.has(index + 1) { found.get(index + 1) == record }
      }
    }
  }

  found
}

// ## Damage that makes jobs stale

// A plan saves this, to tell what's withdrawn later from what has been already.
pub fn State.count_withdrawn_damage(self, tunnel: Name) -> Int {
  claim result == @withdrawn_damage.count_in(:under(tunnel))

  @withdrawn_damage.count_under(tunnel)
}

pub fn State.damage_withdrawn_since(self, plan: Plan) -> List<Record> {
  claim every record: Record {
    result.has(record) == any key: (Name, Int) {
      @is_withdrawn_since(key, plan) and @withdrawn_damage.row(key) == record
    }
  }

  @withdrawn_damage.all().under(plan.tunnel).from((plan.tunnel, plan.damage_withdrawn)).values()
}

// Returns how many records `damage_withdrawn_since` would give, without reading them.
pub fn State.count_withdrawn_since(self, plan: Plan) -> Int {
  // The reply to PLAN doesn't read them if this is 0.
  claim every key: (Name, Int) {
    if is_sound_log(@withdrawn_damage) and @is_withdrawn_since(key, plan) { result > 0 }
  }

  @count_withdrawn_damage(plan.tunnel) - plan.damage_withdrawn
}

// ## Repairs that are held

// The job that each repair in a tunnel belongs to, while its plan is open. A job that
// `predates_undo` doesn't know its repairs' numbers, so it holds every record that's like one.
type Holds { by_number: Map<Int, JobKey> = Map(), by_contents: Map<Record, JobKey> = Map() }

spec fn Holds.has(self, number: Int, record: Record) -> Bool {
  Int.min_value() <= number <= Int.max_value()
    and (@by_number.has(number) or @by_contents.has(record))
}

fn Holds.job_for(self, number: Int, record: Record) -> JobKey? {
  @by_number.get(number) else @by_contents.get(record)
}

fn State.holds_in(self, tunnel: Name) -> Holds {
  claim every number: Int, record: Record {
    result.has(number, record) == @is_held(tunnel, number, record)
  }

  var holds = Holds {}
  all_plans = @plans.all().to_list()
  for index, (id, plan) in all_plans {
    invariant every number: Int, record: Record {
      holds.has(number, record) == any earlier in all_plans[..index] {
        earlier.1.tunnel == tunnel and is_held_in(@jobs, earlier.0, earlier.1, number, record)
      }
    }

    if plan.tunnel == tunnel { holds.add_plan(@jobs, id, plan) }
  }

  holds
}

fn Holds.add_plan(edit self, jobs: JobTable, id: PlanId, plan: Plan) {
  claim every number: Int, record: Record {
    @has(number, record)
      == ((old self).has(number, record) or is_held_in(jobs, id, plan, number, record))
  }

  done_jobs = jobs.all_with_key(it => it.done, id).to_list()
  prove every row in done_jobs {
    row.0.0 == id and jobs.row(row.0) is some(planned) and identical(planned, row.1)
  }

  prove every key: JobKey {
    if key.0 == id and jobs.row(key) is some(planned) and planned.done is not none {
      any row in done_jobs { row.0 == key }
    }
  }

  for index, (key, planned) in done_jobs {
    invariant every number: Int, record: Record {
      @has(number, record)
        == ((old self).has(number, record)
          or any row in done_jobs[..index] { plan.holds(row.1, number, record) })
    }

    @add_job(key, plan, planned)
  }
}

fn Holds.add_job(edit self, key: JobKey, plan: Plan, planned: PlannedJob) {
  claim every number: Int, record: Record {
    @has(number, record) == ((old self).has(number, record) or plan.holds(planned, number, record))
  }

  time = planned.done else return
  if planned.repairs is some(own) {
    for number in own.first..own.end { @by_number[number] = key }
  } else {
    for repair in plan.repairs_for(planned, time) {
      if not @by_contents.has(repair) { @by_contents[repair] = key }
    }
  }
}
