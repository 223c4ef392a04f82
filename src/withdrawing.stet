// Taking back mistaken records and jobs.
part of state

// Call this before adding the same COMMIT's records, which it mustn't withdraw. If it fails,
// discard the State.
pub fn State.withdraw(edit self, tunnel: Name, mistakes: [Mistake], now: Moment) {
  _ = @tunnel(tunnel)
  if mistakes.is_empty() { return }

  named = @records_numbered(tunnel, Set.of(mistakes.map(it => it.number)))
  holds = @holds_in(tunnel)
  for mistake in mistakes {
    number = mistake.number
    record = named.get(number) else fail Rejection(:missing, "there's no record {number}")
    if @withdrawals.has((tunnel, number)) {
      fail Rejection(:withdrawn, "record {number} is already withdrawn")
    }

    if holds.job_for(number, record) is some((plan, job)) {
      fail Rejection(:held, "record {number} is held by plan {plan} job {job}")
    }

    @withdrawals.insert((tunnel, number), Withdrawal { time: now, reason: mistake.reason })
    if record.fact is :damage(_) {
      @withdrawn_damage.insert((tunnel, @count_withdrawn_damage(tunnel)), record)
    }
  }
}

// This reads all of the tunnel's keys. Withdrawals are rare, and an index by number would make
// every commit and every start about half as slow again.
fn State.records_numbered(self, tunnel: Name, numbers: Set<Int>) -> Map<Int, Record> {
  var found = Map<Int, Record>()
  for row in @records.all().under(tunnel) {
    number = row.key().3 + 1
    if numbers.has(number) { found[number] = row.value() }
  }

  found
}

// ## Damage that makes jobs stale

pub fn State.count_withdrawn_damage(self, tunnel: Name) -> Int {
  @withdrawn_damage.count_under(tunnel)
}

pub fn State.damage_withdrawn_since(self, plan: Plan) -> List<Record> {
  @withdrawn_damage.all().under(plan.tunnel).from((plan.tunnel, plan.damage_withdrawn)).values()
}

// Returns how many records `damage_withdrawn_since` would give, without reading them.
pub fn State.count_withdrawn_since(self, plan: Plan) -> Int {
  @count_withdrawn_damage(plan.tunnel) - plan.damage_withdrawn
}

// ## Undoing a job

// Returns how many repairs that withdrew.
fn State.undo_job(edit self, id: PlanId, undo: Undo, now: Moment) -> Int {
  tunnel = @plan(id).tunnel
  planned = @jobs.get((id, undo.job)) else panic("check_lines found the job")
  own = planned.repairs else panic("check_lines found its repairs")
  for number in own.first..own.end {
    @withdrawals.insert((tunnel, number), Withdrawal { time: now, reason: undo.reason })
  }

  @jobs.put((id, undo.job), PlannedJob { ..planned, done: none, repairs: none })
  own.end - own.first
}

fn State.has_withdrawn_repairs_of(self, id: PlanId, planned: PlannedJob) -> Bool {
  plan = @plans.get(id) else return false
  own = planned.repairs else return false
  for number in own.first..own.end {
    if not @withdrawals.has((plan.tunnel, number)) { return false }
  }

  true
}

// ## Repairs that are held

// The job that each repair in a tunnel belongs to, while its plan is open. A job that an earlier
// version recorded doesn't know its repairs' numbers, so it holds every record that's like one.
type Holds { by_number: Map<Int, JobKey> = Map(), by_contents: Map<Record, JobKey> = Map() }

fn Holds.job_for(self, number: Int, record: Record) -> JobKey? {
  @by_number.get(number) else @by_contents.get(record)
}

fn State.holds_in(self, tunnel: Name) -> Holds {
  var holds = Holds {}
  for (id, plan) in @plans.all().to_list() {
    if plan.tunnel != tunnel { continue }
    for (key, planned) in @jobs.all_with_key(it => it.done, id).to_list() {
      holds.add(key, plan, planned)
    }
  }

  holds
}

fn Holds.add(edit self, key: JobKey, plan: Plan, planned: PlannedJob) {
  if planned.repairs is some(own) {
    for number in own.first..own.end { @by_number[number] = key }
  } else if planned.done is some(time) {
    for repair in plan.repairs_for(planned, time) { @by_contents[repair] = key }
  }
}
