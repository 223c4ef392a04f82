// A planning session. It's saved, so that its jobs can be recorded after the night's work.
import time
import ./bands { covers, has_a_place }
import ./cells
import ./conditions { Condition }
import ./history { Numbers }
import ./names { Name }
import ./needs { Needs, Target, is_needed, lists }
import ./planning { Closure, Job, jobs_cover, never_overlap }
import ./records { Defect, Record, Remedy }
import ./rejection { Rejection }
import ./schedules { is_schedule }
import ./surface { Area, Distance, Sector, Span }

// These let a whole plan be saved, or recorded, in one change.
const max_jobs = 10_000
const max_areas = 50_000

pub type PlanId = distinct Int  // These count from 1, and are never used again.

pub data Plan {
  tunnel: Name,
  remedy: Remedy,
  closure: Closure,
  damage_withdrawn: Int = 0,  // The tunnel's withdrawn cracks and leaks, when the plan was made.
}

// What a plan found in one job's stretch of tunnel, when it was made.
pub data Findings {
  targets: List<Target>,
  latest_damage: Moment,  // When a target's defect was last observed on that target.
}

pub data PlannedJob {
  job: Job,
  done: Moment? = none,        // When the work was done, once that has been recorded.
  findings: Findings? = none,  // This is none only for a job that an earlier version saved.
  repairs: Numbers? = none,    // Its own, while it's done, unless an earlier version recorded it.
}

// Each job has its own time. If jobs from several nights shared the last one, that would hide the
// damage that was observed in between.
pub data Completion { job: Int, time: Moment }

// `reason` is given to the withdrawal of each of the job's repairs.
pub data Undo { job: Int, reason: Name }

// A line of a RECORD.
pub type JobLine = done(Completion) | undo(Undo)

pub fn JobLine.job(self) -> Int {
  match self {
    :done(completion) => completion.job
    :undo(undo) => undo.job
  }
}

pub fn completions_in(lines: [JobLine]) -> List<Completion> {
  claim every completion: Completion { result.has(completion) == lines.has(:done(completion)) }
  claim if (every i in 0..lines.size, j in 0..i {
    not (lines[i] is :done(a) and lines[j] is :done(b) and a.job == b.job)
  }) {
    every i in 0..result.size, j in 0..i { result[i].job != result[j].job }
  }

  lines.filter_map(line => if line is :done(completion) { completion } else { none })
}

// A plan that's ready to be saved. Only this module can make one.
pub type Draft { pub readonly plan: Plan, pub readonly jobs: List<PlannedJob> }
  claim never_overlap(@jobs.map(it => it.job))
  claim every planned in @jobs {
    planned.job.fits(@plan.closure)
      and planned.done is none
      and planned.repairs is none
      and planned.findings is not none
  }

pub fn Plan.draft(self, all: [Record], window: Area, condition: Condition) -> Draft {
  claim if @make_jobs(all, window, condition) returns jobs {
    succeeds and result.plan == self and result.jobs == jobs
  } else {
    fails
  }

  Draft { plan: self, jobs: @make_jobs(all, window, condition) }
}

// Whether a place is one that was asked for, and has one of the plan's defects open.
spec fn Plan.needs_work(
  self,
  all: [Record],
  window: Area,
  condition: Condition,
  x: Distance,
  sector: Sector,
) -> Bool {
  has_defect = (@remedy is not :leak and records.is_open(all, :crack, x, sector))
    or (@remedy is not :crack and records.is_open(all, :leak, x, sector))
  window.has(x, sector) and condition.holds(all, x, sector) and has_defect
}

spec fn Plan.is_found(self, found: Findings, job: Job, all: [Record]) -> Bool {
  every x: Distance, sector: Sector, remedy: Remedy {
    lists(found.targets, remedy, x, sector)
        == (covers(job.bands, x, sector) and is_needed(remedy, @remedy, all, x, sector))
      and found.targets.count(target => target.area.has(x, sector)) <= 1
  }
}

// Whether a record is damage of a defect that's listed, in a place where it's listed.
spec fn Findings.are_for(self, record: Record) -> Bool {
  any x: Distance, sector: Sector, remedy: Remedy {
    lists(@targets, remedy, x, sector) and record.calls_for(remedy, x, sector)
  }
}

spec fn Findings.has_time_of(self, all: [Record]) -> Bool {
  (any record in all { @are_for(record) and record.time == @latest_damage })
    and every record in all {
      if @are_for(record) { record.time <= @latest_damage }
    }
}

pub fn Plan.make_jobs(self, all: [Record], window: Area, condition: Condition) -> List<PlannedJob> {
  // Crews are sent to all of the matching surface that needs this remedy, and to nothing else.
  claim if succeeds {
    every x: Distance, sector: Sector {
      jobs_cover(result.map(it => it.job), x, sector)
        == @needs_work(all, window, condition, x, sector)
    }
  }

  // A job lists each of its places once, with just those of the plan's defects that are open there.
  // It has the time of the latest damage that it's planned for.
  claim if succeeds {
    every planned in result {
      planned.done is none
        and planned.repairs is none
        and planned.findings is some(found)
        and @is_found(found, planned.job, all)
        and found.has_time_of(all)
    }
  }

  // Each job fits this plan's own closure, and is listed with no more minutes than that has.
  claim if succeeds {
    every planned in result {
      planned.job.fits(@closure) and planned.job.minutes(@closure) <= @closure.minutes
    }
  }

  // No place is in two jobs, or in one twice.
  claim if succeeds { never_overlap(result.map(it => it.job)) }

  // A client is told that nothing needs repair exactly when that's so.
  claim (fails Rejection { reason: :nothing, .. })
    == every x: Distance, sector: Sector { not @needs_work(all, window, condition, x, sector) }

  // No schedule has fewer nights, and the only other reason to refuse is one of the two limits.
  claim if needs.find(all, window.arc, condition, @remedy) returns surveyed {
    spec needed = surveyed.bands_in(window.span)
    every nights: [Span] {
      if is_schedule(nights, needed, @closure) {
        if succeeds {
          result.size <= nights.size
        } else {
          needed.is_empty()
            or nights.size > 10_000
            or (planning.plan(needed, @closure, 10_000) returns jobs
              and every listed: [List<Target>] {
                if are_areas_of(listed, jobs, surveyed) { listed.sum(areas => areas.size) > 50_000 }
              })
        }
      }
    }
  }

  found = needs.find(all, window.arc, condition, @remedy)
  work = found.bands_in(window.span)
  if work.is_empty() {
    fail Rejection(:nothing, "no matching surface needs that repair")
  }

  proof has_a_place(work[0])
  jobs = planning.plan(work, @closure, max_jobs) catch _ { fail too_large() }
  if count_areas(jobs, found) > max_areas { fail too_large() }
  prove every job in jobs, x: Distance {
    if job.span().has(x) { window.span.has(x) }
  } by {
    has_a_place(job.bands[0])
    has_a_place(job.bands[job.bands.size - 1])
  }

  prove every i in 0..jobs.size, x: Distance, sector: Sector {
    covers(jobs[i].bands, x, sector) == (jobs[i].span().has(x) and found.at(x, sector) is not none)
  } by {
    planning.job_has_all_in_its_span(jobs, i)
  }

  planned = jobs.map(job => PlannedJob { job, findings: findings_in(found, job.span()) })
  prove identical(planned.map(it => it.job), jobs)
  planned
}

// Whether `listed` has, for each job, the areas that it would be listed with.
spec fn are_areas_of(listed: [List<Target>], jobs: [Job], found: Needs) -> Bool {
  listed.size == jobs.size and every index, job in jobs {
    found.targets_in(job.span()) returns _ and found.targets_in(job.span()) == listed[index]
  }
}

fn count_areas(jobs: [Job], found: Needs) -> Int {
  claim every listed: [List<Target>] {
    if are_areas_of(listed, jobs, found) { result == listed.sum(areas => areas.size) }
  }

  var count = 0
  for index, job in jobs {
    invariant every listed: [List<Target>] {
      if are_areas_of(listed, jobs, found) { count == listed[..index].sum(areas => areas.size) }
    }

    count += found.count_targets(job.span())
  }

  count
}

fn findings_in(found: Needs, span: Span) -> Findings {
  claim every x: Distance, sector: Sector, remedy: Remedy {
    lists(result.targets, remedy, x, sector) == (span.has(x) and found.at(x, sector) == remedy)
      and result.targets.count(target => target.area.has(x, sector)) <= 1
  }

  claim every all: [Record] {
    if found.has_times_of(all) { result.has_time_of(all) }
  }

  latest_damage = found.latest_damage_in(span) else panic("a job has an open defect")
  Findings { targets: found.targets_in(span), latest_damage }
}

fn too_large() -> Rejection {
  Rejection(:full, "the limit is {max_jobs} jobs and {max_areas} areas, so plan a shorter span")
}

// ## Saved jobs

// Whether a job lists a place, with exactly the defects of `remedy`.
pub spec fn Plan.lists(
  self,
  planned: PlannedJob,
  remedy: Remedy,
  x: Distance,
  sector: Sector,
) -> Bool {
  match planned.findings {
    some(found) => lists(found.targets, remedy, x, sector)
    none => remedy == @remedy and covers(planned.job.bands, x, sector)
  }
}

// Whether a repair at this time would leave open some of the damage that the job was planned for.
pub spec fn PlannedJob.is_early(self, time: Moment) -> Bool {
  @findings is some(found) and time <= found.latest_damage
}

// Whether a record is one of a done job's own repairs, or can't be told from one.
pub spec fn Plan.holds(self, planned: PlannedJob, number: Int, record: Record) -> Bool {
  planned.done is some(time) and match planned.repairs {
    some(own) => own.has(number)
    none => @is_like_a_repair_of(planned, time, record)
  }
}

spec fn Plan.is_like_a_repair_of(self, planned: PlannedJob, time: Moment, record: Record) -> Bool {
  @repairs_for(planned, time) returns _ and @repairs_for(planned, time).has(record)
}

// Whether a record repairs nothing but what a job lists, where it lists it, and at this time.
pub spec fn Plan.is_repair_for(self, record: Record, planned: PlannedJob, time: Moment) -> Bool {
  record.fact is :repair(remedy) and record.time == time and every x: Distance, sector: Sector {
    if record.area.has(x, sector) { @lists(planned, remedy, x, sector) }
  }
}

// Returns the areas that a job is listed and recorded with.
pub fn Plan.targets_of(self, planned: PlannedJob) -> List<Target> {
  claim every x: Distance, sector: Sector, remedy: Remedy {
    lists(result, remedy, x, sector) == @lists(planned, remedy, x, sector)
  }

  match planned.findings {
    some(found) => found.targets
    none => planned.job.areas().map(area => Target { area, remedy: @remedy })
  }
}

// Returns the records of a job that has been done.
pub fn Plan.repairs_for(self, planned: PlannedJob, time: Moment) -> List<Record> {
  // There's one for each listed area, for that area's defects alone, and at the time given.
  claim result.size == @targets_of(planned).size
  claim every record in result { record.fact is :repair(_) and record.time == time }
  claim every x: Distance, sector: Sector, remedy: Remedy {
    (any record in result {
      record.fact == :repair(remedy) and record.area.has(x, sector)
    }) == @lists(planned, remedy, x, sector)
  }

  @targets_of(planned).map(it => Record { fact: :repair(it.remedy), area: it.area, time })
}

// ## Statuses

pub type Status = planned | stale | done(Moment)

pub Status is Shown {
  fn text(self) -> Text {
    match self {
      :planned => "planned"
      :stale => "stale"
      :done(when) => "done {time.format(when)}"
    }
  }
}

// `withdrawn` is the damage withdrawn since the plan was made, and `all` is what stands.
pub spec fn Plan.has_status(
  self,
  planned: PlannedJob,
  status: Status,
  withdrawn: [Record],
  all: [Record],
) -> Bool {
  // A job without findings may list, and so would close, a defect that its plan never found.
  is_current = planned.findings is not none
    and @is_all_open(planned, all)
    and not @lists_any_of(planned, withdrawn)
  match status {
    :done(when) => planned.done == when
    :stale => planned.done is none and not is_current
    :planned => planned.done is none and is_current
  }
}

// Whether every defect that a job lists is open everywhere that it lists it.
spec fn Plan.is_all_open(self, planned: PlannedJob, all: [Record]) -> Bool {
  every defect: Defect, x: Distance, sector: Sector {
    if @lists_defect(planned, defect, x, sector) { records.is_open(all, defect, x, sector) }
  }
}

// Whether any of this damage overlaps a place where a job lists its defect.
spec fn Plan.lists_any_of(self, planned: PlannedJob, damage: [Record]) -> Bool {
  any record in damage, x: Distance, sector: Sector, remedy: Remedy {
    @lists(planned, remedy, x, sector) and record.calls_for(remedy, x, sector)
  }
}

// Whether a job's status depends on what's open.
fn PlannedJob.may_be_planned(self) -> Bool { @done is none and @findings is not none }

// Returns an area that has all of the jobs whose statuses depend on what's open, if there are any.
pub fn Plan.area_to_check(self, jobs: [PlannedJob]) -> Area? {
  claim every planned in jobs { @is_checked_in(planned, result) }

  var whole: Area? = none
  for planned in jobs {
    if planned.may_be_planned() { whole = joined(whole, @targets_of(planned)) }
  }

  whole
}

spec fn Plan.is_checked_in(self, planned: PlannedJob, area: Area?) -> Bool {
  not planned.may_be_planned() or every x: Distance, sector: Sector, remedy: Remedy {
    if @lists(planned, remedy, x, sector) { has_place(area, x, sector) }
  }
}

spec fn has_place(area: Area?, x: Distance, sector: Sector) -> Bool {
  area is some(it) and it.has(x, sector)
}

fn joined(area: Area?, targets: [Target]) -> Area? {
  claim every x: Distance, sector: Sector {
    if has_place(area, x, sector) or (any target in targets { target.area.has(x, sector) }) {
      has_place(result, x, sector)
    }
  }

  var whole = area
  for target in targets { whole = whole?.joined(target.area) else target.area }
  whole
}

// `withdrawn` is the cracks and leaks that have been withdrawn since the plan was made, and `all`
// has the records that now stand in `area_to_check`.
pub fn Plan.statuses(self, jobs: [PlannedJob], withdrawn: [Record], all: [Record]) -> List<Status> {
  claim result.size == jobs.size
  claim if every record in withdrawn { record.fact is :damage(_) } {
    every index, planned in jobs { @has_status(planned, result[index], withdrawn, all) }
  }

  mistaken = needs_of(withdrawn)
  open = needs.find(all, @area_to_check(jobs)?.arc else surface.whole_ring, unrepaired, :both)
  prove every planned in jobs { @is_surveyed(planned, open, all) }
  jobs.map(planned => @status_of(planned, mistaken, open))
}

const unrepaired: Condition = :either(:open(:crack), :open(:leak))

// There's no repair among the records, so each defect is open wherever it was observed.
fn needs_of(damage: [Record]) -> Needs {
  claim if every record in damage { record.fact is :damage(_) } { are_needs_of(result, damage) }

  needs.find(damage, surface.whole_ring, unrepaired, :both)
}

spec fn are_needs_of(found: Needs, damage: [Record]) -> Bool {
  every x: Distance, sector: Sector, remedy: Remedy {
    (found.at(x, sector) is some(need) and need.shares_defect_with(remedy))
      == any record in damage { record.calls_for(remedy, x, sector) }
  }
}

// Whether `open` has the defects that are open in each of a job's places, if that matters.
spec fn Plan.is_surveyed(self, planned: PlannedJob, open: Needs, all: [Record]) -> Bool {
  not planned.may_be_planned() or every x: Distance, sector: Sector, remedy: Remedy {
    if @lists(planned, remedy, x, sector) {
      needs.includes(open.at(x, sector), remedy)
        == ((remedy is :leak or records.is_open(all, :crack, x, sector))
          and (remedy is :crack or records.is_open(all, :leak, x, sector)))
    }
  }
}

fn Plan.status_of(self, planned: PlannedJob, mistaken: Needs, open: Needs) -> Status {
  claim every withdrawn: [Record], all: [Record] {
    if are_needs_of(mistaken, withdrawn) and @is_surveyed(planned, open, all) {
      @has_status(planned, result, withdrawn, all)
    }
  }

  if planned.done is some(when) { return :done(when) }
  if planned.findings is none { return :stale }
  is_current = @targets_of(planned).all(it => open.covers(it) and not mistaken.overlaps(it))
  if is_current { :planned } else { :stale }
}

pub spec fn Plan.are_as_open(self, jobs: [PlannedJob], a: [Record], b: [Record]) -> Bool {
  every planned in jobs {
    not planned.may_be_planned() or @is_all_open(planned, a) == @is_all_open(planned, b)
  }
}

// The server overlays only the records near the jobs, which changes no status.
pub proof fn distant_records_change_no_status(
  plan: Plan,
  jobs: [PlannedJob],
  all: [Record],
  area: Area,
) {
  require every planned in jobs { plan.is_checked_in(planned, area) }
  claim plan.are_as_open(jobs, records.overlapping(all, area.span), all)

  // Each place that a job lists is in the area, where the records near it say the same as all do.
  prove every defect: Defect, x: Distance, sector: Sector {
    if area.has(x, sector) {
      records.is_open(records.overlapping(all, area.span), defect, x, sector)
        == records.is_open(all, defect, x, sector)
    }
  } by {
    cells.overlapping_say_the_same(all, area.span, x, sector)
  }
}

// ## What recording a job must never do

// A crew is sent only for what its plan found, so its job mustn't count as a repair of anything
// else.
pub proof fn job_repairs_only_what_was_open(
  plan: Plan,
  all: [Record],
  window: Area,
  condition: Condition,
  time: Moment,
) {
  claim if plan.make_jobs(all, window, condition) returns jobs {
    every planned in jobs, defect: Defect, x: Distance, sector: Sector {
      if (any repair in plan.repairs_for(planned, time) { repair.mends(defect, x, sector) }) {
        records.is_open(all, defect, x, sector)
      }
    }
  }
}

// `all` is whatever is on record by the time that the job is recorded.
pub proof fn job_closes_only_what_it_lists(
  plan: Plan,
  planned: PlannedJob,
  all: [Record],
  time: Moment,
) {
  claim every defect: Defect, x: Distance, sector: Sector {
    if not plan.lists_defect(planned, defect, x, sector) {
      records.is_open(all + plan.repairs_for(planned, time), defect, x, sector)
        == records.is_open(all, defect, x, sector)
    }
  }
}

// Unless a job is early, a defect that it lists stays open only where it was reported again.
// `current` is what's on record by then, after any commits and withdrawals since the plan.
pub proof fn job_closes_what_it_was_planned_for(
  plan: Plan,
  all: [Record],
  window: Area,
  condition: Condition,
  current: [Record],
  time: Moment,
) {
  claim if plan.make_jobs(all, window, condition) returns jobs {
    every planned in jobs, defect: Defect, x: Distance, sector: Sector {
      if not planned.is_early(time)
          and plan.lists_defect(planned, defect, x, sector)
          and records.is_open(current + plan.repairs_for(planned, time), defect, x, sector) {
        any record in current {
          record.shows(defect, x, sector) and record.time >= time and not all.has(record)
        }
      }
    }
  }
}

spec fn Plan.lists_defect(
  self,
  planned: PlannedJob,
  defect: Defect,
  x: Distance,
  sector: Sector,
) -> Bool {
  @lists(planned, :both, x, sector)
    or @lists(planned, if defect is :crack { :crack } else { :leak }, x, sector)
}
