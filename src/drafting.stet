// Makes a new plan's jobs, from the records and what was asked for.
part of plans

// These let a whole plan be saved, or recorded, in one change.
const max_jobs = 10_000
const max_areas = 50_000

// A plan that's ready to be saved. Only this module can make one.
pub type Draft { pub readonly plan: Plan, pub readonly jobs: List<PlannedJob> }
  claim never_overlap(@jobs.map(it => it.job))
  claim every planned in @jobs {
    planned.job.fits(@plan.closure)
      and planned.done is none
      and planned.repairs is none
      and planned.findings is not none
  }

pub fn Plan.draft(self, all: [Record], window: Area, condition: Condition) -> Draft {
  claim if @make_jobs(all, window, condition) returns jobs {
    succeeds and result.plan == self and result.jobs == jobs
  } else {
    fails
  }

  Draft { plan: self, jobs: @make_jobs(all, window, condition) }
}

// Whether a place is one that was asked for, and has one of the plan's defects open.
spec fn Plan.needs_work(
  self,
  all: [Record],
  window: Area,
  condition: Condition,
  x: Distance,
  sector: Sector,
) -> Bool {
  has_defect = (@remedy is not :leak and records.is_open(all, :crack, x, sector))
    or (@remedy is not :crack and records.is_open(all, :leak, x, sector))
  window.has(x, sector) and condition.holds(all, x, sector) and has_defect
}

spec fn Plan.is_found(self, found: Findings, job: Job, all: [Record]) -> Bool {
  every x: Distance, sector: Sector, remedy: Remedy {
    lists(found.targets, remedy, x, sector)
        == (covers(job.bands, x, sector) and is_needed(remedy, @remedy, all, x, sector))
      and found.targets.count(target => target.area.has(x, sector)) <= 1
  }
}

// Whether a record is damage of a defect that's listed, in a place where it's listed.
spec fn Findings.are_for(self, record: Record) -> Bool {
  any x: Distance, sector: Sector, remedy: Remedy {
    lists(@targets, remedy, x, sector) and record.calls_for(remedy, x, sector)
  }
}

spec fn Findings.has_time_of(self, all: [Record]) -> Bool {
  (any record in all { @are_for(record) and record.time == @latest_damage })
    and every record in all {
      if @are_for(record) { record.time <= @latest_damage }
    }
}

pub fn Plan.make_jobs(self, all: [Record], window: Area, condition: Condition) -> List<PlannedJob> {
  // Crews are sent to all of the matching surface that needs this remedy, and to nothing else.
  claim if succeeds {
    every x: Distance, sector: Sector {
      jobs_cover(result.map(it => it.job), x, sector)
        == @needs_work(all, window, condition, x, sector)
    }
  }

  // A job lists each of its places once, with just those of the plan's defects that are open there.
  // It has the time of the latest damage that it's planned for.
  claim if succeeds {
    every planned in result {
      planned.done is none
        and planned.repairs is none
        and planned.findings is some(found)
        and @is_found(found, planned.job, all)
        and found.has_time_of(all)
    }
  }

  // Each job fits this plan's own closure, and is listed with no more minutes than that has.
  claim if succeeds {
    every planned in result {
      planned.job.fits(@closure) and planned.job.minutes(@closure) <= @closure.minutes
    }
  }

  // No place is in two jobs, or in one twice.
  claim if succeeds { never_overlap(result.map(it => it.job)) }

  // A client is told that nothing needs repair exactly when that's so.
  claim (fails Rejection { reason: :nothing, .. })
    == every x: Distance, sector: Sector { not @needs_work(all, window, condition, x, sector) }

  // No schedule has fewer nights, and the only other reason to refuse is one of the two limits.
  claim if needs.find(all, window.arc, condition, @remedy) returns surveyed {
    spec needed = surveyed.bands_in(window.span)
    every nights: [Span] {
      if is_schedule(nights, needed, @closure) {
        if succeeds {
          result.size <= nights.size
        } else {
          needed.is_empty()
            or nights.size > 10_000
            or (planning.plan(needed, @closure, 10_000) returns jobs
              and every listed: [List<Target>] {
                if are_areas_of(listed, jobs, surveyed) { listed.sum(areas => areas.size) > 50_000 }
              })
        }
      }
    }
  }

  found = needs.find(all, window.arc, condition, @remedy)
  work = found.bands_in(window.span)
  if work.is_empty() {
    fail Rejection(:nothing, "no matching surface needs that repair")
  }

  proof has_a_place(work[0])
  jobs = planning.plan(work, @closure, max_jobs) catch _ { fail too_large() }
  if count_areas(jobs, found) > max_areas { fail too_large() }
  prove every job in jobs, x: Distance {
    if job.span().has(x) { window.span.has(x) }
  } by {
    has_a_place(job.bands[0])
    has_a_place(job.bands[job.bands.size - 1])
  }

  prove every i in 0..jobs.size, x: Distance, sector: Sector {
    covers(jobs[i].bands, x, sector) == (jobs[i].span().has(x) and found.at(x, sector) is not none)
  } by {
    planning.job_has_all_in_its_span(jobs, i)
  }

  planned = jobs.map(job => PlannedJob { job, findings: findings_in(found, job.span()) })
  prove identical(planned.map(it => it.job), jobs)
  planned
}

// Whether `listed` has, for each job, the areas that it would be listed with.
spec fn are_areas_of(listed: [List<Target>], jobs: [Job], found: Needs) -> Bool {
  listed.size == jobs.size and every index, job in jobs {
    found.targets_in(job.span()) returns _ and found.targets_in(job.span()) == listed[index]
  }
}

fn count_areas(jobs: [Job], found: Needs) -> Int {
  claim every listed: [List<Target>] {
    if are_areas_of(listed, jobs, found) { result == listed.sum(areas => areas.size) }
  }

  var count = 0
  for index, job in jobs {
    invariant every listed: [List<Target>] {
      if are_areas_of(listed, jobs, found) { count == listed[..index].sum(areas => areas.size) }
    }

    count += found.count_targets(job.span())
  }

  count
}

fn findings_in(found: Needs, span: Span) -> Findings {
  claim every x: Distance, sector: Sector, remedy: Remedy {
    lists(result.targets, remedy, x, sector) == (span.has(x) and found.at(x, sector) == remedy)
      and result.targets.count(target => target.area.has(x, sector)) <= 1
  }

  claim every all: [Record] {
    if found.has_times_of(all) { result.has_time_of(all) }
  }

  latest_damage = found.latest_damage_in(span) else panic("a job has an open defect")
  Findings { targets: found.targets_in(span), latest_damage }
}

fn too_large() -> Rejection {
  Rejection(:full, "the limit is {max_jobs} jobs and {max_areas} areas, so plan a shorter span")
}
