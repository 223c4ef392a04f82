// A planning session. It's saved, so that its jobs can be recorded after the night's work.
import ./bands { covers, has_a_place }
import ./conditions { Condition }
import ./names { Name }
import ./planning { Closure, Job, jobs_cover, never_overlap }
import ./query
import ./records { Defect, Record, Remedy }
import ./rejection { Rejection }
import ./schedules { is_schedule }
import ./surface { Area, Distance, Sector, Span }

// These let a whole plan be saved, or recorded, in one change.
const max_jobs = 10_000
const max_areas = 50_000

pub type PlanId = distinct Int  // These count from 1, and are never used again.

pub data Plan { tunnel: Name, remedy: Remedy, closure: Closure }

// `done` is when the work was done, once that has been recorded.
pub data PlannedJob { job: Job, done: Moment? = none }

// Each job has its own time. If jobs from several nights shared the last one, that would hide the
// damage that was observed in between.
pub data Completion { job: Int, time: Moment }

// A plan that's ready to be saved. Only this module can make one.
pub type Draft { pub readonly plan: Plan, pub readonly jobs: List<Job> }
  claim never_overlap(@jobs) and every job in @jobs { job.fits(@plan.closure) }

pub fn Plan.draft(self, all: [Record], window: Area, condition: Condition) -> Draft {
  claim if @make_jobs(all, window, condition) returns jobs {
    succeeds and result.plan == self and result.jobs == jobs
  } else {
    fails
  }

  Draft { plan: self, jobs: @make_jobs(all, window, condition) }
}

// Whether a place is one that was asked for, and has one of the plan's defects open.
spec fn Plan.needs_work(
  self,
  all: [Record],
  window: Area,
  condition: Condition,
  x: Distance,
  sector: Sector,
) -> Bool {
  has_defect = (@remedy is not :leak and records.is_open(all, :crack, x, sector))
    or (@remedy is not :crack and records.is_open(all, :leak, x, sector))
  window.has(x, sector) and condition.holds(all, x, sector) and has_defect
}

pub fn Plan.make_jobs(self, all: [Record], window: Area, condition: Condition) -> List<Job> {
  // Crews are sent to all of the matching surface that needs this remedy, and to nothing else.
  claim if succeeds {
    every x: Distance, sector: Sector {
      jobs_cover(result, x, sector) == @needs_work(all, window, condition, x, sector)
    }
  }

  // Each job fits this plan's own closure, and is listed with no more minutes than that has.
  claim if succeeds {
    every job in result {
      job.fits(@closure) and job.minutes(@closure) <= @closure.minutes
    }
  }

  // No place is in two jobs, or in one twice.
  claim if succeeds { never_overlap(result) }

  // A client is told that nothing needs repair exactly when that's so.
  claim (fails Rejection { reason: :nothing, .. })
    == every x: Distance, sector: Sector { not @needs_work(all, window, condition, x, sector) }

  // No schedule has fewer nights, and the only other reason to refuse is one of the two limits.
  spec needed = query.find(all, window, :both(condition, needs(@remedy)))
  claim every nights: [Span] {
    if is_schedule(nights, needed, @closure) {
      if succeeds {
        result.size <= nights.size
      } else {
        needed.is_empty()
          or nights.size > 10_000
          or (planning.plan(needed, @closure, 10_000) returns jobs
            and jobs.sum(job => job.areas().size) > 50_000)
      }
    }
  }

  work = query.find(all, window, :both(condition, needs(@remedy)))
  if work.is_empty() {
    fail Rejection(:nothing, "no matching surface needs that repair")
  }

  proof has_a_place(work[0])
  jobs = planning.plan(work, @closure, max_jobs) catch _ { fail too_large() }
  if jobs.sum(job => job.areas().size) > max_areas { fail too_large() }
  jobs
}

fn needs(remedy: Remedy) -> Condition {
  match remedy {
    :crack => :open(:crack)
    :leak => :open(:leak)
    :both => :either(:open(:crack), :open(:leak))
  }
}

fn too_large() -> Rejection {
  Rejection(:full, "the limit is {max_jobs} jobs and {max_areas} areas, so plan a shorter span")
}

// Returns the records of a job that has been done.
pub fn Plan.repairs_for(self, job: Job, time: Moment) -> List<Record> {
  // They're for the plan's defects, at the time given, and on exactly the job's surface.
  claim result.size == job.areas().size
  claim every record in result { record.fact == :repair(@remedy) and record.time == time }
  claim every x: Distance, sector: Sector {
    (any record in result { record.area.has(x, sector) }) == covers(job.bands, x, sector)
  }

  job.areas().map(area => Record { fact: :repair(@remedy), area, time })
}

// ## What recording a job must never do

// A crew is sent only for what its plan found, so its job mustn't count as a repair of anything
// else.
pub proof fn job_repairs_only_what_was_open(
  plan: Plan,
  all: [Record],
  window: Area,
  condition: Condition,
  time: Moment,
) {
  claim if plan.make_jobs(all, window, condition) returns jobs {
    every job in jobs, defect: Defect, x: Distance, sector: Sector {
      if (any repair in plan.repairs_for(job, time) { repair.mends(defect, x, sector) }) {
        records.is_open(all, defect, x, sector)
      }
    }
  }
}
