// A plan and its jobs, as they're saved so that they can be recorded after the night's work.
part drafting, statuses, recording_harms

import time
import ./bands { covers, has_a_place }
import ./cells
import ./conditions { Condition, unrepaired }
import ./history { Numbers }
import ./names { Name }
import ./needs { Needs, Target, is_needed, lists }
import ./planning { Closure, Job, jobs_cover, never_overlap }
import ./records { Defect, Record, Remedy }
import ./rejection { Rejection }
import ./schedules { is_schedule }
import ./surface { Area, Distance, Sector, Span }

pub type PlanId = distinct Int  // These count from 1, and are never used again.

pub data Plan {
  tunnel: Name,
  remedy: Remedy,
  closure: Closure,
  damage_withdrawn: Int = 0,  // The tunnel's withdrawn cracks and leaks, when the plan was made.
}

// What a plan found in one job's stretch of tunnel, when it was made.
pub data Findings {
  targets: List<Target>,
  latest_damage: Moment,  // When a target's defect was last observed on that target.
}

pub data PlannedJob {
  job: Job,
  done: Moment? = none,        // When the work was done, once that has been recorded.
  findings: Findings? = none,  // This is none only if the job `predates_defects`.
  repairs: Numbers? = none,    // Its own, while it's done, unless it `predates_undo`.
}

// ## The two kinds of old job
// The claims spell these out for themselves, so that they'd catch a slip here.

// Whether it was planned before areas had defects. It then lists all of its plan's defects on each
// area, found there or not, and has no time for its latest damage.
fn PlannedJob.predates_defects(self) -> Bool { @findings is none }

// Whether it was recorded before UNDO existed. It then doesn't know which repairs are its own.
pub fn PlannedJob.predates_undo(self) -> Bool { @done is not none and @repairs is none }

// ## What a job lists, and what it repairs

// Whether a job lists a place, with exactly the defects of `remedy`.
pub spec fn Plan.lists(
  self,
  planned: PlannedJob,
  remedy: Remedy,
  x: Distance,
  sector: Sector,
) -> Bool {
  match planned.findings {
    some(found) => lists(found.targets, remedy, x, sector)
    none => remedy == @remedy and covers(planned.job.bands, x, sector)
  }
}

spec fn Plan.lists_defect(
  self,
  planned: PlannedJob,
  defect: Defect,
  x: Distance,
  sector: Sector,
) -> Bool {
  @lists(planned, :both, x, sector)
    or @lists(planned, if defect is :crack { :crack } else { :leak }, x, sector)
}

// Whether a repair at this time would leave open some of the damage that the job was planned for.
pub spec fn PlannedJob.is_early(self, time: Moment) -> Bool {
  @findings is some(found) and time <= found.latest_damage
}

// Whether a record is one of a done job's own repairs, or can't be told from one.
pub spec fn Plan.holds(self, planned: PlannedJob, number: Int, record: Record) -> Bool {
  planned.done is some(time) and match planned.repairs {
    some(own) => own.has(number)
    none => @is_like_a_repair_of(planned, time, record)
  }
}

spec fn Plan.is_like_a_repair_of(self, planned: PlannedJob, time: Moment, record: Record) -> Bool {
  @repairs_for(planned, time) returns _ and @repairs_for(planned, time).has(record)
}

// Whether a record repairs nothing but what a job lists, where it lists it, and at this time.
pub spec fn Plan.is_repair_for(self, record: Record, planned: PlannedJob, time: Moment) -> Bool {
  record.fact is :repair(remedy) and record.time == time and every x: Distance, sector: Sector {
    if record.area.has(x, sector) { @lists(planned, remedy, x, sector) }
  }
}

// Returns the areas that a job is listed and recorded with, even if it `predates_defects`.
pub fn Plan.targets_of(self, planned: PlannedJob) -> List<Target> {
  claim every x: Distance, sector: Sector, remedy: Remedy {
    lists(result, remedy, x, sector) == @lists(planned, remedy, x, sector)
  }

  match planned.findings {
    some(found) => found.targets
    none => planned.job.areas().map(area => Target { area, remedy: @remedy })
  }
}

// Returns the records of a job that has been done.
pub fn Plan.repairs_for(self, planned: PlannedJob, time: Moment) -> List<Record> {
  // There's one for each listed area, for that area's defects alone, and at the time given.
  claim result.size == @targets_of(planned).size
  claim every record in result { record.fact is :repair(_) and record.time == time }
  claim every x: Distance, sector: Sector, remedy: Remedy {
    (any record in result {
      record.fact == :repair(remedy) and record.area.has(x, sector)
    }) == @lists(planned, remedy, x, sector)
  }

  @targets_of(planned).map(it => Record { fact: :repair(it.remedy), area: it.area, time })
}
