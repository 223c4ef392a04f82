// What recording a job must never do.
part of plans

// A crew is sent only for what its plan found, so its job mustn't count as a repair of anything
// else.
pub proof fn job_repairs_only_what_was_open(
  plan: Plan,
  all: [Record],
  window: Area,
  condition: Condition,
  time: Moment,
) {
  claim if plan.make_jobs(all, window, condition) returns jobs {
    every planned in jobs, defect: Defect, x: Distance, sector: Sector {
      if (any repair in plan.repairs_for(planned, time) { repair.mends(defect, x, sector) }) {
        records.is_open(all, defect, x, sector)
      }
    }
  }
}

// `all` is whatever is on record by the time that the job is recorded.
pub proof fn job_closes_only_what_it_lists(
  plan: Plan,
  planned: PlannedJob,
  all: [Record],
  time: Moment,
) {
  claim every defect: Defect, x: Distance, sector: Sector {
    if not plan.lists_defect(planned, defect, x, sector) {
      records.is_open(all + plan.repairs_for(planned, time), defect, x, sector)
        == records.is_open(all, defect, x, sector)
    }
  }
}

// Unless a job is early, a defect that it lists stays open only where it was reported again.
// `current` is what's on record by then, after any commits and withdrawals since the plan.
pub proof fn job_closes_what_it_was_planned_for(
  plan: Plan,
  all: [Record],
  window: Area,
  condition: Condition,
  current: [Record],
  time: Moment,
) {
  claim if plan.make_jobs(all, window, condition) returns jobs {
    every planned in jobs, defect: Defect, x: Distance, sector: Sector {
      if not planned.is_early(time)
          and plan.lists_defect(planned, defect, x, sector)
          and records.is_open(current + plan.repairs_for(planned, time), defect, x, sector) {
        any record in current {
          record.shows(defect, x, sector) and record.time >= time and not all.has(record)
        }
      }
    }
  }
}
