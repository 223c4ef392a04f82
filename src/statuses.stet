// Works out whether a saved job is planned, stale or done.
part of plans

pub type Status = planned | stale | done(Moment)

pub Status is Shown {
  fn text(self) -> Text {
    match self {
      :planned => "planned"
      :stale => "stale"
      :done(when) => "done {time.format(when)}"
    }
  }
}

// `withdrawn` is the damage withdrawn since the plan was made, and `all` is what stands.
pub spec fn Plan.has_status(
  self,
  planned: PlannedJob,
  status: Status,
  withdrawn: [Record],
  all: [Record],
) -> Bool {
  // A job from before areas had defects has no findings, and could close a defect never found.
  is_current = planned.findings is not none
    and @is_all_open(planned, all)
    and not @lists_any_of(planned, withdrawn)
  match status {
    :done(when) => planned.done == when
    :stale => planned.done is none and not is_current
    :planned => planned.done is none and is_current
  }
}

// Whether every defect that a job lists is open everywhere that it lists it.
spec fn Plan.is_all_open(self, planned: PlannedJob, all: [Record]) -> Bool {
  every defect: Defect, x: Distance, sector: Sector {
    if @lists_defect(planned, defect, x, sector) { records.is_open(all, defect, x, sector) }
  }
}

// Whether any of this damage overlaps a place where a job lists its defect.
spec fn Plan.lists_any_of(self, planned: PlannedJob, damage: [Record]) -> Bool {
  any record in damage, x: Distance, sector: Sector, remedy: Remedy {
    @lists(planned, remedy, x, sector) and record.calls_for(remedy, x, sector)
  }
}

// Whether a job's status depends on what's open.
fn PlannedJob.may_be_planned(self) -> Bool { @done is none and not @predates_defects() }

// Returns an area that has all of the jobs whose statuses depend on what's open, if there are any.
pub fn Plan.area_to_check(self, jobs: [PlannedJob]) -> Area? {
  claim every planned in jobs { @is_checked_in(planned, result) }

  var whole: Area? = none
  for planned in jobs {
    if planned.may_be_planned() { whole = joined(whole, @targets_of(planned)) }
  }

  whole
}

spec fn Plan.is_checked_in(self, planned: PlannedJob, area: Area?) -> Bool {
  not planned.may_be_planned() or every x: Distance, sector: Sector, remedy: Remedy {
    if @lists(planned, remedy, x, sector) { has_place(area, x, sector) }
  }
}

spec fn has_place(area: Area?, x: Distance, sector: Sector) -> Bool {
  area is some(it) and it.has(x, sector)
}

fn joined(area: Area?, targets: [Target]) -> Area? {
  claim every x: Distance, sector: Sector {
    if has_place(area, x, sector) or (any target in targets { target.area.has(x, sector) }) {
      has_place(result, x, sector)
    }
  }

  var whole = area
  for target in targets { whole = whole?.joined(target.area) else target.area }
  whole
}

// `withdrawn` is the cracks and leaks that have been withdrawn since the plan was made, and `all`
// has the records that now stand in `area_to_check`.
pub fn Plan.statuses(self, jobs: [PlannedJob], withdrawn: [Record], all: [Record]) -> List<Status> {
  claim result.size == jobs.size
  claim if every record in withdrawn { record.fact is :damage(_) } {
    every index, planned in jobs { @has_status(planned, result[index], withdrawn, all) }
  }

  mistaken = needs_of(withdrawn)
  open = needs.find(all, @area_to_check(jobs)?.arc else surface.whole_ring, unrepaired, :both)
  prove every planned in jobs { @is_surveyed(planned, open, all) }
  jobs.map(planned => @status_of(planned, mistaken, open))
}

// There's no repair among the records, so each defect is open wherever it was observed.
fn needs_of(damage: [Record]) -> Needs {
  claim if every record in damage { record.fact is :damage(_) } { are_needs_of(result, damage) }

  needs.find(damage, surface.whole_ring, unrepaired, :both)
}

spec fn are_needs_of(found: Needs, damage: [Record]) -> Bool {
  every x: Distance, sector: Sector, remedy: Remedy {
    (found.at(x, sector) is some(need) and need.shares_defect_with(remedy))
      == any record in damage { record.calls_for(remedy, x, sector) }
  }
}

// Whether `open` has the defects that are open in each of a job's places, if that matters.
spec fn Plan.is_surveyed(self, planned: PlannedJob, open: Needs, all: [Record]) -> Bool {
  not planned.may_be_planned() or every x: Distance, sector: Sector, remedy: Remedy {
    if @lists(planned, remedy, x, sector) {
      needs.includes(open.at(x, sector), remedy)
        == ((remedy is :leak or records.is_open(all, :crack, x, sector))
          and (remedy is :crack or records.is_open(all, :leak, x, sector)))
    }
  }
}

fn Plan.status_of(self, planned: PlannedJob, mistaken: Needs, open: Needs) -> Status {
  claim every withdrawn: [Record], all: [Record] {
    if are_needs_of(mistaken, withdrawn) and @is_surveyed(planned, open, all) {
      @has_status(planned, result, withdrawn, all)
    }
  }

  if planned.done is some(when) { return :done(when) }
  if planned.predates_defects() { return :stale }
  is_current = @targets_of(planned).all(it => open.covers(it) and not mistaken.overlaps(it))
  if is_current { :planned } else { :stale }
}

pub spec fn Plan.are_as_open(self, jobs: [PlannedJob], a: [Record], b: [Record]) -> Bool {
  every planned in jobs {
    not planned.may_be_planned() or @is_all_open(planned, a) == @is_all_open(planned, b)
  }
}

// The server overlays only the records near the jobs, which changes no status.
pub proof fn distant_records_change_no_status(
  plan: Plan,
  jobs: [PlannedJob],
  all: [Record],
  area: Area,
) {
  require every planned in jobs { plan.is_checked_in(planned, area) }
  claim plan.are_as_open(jobs, records.overlapping(all, area.span), all)

  // Each place that a job lists is in the area, where the records near it say the same as all do.
  prove every defect: Defect, x: Distance, sector: Sector {
    if area.has(x, sector) {
      records.is_open(records.overlapping(all, area.span), defect, x, sector)
        == records.is_open(all, defect, x, sector)
    }
  } by {
    cells.overlapping_say_the_same(all, area.span, x, sector)
  }
}
