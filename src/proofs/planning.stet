// Why filling each job in turn takes the fewest nights: no night of any schedule can have the
// starts of two jobs in it.
part of planning

// What keeps a job from taking any more of the band that `rest` is in.
spec fn has_reason_to_stop(job: [Band], work: [Band], rest: Rest, closure: Closure) -> Bool {
  if job.size == 0 or rest.index >= work.size { return false }

  (band, next) = (work[rest.index], rest.next(work))
  least_end = if closure.has_room_for(band) { band.span.end } else { next + 1 }
  is_after_gap = next - rest.start > closure.gap
    and rest.index > 0
    and work[rest.index - 1].span.end == rest.start
  is_after_gap
    or least_end - job[0].span.start > closure.reach
    or job.sum(it => it.surface()) + (least_end - next) * band.sectors() > closure.capacity()
}

spec fn Rest.splits_only_large(self, work: [Band], closure: Closure) -> Bool {
  if @index < work.size and work[@index].span.start < @start {
    not closure.has_room_for(work[@index])
  } else {
    true
  }
}

// No other job has any surface between a job's two ends.
pub proof fn job_has_all_in_its_span(jobs: [Job], i: Int) {
  require never_overlap(jobs), 0 <= i < jobs.size
  claim every x: Distance, sector: Sector {
    covers(jobs[i].bands, x, sector) == (jobs[i].span().has(x) and jobs_cover(jobs, x, sector))
  }
}

// ## Counting places

proof fn places_add_up(work: [Band], start: Int, middle: Int, end: Int) {
  require start <= middle <= end
  claim places_between(work, start, end)
    == places_between(work, start, middle) + places_between(work, middle, end)
  claim places_between(work, start, middle) >= 0 and places_between(work, middle, end) >= 0
}

proof fn places_in_band(work: [Band], i: Int, start: Int, end: Int) {
  require are_in_order(work), 0 <= i < work.size
  require work[i].span.start <= start <= end <= work[i].span.end
  claim places_between(work, start, end) == (end - start) * work[i].sectors()

  if start < end {
    places_in_band(work, i, start, end - 1)
    prove places_at(work, end - 1) == work[i].sectors()
  }
}

proof fn same_places(job: [Band], work: [Band], start: Int, end: Int, upto: Int) {
  require 0 <= start <= end, 0 <= upto
  require every x: Distance, sector: Sector {
    covers(job, x, sector) == (start <= x < end and covers(work, x, sector))
  }

  claim places_between(job, 0, upto) == places_between(work, start, max(start, min(end, upto)))

  if upto > 0 {
    same_places(job, work, start, end, upto - 1)
    prove places_at(job, upto - 1)
      == if start <= upto - 1 < end { places_at(work, upto - 1) } else { 0 }
  }
}

proof fn job_has_its_places(job: [Band], work: [Band], from: Rest, to: Rest) {
  require are_in_order(job), are_in_order(work), from.is_in(work), from.next(work) <= to.start
  require every x: Distance, sector: Sector {
    covers(job, x, sector) == (from.start <= x < to.start and covers(work, x, sector))
  }

  claim job.sum(band => band.surface()) == places_between(work, from.next(work), to.start)

  bands.surfaces_add_up(job)
  same_places(job, work, from.next(work), to.start, surface.max_distance)
}

// ## Counting nights

proof fn room_is_one_night(work: [Band], i: Int, closure: Closure) {
  require are_in_order(work), 0 <= i < work.size
  claim closure.has_room_for(work[i])
    == is_one_night(work, work[i].span.start, work[i].span.end, closure)

  places_in_band(work, i, work[i].span.start, work[i].span.end)
}

proof fn job_is_night(job: Job, work: [Band], rest: Rest, closure: Closure) {
  require are_in_order(work), rest.is_in(work), rest.splits_only_large(work, closure)
  require are_in_order(job.bands), fits(job.bands, closure)

  spec start = job.bands[0].span.start

  require job.bands[job.bands.size - 1].span.end == rest.start
  require job.bands.sum(band => band.surface()) == places_between(work, start, rest.start)
  require has_no_long_gap(work, start, rest.start, closure)

  claim is_night(work, job.span(), closure)

  if rest.index < work.size { room_is_one_night(work, rest.index, closure) }
}

proof fn night_is_too_long(night: Span, job: [Band], work: [Band], rest: Rest, closure: Closure) {
  require are_in_order(work), rest.is_in(work), has_reason_to_stop(job, work, rest, closure)

  spec start = job[0].span.start
  spec next = rest.next(work)

  require start < rest.start,
    job.sum(band => band.surface()) == places_between(work, start, rest.start)
  require night.start <= start, next < night.end, may_end_at(work, night.end, closure)

  claim not is_one_night(work, night.start, night.end, closure)

  room_is_one_night(work, rest.index, closure)
  spec band = work[rest.index]
  spec least_end = if closure.has_room_for(band) { band.span.end } else { next + 1 }
  places_in_band(work, rest.index, next, least_end)
  places_add_up(work, night.start, start, night.end)
  places_add_up(work, start, rest.start, night.end)
  places_add_up(work, rest.start, next, night.end)
  places_add_up(work, next, least_end, night.end)
}

proof fn another_night_starts(
  nights: [Span],
  job: [Band],
  work: [Band],
  rest: Rest,
  closure: Closure,
) {
  require are_in_order(work), rest.is_in(work), has_reason_to_stop(job, work, rest, closure)

  spec start = job[0].span.start
  spec next = rest.next(work)

  require start < rest.start,
    job.sum(band => band.surface()) == places_between(work, start, rest.start)
  require is_schedule(nights, work, closure)

  claim nights.count(night => night.start <= start) < nights.count(night => night.start <= next)

  if nights.first_where(night => night.has(next)) is some(night) {
    if night.start <= start { night_is_too_long(night, job, work, rest, closure) }
  }
}
