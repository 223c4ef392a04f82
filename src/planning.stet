// Groups surface into jobs, each of which is one stretch of tunnel and fits one closure.
part proofs/planning

import ./bands { Band, are_in_order, covers, place_count, places_at }
import ./schedules {
  has_no_long_gap, is_night, is_one_night, is_schedule, may_end_at, places_between,
}
import ./surface { Area, Distance, Length, Sector, Span, sector_count }

pub const max_minutes = 1_000_000
pub const max_rate = 1_000_000_000

type Minutes = Int where 0 <= it <= max_minutes
type Rate = Int where 1 <= it <= max_rate

pub data Closure {
  minutes: Minutes,  // How long the tunnel is closed.
  setup: Minutes,    // The time that each job takes apart from repairing.
  rate: Rate,        // The sector-centimeters that a crew repairs in a minute.
  reach: Length,     // The longest stretch that a job may have.
  gap: Distance,     // The longest stretch inside a job that has nothing to repair.
}
  // Any surface can then be cut into jobs, since a centimeter of the whole ring fits.
  where (minutes - setup) * rate >= sector_count

pub data Job { bands: List<Band> } where bands.size > 0

pub type TooManyJobs {}

// The surface that a crew can repair in one closure.
fn Closure.capacity(self) -> Int { (@minutes - @setup) * @rate }

pub fn Job.span(self) -> Span {
  // It runs from the job's first place to its last.
  claim if are_in_order(@bands) {
    every band in @bands {
      result.start <= band.span.start and band.span.end <= result.end
    }
  }

  claim any band in @bands { band.span.start == result.start }
  claim any band in @bands { band.span.end == result.end }

  Span { start: @bands[0].span.start, end: @bands[@bands.size - 1].span.end }
}

pub fn Job.areas(self) -> List<Area> {
  claim every x: Distance, sector: Sector {
    (any area in result { area.has(x, sector) }) == covers(@bands, x, sector)
  }

  // A crew is never given the same place twice.
  claim every x: Distance, sector: Sector {
    if are_in_order(@bands) { result.count(area => area.has(x, sector)) <= 1 }
  }

  @bands.flat_map(band => band.areas())
}

pub fn Job.surface(self) -> Int {
  claim if are_in_order(@bands) { result == place_count(@bands) }

  bands.surface_of(@bands)
}

pub fn Job.minutes(self, closure: Closure) -> Int {
  // After the setup, there's time to repair every place, and a minute less wouldn't do.
  claim if are_in_order(@bands) {
    spec repairing = result - closure.setup
    (repairing - 1) * closure.rate < place_count(@bands) <= repairing * closure.rate
  }

  closure.setup + @surface().ceil_div(closure.rate)
}

// This counts places, and so doesn't rely on `Band.surface` or `Closure.capacity` as the code does.
pub spec fn Job.fits(self, closure: Closure) -> Bool {
  closure.setup * closure.rate + place_count(@bands) <= closure.minutes * closure.rate
    and (every a in @bands, b in @bands { b.span.end - a.span.start <= closure.reach })
    and every i in 1..@bands.size { @bands[i].span.start - @bands[i - 1].span.end <= closure.gap }
}

// The same, in the terms that the planner works in.
spec fn fits(work: [Band], closure: Closure) -> Bool {
  closure.setup * closure.rate + work.sum(band => band.surface()) <= closure.minutes * closure.rate
    and (every band in work { band.span.end - work[0].span.start <= closure.reach })
    and every i in 1..work.size { work[i].span.start - work[i - 1].span.end <= closure.gap }
}

pub spec fn jobs_cover(jobs: [Job], x: Distance, sector: Sector) -> Bool {
  any job in jobs { covers(job.bands, x, sector) }
}

spec fn is_before(first: [Band], second: [Band]) -> Bool {
  every a in first, b in second { a.span.end <= b.span.start }
}

pub spec fn never_overlap(jobs: [Job]) -> Bool {
  (every job in jobs { are_in_order(job.bands) }) and every i in 0..jobs.size, j in 0..jobs.size {
    if i < j { is_before(jobs[i].bands, jobs[j].bands) }
  }
}

// Works from the portal, and fills each job before it starts the next.
pub fn plan(work: [Band], closure: Closure, max_jobs: Size) -> List<Job> fails TooManyJobs {
  proved require are_in_order(work)

  // **Jobs fit.** Each one is within the closure's time, reach and gap.
  claim if succeeds {
    every job in result { job.fits(closure) }
  }

  claim if succeeds {
    every job in result { job.minutes(closure) <= closure.minutes }
  }

  // **Jobs cover the work.** All of it is in a job, nothing else is, and nothing is in two.
  claim if succeeds {
    every x: Distance, sector: Sector { jobs_cover(result, x, sector) == covers(work, x, sector) }
  }

  claim if succeeds { never_overlap(result) }

  // **Jobs are as few as can be.** They're a schedule, and no schedule has fewer nights. Planning
  // gives up only if every schedule has too many.
  claim if succeeds {
    every job in result { is_night(work, job.span(), closure) }
  }

  claim every nights: [Span] {
    if is_schedule(nights, work, closure) {
      if succeeds { result.size <= nights.size } else { nights.size > max_jobs }
    }
  }

  claim if succeeds { result.size <= max_jobs }

  var jobs = List<Job>(), rest = Rest { index: 0, start: 0 }
  while rest.index < work.size {
    // Every schedule has started as many nights by now, and needs another if any work is left.
    invariant every nights: [Span] {
      if is_schedule(nights, work, closure) {
        jobs.size <= nights.size
          and if rest.index < work.size {
            jobs.size < nights.count(night => night.start <= rest.next(work))
          }
      }
    }

    invariant every job in jobs {
      fits(job.bands, closure) and every band in job.bands { band.span.end <= rest.start }
    }

    invariant every x: Distance, sector: Sector {
      jobs_cover(jobs, x, sector) == (x < rest.start and covers(work, x, sector))
    }

    if jobs.size == max_jobs { fail TooManyJobs {} }
    spec earlier = rest
    spec job_start = rest.next(work)
    job = next_job(work, edit rest, closure)
    proof job_has_its_places(job.bands, work, earlier, rest)
    prove every nights: [Span] {
      if is_schedule(nights, work, closure) and rest.index < work.size {
        nights.count(night => night.start <= job_start)
          < nights.count(night => night.start <= rest.next(work))
      }
    } by {
      another_night_starts(nights, job.bands, work, rest, closure)
    }

    proof job_is_night(job, work, rest, closure)
    jobs.push(job)
  }

  prove every job in jobs { job.fits(closure) } by { bands.surfaces_add_up(job.bands) }
  jobs
}

// The work that has no job yet is all from `start` on, and begins in the band at `index`.
type Rest { index: Size, start: Distance }

spec fn Rest.is_in(self, work: [Band]) -> Bool {
  @index <= work.size
    and (every i in 0..@index { work[i].span.end <= @start })
    and every i in @index..work.size {
      @start < work[i].span.end and (i == @index or @start <= work[i].span.start)
    }
}

// Where the work that has no job yet begins.
spec fn Rest.next(self, work: [Band]) -> Int {
  if @index < work.size { max(@start, work[@index].span.start) } else { @start }
}

fn next_job(work: [Band], edit rest: Rest, closure: Closure) -> Job {
  proved require are_in_order(work) and rest.is_in(work) and rest.index < work.size
  claim rest.is_in(work) and rest.start > old rest.start
  claim fits(result.bands, closure) and are_in_order(result.bands)
  claim every band in result.bands {
    old rest.start <= band.span.start and band.span.end <= rest.start
  }

  claim every x: Distance, sector: Sector {
    covers(result.bands, x, sector)
      == (old rest.start <= x < rest.start and covers(work, x, sector))
  }

  // These make the job a night of a schedule, and one that can't take any more.
  claim result.bands[0].span.start == (old rest).next(work)
  claim result.bands[result.bands.size - 1].span.end == rest.start
  claim has_no_long_gap(work, (old rest).next(work), rest.start, closure)
  claim if (old rest).splits_only_large(work, closure) { rest.splits_only_large(work, closure) }
  claim if rest.index < work.size { has_reason_to_stop(result.bands, work, rest, closure) }

  job_start = max(rest.start, work[rest.index].span.start)
  var taken = List<Band>(), room = closure.capacity()
  while rest.index < work.size {
    invariant if taken.size == 0 {
      rest == old rest
    } else {
      taken[0].span.start == job_start and taken[taken.size - 1].span.end == rest.start
    }

    invariant if taken.size > 0
        and rest.index < work.size
        and rest.start <= work[rest.index].span.start {
      rest.index > 0 and work[rest.index - 1].span.end == rest.start
    }

    // The job so far skips no long gap.
    invariant has_no_long_gap(work, job_start, rest.start, closure)

    // It has stopped partway through a band only if that's too much for one night.
    invariant if (old rest).splits_only_large(work, closure) {
      rest.splits_only_large(work, closure)
    }

    invariant room >= 0 and room == closure.capacity() - taken.sum(band => band.surface())

    // It fits the closure.
    invariant fits(taken, closure) and are_in_order(taken)

    // The job holds exactly the work that `rest` has moved past.
    invariant every x: Distance, sector: Sector {
      covers(taken, x, sector) == (old rest.start <= x < rest.start and covers(work, x, sector))
    }

    band = work[rest.index]
    start = max(rest.start, band.span.start)
    end = min(band.span.end, min(job_start + closure.reach, start + room / band.sectors()))
    if not taken.is_empty() {
      if start - rest.start > closure.gap or end <= start { break }

      // A band is only split between nights if it's too much for one.
      if end < band.span.end and closure.has_room_for(band) { break }
    }

    piece = Band { span: Span { start, end }, ring: band.ring }
    taken.push(piece)
    room -= piece.surface()
    rest.start = end
    if end == band.span.end { rest.index += 1 }
  }

  Job { bands: taken }
}

fn Closure.has_room_for(self, band: Band) -> Bool {
  band.span.length() <= @reach and band.surface() <= @capacity()
}
