// Every way of sharing work among nights that a planner is allowed to choose. Claims use these to
// say that a plan has the fewest jobs, and is refused only when it has to be.
import ./bands { Band, places_at }
import ./planning { Closure }
import ./surface { Distance, Span }

// The number of places to repair between two distances.
pub spec fn places_between(work: [Band], start: Int, end: Int) -> Int {
  range_list(start, end).sum(x => places_at(work, x))
}

// Whether one closure is enough for all of the work from `start` to `end`.
pub spec fn is_one_night(work: [Band], start: Int, end: Int, closure: Closure) -> Bool {
  closure.setup * closure.rate + places_between(work, start, end) <= closure.minutes * closure.rate
    and end - start <= closure.reach
    and has_no_long_gap(work, start, end, closure)
}

pub spec fn has_no_long_gap(work: [Band], start: Int, end: Int, closure: Closure) -> Bool {
  every i in 1..work.size {
    if start < work[i - 1].span.end and work[i].span.start < end {
      work[i].span.start - work[i - 1].span.end <= closure.gap
    }
  }
}

// A night may end partway through a band only if that band is too much for one night.
pub spec fn may_end_at(work: [Band], end: Int, closure: Closure) -> Bool {
  every band in work {
    if band.span.start < end < band.span.end {
      not is_one_night(work, band.span.start, band.span.end, closure)
    }
  }
}

pub spec fn is_night(work: [Band], night: Span, closure: Closure) -> Bool {
  is_one_night(work, night.start, night.end, closure) and may_end_at(work, night.end, closure)
}

// Every night is allowed, and all of the work is in one of them.
pub spec fn is_schedule(nights: [Span], work: [Band], closure: Closure) -> Bool {
  (every night in nights { is_night(work, night, closure) }) and every band in work, x: Distance {
    if band.span.has(x) {
      any night in nights { night.has(x) }
    }
  }
}
