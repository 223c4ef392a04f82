fn band(start: Distance, end: Distance, sectors: Int = 1) -> Band {
  var ring = bands.empty_ring
  for sector in 0..sectors { ring[sector] = true }
  Band { span: Span { start, end }, ring }
}

// This has room for 100 sector-centimeters.
const night = Closure { minutes: 60, setup: 10, rate: 2, reach: 500, gap: 50 }

fn spans(work: [Band], closure: Closure = night) -> Text {
  plan(work, closure, 100).map(job => "{job.span()}").join(" ")
}

test "nearby areas share a job, and distant ones don't" {
  expect spans([band(0, 10), band(60, 70), band(121, 130)]) == "0-70 121-130"
  expect spans([]) == ""
}

test "a job goes no further than the crew can reach" {
  closure = Closure { ..night, gap: 1_000 }
  expect spans([band(100, 101), band(599, 600), band(600, 601)], closure) == "100-600 600-601"
  expect spans([band(0, 50)], Closure { ..night, reach: 20 }) == "0-20 20-40 40-50"
}

test "an area that's too large for one closure is split at whole centimeters" {
  expect spans([band(0, 40), band(40, 60, sectors: 12)]) == "0-45 45-53 53-60"
}

test "an area that fits one closure isn't split to fill another" {
  expect spans([band(0, 60), band(70, 120)]) == "0-60 70-120"
  expect spans([band(0, 60), band(70, 110)]) == "0-110"
}

test "a job's minutes include the setup, and are rounded up" {
  expect plan([band(0, 103)], night, 2).map(job => job.minutes(night)) == [60, 12]
}

test "planning stops at the limit on jobs" {
  expect plan([band(0, 200)], night, 2).size == 2
  expect plan([band(0, 201)], night, 2) fails TooManyJobs {}
}

type Small = Int where 1 <= it <= 30
type Stretch { gap: Small, length: Small, sectors: surface.SectorCount }

test "no job ends while the next one's first area would still fit in it" (
  stretches: List<Stretch>,
  rate: Small,
  reach: Small,
  gap: Small,
) {
  var work = List<Band>(), end = 0
  for stretch in stretches {
    start = end + stretch.gap - 1
    end = start + stretch.length
    work.push(band(start, end, stretch.sectors))
  }

  jobs = plan(work, Closure { minutes: 13, setup: 1, rate, reach, gap }, 1_000_000)
  expect jobs.sum(job => job.surface()) == stretches.sum(it => it.length * it.sectors)
  for i in 1..jobs.size {
    (job, next) = (jobs[i - 1], jobs[i].bands[0])
    expect next.span.start - job.span().end > gap
      or next.span.end - job.span().start > reach
      or job.surface() + next.surface() > 12 * rate
  }
}
