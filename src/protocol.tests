test "a record's line reads back as the same record" (record: Record) {
  // RFC 3339 only has the years 0 to 9999, so no client can send another.
  if not time.min_millis <= record.time.ms() <= time.max_millis { return }
  expect "{parse_record("{record}")}" == "{record}"
}

test "an arc runs clockwise, and may pass over the crown" {
  expect parse_arc("12-1") == Arc { first: 0, count: 1 }
  expect parse_arc("10-2") == Arc { first: 10, count: 4 }
  expect parse_arc("2-10") == Arc { first: 2, count: 8 }
  expect parse_arc("1-12") == Arc { first: 1, count: 11 }
}

test "a malformed word is rejected" {
  expect parse_arc(each("3-3", "0-3", "12-13", "3", "1.5-3", "-1-3", "")) fails Rejection { .. }
  expect parse_span(each("5-5", "6-5", "-1-5", "0-1.5", "0-100000001", "all")) fails Rejection {
    ..,
  }

  expect parse_span("0-99999999999999999999") fails Rejection { .. }
  expect parse_time(each("2020-03-02", "2020-03-02T12:00:00", "now")) fails Rejection { .. }
  expect parse_remedy(each("", "both", "crack,")) fails Rejection { .. }
}

test "times in different zones are compared as instants" {
  expect parse_time("2020-03-02T01:00:00+02:00") == parse_time("2020-03-01T23:00:00Z")
}

test "a leap second is rejected, since it can't be put in order" {
  expect parse_time("2016-12-31T23:59:60.9Z") fails Rejection { reason: :bad, .. }
  expect parse_time("2016-12-31T23:59:59.60Z") < parse_time("2017-01-01T00:00:00.1Z")
}

test "a closure needs each setting once, and time for some work" {
  expect parse_closure(["gap=0", "reach=5", "rate=6", "setup=8", "closure=10"])
    == Closure { minutes: 10, setup: 8, rate: 6, reach: 5, gap: 0 }

  settings = each(
    "closure=10 setup=9 rate=11 reach=5 gap=0",
    "closure=10 setup=11 rate=99 reach=5 gap=0",
    "closure=10 setup=0 rate=99 reach=0 gap=0",
    "closure=10 setup=0 rate=99 reach=5 reach=5",
    "closure=1000001 setup=0 rate=99 reach=5 gap=0",
  )
  expect parse_closure(settings.words().list()) fails Rejection { reason: :bad, .. }
}
