// Compares queries with a model that replays the records in time order, one place at a time.
import ./names { Name }
import ./records { Fact }

const length = 8

type Small = Int where 0 <= it < length
type Hour = Int where 0 <= it <= 2  // With so few, times often tie.
type Kind = crack | leak | crack_repair | leak_repair | full_repair | brick | rock
type Patch { a: Small, b: Small, arc: Arc }
type Report { kind: Kind, patch: Patch, hour: Hour }

fn Patch.area(self) -> Area {
  Area { span: Span { start: min(@a, @b), end: max(@a, @b) + 1 }, arc: @arc }
}

fn Patch.places(self) -> List<(Int, Int)> {
  var places = List<(Int, Int)>()
  for x in min(@a, @b)..=max(@a, @b) {
    for step in 0..@arc.count { places.push((x, (@arc.first + step) % 12)) }
  }

  places
}

fn Report.record(self) -> Record {
  fact: Fact = match @kind {
    :crack => :damage(:crack)
    :leak => :damage(:leak)
    :crack_repair => :repair(:crack)
    :leak_repair => :repair(:leak)
    :full_repair => :repair(:both)
    :brick | :rock => :lining(Name.of(@kind.name) else panic("it's a name"))
  }

  Record { fact, area: @patch.area(), time: Moment.epoch() + 1h * @hour }
}

type Place {
  is_cracked: Bool = false,
  is_wet: Bool = false,
  lining: Kind? = none,
  seen: List<Kind> = [],
}

fn replay(reports: [Report], place: (Int, Int)) -> Place {
  var state = Place {}
  here = reports.filter(report => report.patch.places().has(place))
  for report in here.sorted_by(it => (it.hour, it.kind is :crack | :leak)) {
    state.seen.push(report.kind)
    match report.kind {
      :crack => state.is_cracked = true
      :leak => state.is_wet = true
      :crack_repair => state.is_cracked = false
      :leak_repair => state.is_wet = false
      :full_repair => {
        state.is_cracked = false
        state.is_wet = false
      }
      :brick | :rock => state.lining = report.kind
    }
  }

  state
}

fn expect_same(reports: [Report], window: Patch, text: Str, model: fn(Place) -> Bool) {
  found = find(reports.map(it => it.record()), window.area(), conditions.parse(text.words().list()))
  var places = List<(Int, Int)>()
  for area in found.flat_map(band => band.areas()) {
    places.append(Patch { a: area.span.start, b: area.span.end - 1, arc: area.arc }.places())
  }

  expect places.sorted() == window.places().filter(it => model(replay(reports, it))).sorted()
  expect found.sum(band => band.surface()) == places.size

  // No band is cut where nothing changes.
  for i in 1..found.size {
    expect found[i - 1].span.end < found[i].span.start or found[i - 1].ring != found[i].ring
  }
}

test "queries agree with the model" (reports: List<Report>, window: Patch) {
  expect_same(reports, window, "cracked", it => it.is_cracked)
  expect_same(reports, window, "wet and cracked and unrepaired", it => it.is_wet and it.is_cracked)
  expect_same(reports, window, "not unrepaired", it => not it.is_wet and not it.is_cracked)
  expect_same(reports, window, "lining=brick or wet", it => it.lining == :brick or it.is_wet)
  expect_same(
    reports,
    window,
    "ever-wet and not ever-cracked",
    it => it.seen.has(:leak) and not it.seen.has(:crack),
  )
  expect_same(
    reports,
    window,
    "ever-repaired",
    it => it.seen.any(kind => kind.name.ends_with("repair")),
  )
}
