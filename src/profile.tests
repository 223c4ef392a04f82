fn sum(a: Span, b: Span) -> List<(Int, Int)> {
  total = overlay(patch(a, 1, 0), patch(b, 1, 0), (x, y) => x + y)
  total.steps.map(step => (step.start, step.value))
}

test "an overlay is cut at the boundaries of both profiles" {
  expect sum(Span { start: 0, end: 5 }, Span { start: 3, end: 9 })
    == [(0, 1), (3, 2), (5, 1), (9, 0)]
}

test "equal neighbors are joined" {
  expect sum(Span { start: 2, end: 5 }, Span { start: 5, end: 9 }) == [(0, 0), (2, 1), (9, 0)]
}

test "neighbors that are mapped to the same value are joined" {
  (a, b) = (patch(Span { start: 2, end: 5 }, 1, 0), patch(Span { start: 3, end: 9 }, 1, 0))
  is_covered = map(overlay(a, b, (x, y) => x + y), total => total > 0)
  expect is_covered.steps.map(step => (step.start, step.value))
    == [(0, false), (2, true), (9, false)]
}

fn pieces_of(start: Distance, end: Distance) -> Text {
  source = patch(Span { start: 2, end: 5 }, 1, 0)
  pieces_in(source, Span { start, end }).map(piece => "{piece.span}={piece.value}").join(" ")
}

test "a span is cut at the steps inside it" {
  expect pieces_of(1, surface.max_distance) == "1-2=0 2-5=1 5-100000000=0"
  expect pieces_of(2, 5) == "2-5=1"
  expect pieces_of(3, 4) == "3-4=1"
  expect pieces_of(5, 6) == "5-6=0"
}
