fn sum(a: Span, b: Span) -> List<(Int, Int)> {
  total = overlay(patch(a, 1, 0), patch(b, 1, 0), (x, y) => x + y)
  total.steps.map(step => (step.start, step.value))
}

test "an overlay is cut at the boundaries of both profiles" {
  expect sum(Span { start: 0, end: 5 }, Span { start: 3, end: 9 })
    == [(0, 1), (3, 2), (5, 1), (9, 0)]
}

test "equal neighbors are joined" {
  expect sum(Span { start: 2, end: 5 }, Span { start: 5, end: 9 }) == [(0, 0), (2, 1), (9, 0)]
}
