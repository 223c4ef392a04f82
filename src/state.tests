import ./surface { Area }

fn crack(span: Span, time: Moment = Moment.epoch()) -> Record {
  Record { fact: :damage(:crack), area: Area { span, arc: surface.whole_ring }, time }
}

fn state_with(records: [Record]) -> State {
  var state = State {}
  for name in ["v", "w", "w-2"] {
    state.add_tunnel(name, surface.max_distance)
    for record in records { state.commit(name, [record], Moment.epoch()) }
  }

  state
}

test "the records in a span are those that overlap it, in order" (spans: List<Span>, asked: Span) {
  records = spans.map(span => crack(span))
  expect state_with(records).records_in("w", asked)
    == records.filter(it => it.area.span.start < asked.end and it.area.span.end > asked.start)
}

test "a record of any length is found from its first and last centimeters, and no further" {
  length = (1 << each(1..27)) + each(-1, 0, 1)
  state = state_with([crack(Span { start: 7, end: 7 + length })])
  for (start, count) in [(6, 0), (7, 1), (6 + length, 1), (7 + length, 0)] {
    expect state.records_in("w", Span { start, end: start + 1 }).size == count
  }
}

// Returns whether the rules allow this edit to a State that has one crack, under the key `saved`.
fn is_allowed(make_edit: fn(edit State, RecordKey)) -> Bool {
  before = state_with([crack(Span { start: 0, end: 1 })])
  var after = copy before, tx = saved_state.fake_tx("", Moment.epoch())
  make_edit(edit after, ("w", 0, 0, 0))
  saved_state.run_rules(before, after, edit tx)
  tx.broken_rule is none
}

test "the store refuses to lose or change a record, or to save one from the future" {
  span = Span { start: 0, end: 1 }
  expect is_allowed((state, _) => state.records.put(("w", 0, 0, 1), crack(span)))
  expect not is_allowed((state, _) => state.tunnels.remove("w"))
  expect not is_allowed((state, saved) => state.records.remove(saved))
  expect not is_allowed(
    (state, saved) => state.records.put(saved, crack(span, Moment.epoch() - 1s))
  )
  expect not is_allowed((state, _) => {
    state.records.put(("w", 0, 0, 1), crack(span, Moment.epoch() + 1ms))
  })
}
