import ./surface { Area, Span }

fn record(fact: Fact, start: Distance, end: Distance, hour: Int) -> Record {
  area = Area { span: Span { start, end }, arc: surface.whole_ring }
  Record { fact, area, time: Moment.epoch() + 1h * hour }
}

// Draws the first 10 cm of a sector, with # wherever the cell passes the test.
fn draw(all: [Record], test: fn(Cell) -> Bool) -> Text {
  cells = survey(all, 0)
  var picture = ""
  for x in 0..10 {
    step = cells.steps.last_where(step => step.start <= x) else panic("a profile starts at 0")
    picture.add(if test(step.value) { "#" } else { "." })
  }

  picture
}

fn open_cracks(all: [Record]) -> Text { draw(all, cell => cell.is_open(:crack)) }

test "a partial repair leaves the rest of a crack open" {
  all = [record(:damage(:crack), 1, 9, hour: 1), record(:repair(:crack), 3, 5, hour: 2)]
  expect open_cracks(all) == ".##..####."
  expect draw(all, cell => cell.was_observed(:crack)) == ".########."
}

test "damage that's observed at or after a repair's time is open, whichever was sent first" {
  var all = [
    record(:repair(:both), 0, 10, hour: 2),
    record(:damage(:crack), 2, 4, hour: each(2, 3)),
  ]
  if each(false, true) { all.reverse() }
  expect open_cracks(all) == "..##......"
}

test "an old observation that arrives late doesn't reopen a repair" {
  all = [record(:repair(:crack), 0, 5, hour: 2), record(:damage(:crack), 3, 7, hour: 1)]
  expect open_cracks(all) == ".....##..."
}

test "sealing a leak doesn't mend a crack" {
  all = [record(:damage(:crack), 0, 3, hour: 1), record(:repair(:leak), 0, 10, hour: 2)]
  expect open_cracks(all) == "###......."
}

test "the latest lining counts, and the later commit wins a tie" {
  all = [
    record(:lining("steel"), 0, 2, hour: 2),
    record(:lining("brick"), 0, 10, hour: 1),
    record(:lining("rock"), 8, 10, hour: 1),
  ]
  expect draw(all, cell => cell.is_lined_with("brick")) == "..######.."
}
