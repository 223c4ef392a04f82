import ./protocol

// Each line is a record without its time.
fn needs_of(lines: [Text], asked: Remedy = :both) -> Needs {
  all = lines.map(line => protocol.parse_record("{line} 2020-03-02T12:00:00Z"))
  find(all, surface.whole_ring, conditions.parse(["unrepaired"]), asked)
}

const tunnel = Span { start: 0, end: 100 }

fn Needs.listed(self, span: Span = tunnel) -> List<Text> {
  targets = @targets_in(span)
  expect @count_targets(span) == targets.size
  targets.map(target => "{target.area} {target.remedy.word}")
}

test "a ring is cut where its defects change, and not at the crown" {
  expect needs_of(["CRACK 0-5 all", "LEAK 0-5 3-4"]).listed()
    == ["0-5 3-4 crack,leak", "0-5 4-3 crack"]
  expect needs_of(["CRACK 0-5 all", "LEAK 0-5 all"]).listed() == ["0-5 all crack,leak"]
}

test "areas are listed by their first hour, with 12 before 1" {
  expect needs_of(["CRACK 0-5 11-12", "CRACK 0-5 1-2", "LEAK 0-5 12-1"]).listed()
    == ["0-5 12-1 leak", "0-5 1-2 crack", "0-5 11-12 crack"]
}

test "a change of defects along the tunnel cuts every area there, and no band" {
  found = needs_of(["CRACK 0-9 1-2", "CRACK 0-9 5-6", "LEAK 4-9 5-6"])
  expect found.listed(Span { start: 1, end: 8 })
    == ["1-4 1-2 crack", "1-4 5-6 crack", "4-8 1-2 crack", "4-8 5-6 crack,leak"]
  expect found.bands_in(tunnel).map(band => "{band.span}") == ["0-9"]
}

test "a defect that wasn't asked for is neither listed nor a reason to cut" {
  expect needs_of(["CRACK 0-9 1-3", "LEAK 4-20 2-4"], :crack).listed() == ["0-9 1-3 crack"]
}

test "the latest damage is of a defect that needs repair, where it needs it" {
  all = [
    "CRACK 0-9 1-2 2020-03-01T00:00:00Z",
    "CRACK 5-9 1-2 2020-03-02T00:00:00Z",
    "LEAK 0-9 1-2 2020-03-03T00:00:00Z",
    "REPAIR 0-9 1-2 2020-03-04T00:00:00Z leak",
    "CRACK 0-9 5-6 2020-03-05T00:00:00Z",  // This is outside the arc.
  ].map(line => protocol.parse_record(line))
  found = find(all, Arc.between(0, 3), conditions.parse(["unrepaired"]), :both)

  expect found.latest_damage_in(Span { start: 0, end: 5 }) == all[0].time
  expect found.latest_damage_in(Span { start: 0, end: 6 }) == all[1].time
  expect found.latest_damage_in(Span { start: 9, end: 99 }) is none
}
