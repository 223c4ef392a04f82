// Which linings a tunnel has. They're counted, so that a short query needn't look through the
// tunnel's records. The counts aren't saved, and are worked out again at each start.
part of state

// How many of a tunnel's records are of one lining and aren't withdrawn.
data Tally { count: Int = 0 }

data LiningCounts {
  tallies: store.Table<(Name, Name), Tally, store.Unsaved> = store.Table(),  // by tunnel and lining
  counted: store.Table<Int, Bool, store.Unsaved> = store.Table(),  // It has row 0 once they are.
}

LiningCounts is store.Tables

fn LiningCounts.are_counted(self) -> Bool { @counted.has(0) }

fn LiningCounts.tally(self, tunnel: Name, lining: Name) -> Tally {
  @tallies.get((tunnel, lining)) else Tally {}
}

fn LiningCounts.add(edit self, key: RecordKey, record: Record) {
  if record.fact is :lining(name) and @are_counted() {
    @tallies.put((key.0, name), Tally { count: @tally(key.0, name).count + 1 })
  }
}

fn LiningCounts.remove(edit self, key: RecordKey, record: Record) {
  if record.fact is :lining(name) and @are_counted() {
    @tallies.put((key.0, name), Tally { count: @tally(key.0, name).count - 1 })
  }
}

pub fn State.count_linings(edit self) {
  if @linings.are_counted() { return }

  @linings.counted.put(0, true)
  for row in @records.all() {
    record = row.value()
    if record.fact is :lining(_) and @stands(row.key()) { @linings.add(row.key(), record) }
  }
}

fn State.stands(self, key: RecordKey) -> Bool { not @withdrawals.has((key.0, key.3 + 1)) }

// Fails for the first lining that a condition names and its tunnel has no standing record of. Such
// a name is likely a mistake, and its answer would read as if there were nothing to find.
pub fn State.check_linings(self, tunnel: Name, condition: Condition) {
  names = condition.linings()
  found = @linings_among(tunnel, names)
  if names.first_where(name => not found.has(name)) is some(name) {
    fail Rejection(:missing, "tunnel {tunnel} has no lining {name}")
  }
}

fn State.linings_among(self, tunnel: Name, names: [Name]) -> Set<Name> {
  if @linings.are_counted() or names.is_empty() {
    return Set.of(names.filter(name => @linings.tally(tunnel, name).count > 0))
  }

  // There was no room for the counts when the server started.
  var found = Set<Name>()
  for row in @records.all().under(tunnel) {
    :lining(name) = row.value().fact else continue
    if names.has(name) and @stands(row.key()) { found.add(name) }
  }

  found
}
