// Which linings a tunnel has. They're counted, so that a short query needn't look through the
// tunnel's records. The counts aren't saved, and are worked out again at each start.
part of state

// How many of a tunnel's records are of one lining and aren't withdrawn. Only proofs know which.
data Tally {
  count: Int = 0,
  keys: ProofOnly<SpecSet<RecordKey>> = proof_only(SpecSet<RecordKey>()),
}

data LiningCounts {
  tallies: store.Table<(Name, Name), Tally, store.Unsaved> = store.Table(),  // by tunnel and lining

  // Row 0 says that the tallies are in use. This is a table because only a table can be unsaved. A
  // Bool would be saved, and after a restart would say that the empty tallies are right.
  counted: store.Table<Int, Bool, store.Unsaved> = store.Table(),
}

LiningCounts is store.Tables

fn LiningCounts.are_counted(self) -> Bool { @counted.has(0) }

fn LiningCounts.tally(self, tunnel: Name, lining: Name) -> Tally {
  @tallies.get((tunnel, lining)) else Tally {}
}

fn LiningCounts.has_some(self, tunnel: Name, lining: Name) -> Bool {
  claim if @is_exact() {
    result == any key: RecordKey { key.0 == tunnel and @has(key, lining) }
  }

  tally = @tally(tunnel, lining)
  prove if tally.keys.size() > 0 { tally.keys.has(tally.keys.keys()[0]) }
  tally.count > 0
}

fn LiningCounts.add(edit self, key: RecordKey, record: Record) {
  claim identical(@counted, old @counted)
  claim if @are_counted() and (old self).is_exact() and not (old self).has_any(key) {
    @is_exact() and every other: RecordKey, name: Name {
      @has(other, name)
        == ((old self).has(other, name) or (other == key and record.fact == :lining(name)))
    }
  }

  if record.fact is :lining(name) and @are_counted() {
    was = @tally(key.0, name)
    @tallies.put((key.0, name), Tally {
      count: was.count + 1,
      keys: proof_only(was.keys.with_key(key)),
    })
  }
}

fn LiningCounts.remove(edit self, key: RecordKey, record: Record) {
  claim identical(@counted, old @counted)
  claim if @are_counted()
      and (old self).is_exact()
      and (every name: Name { (old self).has(key, name) == (record.fact == :lining(name)) }) {
    @is_exact() and every other: RecordKey, name: Name {
      @has(other, name) == ((old self).has(other, name) and other != key)
    }
  }

  if record.fact is :lining(name) and @are_counted() {
    was = @tally(key.0, name)
    @tallies.put((key.0, name), Tally {
      count: was.count - 1,
      keys: proof_only(was.keys.without(key)),
    })
  }
}

// Until this is called, nothing is counted, and `check_linings` reads the records instead.
pub fn State.count_linings(edit self) {
  claim @linings.are_counted() and @has_right_counts()

  @linings.tallies.clear()
  @linings.counted.put(0, true)
  for row in @records.all() {
    invariant every key: RecordKey, name: Name {
      @linings.has(key, name) == (@is_lining(key, name) and not _rest.rows_left().has(key))
    }

    record = row.value()
    if record.fact is not :lining(_) { continue }
    key = row.key()
    if @stands(key.0, number_of(key)) { @linings.add(key, record) }
  }
}

// Fails for the first lining that a condition names and its tunnel has no standing record of. Such
// a name is likely a mistake, and its answer would read as if there were nothing to find.
pub fn State.check_linings(self, tunnel: Name, condition: Condition) {
  claim if @has_right_counts() {
    succeeds == every name: Name {
      if condition.names(name) { @has_lining(tunnel, name) }
    }
  }

  names = condition.linings()
  found = @linings_among(tunnel, names)
  if names.first_where(name => not found.has(name)) is some(name) {
    fail Rejection(:missing, "tunnel {tunnel} has no lining {name}")
  }
}

fn State.linings_among(self, tunnel: Name, names: [Name]) -> Set<Name> {
  claim if @has_right_counts() {
    every name in names { result.has(name) == @has_lining(tunnel, name) }
  }

  if @linings.are_counted() or names.is_empty() {
    return Set.of(names.filter(name => @linings.has_some(tunnel, name)))
  }

  // There was no room for the counts when the server started.
  var found = Set<Name>()
  for row in @records.all().under(tunnel) {
    invariant every name in names {
      found.has(name) == any key: RecordKey {
        key.0 == tunnel and @is_lining(key, name) and not _rest.rows_left().has(key)
      }
    }

    :lining(name) = row.value().fact else continue
    if names.has(name) and @stands(tunnel, number_of(row.key())) { found.add(name) }
  }

  found
}
