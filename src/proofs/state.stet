// Why the records that are found by scale and start are those of a tunnel's history.
part of state

// Whether each item is a record of the history with its number, and none comes twice.
spec fn are_picked(found: [(Int, Record)], history: [Record]) -> Bool {
  (every item in found { 0 <= item.0 < history.size and history[item.0] == item.1 })
    and every i in 0..found.size, j in 0..i { found[i].0 != found[j].0 }
}

spec fn has_number(found: [(Int, Record)], number: Int) -> Bool {
  any item in found { item.0 == number }
}

spec fn are_all_in_order(found: [(Int, Record)], history: [Record], span: Span) -> Bool {
  are_picked(found, history)
    and found.sorted((a, b) => a.0 < b.0)
    and every number, record in history {
      has_number(found, number) == record.area.span.overlaps(span)
    }
}

spec fn still_standing(
  found: [(Int, Record)],
  withdrawals: WithdrawalTable,
  tunnel: Name,
) -> [(Int, Record)] {
  found.filter(it => not is_withdrawn(withdrawals, tunnel, it.0 + 1))
}

proof fn picked_in_order(
  found: [(Int, Record)],
  history: [Record],
  span: Span,
  withdrawals: WithdrawalTable,
  tunnel: Name,
) {
  require are_all_in_order(found, history, span)
  claim still_standing(found, withdrawals, tunnel).map(it => it.1)
    == overlapping(standing(history, withdrawals, tunnel), span)

  if history.size > 0 {
    last = history.size - 1
    if history[last].area.span.overlaps(span) {
      picked_in_order(found[..found.size - 1], history[..last], span, withdrawals, tunnel)
    } else {
      picked_in_order(found, history[..last], span, withdrawals, tunnel)
    }
  }
}

// ## The order of keys

spec fn as_bound(prefix: store.Prefix<RecordKey>) -> store.Prefix<RecordKey> { prefix }

// The prover finds these three one at a time, but not as one equation.
proof fn key_sorts_by_start(key: RecordKey, start: Distance) {
  claim if key.2 < start { as_bound((key.0, key.1, start)).follows(key) }
  claim if key.2 == start { not as_bound((key.0, key.1, start)).follows(key) }
  claim if key.2 > start { not as_bound((key.0, key.1, start)).follows(key) }
}

proof fn keys_sort_by_start(tunnel: Name, scale: Int, start: Distance) {
  claim every key: RecordKey {
    if key.0 == tunnel and key.1 == scale {
      as_bound((tunnel, scale, start)).follows(key) == (key.2 < start)
    }
  } by {
    key_sorts_by_start(key, start)
  }
}
