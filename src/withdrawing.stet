// Taking back mistaken records.
part of state

// Call this before adding the same COMMIT's records, which it mustn't withdraw. If it fails,
// discard the State.
pub fn State.withdraw(edit self, tunnel: Name, mistakes: [Mistake], now: Moment) {
  _ = @tunnel(tunnel)
  count = @records.count_under(tunnel)
  for mistake in mistakes {
    number = mistake.number
    if not 1 <= number <= count { fail Rejection(:missing, "there's no record {number}") }
    if @withdrawals.has((tunnel, number)) {
      fail Rejection(:withdrawn, "record {number} is already withdrawn")
    }

    @withdrawals.insert((tunnel, number), Withdrawal { time: now, reason: mistake.reason })
  }
}
