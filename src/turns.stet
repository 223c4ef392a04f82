// Requests that read many records take turns, so that they can't use up the memory and the
// processor between them. Smaller ones never wait for a turn.
import tasks
import server/slots
import ./rejection { Rejection }

pub const max_small_read = 10_000  // records

const max_large_reads = 3
const max_large_reads_per_address = 2
const max_wait = 30s
const max_turn = 10m  // A client that reads very slowly would otherwise keep its turn forever.

// `work` has to both read the records and send the reply, since the reply holds memory too.
pub fn run<E>(record_count: Int, work: fn() fails E) {
  if record_count <= max_small_read { return work() }

  slots.run_when_free(
    "large reads",
    () => max_large_reads,
    max_wait,
    max_per_tenant: max_large_reads_per_address,
    () => tasks.limit_waits(max_turn, work),
  ) else fail Rejection(:busy, "try again later, or ask for a shorter span")
}
