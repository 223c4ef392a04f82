// A reply of many lines. It's sent in pieces as it's written, at the pace that the client reads.
import tasks
import server/listener { Connection }

const piece_size = 16 << 10

pub type Listing { unsent: Text = "" }

pub fn Listing.new() -> Listing { Listing {} }

pub fn Listing.add(edit self, edit connection: Connection, line: Str) {
  @unsent.add("{line}\n")
  if @unsent.size < piece_size { return }

  connection.send(@unsent)
  @unsent.clear()

  // A send to a fast reader never waits, so other clients wouldn't otherwise get a turn.
  if not tasks.yield_now() { fail listener.EndReason.aborted }
}

// The last line tells the client that the listing is whole.
pub fn Listing.finish(take self, edit connection: Connection, last_line: Str) {
  connection.send("{@unsent}{last_line}\n")
}
