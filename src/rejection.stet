// Why a request was rejected. A rejected request changes nothing.

pub type Reason =
  | unknown    // There's no such command.
  | bad        // An argument is missing, malformed or out of range.
  | missing    // There's no such tunnel, record, lining, plan or job.
  | outside    // A span goes past the end of the tunnel, or a record would after a RESIZE.
  | future     // A time hasn't come yet.
  | exists     // A tunnel already has that name.
  | nothing    // A plan would have no jobs.
  | done       // A job has been recorded already.
  | planned    // A job can't be undone, since it isn't done.
  | early      // A job's time isn't later than all of the damage that it was planned for.
  | withdrawn  // A record has been withdrawn already.
  | held       // A repair belongs to a job in an open plan, or a job is too old to undo.
  | full       // It would go over a quota.
  | busy       // Too many other large requests are running.

// The client gets "ERR", the reason's name and the detail.
pub data Rejection { reason: Reason, detail: Text }

pub fn Rejection.new(reason: Reason, detail: Str) -> Rejection { Rejection { reason, detail } }
