// The lines of a RECORD, each of which marks a job as done or undoes it.
import ./names { Name }

// Each job has its own time. If jobs from several nights shared the last one, that would hide the
// damage that was observed in between.
pub data Completion { job: Int, time: Moment }

// `reason` is given to the withdrawal of each of the job's repairs.
pub data Undo { job: Int, reason: Name }

pub type JobLine = done(Completion) | undo(Undo)

pub fn JobLine.job(self) -> Int {
  match self {
    :done(completion) => completion.job
    :undo(undo) => undo.job
  }
}

pub fn completions_in(lines: [JobLine]) -> List<Completion> {
  claim every completion: Completion { result.has(completion) == lines.has(:done(completion)) }
  claim if (every i in 0..lines.size, j in 0..i {
    not (lines[i] is :done(a) and lines[j] is :done(b) and a.job == b.job)
  }) {
    every i in 0..result.size, j in 0..i { result[i].job != result[j].job }
  }

  lines.filter_map(line => if line is :done(completion) { completion } else { none })
}
