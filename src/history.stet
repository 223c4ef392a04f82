// A tunnel's history is every record that was ever saved in it, numbered from 1 in that order. One
// that's withdrawn stays there for the auditors, and counts for nothing else.
import time
import ./names { Name }
import ./records { Record }

// Records that were saved one after another. `end` is the number after the last.
pub data Numbers { first: Int, end: Int }

pub spec fn Numbers.has(self, number: Int) -> Bool { @first <= number < @end }

// A record that a client asks to withdraw.
pub data Mistake { number: Int, reason: Name }

// `time` is the server's.
pub data Withdrawal { time: Moment, reason: Name }

pub data Entry { number: Int, record: Record, withdrawal: Withdrawal? }

pub Entry is Shown {
  fn text(self) -> Text {
    match @withdrawal {
      none => "ENTRY {@number} {@record}"
      some(it) => "ENTRY {@number} {@record} withdrawn {time.format(it.time)} {it.reason}"
    }
  }
}
