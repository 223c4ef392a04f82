// What inspectors and crews report about a tunnel's lining.
import bytes { Bytes }
import time
import ./names { Name }
import ./surface { Area }

pub type Defect = crack | leak

// The defects that a repair deals with. Sealing a leak doesn't mend a crack in the same place.
pub table Remedy | word: Str {
  crack          | "crack"
  leak           | "leak"
  both           | "crack,leak"
}

pub type Fact = damage(Defect) | repair(Remedy) | lining(Name)

// `time` is when the fact was observed or the repair was done, and not when it was sent.
pub data Record { fact: Fact, area: Area, time: Moment }

pub Record is Bytes

// This is the line that commits the record.
pub Record is Shown {
  fn text(self) -> Text {
    when = time.format(@time)
    match @fact {
      :damage(defect) => "{defect.name.upper_ascii()} {@area} {when}"
      :repair(remedy) => "REPAIR {@area} {when} {remedy.word}"
      :lining(name) => "LINING {@area} {when} {name}"
    }
  }
}
