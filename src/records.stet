// What inspectors and crews report about a tunnel's lining.
import bytes { Bytes }
import time
import ./names { Name }
import ./surface { Area, Distance, Sector, Span }

pub type Defect = crack | leak

// The defects that a repair deals with. Sealing a leak doesn't mend a crack in the same place.
pub table Remedy | word: Str {
  crack          | "crack"
  leak           | "leak"
  both           | "crack,leak"
}

pub table Remedy.mends(self, defect: Defect) -> Bool {
  :both  | _      => true
  :crack | :crack => true
  :leak  | :leak  => true
  _      | _      => false
}

pub fn Remedy.shares_defect_with(self, other: Remedy) -> Bool {
  self == other or self is :both or other is :both
}

pub type Fact = damage(Defect) | repair(Remedy) | lining(Name)

// `time` is when the fact was observed or the repair was done, and not when it was sent.
pub data Record { fact: Fact, area: Area, time: Moment }

pub Record is Bytes

// This is the line that commits the record.
pub Record is Shown {
  fn text(self) -> Text {
    when = time.format(@time)
    match @fact {
      :damage(defect) => "{defect.name.upper_ascii()} {@area} {when}"
      :repair(remedy) => "REPAIR {@area} {when} {remedy.word}"
      :lining(name) => "LINING {@area} {when} {name}"
    }
  }
}

// ## What the records say about one centimeter of one sector
// These define the words of a query, for its claims. `records` is in the order of the commits.

pub spec fn overlapping(records: [Record], span: Span) -> [Record] {
  records.filter(it => it.area.span.start < span.end and span.start < it.area.span.end)
}

pub spec fn Record.shows(self, defect: Defect, x: Distance, sector: Sector) -> Bool {
  @fact == :damage(defect) and @area.has(x, sector)
}

pub spec fn Record.mends(self, defect: Defect, x: Distance, sector: Sector) -> Bool {
  @fact is :repair(remedy) and remedy.mends(defect) and @area.has(x, sector)
}

// Whether this is damage in a place, of a kind that a remedy is for.
pub spec fn Record.calls_for(self, remedy: Remedy, x: Distance, sector: Sector) -> Bool {
  @fact is :damage(defect) and remedy.mends(defect) and @area.has(x, sector)
}

pub spec fn Record.lines(self, x: Distance, sector: Sector) -> Bool {
  @fact is :lining(_) and @area.has(x, sector)
}

pub spec fn was_observed(records: [Record], defect: Defect, x: Distance, sector: Sector) -> Bool {
  any record in records { record.shows(defect, x, sector) }
}

pub spec fn was_last_observed(
  records: [Record],
  defect: Defect,
  x: Distance,
  sector: Sector,
  time: Moment,
) -> Bool {
  (any record in records { record.shows(defect, x, sector) and record.time == time })
    and every record in records {
      if record.shows(defect, x, sector) { record.time <= time }
    }
}

pub spec fn was_repaired(records: [Record], x: Distance, sector: Sector) -> Bool {
  any record in records { record.fact is :repair(_) and record.area.has(x, sector) }
}

// A defect is open if it was observed, and no repair for it was done later than that.
pub spec fn is_open(records: [Record], defect: Defect, x: Distance, sector: Sector) -> Bool {
  any damage in records {
    damage.shows(defect, x, sector) and every repair in records {
      if repair.mends(defect, x, sector) { repair.time <= damage.time }
    }
  }
}

// The lining is the one with the latest time, and of several, the one that was committed last.
pub spec fn is_current_lining(records: [Record], i: Int, x: Distance, sector: Sector) -> Bool {
  0 <= i < records.size and records[i].lines(x, sector) and every j in 0..records.size {
    if records[j].lines(x, sector) {
      records[j].time < records[i].time or (records[j].time == records[i].time and j <= i)
    }
  }
}

pub spec fn is_lined_with(records: [Record], name: Name, x: Distance, sector: Sector) -> Bool {
  any i in 0..records.size {
    is_current_lining(records, i, x, sector) and records[i].fact == :lining(name)
  }
}
