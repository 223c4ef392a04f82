// Overlays the records of one sector. A Cell sums up all that they say about one place.
part proofs/cells

import ./names { Name }
import ./profile { Profile, value_at }
import ./records { Defect, Fact, Record, overlapping }
import ./surface { Distance, Sector, Span }

// Only the latest times matter, so the order in which damage and repairs arrive doesn't.
data History { observed: Moment? = none, repaired: Moment? = none }

data Lining { name: Name, time: Moment }

pub type Cell { crack: History = History {}, leak: History = History {}, lining: Lining? = none }

pub Cell is Equal

// ## Reading a cell

pub fn Cell.was_observed(self, defect: Defect) -> Bool { @history(defect).observed is not none }

pub fn Cell.last_observed(self, defect: Defect) -> Moment? { @history(defect).observed }

pub fn Cell.was_repaired(self) -> Bool { @crack.repaired is not none or @leak.repaired is not none }

pub fn Cell.is_open(self, defect: Defect) -> Bool {
  history = @history(defect)
  observed = history.observed else return false
  repaired = history.repaired else return true
  repaired <= observed
}

pub fn Cell.is_lined_with(self, name: Name) -> Bool { @lining is some(it) and it.name == name }

fn Cell.history(self, defect: Defect) -> History {
  match defect {
    :crack => @crack
    :leak => @leak
  }
}

// Whether a cell gives the same answers as the records do.
pub spec fn Cell.sums_up(self, all: [Record], x: Distance, sector: Sector) -> Bool {
  @was_repaired() == records.was_repaired(all, x, sector)
    and (every defect: Defect {
      @was_observed(defect) == records.was_observed(all, defect, x, sector)
        and @is_open(defect) == records.is_open(all, defect, x, sector)
        and if @last_observed(defect) is some(time) {
          records.was_last_observed(all, defect, x, sector, time)
        }
    })
    and every name: Name {
      @is_lined_with(name) == records.is_lined_with(all, name, x, sector)
    }
}

// ## Making cells

// Returns the cells of one sector, along the whole tunnel.
pub fn survey(all: [Record], sector: Sector) -> Profile<Cell> {
  claim every x: Distance {
    value_at(result.steps, x) is some(cell) and cell.sums_up(all, x, sector)
  }

  prove every x: Distance { cell_at(all, x, sector).sums_up(all, x, sector) } by {
    cell_sums_up(all, x, sector)
  }

  overlay_halves(all, sector)
}

// Halving takes n log n steps however the records overlap, where adding each in turn could take n².
// allow(deep-input): each level has half as many records.
fn overlay_halves(all: [Record], sector: Sector) -> Profile<Cell> {
  claim every x: Distance { value_at(result.steps, x) == some(cell_at(all, x, sector)) }
  claim terminates

  match all {
    [record] if record.area.arc.has(sector) =>
      profile.patch(record.area.span, cell_of(record), Cell {})
    [] | [_] => profile.constant(Cell {})
    else => {
      half = all.size / 2
      prove every x: Distance {
        cell_at(all, x, sector)
          == join(cell_at(all[..half], x, sector), cell_at(all[half..], x, sector))
      } by {
        halves_join(all, half, x, sector)
      }

      profile.overlay(
        overlay_halves(all[..half], sector),
        overlay_halves(all[half..], sector),
        join,
      )
    }
  }
}

fn cell_of(record: Record) -> Cell {
  observed = History { observed: record.time }
  repaired = History { repaired: record.time }
  match record.fact {
    :damage(:crack) => Cell { crack: observed }
    :damage(:leak) => Cell { leak: observed }
    :repair(:crack) => Cell { crack: repaired }
    :repair(:leak) => Cell { leak: repaired }
    :repair(:both) => Cell { crack: repaired, leak: repaired }
    :lining(name) => Cell { lining: Lining { name, time: record.time } }
  }
}

// `second` is from the records that were committed later, so its lining wins a tie.
fn join(first: Cell, second: Cell) -> Cell {
  keeps_lining = first.lining is some(a)
    and (second.lining is none or (second.lining is some(b) and b.time < a.time))
  Cell {
    crack: join_histories(first.crack, second.crack),
    leak: join_histories(first.leak, second.leak),
    lining: if keeps_lining { first.lining } else { second.lining },
  }
}

fn join_histories(a: History, b: History) -> History {
  History { observed: latest(a.observed, b.observed), repaired: latest(a.repaired, b.repaired) }
}

pub fn latest(a: Moment?, b: Moment?) -> Moment? {
  first = a else return b
  second = b else return a
  max(first, second)
}
