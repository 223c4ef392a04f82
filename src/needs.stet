// Works out which of a plan's defects are open in each place that meets its condition.
import arrays
import ./bands { Band, are_in_order, covers, with_sector }
import ./cells { Cell }
import ./conditions { Condition }
import ./profile { Piece, Profile, value_at }
import ./query
import ./records { Record, Remedy }
import ./surface { Arc, Area, Distance, Sector, Span, sector_count }

// An area, and the defects that a crew is to repair on all of it.
pub data Target { area: Area, remedy: Remedy }

pub spec fn lists(targets: [Target], remedy: Remedy, x: Distance, sector: Sector) -> Bool {
  any target in targets { target.remedy == remedy and target.area.has(x, sector) }
}

type Remedies = [Remedy?; sector_count]  // What each sector needs, if anything.

pub type Needs { remedies: Profile<Remedies> }

pub spec fn Needs.at(self, x: Distance, sector: Sector) -> Remedy? {
  if value_at(@remedies.steps, x) is some(ring) { ring[sector] } else { none }
}

// ## Finding what's needed

// Whether `remedy` has each of the defects asked for that's open in a place, and no other.
pub spec fn is_needed(
  remedy: Remedy,
  asked: Remedy,
  all: [Record],
  x: Distance,
  sector: Sector,
) -> Bool {
  (remedy is not :leak) == (asked is not :leak and records.is_open(all, :crack, x, sector))
    and (remedy is not :crack) == (asked is not :crack and records.is_open(all, :leak, x, sector))
}

// As in a query, sectors are surveyed one at a time, so that only one's cells are in memory.
pub fn find(all: [Record], arc: Arc, condition: Condition, asked: Remedy) -> Needs {
  claim every x: Distance, sector: Sector, remedy: Remedy {
    (result.at(x, sector) == remedy)
      == (arc.has(sector)
        and condition.holds(all, x, sector)
        and is_needed(remedy, asked, all, x, sector))
  }

  var remedies = profile.constant<Remedies>([none; sector_count])
  for next in 0..sector_count {
    invariant every x: Distance, sector: Sector, remedy: Remedy {
      value_at(remedies.steps, x) is some(ring)
        and (ring[sector] == remedy)
          == (sector < next
            and arc.has(sector)
            and condition.holds(all, x, sector)
            and is_needed(remedy, asked, all, x, sector))
    }

    if not arc.has(next) { continue }
    found = profile.map(cells.survey(all, next), cell => need_in(cell, condition, asked))
    remedies = profile.overlay(remedies, found, (ring, need) => with_sector(ring, next, need))
  }

  Needs { remedies }
}

fn need_in(cell: Cell, condition: Condition, asked: Remedy) -> Remedy? {
  has_crack = asked.mends(:crack) and cell.is_open(:crack)
  has_leak = asked.mends(:leak) and cell.is_open(:leak)
  if not ((has_crack or has_leak) and condition.matches(cell)) { return none }
  if not has_leak { :crack } else if not has_crack { :leak } else { :both }
}

// ## Reading it

// Returns the surface that needs any repair. It isn't cut where only the defects change.
pub fn Needs.bands_in(self, span: Span) -> List<Band> {
  claim every x: Distance, sector: Sector {
    covers(result, x, sector) == (span.has(x) and @at(x, sector) is not none)
  }

  claim are_in_order(result)

  query.bands_in(profile.map(@remedies, ring => arrays.map(ring, need => need is not none)), span)
}

// Returns the same surface, cut wherever the defects change. It's listed from the portal on, and
// then clockwise from the crown.
pub fn Needs.targets_in(self, span: Span) -> List<Target> {
  claim every x: Distance, sector: Sector, remedy: Remedy {
    lists(result, remedy, x, sector) == (span.has(x) and @at(x, sector) == remedy)
  }

  // A crew is never given the same place twice.
  claim every x: Distance, sector: Sector {
    result.count(target => target.area.has(x, sector)) <= 1
  }

  profile.pieces_in(@remedies, span).flat_map(piece => targets_of(piece))
}

// A full tunnel can have millions of targets, and this doesn't hold them all at once.
pub fn Needs.count_targets(self, span: Span) -> Int {
  claim result == @targets_in(span).size

  profile.pieces_in(@remedies, span).sum(piece => targets_of(piece).size)
}

fn targets_of(piece: Piece<Remedies>) -> List<Target> {
  claim every x: Distance, sector: Sector, remedy: Remedy {
    lists(result, remedy, x, sector) == (piece.span.has(x) and piece.value[sector] == remedy)
  }

  claim every x: Distance, sector: Sector {
    result.count(target => target.area.has(x, sector)) <= if piece.span.has(x) { 1 } else { 0 }
  }

  targets = Remedy.all.flat_map(remedy => {
    arcs = bands.arcs_of(arrays.map(piece.value, need => need == remedy))
    arcs.map(arc => Target { area: Area { span: piece.span, arc }, remedy })
  })

  targets.sorted_by(target => target.area.arc.first)
}
