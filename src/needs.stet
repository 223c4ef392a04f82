// Works out which of a plan's defects are open in each place that meets its condition, and when
// they were last observed.
import ./bands { Band, Ring, are_in_order, covers, with_sector }
import ./cells { Cell }
import ./conditions { Condition }
import ./profile { Piece, Profile, value_at }
import ./query
import ./records { Record, Remedy }
import ./surface { Arc, Area, Distance, Sector, Span, sector_count }

// An area, and the defects that a crew is to repair on all of it.
pub data Target { area: Area, remedy: Remedy }

pub spec fn lists(targets: [Target], remedy: Remedy, x: Distance, sector: Sector) -> Bool {
  any target in targets { target.remedy == remedy and target.area.has(x, sector) }
}

type Remedies = [Remedy?; sector_count]  // What each sector needs, if anything.

// A job takes all of the work at each distance, so one time will do for the whole ring.
pub type Needs { remedies: Profile<Remedies>, latest_damage: Profile<Moment?> }

data Need { remedy: Remedy, latest_damage: Moment? }

pub spec fn Needs.at(self, x: Distance, sector: Sector) -> Remedy? {
  if value_at(@remedies.steps, x) is some(ring) { ring[sector] } else { none }
}

// Whether a record is of a defect that needs repair in a place.
pub spec fn Needs.is_for(self, record: Record, x: Distance, sector: Sector) -> Bool {
  @at(x, sector) is some(remedy) and record.calls_for(remedy, x, sector)
}

// Whether the time at each distance is that of the latest record that a repair there is for.
pub spec fn Needs.has_times_of(self, all: [Record]) -> Bool {
  every x: Distance {
    value_at(@latest_damage.steps, x) is some(latest)
      and (every record in all, sector: Sector {
        if @is_for(record, x, sector) { latest is some(time) and record.time <= time }
      })
      and if latest is some(time) {
        any record in all, sector: Sector { @is_for(record, x, sector) and record.time == time }
      }
  }
}

// ## Finding what's needed

// Whether `remedy` has each of the defects asked for that's open in a place, and no other.
pub spec fn is_needed(
  remedy: Remedy,
  asked: Remedy,
  all: [Record],
  x: Distance,
  sector: Sector,
) -> Bool {
  (remedy is not :leak) == (asked is not :leak and records.is_open(all, :crack, x, sector))
    and (remedy is not :crack) == (asked is not :crack and records.is_open(all, :leak, x, sector))
}

// As in a query, sectors are surveyed one at a time, so that only one's cells are in memory.
pub fn find(all: [Record], arc: Arc, condition: Condition, asked: Remedy) -> Needs {
  claim every x: Distance, sector: Sector, remedy: Remedy {
    (result.at(x, sector) == remedy)
      == (arc.has(sector)
        and condition.holds(all, x, sector)
        and is_needed(remedy, asked, all, x, sector))
  }

  claim result.has_times_of(all)

  var needs = Needs {
    remedies: profile.constant<Remedies>([none; sector_count]),
    latest_damage: profile.constant<Moment?>(none),
  }

  for next in 0..sector_count {
    invariant needs.has_times_of(all)
    invariant every x: Distance, sector: Sector, remedy: Remedy {
      (needs.at(x, sector) == remedy)
        == (sector < next
          and arc.has(sector)
          and condition.holds(all, x, sector)
          and is_needed(remedy, asked, all, x, sector))
    }

    if not arc.has(next) { continue }
    found = profile.map(cells.survey(all, next), cell => need_in(cell, condition, asked))
    needs = needs.with_needs(next, found)
  }

  needs
}

fn need_in(cell: Cell, condition: Condition, asked: Remedy) -> Need? {
  has_crack = asked.mends(:crack) and cell.is_open(:crack)
  has_leak = asked.mends(:leak) and cell.is_open(:leak)
  if not ((has_crack or has_leak) and condition.matches(cell)) { return none }

  (crack, leak) = (cell.last_observed(:crack), cell.last_observed(:leak))
  if not has_leak { return Need { remedy: :crack, latest_damage: crack } }
  if not has_crack { return Need { remedy: :leak, latest_damage: leak } }
  Need { remedy: :both, latest_damage: cells.latest(crack, leak) }
}

fn Needs.with_needs(self, sector: Sector, found: Profile<Need?>) -> Needs {
  Needs {
    remedies: profile.overlay(
      @remedies,
      found,
      (ring, need) => with_sector(ring, sector, need?.remedy),
    ),
    latest_damage: profile.overlay(
      @latest_damage,
      found,
      (time, need) => cells.latest(time, need?.latest_damage),
    ),
  }
}

// ## Reading it

// Returns the surface that needs any repair. It isn't cut where only the defects change.
pub fn Needs.bands_in(self, span: Span) -> List<Band> {
  claim every x: Distance, sector: Sector {
    covers(result, x, sector) == (span.has(x) and @at(x, sector) is not none)
  }

  claim are_in_order(result)

  query.bands_in(
    profile.map(@remedies, ring => sectors_where(ring, need => need is not none)),
    span,
  )
}

// Returns the same surface, cut wherever the defects change. It's listed from the portal on, and
// then clockwise from the crown.
pub fn Needs.targets_in(self, span: Span) -> List<Target> {
  claim every x: Distance, sector: Sector, remedy: Remedy {
    lists(result, remedy, x, sector) == (span.has(x) and @at(x, sector) == remedy)
  }

  claim result.size == @count_targets(span)

  // A crew is never given the same place twice.
  claim every x: Distance, sector: Sector {
    result.count(target => target.area.has(x, sector)) <= 1
  }

  pieces = profile.pieces_in(@remedies, span)
  var targets = List<Target>()
  for index, piece in pieces {
    invariant targets.size == pieces[..index].sum(it => targets_of(it).size)
    invariant every x: Distance, sector: Sector, remedy: Remedy {
      lists(targets, remedy, x, sector)
        == ((any it in pieces[..index] { it.span.has(x) }) and @at(x, sector) == remedy)
    }

    targets.append(targets_of(piece))
  }

  targets
}

// A full tunnel can have millions of targets, and this doesn't hold them all at once.
pub fn Needs.count_targets(self, span: Span) -> Int {
  profile.pieces_in(@remedies, span).sum(piece => targets_of(piece).size)
}

// Returns when the defects that need repair in a span were last observed, or none if there are
// none.
pub fn Needs.latest_damage_in(self, span: Span) -> Moment? {
  claim every all: [Record] {
    if @has_times_of(all) {
      (every record in all, x: Distance, sector: Sector {
        if span.has(x) and @is_for(record, x, sector) {
          result is some(time) and record.time <= time
        }
      })
        and if result is some(time) {
          any record in all, x: Distance, sector: Sector {
            span.has(x) and @is_for(record, x, sector) and record.time == time
          }
        }
    }
  }

  pieces = profile.pieces_in(@latest_damage, span)
  prove every piece in pieces {
    span.has(piece.span.start)
      and value_at(@latest_damage.steps, piece.span.start) == some(piece.value)
  }

  pieces.filter_map(piece => piece.value).max()
}

// Whether one of a target's defects needs repair anywhere on it.
pub fn Needs.overlaps(self, target: Target) -> Bool {
  claim result == any x: Distance, sector: Sector {
    target.area.has(x, sector)
      and @at(x, sector) is some(need)
      and need.shares_defect_with(target.remedy)
  }

  pieces = profile.pieces_in(@remedies, target.area.span)
  prove every piece in pieces {
    target.area.span.has(piece.span.start)
      and value_at(@remedies.steps, piece.span.start) == some(piece.value)
  }

  pieces.any(piece => ring_overlaps(piece.value, target))
}

fn ring_overlaps(ring: Remedies, target: Target) -> Bool {
  claim result == any sector: Sector {
    target.area.arc.has(sector)
      and ring[sector] is some(need)
      and need.shares_defect_with(target.remedy)
  }

  for sector in 0..sector_count {
    need = ring[sector] else continue
    if target.area.arc.has(sector) and need.shares_defect_with(target.remedy) { return true }
  }

  false
}

// Whether all of a target's defects need repair on all of it.
pub fn Needs.covers(self, target: Target) -> Bool {
  claim result == every x: Distance, sector: Sector {
    if target.area.has(x, sector) { includes(@at(x, sector), target.remedy) }
  }

  pieces = profile.pieces_in(@remedies, target.area.span)
  pieces.all(piece => ring_covers(piece.value, target))
}

pub fn includes(need: Remedy?, remedy: Remedy) -> Bool { need == remedy or need is some(:both) }

fn ring_covers(ring: Remedies, target: Target) -> Bool {
  claim result == every sector: Sector {
    if target.area.arc.has(sector) { includes(ring[sector], target.remedy) }
  }

  for sector in 0..sector_count {
    if target.area.arc.has(sector) and not includes(ring[sector], target.remedy) { return false }
  }

  true
}

fn targets_of(piece: Piece<Remedies>) -> List<Target> {
  claim every x: Distance, sector: Sector, remedy: Remedy {
    lists(result, remedy, x, sector) == (piece.span.has(x) and piece.value[sector] == remedy)
  }

  claim every x: Distance, sector: Sector {
    result.count(target => target.area.has(x, sector)) <= if piece.span.has(x) { 1 } else { 0 }
  }

  targets = targets_for(piece, :crack) + targets_for(piece, :leak) + targets_for(piece, :both)

  // Without this, the proof that none is left out takes a long search.
  prove every x: Distance, sector: Sector, remedy: Remedy {
    if piece.span.has(x) and piece.value[sector] == remedy { lists(targets, remedy, x, sector) }
  } by {
    cases remedy
  }

  targets.sorted_by(target => target.area.arc.first)
}

fn targets_for(piece: Piece<Remedies>, remedy: Remedy) -> List<Target> {
  claim every target in result { target.remedy == remedy }
  claim every x: Distance, sector: Sector {
    result.count(target => target.area.has(x, sector))
      == if piece.span.has(x) and piece.value[sector] == remedy { 1 } else { 0 }
  }

  arcs = bands.arcs_of(sectors_where(piece.value, need => need == remedy))
  arcs.map(arc => Target { area: Area { span: piece.span, arc }, remedy })
}

fn sectors_where(remedies: Remedies, is_included: pure fn(Remedy?) -> Bool) -> Ring {
  claim every sector: Sector { result[sector] == is_included(remedies[sector]) }

  var ring = bands.empty_ring
  for sector in 0..sector_count { ring[sector] = is_included(remedies[sector]) }
  ring
}
