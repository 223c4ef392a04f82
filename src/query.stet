// Finds the surface that meets a condition.
import ./bands { Band, Ring, are_in_order, covers, empty_ring, with_sector }
import ./cells
import ./conditions { Condition }
import ./profile { Profile, value_at }
import ./records { Defect, Record, overlapping }
import ./surface { Arc, Area, Distance, Sector, Span, sector_count }

pub fn find(all: [Record], window: Area, condition: Condition) -> List<Band> {
  // **Exact cover.** The bands cover all of the matching surface and nothing else, and none twice.
  claim every x: Distance, sector: Sector {
    covers(result, x, sector) == (window.has(x, sector) and condition.holds(all, x, sector))
  }

  claim are_in_order(result)

  bands_in(matching_rings(all, window.arc, condition), window.span)
}

// Sectors are surveyed one at a time, so that only one's cells are in memory.
fn matching_rings(all: [Record], arc: Arc, condition: Condition) -> Profile<Ring> {
  claim every x: Distance, sector: Sector {
    value_at(result.steps, x) is some(ring)
      and ring[sector] == (arc.has(sector) and condition.holds(all, x, sector))
  }

  var rings = profile.constant(empty_ring)
  for next in 0..sector_count {
    invariant every x: Distance, sector: Sector {
      value_at(rings.steps, x) is some(ring)
        and ring[sector] == (sector < next and arc.has(sector) and condition.holds(all, x, sector))
    }

    if not arc.has(next) { continue }
    rings = profile.overlay(
      rings,
      cells.survey(all, next),
      (ring, cell) => with_sector(ring, next, condition.matches(cell)),
    )
  }

  rings
}

pub fn bands_in(rings: Profile<Ring>, window: Span) -> List<Band> {
  claim every x: Distance, sector: Sector {
    covers(result, x, sector)
      == (window.has(x) and value_at(rings.steps, x) is some(ring) and ring[sector])
  }

  claim are_in_order(result)

  var found = List<Band>()
  for index, step in rings.steps {
    spec done = if index == 0 { 0 } else { rings.end_of(index - 1) }

    invariant are_in_order(found) and every band in found { band.span.end <= done }
    invariant every x: Distance, sector: Sector {
      covers(found, x, sector)
        == (x < done and window.has(x) and value_at(rings.steps, x) is some(ring) and ring[sector])
    }

    start = max(step.start, window.start)
    end = min(rings.end_of(index), window.end)
    if start < end and step.value.has(true) {
      found.push(Band { span: Span { start, end }, ring: step.value })
    }
  }

  found
}

// The server gives the overlay only the records that overlap a span, which changes no answer there.
pub proof fn distant_records_change_nothing(
  all: [Record],
  span: Span,
  condition: Condition,
  x: Distance,
  sector: Sector,
) {
  require span.has(x)
  claim condition.holds(overlapping(all, span), x, sector) == condition.holds(all, x, sector)

  cells.overlapping_say_the_same(all, span, x, sector)
  match condition {
    :negated(inner) => distant_records_change_nothing(all, span, inner, x, sector)
    :both(a, b) | :either(a, b) => {
      distant_records_change_nothing(all, span, a, x, sector)
      distant_records_change_nothing(all, span, b, x, sector)
    }
    :open(_) | :observed(_) | :repaired | :lined_with(_) => {}
  }
}

// ## What a repair must never do
// These are stated on the answers of `find`, and don't use the definition of an open defect.

// `without` is the same records but for one repair, which may have arrived at any point.
pub proof fn repair_leaves_the_rest_open(
  all: [Record],
  repair: Int,
  without: [Record],
  window: Area,
  defect: Defect,
) {
  require 0 <= repair < all.size and all[repair].fact is :repair(_)
  require without == all.without(repair)
  claim every x: Distance, sector: Sector {
    if not all[repair].area.has(x, sector) {
      covers(find(all, window, :open(defect)), x, sector)
        == covers(find(without, window, :open(defect)), x, sector)
    }
  }
}

// Repairs that were done later somewhere else make no difference.
pub proof fn repairs_never_hide_later_damage(
  all: [Record],
  damage: Record,
  window: Area,
  defect: Defect,
) {
  require all.has(damage) and damage.fact == :damage(defect)
  claim every x: Distance, sector: Sector {
    spec no_later_repair = every record in all {
      if record.fact is :repair(_) and record.area.has(x, sector) { record.time <= damage.time }
    }

    if window.has(x, sector) and damage.area.has(x, sector) and no_later_repair {
      covers(find(all, window, :open(defect)), x, sector)
    }
  }
}
