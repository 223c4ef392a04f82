// Surface of any shape, as bands that follow each other along the tunnel.
part proofs/bands

import ./surface { Arc, Area, Distance, Sector, SectorCount, Span, sector_count }

pub type Ring = [Bool; sector_count]  // Whether each sector is included.

pub const empty_ring: Ring = [false; sector_count]

pub fn with_sector<T: Plain>(
  take ring: [T; sector_count],
  sector: Sector,
  value: T,
) -> [T; sector_count] {
  ring[sector] = value
  ring
}

// A stretch of tunnel, in which the same sectors are included throughout.
pub data Band { span: Span, ring: Ring } where ring.has(true)

pub spec fn Band.has(self, x: Distance, sector: Sector) -> Bool { @span.has(x) and @ring[sector] }

pub spec fn covers(bands: [Band], x: Distance, sector: Sector) -> Bool {
  any band in bands { band.has(x, sector) }
}

// Bands that are in order can't overlap.
pub spec fn are_in_order(bands: [Band]) -> Bool {
  every i in 0..bands.size, j in 0..bands.size {
    if i < j { bands[i].span.end <= bands[j].span.start }
  }
}

// The number of places that bands cover, counted one centimeter of one sector at a time.
pub spec fn place_count(bands: [Band]) -> Int {
  range_list(0, surface.max_distance).sum(x => places_at(bands, x))
}

pub spec fn places_at(bands: [Band], x: Int) -> Int {
  range_list(0, sector_count).count(sector => {
    0 <= x <= surface.max_distance and 0 <= sector < sector_count and covers(bands, x, sector)
  })
}

pub fn Band.sectors(self) -> SectorCount { @ring.count(is_included => is_included) }

// In sector-centimeters: 1 cm of the whole ring is 12.
pub fn Band.surface(self) -> Int { @span.length() * @sectors() }

pub fn surface_of(bands: [Band]) -> Int {
  claim if are_in_order(bands) { result == place_count(bands) } by { surfaces_add_up(bands) }

  bands.sum(band => band.surface())
}

// Returns an area for each run of sectors, in the order that they start, clockwise from the crown.
pub fn Band.areas(self) -> List<Area> {
  claim every x: Distance, sector: Sector {
    result.count(area => area.has(x, sector)) == if @has(x, sector) { 1 } else { 0 }
  }

  arcs_of(@ring).map(arc => Area { span: @span, arc })
}

pub fn arcs_of(ring: Ring) -> List<Arc> {
  claim every sector: Sector {
    result.count(arc => arc.has(sector)) == if ring[sector] { 1 } else { 0 }
  }

  // Going once around from a gap, no run is cut in two at the crown.
  gap = ring.find_last_where(is_included => not is_included) else return [surface.whole_ring]
  var arcs = List<Arc>(), run = 0
  for step in 1..sector_count + 1 {
    invariant 0 <= run < step
    invariant if step == sector_count + 1 { run == 0 }
    invariant every sector: Sector {
      spec steps = if sector > gap { sector - gap } else { sector - gap + sector_count }
      arcs.count(arc => arc.has(sector))
          == (if ring[sector] and steps < step - run { 1 } else { 0 })
        and if step - run <= steps < step { ring[sector] }
    }

    if ring[(gap + step) % sector_count] {
      run += 1
    } else if run > 0 {
      arcs.push(Arc { first: (gap + step - run) % sector_count, count: run })
      run = 0
    }
  }

  arcs.sorted_by(arc => arc.first)
}
