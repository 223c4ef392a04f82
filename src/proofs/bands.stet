// Why the bands' surfaces add up to the number of places that they cover.
part of bands

proof fn band_adds_its_sectors(bands: [Band], x: Int) {
  require are_in_order(bands), bands.size > 0

  spec last = bands[bands.size - 1]
  claim places_at(bands, x)
    == places_at(bands[..bands.size - 1], x)
      + if last.span.start <= x < last.span.end { last.sectors() } else { 0 }
}

proof fn band_adds_its_surface(bands: [Band], end: Int) {
  require are_in_order(bands), bands.size > 0, end >= 0

  spec last = bands[bands.size - 1]
  claim range_list(0, end).sum(x => places_at(bands, x))
    == range_list(0, end).sum(x => places_at(bands[..bands.size - 1], x))
      + max(min(end, last.span.end) - last.span.start, 0) * last.sectors()

  if end > 0 {
    band_adds_its_surface(bands, end - 1)
    band_adds_its_sectors(bands, end - 1)
  }
}

pub proof fn surfaces_add_up(bands: [Band]) {
  require are_in_order(bands)
  claim bands.sum(band => band.surface()) == place_count(bands)

  if bands.size > 0 {
    surfaces_add_up(bands[..bands.size - 1])
    band_adds_its_surface(bands, surface.max_distance)
  }
}

// A band is never empty.
pub proof fn has_a_place(band: Band) {
  claim any sector: Sector {
    band.has(band.span.start, sector) and band.has(band.span.end - 1, sector)
  }
}
