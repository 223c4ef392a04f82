// Places on a tunnel's lining, which is a grid of whole centimeters by twelve clock sectors.
import bytes { Bytes }

pub const max_distance = 100_000_000  // 1,000 km
pub const sector_count = 12

pub type Distance = Int where 0 <= it <= max_distance  // in centimeters from the portal
pub type Length = Int where 1 <= it <= max_distance

// Sector 0 runs from 12 o'clock to 1, and sector 11 from 11 o'clock to 12.
pub type Sector = Int where 0 <= it < sector_count
pub type SectorCount = Int where 1 <= it <= sector_count

// A stretch of tunnel, which includes its start and not its end.
pub data Span { start: Distance, end: Distance } where start < end

// Sectors that follow each other clockwise, and may pass over the crown.
pub data Arc { first: Sector, count: SectorCount }

pub data Area { span: Span, arc: Arc }

pub Span is Bytes
pub Arc is Bytes
pub Area is Bytes

pub const whole_ring = Arc { first: 0, count: sector_count }

pub fn Span.length(self) -> Length { @end - @start }

pub fn Span.has(self, x: Distance) -> Bool { @start <= x < @end }

pub fn Span.overlaps(self, other: Span) -> Bool { @start < other.end and other.start < @end }

pub Span is Shown {
  fn text(self) -> Text { "{@start}-{@end}" }
}

// Whether a clock's hand sweeps a sector on its way from one hour to another. The crown is 0 or 12.
pub spec fn is_between(sector: Sector, from: Int, to: Int) -> Bool {
  if from < to { from <= sector < to } else { from <= sector or sector < to }
}

// Returns the arc that runs clockwise from one hour to another.
pub fn Arc.between(from: Sector, to: Sector) -> Arc {
  require from != to
  claim every sector: Sector { result.has(sector) == is_between(sector, from, to) }

  Arc { first: from, count: (to - from).floor_mod(sector_count) }
}

pub fn Arc.has(self, sector: Sector) -> Bool {
  claim result == ((sector - @first).floor_mod(sector_count) < @count)

  @first <= sector < @first + @count or sector + sector_count < @first + @count
}

pub Arc is Shown {
  fn text(self) -> Text {
    // It's "all", or else the two hours on the clock face between which its sectors lie.
    claim if (every sector: Sector { @has(sector) }) {
      result == "all"
    } else {
      any from in 1..13, to in 1..13 {
        from != to
          and result == "{from}-{to}"
          and every sector: Sector { @has(sector) == is_between(sector, from, to) }
      }
    }

    if @count == sector_count { "all" } else { "{hour(@first)}-{hour(@first + @count)}" }
  }
}

// Returns the number on the clock face, so many sectors past the crown.
fn hour(sectors: Int) -> Int { (sectors - 1).floor_mod(sector_count) + 1 }

pub fn Area.has(self, x: Distance, sector: Sector) -> Bool { @span.has(x) and @arc.has(sector) }

// Returns an area that has both of these, and whatever lies between them.
pub fn Area.joined(self, other: Area) -> Area {
  claim every x: Distance, sector: Sector {
    if @has(x, sector) or other.has(x, sector) { result.has(x, sector) }
  }

  span = Span { start: min(@span.start, other.span.start), end: max(@span.end, other.span.end) }
  (one_way, other_way) = (@arc.extended_over(other.arc), other.arc.extended_over(@arc))
  Area { span, arc: if one_way.count <= other_way.count { one_way } else { other_way } }
}

fn Arc.extended_over(self, other: Arc) -> Arc {
  reach = (other.first - @first).floor_mod(sector_count) + other.count
  Arc { first: @first, count: min(max(@count, reach), sector_count) }
}

pub Area is Shown {
  fn text(self) -> Text { "{@span} {@arc}" }
}
