// Why joining the records' cells, in any grouping, gives a cell that sums them up.
part of cells

// The cell that comes of joining the records one at a time.
spec fn cell_at(all: [Record], x: Distance, sector: Sector) -> Cell {
  last = all.last() else return Cell {}
  before = cell_at(all[..all.size - 1], x, sector)
  if last.area.has(x, sector) { join(before, cell_of(last)) } else { before }
}

proof fn join_regroups(a: Cell, b: Cell, c: Cell) {
  claim join(join(a, b), c) == join(a, join(b, c))
}

proof fn halves_join(all: [Record], half: Int, x: Distance, sector: Sector) {
  require 0 <= half <= all.size
  claim cell_at(all, x, sector)
    == join(cell_at(all[..half], x, sector), cell_at(all[half..], x, sector))

  if half < all.size {
    rest = all[..all.size - 1]
    halves_join(rest, half, x, sector)
    join_regroups(
      cell_at(rest[..half], x, sector),
      cell_at(rest[half..], x, sector),
      cell_of(all[all.size - 1]),
    )
  }
}

proof fn observed_is_latest(all: [Record], defect: Defect, x: Distance, sector: Sector) {
  spec observed = cell_at(all, x, sector).history(defect).observed
  claim every record in all {
    if record.shows(defect, x, sector) { observed is some(latest) and record.time <= latest }
  }

  claim if observed is some(latest) {
    any record in all { record.shows(defect, x, sector) and record.time == latest }
  }

  if all.size > 0 { observed_is_latest(all[..all.size - 1], defect, x, sector) }
}

proof fn repaired_is_latest(all: [Record], defect: Defect, x: Distance, sector: Sector) {
  spec repaired = cell_at(all, x, sector).history(defect).repaired
  claim every record in all {
    if record.mends(defect, x, sector) { repaired is some(latest) and record.time <= latest }
  }

  claim if repaired is some(latest) {
    any record in all { record.mends(defect, x, sector) and record.time == latest }
  }

  if all.size > 0 { repaired_is_latest(all[..all.size - 1], defect, x, sector) }
}

proof fn lining_is_current(all: [Record], x: Distance, sector: Sector) {
  claim match cell_at(all, x, sector).lining {
    none => every record in all { not record.lines(x, sector) }
    some(lining) => any i in 0..all.size {
      records.is_current_lining(all, i, x, sector)
        and all[i].fact == :lining(lining.name)
        and all[i].time == lining.time
    }
  }

  if all.size > 0 { lining_is_current(all[..all.size - 1], x, sector) }
}

proof fn cell_sums_up(all: [Record], x: Distance, sector: Sector) {
  claim cell_at(all, x, sector).sums_up(all, x, sector)

  observed_is_latest(all, :crack, x, sector)
  observed_is_latest(all, :leak, x, sector)
  repaired_is_latest(all, :crack, x, sector)
  repaired_is_latest(all, :leak, x, sector)
  lining_is_current(all, x, sector)
}

proof fn cell_needs_only_overlapping(all: [Record], span: Span, x: Distance, sector: Sector) {
  require span.has(x)
  claim cell_at(overlapping(all, span), x, sector) == cell_at(all, x, sector)

  if all.size > 0 {
    cell_needs_only_overlapping(all[..all.size - 1], span, x, sector)
  }
}

// The records that overlap a span say the same about a place in it as all of them do.
pub proof fn overlapping_say_the_same(all: [Record], span: Span, x: Distance, sector: Sector) {
  require span.has(x)
  claim any cell: Cell {
    cell.sums_up(all, x, sector) and cell.sums_up(overlapping(all, span), x, sector)
  }

  cell_needs_only_overlapping(all, span, x, sector)
  cell_sums_up(all, x, sector)
}
