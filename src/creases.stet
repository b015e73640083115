// Where a sheet's grid lines go as it's folded, and which of them are creased. This holds only
// claims and proofs, which say what it means for a fold to be responsible for a loose leaf.
import ./geometry { Axis, Edge, Extent, Fold, extent_after }

// Where a grid line of the flat sheet lies in the bundle after these folds.
pub spec fn place_of(sheet: Extent, folds: [Fold], axis: Axis, line: Int) -> Int {
  claim if 0 <= line <= sheet.along(axis) { 0 <= result <= extent_after(sheet, folds).along(axis) }

  fold = folds.last() else return line
  earlier = folds[..folds.size - 1]
  extent = extent_after(sheet, earlier)
  place = place_of(sheet, earlier, axis, line)
  if fold.edge.axis == axis and extent.allows(fold) {
    moved_line(extent, fold, place)
  } else {
    place
  }
}

spec fn moved_line(extent: Extent, fold: Fold, place: Int) -> Int {
  require extent.allows(fold)

  distance = (place - extent.crease(fold)).abs()
  if fold.edge.is_far { extent.after(fold).along(fold.edge.axis) - distance } else { distance }
}

// Whether the paper doubles back at this grid line of the flat sheet.
pub spec fn is_crease(sheet: Extent, folds: [Fold], axis: Axis, line: Int) -> Bool {
  0 < line < sheet.along(axis)
    and place_of(sheet, folds, axis, line - 1) == place_of(sheet, folds, axis, line + 1)
}

pub spec fn has_crease_at(sheet: Extent, folds: [Fold], axis: Axis, place: Int) -> Bool {
  any line in 1..sheet.along(axis) {
    is_crease(sheet, folds, axis, line) and place_of(sheet, folds, axis, line) == place
  }
}

// Whether this edge of the sheet is in line with a crease.
pub spec fn is_stranded(sheet: Extent, folds: [Fold], cut_edge: Edge) -> Bool {
  place = place_of(sheet, folds, cut_edge.axis, sheet.line_at(cut_edge))
  has_crease_at(sheet, folds, cut_edge.axis, place)
}

// The index of the first fold that strands this edge. If none does, it's `folds.size`, which stands
// for the spine.
pub spec fn responsible_step(sheet: Extent, folds: [Fold], cut_edge: Edge) -> Int {
  opaque

  claim 0 <= result <= folds.size
  claim result == folds.size or is_stranded(sheet, folds[..result + 1], cut_edge)
  claim every index in 0..result { not is_stranded(sheet, folds[..index + 1], cut_edge) }

  range_list(0, folds.size).find_where(index => is_stranded(sheet, folds[..index + 1], cut_edge))
    else folds.size
}

proof fn paper_is_not_stretched(sheet: Extent, folds: [Fold], axis: Axis, line: Int) {
  require 0 <= line < sheet.along(axis)
  claim (place_of(sheet, folds, axis, line + 1) - place_of(sheet, folds, axis, line)).abs() == 1

  if not folds.is_empty() {
    paper_is_not_stretched(sheet, folds[..folds.size - 1], axis, line)
  }
}

// A line of the sheet that lies at this place inside the bundle, so that a fold there creases it.
spec fn some_line_at(sheet: Extent, folds: [Fold], axis: Axis, place: Int) -> Int {
  claim if 0 < place < extent_after(sheet, folds).along(axis) {
    0 < result < sheet.along(axis) and place_of(sheet, folds, axis, result) == place
  }

  fold = folds.last() else return place
  earlier = folds[..folds.size - 1]
  extent = extent_after(sheet, earlier)
  if fold.edge.axis != axis or not extent.allows(fold) {
    return some_line_at(sheet, earlier, axis, place)
  }

  // Look on the longer side of the crease.
  crease = extent.crease(fold)
  distance = if fold.edge.is_far { extent.after(fold).along(axis) - place } else { place }
  some_line_at(
    sheet,
    earlier,
    axis,
    if 2 * crease >= extent.along(axis) { crease - distance } else { crease + distance },
  )
}

// A fold keeps the creases that were there, and creases every line that lies along its own.
proof fn creases_after_fold(sheet: Extent, folds: [Fold], fold: Fold, axis: Axis) {
  require extent_after(sheet, folds).allows(fold)
  claim every line in 1..sheet.along(axis) {
    is_crease(sheet, folds + [fold], axis, line)
      == (is_crease(sheet, folds, axis, line)
        or (fold.edge.axis == axis
          and place_of(sheet, folds, axis, line) == extent_after(sheet, folds).crease(fold)))
  } by {
    paper_is_not_stretched(sheet, folds, axis, line - 1)
    paper_is_not_stretched(sheet, folds, axis, line)
  }
}

// Whether `places` has the place of every crease, and nothing else.
pub spec fn lists_creases(sheet: Extent, folds: [Fold], axis: Axis, places: [Int]) -> Bool {
  (every place in places { has_crease_at(sheet, folds, axis, place) })
    and every line in 1..sheet.along(axis) {
      if is_crease(sheet, folds, axis, line) { places.has(place_of(sheet, folds, axis, line)) }
    }
}

pub proof fn crossing_fold_keeps_creases(
  sheet: Extent,
  folds: [Fold],
  fold: Fold,
  axis: Axis,
  places: [Int],
) {
  require fold.edge.axis != axis, lists_creases(sheet, folds, axis, places)
  claim lists_creases(sheet, folds + [fold], axis, places)

  prove every line in 0..sheet.along(axis) + 1 {
    place_of(sheet, folds + [fold], axis, line) == place_of(sheet, folds, axis, line)
  }
}

pub proof fn parallel_fold_adds_a_crease(
  sheet: Extent,
  folds: [Fold],
  fold: Fold,
  before: [Int],
  after: [Int],
) {
  require extent_after(sheet, folds).allows(fold),
    lists_creases(sheet, folds, fold.edge.axis, before)
  require after.size == before.size + 1
  require every i, place in before {
    after[i] == moved_line(extent_after(sheet, folds), fold, place)
  }

  require after[before.size]
    == moved_line(extent_after(sheet, folds), fold, extent_after(sheet, folds).crease(fold))
  claim lists_creases(sheet, folds + [fold], fold.edge.axis, after)

  axis = fold.edge.axis
  extent = extent_after(sheet, folds)
  creases_after_fold(sheet, folds, fold, axis)
  prove every line in 0..sheet.along(axis) + 1 {
    place_of(sheet, folds + [fold], axis, line)
      == moved_line(extent, fold, place_of(sheet, folds, axis, line))
  }

  creased = some_line_at(sheet, folds, axis, extent.crease(fold))
  prove is_crease(sheet, folds + [fold], axis, creased)
  prove has_crease_at(sheet, folds + [fold], axis, after[before.size])
  prove every i in 0..before.size { has_crease_at(sheet, folds + [fold], axis, after[i]) } by {
    prove has_crease_at(sheet, folds, axis, before[i])
  }
}
