// Where a sheet's grid lines go as it's folded, and which of them are creased. This holds only
// claims and proofs, which say what it means for a fold to be responsible for a loose leaf.
import ./binding { cut_edge_at_spine, is_held }
import ./bundle { Bundle, Leaf, Panel, flat_line, is_within, line_of }
import ./geometry { Axis, Edge, Extent, Fold, can_fold, extent_after, one_leaf }
import ./stack { moved, stack_after }

// Where a grid line of the flat sheet lies in the bundle after these folds.
pub spec fn place_of(sheet: Extent, folds: [Fold], axis: Axis, line: Int) -> Int {
  claim if 0 <= line <= sheet.along(axis) { 0 <= result <= extent_after(sheet, folds).along(axis) }

  fold = folds.last() else return line
  earlier = folds[..folds.size - 1]
  extent = extent_after(sheet, earlier)
  place = place_of(sheet, earlier, axis, line)
  if fold.edge.axis == axis and extent.allows(fold) {
    moved_line(extent, fold, place)
  } else {
    place
  }
}

spec fn moved_line(extent: Extent, fold: Fold, place: Int) -> Int {
  require extent.allows(fold)

  distance = (place - extent.crease(fold)).abs()
  if fold.edge.is_far { extent.after(fold).along(fold.edge.axis) - distance } else { distance }
}

// Whether the paper doubles back at this grid line of the flat sheet.
pub spec fn is_crease(sheet: Extent, folds: [Fold], axis: Axis, line: Int) -> Bool {
  0 < line < sheet.along(axis)
    and place_of(sheet, folds, axis, line - 1) == place_of(sheet, folds, axis, line + 1)
}

pub spec fn has_crease_at(sheet: Extent, folds: [Fold], axis: Axis, place: Int) -> Bool {
  any line in 1..sheet.along(axis) {
    is_crease(sheet, folds, axis, line) and place_of(sheet, folds, axis, line) == place
  }
}

// Whether this edge of the sheet is in line with a crease.
pub spec fn is_stranded(sheet: Extent, folds: [Fold], cut_edge: Edge) -> Bool {
  place = place_of(sheet, folds, cut_edge.axis, sheet.line_at(cut_edge))
  has_crease_at(sheet, folds, cut_edge.axis, place)
}

// The index of the first fold that strands this edge. If none does, it's `folds.size`, which stands
// for the spine.
pub spec fn responsible_step(sheet: Extent, folds: [Fold], cut_edge: Edge) -> Int {
  opaque

  claim 0 <= result <= folds.size
  claim result == folds.size or is_stranded(sheet, folds[..result + 1], cut_edge)
  claim every index in 0..result { not is_stranded(sheet, folds[..index + 1], cut_edge) }

  range_list(0, folds.size).find_where(index => is_stranded(sheet, folds[..index + 1], cut_edge))
    else folds.size
}

// The index of the first fold after which this grid line is a crease, or `folds.size` if it never
// is.
pub spec fn creasing_step(sheet: Extent, folds: [Fold], axis: Axis, line: Int) -> Int {
  opaque

  claim 0 <= result <= folds.size
  claim result == folds.size or is_crease(sheet, folds[..result + 1], axis, line)
  claim every index in 0..result { not is_crease(sheet, folds[..index + 1], axis, line) }

  range_list(0, folds.size).find_where(index => is_crease(sheet, folds[..index + 1], axis, line))
    else folds.size
}

// A planner is never told that the spine has no fold when it has one, and never sent to a fold when
// the spine is just an open edge. This checks the rule above against the leaves themselves.
pub proof fn spine_is_blamed_only_if_open(bundle: Bundle, folds: [Fold], spine: Edge, loose: Leaf) {
  require can_fold(bundle.sheet, folds), bundle.leaves == stack_after(bundle.sheet, folds)
  require bundle.extent == one_leaf, extent_after(bundle.sheet, folds) == one_leaf
  require bundle.leaves.has(loose), not is_held(bundle.leaves, spine, loose)
  claim (responsible_step(bundle.sheet, folds, loose.edge_toward(spine)) == folds.size)
    == every leaf in bundle.leaves { not is_held(bundle.leaves, spine, leaf) }

  sheet = bundle.sheet
  axis = spine.axis
  cut_edge = loose.edge_toward(spine)
  spine_line = one_leaf.line_at(spine)
  leaves_follow_their_lines(sheet, folds)
  prove cut_edge_at_spine(bundle, spine, loose) == cut_edge
  prove follows_its_lines(sheet, folds, loose)
  prove flat_line(loose.panel, cut_edge) == sheet.line_at(cut_edge)
  prove place_of(sheet, folds, axis, sheet.line_at(cut_edge)) == spine_line

  // So the cut edge is stranded in the end exactly if the spine has a crease.
  prove every leaf in bundle.leaves {
    if is_held(bundle.leaves, spine, leaf) { has_crease_at(sheet, folds, axis, spine_line) }
  } by {
    line = flat_line(leaf.panel, leaf.edge_toward(spine))
    prove cut_edge_at_spine(bundle, spine, leaf) is none
    prove follows_its_lines(sheet, folds, leaf)
    prove 0 < line < sheet.along(axis) and place_of(sheet, folds, axis, line) == spine_line
    paper_is_not_stretched(sheet, folds, axis, line - 1)
    paper_is_not_stretched(sheet, folds, axis, line)
    prove is_crease(sheet, folds, axis, line)
  }

  prove every line in 1..sheet.along(axis) {
    if place_of(sheet, folds, axis, line) == spine_line {
      any leaf in bundle.leaves { is_held(bundle.leaves, spine, leaf) }
    }
  } by {
    panel = if axis == :across {
      Panel { column: line, row: 0 }
    } else {
      Panel { column: 0, row: line }
    }

    prove bundle.leaves.count(leaf => leaf.panel == panel) == 1
    if bundle.leaves.first_where(leaf => leaf.panel == panel) is some(leaf) {
      prove follows_its_lines(sheet, folds, leaf)
      prove cut_edge_at_spine(bundle, spine, leaf) is none
    }
  }

  step = responsible_step(sheet, folds, cut_edge)
  if step < folds.size {
    stays_stranded(sheet, folds, cut_edge, step + 1)
  } else if folds.size > 0 {
    prove not is_stranded(sheet, folds[..folds.size - 1 + 1], cut_edge)
  }
}

// No later fold can part an edge from the crease that it's in line with.
proof fn stays_stranded(sheet: Extent, folds: [Fold], cut_edge: Edge, count: Int) {
  require can_fold(sheet, folds),
    0 <= count <= folds.size,
    is_stranded(sheet, folds[..count], cut_edge)
  claim is_stranded(sheet, folds, cut_edge)
  decreases folds.size - count

  if count < folds.size {
    // The next fold keeps the crease, and moves it to the same place as the edge.
    creases_after_fold(sheet, folds[..count], folds[count], cut_edge.axis)
    stays_stranded(sheet, folds, cut_edge, count + 1)
  }
}

// Whether the leaf lies between the places of the grid lines around its panel.
spec fn follows_its_lines(sheet: Extent, folds: [Fold], leaf: Leaf) -> Bool {
  is_within(sheet, leaf.panel.column, leaf.panel.row)
    and line_of(leaf, :left) == place_of(sheet, folds, :across, leaf.panel.column)
    and line_of(leaf, :right) == place_of(sheet, folds, :across, leaf.panel.column + 1)
    and line_of(leaf, :top) == place_of(sheet, folds, :down, leaf.panel.row)
    and line_of(leaf, :bottom) == place_of(sheet, folds, :down, leaf.panel.row + 1)
}

proof fn leaves_follow_their_lines(sheet: Extent, folds: [Fold]) {
  claim every leaf in stack_after(sheet, folds) { follows_its_lines(sheet, folds, leaf) }

  if folds.last() is some(fold) {
    earlier = folds[..folds.size - 1]
    leaves_follow_their_lines(sheet, earlier)
    prove every leaf in stack_after(sheet, earlier) {
      follows_its_lines(sheet, folds, moved(leaf, extent_after(sheet, earlier), fold))
    } by {
      prove follows_its_lines(sheet, earlier, leaf)
    }
  }
}

proof fn paper_is_not_stretched(sheet: Extent, folds: [Fold], axis: Axis, line: Int) {
  require 0 <= line < sheet.along(axis)
  claim (place_of(sheet, folds, axis, line + 1) - place_of(sheet, folds, axis, line)).abs() == 1

  if not folds.is_empty() {
    paper_is_not_stretched(sheet, folds[..folds.size - 1], axis, line)
  }
}

// A line of the sheet that lies at this place inside the bundle, so that a fold there creases it.
spec fn some_line_at(sheet: Extent, folds: [Fold], axis: Axis, place: Int) -> Int {
  claim if 0 < place < extent_after(sheet, folds).along(axis) {
    0 < result < sheet.along(axis) and place_of(sheet, folds, axis, result) == place
  }

  fold = folds.last() else return place
  earlier = folds[..folds.size - 1]
  extent = extent_after(sheet, earlier)
  if fold.edge.axis != axis or not extent.allows(fold) {
    return some_line_at(sheet, earlier, axis, place)
  }

  // Look on the longer side of the crease.
  crease = extent.crease(fold)
  distance = if fold.edge.is_far { extent.after(fold).along(axis) - place } else { place }
  some_line_at(
    sheet,
    earlier,
    axis,
    if 2 * crease >= extent.along(axis) { crease - distance } else { crease + distance },
  )
}

// A fold keeps the creases that were there, and creases every line that lies along its own.
pub proof fn creases_after_fold(sheet: Extent, folds: [Fold], fold: Fold, axis: Axis) {
  require extent_after(sheet, folds).allows(fold)
  claim every line in 1..sheet.along(axis) {
    is_crease(sheet, folds + [fold], axis, line)
      == (is_crease(sheet, folds, axis, line)
        or (fold.edge.axis == axis
          and place_of(sheet, folds, axis, line) == extent_after(sheet, folds).crease(fold)))
  } by {
    paper_is_not_stretched(sheet, folds, axis, line - 1)
  }
}

// Whether `places` has the place of every crease, and nothing else.
pub spec fn lists_creases(sheet: Extent, folds: [Fold], axis: Axis, places: [Int]) -> Bool {
  (every place in places { has_crease_at(sheet, folds, axis, place) })
    and every line in 1..sheet.along(axis) {
      if is_crease(sheet, folds, axis, line) { places.has(place_of(sheet, folds, axis, line)) }
    }
}

pub proof fn crossing_fold_keeps_creases(
  sheet: Extent,
  folds: [Fold],
  fold: Fold,
  axis: Axis,
  places: [Int],
) {
  require fold.edge.axis != axis, lists_creases(sheet, folds, axis, places)
  claim lists_creases(sheet, folds + [fold], axis, places)
}

pub proof fn parallel_fold_adds_a_crease(
  sheet: Extent,
  folds: [Fold],
  fold: Fold,
  before: [Int],
  after: [Int],
) {
  require extent_after(sheet, folds).allows(fold),
    lists_creases(sheet, folds, fold.edge.axis, before)
  require after.size == before.size + 1
  require every i, place in before {
    after[i] == moved_line(extent_after(sheet, folds), fold, place)
  }

  require after[before.size]
    == moved_line(extent_after(sheet, folds), fold, extent_after(sheet, folds).crease(fold))
  claim lists_creases(sheet, folds + [fold], fold.edge.axis, after)

  axis = fold.edge.axis
  extent = extent_after(sheet, folds)
  creases_after_fold(sheet, folds, fold, axis)
  prove every line in 0..sheet.along(axis) + 1 {
    place_of(sheet, folds + [fold], axis, line)
      == moved_line(extent, fold, place_of(sheet, folds, axis, line))
  }

  creased = some_line_at(sheet, folds, axis, extent.crease(fold))
  prove is_crease(sheet, folds + [fold], axis, creased)
  prove has_crease_at(sheet, folds + [fold], axis, after[before.size])
  prove every i in 0..before.size { has_crease_at(sheet, folds + [fold], axis, after[i]) } by {
    prove has_crease_at(sheet, folds, axis, before[i])
  }
}
