// A sheet as it's folded: where each of its leaves lies, which way round, and in what order.
import ./geometry { Axis, Edge, Extent, Fold, can_fold, extent_after }
import ./stack { flat_row, flat_stack, folded_stack, is_in_flap, moved, stack_after }

// A leaf's place on the front of the flat sheet, counted from 0.
pub data Panel { column: Int, row: Int }

// The panel across one of this panel's edges, which may be off the sheet.
pub fn Panel.neighbor(self, edge: Edge) -> Panel {
  match edge {
    :left => Panel { ..self, column: @column - 1 }
    :right => Panel { ..self, column: @column + 1 }
    :top => Panel { ..self, row: @row - 1 }
    :bottom => Panel { ..self, row: @row + 1 }
  }
}

// How a leaf lies along one axis. It covers the grid lines `at` to `at + 1`, and is mirrored if it
// has been turned over along that axis an odd number of times.
pub data Lie { at: Int, is_mirrored: Bool = false }

pub data Leaf { panel: Panel, across: Lie, down: Lie }

pub fn Leaf.along(self, axis: Axis) -> Lie {
  match axis {
    :across => @across
    :down => @down
  }
}

pub fn Leaf.is_front_up(self) -> Bool { @across.is_mirrored == @down.is_mirrored }

// The edge of the flat leaf that now points toward `edge` of the bundle.
pub fn Leaf.edge_toward(self, edge: Edge) -> Edge {
  if @along(edge.axis).is_mirrored { edge.opposite() } else { edge }
}

fn Leaf.is_lifted(self, extent: Extent, fold: Fold) -> Bool {
  require extent.allows(fold)

  // The flap is the columns or rows that are nearest to the fold's edge.
  claim result == match fold.edge {
    :left => @across.at < fold.flap
    :right => extent.columns - 1 - @across.at < fold.flap
    :top => @down.at < fold.flap
    :bottom => extent.rows - 1 - @down.at < fold.flap
  }

  (@along(fold.edge.axis).at >= extent.crease(fold)) == fold.edge.is_far
}

fn Leaf.after(self, extent: Extent, fold: Fold) -> Leaf {
  require extent.allows(fold)
  claim if is_within(extent, @across.at, @down.at) { result == moved(self, extent, fold) }

  // `moved` is the rule, and these would catch a slip in it: a leaf stays the same piece of paper,
  // is turned over if it's lifted, and otherwise lies the same way round as before.
  claim result.panel == @panel
  claim (result.is_front_up() != @is_front_up()) == @is_lifted(extent, fold)
  claim if not @is_lifted(extent, fold) {
    result.across.is_mirrored == @across.is_mirrored
      and result.down.is_mirrored == @down.is_mirrored
  }

  before = @along(fold.edge.axis)
  lie = Lie {
    at: min(extent.line_after(fold, before.at), extent.line_after(fold, before.at + 1)),
    is_mirrored: before.is_mirrored != @is_lifted(extent, fold),
  }

  match fold.edge.axis {
    :across => Leaf { ..self, across: lie }
    :down => Leaf { ..self, down: lie }
  }
}

// The grid line of the flat sheet that runs along this edge of a panel.
pub spec fn flat_line(panel: Panel, edge: Edge) -> Int {
  (if edge.axis == :across { panel.column } else { panel.row }) + if edge.is_far { 1 } else { 0 }
}

// The grid line on which an edge of the flat leaf now lies.
pub spec fn line_of(leaf: Leaf, edge: Edge) -> Int {
  lie = leaf.along(edge.axis)
  if edge.is_far != lie.is_mirrored { lie.at + 1 } else { lie.at }
}

// Leaves that are neighbors on the flat sheet still meet along the whole edge between them.
spec fn is_untorn(a: Leaf, b: Leaf) -> Bool {
  is_beside = b.panel.column == a.panel.column + 1 and b.panel.row == a.panel.row
  is_below = b.panel.row == a.panel.row + 1 and b.panel.column == a.panel.column
  (not is_beside or (line_of(a, :right) == line_of(b, :left) and a.down == b.down))
    and (not is_below or (line_of(a, :bottom) == line_of(b, :top) and a.across == b.across))
}

// Whether a grid line of the flat sheet has moved by an odd distance, given as 1 or 0. It's the
// same for the lines on both sides of a leaf.
pub spec fn shift_parity(leaf: Leaf, axis: Axis) -> Int {
  opaque

  match axis {
    :across => (line_of(leaf, :left) - leaf.panel.column).floor_mod(2)
    :down => (line_of(leaf, :top) - leaf.panel.row).floor_mod(2)
  }
}

// Two lines of the sheet that were an even distance apart still are, and likewise for an odd one.
pub spec fn are_in_step(a: Leaf, b: Leaf) -> Bool {
  shift_parity(a, :across) == shift_parity(b, :across)
    and shift_parity(a, :down) == shift_parity(b, :down)
}

pub spec fn is_within(extent: Extent, column: Int, row: Int) -> Bool {
  0 <= column < extent.columns and 0 <= row < extent.rows
}

// Where two leaves overlap, the one that's earlier in `leaves` is on top.
pub type Bundle {
  pub readonly sheet: Extent,
  pub readonly extent: Extent,
  pub readonly leaves: List<Leaf>,
}
  // Each panel of the sheet is in the bundle exactly once, and nothing else is.
  claim @leaves.size == @sheet.columns * @sheet.rows
  claim every panel: Panel {
    @leaves.count(leaf => leaf.panel == panel)
      == if is_within(@sheet, panel.column, panel.row) { 1 } else { 0 }
  }
  // No leaf sticks out of the bundle, and the paper isn't torn.
  claim every leaf in @leaves { is_within(@extent, leaf.across.at, leaf.down.at) }
  claim every a in @leaves {
    every b in @leaves { is_untorn(a, b) }
  }
  claim every a in @leaves {
    every b in @leaves { are_in_step(a, b) }
  }

spec fn is_before(sheet: Extent, panel: Panel, column: Int, row: Int) -> Bool {
  is_within(sheet, panel.column, panel.row)
    and (panel.row < row or panel.row == row and panel.column < column)
}

// The sheet as it lies before the first fold, with its front up.
pub fn Bundle.flat(sheet: Extent) -> Bundle {
  claim result.sheet == sheet and result.extent == sheet
  claim result.leaves == flat_stack(sheet.columns, sheet.rows)

  var leaves = List<Leaf>()
  leaves.reserve(sheet.columns * sheet.rows)
  for row in 0..sheet.rows {
    for column in 0..sheet.columns {
      invariant leaves == flat_stack(sheet.columns, row) + flat_row(column, row)
      invariant every panel: Panel {
        leaves.count(leaf => leaf.panel == panel) == Int(is_before(sheet, panel, column, row))
      }

      leaves.push(Leaf {
        panel: Panel { column, row },
        across: Lie { at: column },
        down: Lie { at: row },
      })
    }
  }

  Bundle { sheet, extent: sheet, leaves }
}

pub fn Bundle.folded(self, fold: Fold) -> Bundle {
  require @extent.allows(fold)
  claim result.sheet == @sheet and result.extent == @extent.after(fold)
  claim result.leaves == folded_stack(@leaves, @extent, fold)

  extent = @extent
  flap = @leaves.filter(leaf => leaf.is_lifted(extent, fold)).reversed()
  rest = @leaves.filter(leaf => not leaf.is_lifted(extent, fold))
  stacked = match fold.way {
    :over => flap + rest
    :under => rest + flap
  }

  // Restacking only reorders the leaves.
  proof permutation_partition(
    @leaves,
    leaf => leaf.is_lifted(extent, fold),
    leaf => not leaf.is_lifted(extent, fold),
  )
  prove is_permutation(stacked, @leaves)
  prove every panel: Panel {
    stacked.count(leaf => leaf.panel == panel) == @leaves.count(leaf => leaf.panel == panel)
  }

  leaves = stacked.map(leaf => leaf.after(extent, fold))

  // Moving the leaves parts none of them from its neighbors.
  prove every i in 0..leaves.size {
    every j in 0..leaves.size { is_untorn(leaves[i], leaves[j]) }
  } by {
    stays_untorn(extent, fold, stacked[i], stacked[j])
  }

  prove every i in 0..leaves.size {
    every j in 0..leaves.size { are_in_step(leaves[i], leaves[j]) }
  } by {
    stays_in_step(extent, fold, stacked[i], stacked[j])
  }

  Bundle { sheet: @sheet, extent: extent.after(fold), leaves }
}

// The sheet after all of its folds.
pub fn Bundle.after_folds(sheet: Extent, folds: [Fold]) -> Bundle {
  proved require can_fold(sheet, folds)
  claim result.sheet == sheet and result.extent == extent_after(sheet, folds)
  claim result.leaves == stack_after(sheet, folds)

  var bundle = Bundle.flat(sheet)
  for index, fold in folds {
    invariant bundle.sheet == sheet and bundle.extent == extent_after(sheet, folds[..index])

    // Each pass takes the same step as `stack_after` does.
    invariant bundle.leaves == stack_after(sheet, folds[..index])

    bundle = bundle.folded(fold)
  }

  bundle
}

proof fn stays_untorn(extent: Extent, fold: Fold, a: Leaf, b: Leaf) {
  require extent.allows(fold), is_untorn(a, b)
  require is_within(extent, a.across.at, a.down.at), is_within(extent, b.across.at, b.down.at)
  claim is_untorn(a.after(extent, fold), b.after(extent, fold))
}

// A fold moves every line of the sheet by an even distance, or every line by an odd one.
proof fn shifts_with_the_rest(extent: Extent, fold: Fold, leaf: Leaf) {
  require extent.allows(fold), is_within(extent, leaf.across.at, leaf.down.at)
  claim every axis: Axis {
    shift = if axis == fold.edge.axis { extent.line_after(fold, 0) } else { 0 }
    shift_parity(moved(leaf, extent, fold), axis) == (shift_parity(leaf, axis) + shift) % 2
  }
}

proof fn stays_in_step(extent: Extent, fold: Fold, a: Leaf, b: Leaf) {
  require extent.allows(fold), are_in_step(a, b)
  require is_within(extent, a.across.at, a.down.at), is_within(extent, b.across.at, b.down.at)
  claim are_in_step(a.after(extent, fold), b.after(extent, fold))

  shifts_with_the_rest(extent, fold, a)
  shifts_with_the_rest(extent, fold, b)
}
