// What a series of folds does to a sheet, for claims to refer to. A stack lists the leaves from the
// top down. None of this is run, and bundle.stet is proved to give the same stacks.
import ./bundle { Leaf, Lie, Panel, is_within }
import ./geometry { Extent, Fold, extent_after }

spec fn lies_flat(leaf: Leaf) -> Bool {
  leaf.across == Lie { at: leaf.panel.column } and leaf.down == Lie { at: leaf.panel.row }
}

pub spec fn flat_row(columns: Int, row: Int) -> [Leaf] {
  require columns <= Int.max_value(), 0 <= row <= Int.max_value()
  claim every leaf in result {
    lies_flat(leaf) and 0 <= leaf.panel.column < columns and leaf.panel.row == row
  }

  if columns <= 0 { return [] }
  column = columns - 1
  flat_row(column, row)
    + [Leaf { panel: Panel { column, row }, across: Lie { at: column }, down: Lie { at: row } }]
}

pub spec fn flat_stack(columns: Int, rows: Int) -> [Leaf] {
  require columns <= Int.max_value(), rows <= Int.max_value()
  claim every leaf in result {
    lies_flat(leaf) and 0 <= leaf.panel.column < columns and 0 <= leaf.panel.row < rows
  }

  if rows <= 0 { [] } else { flat_stack(columns, rows - 1) + flat_row(columns, rows - 1) }
}

// How many columns or rows lie between a leaf and the edge that a fold lifts.
spec fn distance_in(leaf: Leaf, extent: Extent, fold: Fold) -> Int {
  at = leaf.along(fold.edge.axis).at
  if fold.edge.is_far { extent.along(fold.edge.axis) - 1 - at } else { at }
}

pub spec fn is_in_flap(leaf: Leaf, extent: Extent, fold: Fold) -> Bool {
  distance_in(leaf, extent, fold) < fold.flap
}

// The flap swings around the crease, which becomes the edge of the bundle.
pub spec fn moved(leaf: Leaf, extent: Extent, fold: Fold) -> Leaf {
  if not (extent.allows(fold) and is_within(extent, leaf.across.at, leaf.down.at)) { return leaf }

  axis = fold.edge.axis
  is_turned = is_in_flap(leaf, extent, fold)
  distance = distance_in(leaf, extent, fold)
  from_crease = if is_turned { fold.flap - 1 - distance } else { distance - fold.flap }
  lie = Lie {
    at: if fold.edge.is_far {
      extent.after(fold).along(axis) - 1 - from_crease
    } else {
      from_crease
    },
    is_mirrored: leaf.along(axis).is_mirrored != is_turned,
  }

  if axis == :across { Leaf { ..leaf, across: lie } } else { Leaf { ..leaf, down: lie } }
}

// The layers that move end up in reverse order, all above the others or all below them.
pub spec fn folded_stack(stack: [Leaf], extent: Extent, fold: Fold) -> [Leaf] {
  claim every after in result {
    any leaf in stack { after == moved(leaf, extent, fold) }
  }

  flap = stack.filter(leaf => is_in_flap(leaf, extent, fold)).reversed()
  rest = stack.filter(leaf => not is_in_flap(leaf, extent, fold))
  (if fold.way == :over { flap + rest } else { rest + flap }).map(leaf => moved(leaf, extent, fold))
}

pub spec fn stack_after(sheet: Extent, folds: [Fold]) -> [Leaf] {
  fold = folds.last() else return flat_stack(sheet.columns, sheet.rows)
  earlier = folds[..folds.size - 1]
  folded_stack(stack_after(sheet, earlier), extent_after(sheet, earlier), fold)
}
