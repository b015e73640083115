fn over(edge: Edge, flap: Int) -> Fold { Fold { edge, way: :over, flap } }

// Folds a strip of one row. Returns the column of each loose leaf, with the step responsible.
fn loose_columns(columns: Int, folds: [Fold], spine: Edge) -> List<(Int, Culprit)> {
  sheet = Extent { columns, rows: 1 }
  folded = Bundle.after_folds(sheet, folds)

  var loose = List<(Int, Culprit)>()
  for leaf in folded.leaves {
    edge = cut_edge_at_spine(folded, spine, leaf) else continue
    loose.push((leaf.panel.column, find_culprit(sheet, folds, edge)))
  }

  head: Edge = if spine.axis == :across { :top } else { :left }
  expect (bind(folded, Binding { spine, head }) is not none) == loose.is_empty()
  loose.sorted_by(entry => entry.0)
}

test "a folio binds on its fold, and no fold is to blame for another edge" {
  expect loose_columns(2, [over(:left, 1)], :left) == []
  expect loose_columns(2, [over(:left, 1)], each(Edge.right, :top, :bottom))
    == [(0, :spine), (1, :spine)]
}

test "a letter fold leaves a leaf loose on either side" {
  folds = [over(:right, 1), over(:left, 1)]
  expect loose_columns(3, folds, :left) == [(2, :fold(1))]
  expect loose_columns(3, folds, :right) == [(0, :fold(1))]
}

test "closing a gate fold strands both gates" {
  folds = [over(:left, 1), over(:right, 1), over(:left, 1)]
  expect loose_columns(4, folds, :left) == [(0, :fold(2)), (3, :fold(2))]
  expect loose_columns(4, folds, :right) == []
}

test "the fold responsible needn't be the last" {
  folds = [over(:right, 1), over(:right, 1), over(:left, 2), over(:right, 1)]
  expect loose_columns(6, folds, :left) == [(0, :fold(2)), (5, :fold(1))]
  expect loose_columns(6, folds, :right) == []
}
