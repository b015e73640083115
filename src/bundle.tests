// Each leaf from the top down, as its column, its row and the side that's up.
fn describe(bundle: Bundle) -> Text {
  bundle.leaves
    .map(leaf => "{leaf.panel.column}{leaf.panel.row}{if leaf.is_front_up() { "F" } else { "B" }}")
    .join(" ")
}

fn fold_all(columns: Int, rows: Int, folds: [Fold]) -> Bundle {
  Bundle.after_folds(Extent { columns, rows }, folds)
}

test "a second fold reverses the two layers that it moves, and turns them over" {
  first = Fold { edge: :top, way: :over, flap: 1 }
  over = Fold { edge: :left, way: :over, flap: 1 }
  under = Fold { edge: :left, way: :under, flap: 1 }

  expect describe(fold_all(2, 2, [first, over])) == "01B 00F 10B 11F"
  expect describe(fold_all(2, 2, [first, under])) == "10B 11F 01B 00F"
}

test "a letter fold and a zigzag stack the same strip differently" {
  first = Fold { edge: :right, way: :over, flap: 1 }
  letter = fold_all(3, 1, [first, Fold { edge: :left, way: :over, flap: 1 }])
  zigzag = fold_all(3, 1, [first, Fold { edge: :left, way: :under, flap: 1 }])

  expect describe(letter) == "00B 20B 10F"
  expect describe(zigzag) == "20B 10F 00B"
}

test "a long flap overhangs what it's folded onto" {
  bundle = fold_all(3, 1, [Fold { edge: :right, way: :over, flap: 2 }])

  expect bundle.extent == Extent { columns: 2, rows: 1 }
  expect bundle.leaves.map(leaf => (leaf.panel.column, leaf.across.at)) == [(2, 0), (1, 1), (0, 1)]
}
