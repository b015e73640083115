import ./binding { Binding, bind }
import ./bundle { Bundle }
import ./geometry { Extent, Fold }
import ./layout { impose }
import ./paging { Paging }

// Folds a sheet of 2 x 2 twice, and binds it on the second fold.
fn quarto(first: Edge, spine: Edge, first_page: Int) -> Layout {
  folded = Bundle.flat(Extent { columns: 2, rows: 2 })
    .folded(Fold { edge: first, way: :under, flap: 1 })
    .folded(Fold { edge: spine, way: :under, flap: 1 })
  signature = bind(folded, Binding { spine, head: first }) else panic("a quarto binds")
  impose(signature, Paging { first_page, leaf_count: 4 })
}

test "each sheet is drawn from both sides, with its spine and its numbers lined up" {
  expect draw([quarto(:top, :left, 1), quarto(:right, :top, 9)]) == """
    Sheet 1: 2 x 2 leaves, pages 1-8

    Front
    ┌─────╥─────┐
    │ 5 ↓ ║ 4 ↓ │
    ├─────╫─────┤
    │ 8 ↑ ║ 1 ↑ │
    └─────╨─────┘

    Back (turn the sheet over from left to right)
    ┌─────╥─────┐
    │ 3 ↓ ║ 6 ↓ │
    ├─────╫─────┤
    │ 2 ↑ ║ 7 ↑ │
    └─────╨─────┘

    Sheet 2: 2 x 2 leaves, pages 9-16

    Front
    ┌──────┬──────┐
    │ 16 → │ 13 ← │
    ╞══════╪══════╡
    │  9 → │ 12 ← │
    └──────┴──────┘

    Back (turn the sheet over from left to right)
    ┌──────┬──────┐
    │ 14 → │ 15 ← │
    ╞══════╪══════╡
    │ 11 → │ 10 ← │
    └──────┴──────┘

    Each arrow points to the top of its page. Double lines are the folds at the spine.

    """
}
