import ./binding { bind }
import ./bundle { Bundle }
import ./geometry { Fold }

fn under(edge: Edge, flap: Int) -> Fold { Fold { edge, way: :under, flap } }

fn lay_out(
  sheet: Extent,
  folds: [Fold],
  spine: Edge,
  head: Edge,
  first_page: Int = 1,
  pages_inside: Size = 0,
) -> Layout {
  folded = Bundle.after_folds(sheet, folds)
  signature = bind(folded, Binding { spine, head }) else panic("the test's folds bind")
  impose(signature, Paging { first_page, leaf_count: folded.leaves.size, pages_inside })
}

// One side, with a slash between its rows.
fn describe(layout: Layout, side: Side) -> Text {
  rows = List.filled_by(layout.sheet.rows, row => {
    pages =
      List.filled_by(layout.sheet.columns, column => layout.page_at(Spot { side, column, row }))
    pages.map(page => "{page.number}{["<", ">", "^", "v"][Int(page.head)]}").join(" ")
  })

  rows.join(" / ")
}

test "a quarto has the traditional outer and inner formes" {
  quarto = lay_out(Extent { columns: 2, rows: 2 }, [under(:top, 1), under(:left, 1)], :left, :top)
  expect describe(quarto, :front) == "5v 4v / 8^ 1^"
  expect describe(quarto, :back) == "3v 6v / 2^ 7^"
}

test "an octavo has the traditional outer and inner formes" {
  folds = [under(:left, 2), under(:top, 1), under(:left, 1)]
  octavo = lay_out(Extent { columns: 4, rows: 2 }, folds, :left, :top)
  expect describe(octavo, :front) == "5v 12v 9v 8v / 4^ 13^ 16^ 1^"
  expect describe(octavo, :back) == "7v 10v 11v 6v / 2^ 15^ 14^ 3^"
}

test "an octavo's second half skips the pages that are inside it" {
  folds = [under(:left, 2), under(:top, 1), under(:left, 1)]
  octavo = lay_out(Extent { columns: 4, rows: 2 }, folds, :left, :top, pages_inside: 12)
  expect describe(octavo, :front) == "5v 24v 21v 8v / 4^ 25^ 28^ 1^"
  expect describe(octavo, :back) == "7v 22v 23v 6v / 2^ 27^ 26^ 3^"
}

test "a spine at the top gives pages that print sideways" {
  folio = lay_out(Extent { columns: 1, rows: 2 }, [under(:top, 1)], :top, :right, first_page: 9)
  expect describe(folio, :front) == "12> / 9>"
  expect describe(folio, :back) == "11< / 10<"
}

test "with the spine on the right, the book starts at the bottom of the bundle" {
  folio = lay_out(Extent { columns: 2, rows: 1 }, [under(:right, 1)], :right, :top)
  expect describe(folio, :front) == "4^ 1^"
  expect describe(folio, :back) == "2^ 3^"
}

test "folds that nest have one center, and folds that lie side by side have one each" {
  sheet = Extent { columns: 2, rows: 2 }
  folds = [under(:top, 1), under(:left, 1)]
  expect lay_out(sheet, folds, :left, each(Edge.top, :bottom)).centers == [4]
  expect lay_out(sheet, folds, :top, each(Edge.left, :right)).centers == [2, 6]
}
