test "the pages inside a sheet come between its halves, and after a middle leaf" {
  even = Paging { first_page: 5, leaf_count: 4, pages_inside: 8 }
  expect [0, 1, 2, 3].map(index => even.page_of(index)) == [5, 7, 17, 19]
  expect even.last_page() == 20

  odd = Paging { ..even, leaf_count: 3 }
  expect [0, 1, 2].map(index => odd.page_of(index)) == [5, 7, 17]
}

type Leaves = Int where 1 <= it <= 5

test "pages count up through leaves that are tucked by hand" (drawn: List<(Leaves, Bool)>) {
  var sheets = drawn.map(((leaf_count, is_inside)) => Unnumbered { leaf_count, is_inside })
  if edit sheets.first() is some(first) { first.is_inside = false }

  // Each leaf of the book, as its sheet and its place in that sheet.
  var book = List<(Int, Int)>(), center = 0
  for number, sheet in sheets {
    at = if sheet.is_inside { center } else { book.size }
    for index in 0..sheet.leaf_count { book.insert(at + index, (number, index)) }
    center = at + sheet.leaf_count - sheet.leaf_count / 2
  }

  pagings = paginate(sheets)
  expect book.map(((number, index)) => pagings[number].page_of(index))
    == List.filled_by(book.size, place => 2 * place + 1)
}
