// Which of the book's pages a sheet has.
import ./geometry { Length }

// The first half of a sheet's leaves start at `first_page`. Then come the `pages_inside` of all the
// sheets that are tucked into it, and then its second half.
pub data Paging { first_page: Int, leaf_count: Length, pages_inside: Size = 0 }

// Leaves are counted from 0, as a reader comes to them. A middle leaf is in the first half.
pub spec fn is_in_first_half(leaf_count: Int, index: Int) -> Bool { 2 * index < leaf_count }

// The book's number for the page that a reader comes to after `passed` others of the same sheet.
pub spec fn book_page(paging: Paging, passed: Int) -> Int {
  is_early = is_in_first_half(paging.leaf_count, passed.floor_div(2))
  paging.first_page + passed + if is_early { 0 } else { paging.pages_inside }
}

// The leaf that has this page of the book, or none if it's another sheet's.
pub spec fn leaf_with(paging: Paging, page: Int) -> Int? {
  claim if result is some(index) {
    0 <= index < paging.leaf_count and 0 <= page - book_page(paging, 2 * index) <= 1
  }

  early = (page - paging.first_page).floor_div(2)
  if is_in_first_half(paging.leaf_count, early) {
    return if early >= 0 { early } else { none }
  }

  late = (page - paging.first_page - paging.pages_inside).floor_div(2)
  if is_in_first_half(paging.leaf_count, late) or late >= paging.leaf_count { none } else { late }
}

pub fn Paging.first_half(self) -> Int { @leaf_count.ceil_div(2) }

// The first of a leaf's two pages.
pub fn Paging.page_of(self, index: Int) -> Int {
  claim result == book_page(self, 2 * index)

  @first_page + 2 * index + if index < @first_half() { 0 } else { @pages_inside }
}

// The highest page of the sheet, if it has a second half.
pub fn Paging.last_page(self) -> Int { @first_page + (2 * @leaf_count + @pages_inside - 1) }

test "the pages inside a sheet come between its halves, and after a middle leaf" {
  even = Paging { first_page: 5, leaf_count: 4, pages_inside: 8 }
  expect [0, 1, 2, 3].map(index => even.page_of(index)) == [5, 7, 17, 19]
  expect even.last_page() == 20

  odd = Paging { ..even, leaf_count: 3 }
  expect [0, 1, 2].map(index => odd.page_of(index)) == [5, 7, 17]
}
