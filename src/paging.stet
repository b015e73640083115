// Which of the book's pages each sheet has, once the sheets are tucked and gathered.
import ./geometry { Length }

// The first half of a sheet's leaves start at `first_page`. Then come the `pages_inside` of all the
// sheets that are tucked into it, and then its second half. If it `is_inside`, it's itself tucked
// into the sheet before it.
pub data Paging {
  first_page: Int,
  leaf_count: Length,
  pages_inside: Size = 0,
  is_inside: Bool = false,
}

// Leaves are counted from 0, as a reader comes to them. A middle leaf is in the first half.
pub spec fn is_in_first_half(leaf_count: Int, index: Int) -> Bool { 2 * index < leaf_count }

// The book's number for the page that a reader comes to after `passed` others of the same sheet.
pub spec fn book_page(paging: Paging, passed: Int) -> Int {
  is_early = is_in_first_half(paging.leaf_count, passed.floor_div(2))
  paging.first_page + passed + if is_early { 0 } else { paging.pages_inside }
}

// The last page of a sheet's first half.
pub spec fn center_of(paging: Paging) -> Int {
  book_page(paging, 2 * ((paging.leaf_count - 1) / 2) + 1)
}

// The page after a sheet and all that's inside it.
pub spec fn end_of(paging: Paging) -> Int {
  paging.first_page + 2 * paging.leaf_count + paging.pages_inside
}

// The leaf that has this page of the book, or none if it's another sheet's.
pub spec fn leaf_with(paging: Paging, page: Int) -> Int? {
  claim if result is some(index) {
    0 <= index < paging.leaf_count and 0 <= page - book_page(paging, 2 * index) <= 1
  }

  early = (page - paging.first_page).floor_div(2)
  if is_in_first_half(paging.leaf_count, early) {
    return if early >= 0 { early } else { none }
  }

  late = (page - paging.first_page - paging.pages_inside).floor_div(2)
  if is_in_first_half(paging.leaf_count, late) or late >= paging.leaf_count { none } else { late }
}

pub fn Paging.first_half(self) -> Int { @leaf_count.ceil_div(2) }

// The first of a leaf's two pages.
pub fn Paging.page_of(self, index: Int) -> Int {
  claim result == book_page(self, 2 * index)

  @first_page + 2 * index + if index < @first_half() { 0 } else { @pages_inside }
}

pub fn Paging.center(self) -> Int {
  claim result == center_of(self)

  @first_page + (2 * @first_half() - 1)
}

// The highest page of the sheet, if it has a second half.
pub fn Paging.last_page(self) -> Int { @first_page + (2 * @leaf_count + @pages_inside - 1) }

pub fn Paging.holds_another(self) -> Bool { @pages_inside > 0 }

pub fn Paging.shares_section(self) -> Bool { @is_inside or @holds_another() }

// A sheet's place in the book: its own number, and the number and pages of the outermost sheet of
// its section, which may be itself. Sheets are numbered from 1, as in their headings.
pub data Place { number: Int, outer_number: Int, outer_paging: Paging }

pub spec fn page_count(pagings: [Paging]) -> Int { pagings.sum(paging => 2 * paging.leaf_count) }

// A section starts after all the pages of the sheets before it. A tucked sheet starts after the
// first half of the one before it.
spec fn starts_right(pagings: [Paging], index: Int) -> Bool {
  paging = pagings.get(index) else return false
  if paging.is_inside {
    outer = pagings.get(index - 1) else return false
    paging.first_page == center_of(outer) + 1
  } else {
    paging.first_page == page_count(pagings[..index]) + 1
  }
}

// How many pages the sheet before this one has to make room for.
spec fn room_for(paging: Paging?) -> Int {
  if paging is some(inner) and inner.is_inside {
    2 * inner.leaf_count + inner.pages_inside
  } else {
    0
  }
}

pub spec fn is_paginated(pagings: [Paging]) -> Bool {
  every index, paging in pagings {
    starts_right(pagings, index) and paging.pages_inside == room_for(pagings.get(index + 1))
  }
}

// What a sheet's `sheet` line says about its pages.
pub data Unnumbered { leaf_count: Length, is_inside: Bool }

// Numbers the pages of a book's sheets, in a time that doesn't depend on how deeply they're tucked.
pub fn paginate(sheets: [Unnumbered]) -> List<Paging> {
  require if sheets.first() is some(first) { not first.is_inside }
  claim result.size == sheets.size and is_paginated(result)
  claim every index, sheet in sheets {
    result[index].leaf_count == sheet.leaf_count and result[index].is_inside == sheet.is_inside
  }

  var pages_inside: List<Size> = List.filled(sheets.size, 0)
  for index in reverse 1..sheets.size {
    invariant every i in 0..sheets.size {
      pages_inside[i]
        == if index <= i + 1 < sheets.size and sheets[i + 1].is_inside {
          2 * sheets[i + 1].leaf_count + pages_inside[i + 1]
        } else {
          0
        }
    }

    if sheets[index].is_inside {
      pages_inside[index - 1] = 2 * sheets[index].leaf_count + pages_inside[index]
    }
  }

  var pagings = List<Paging>(), pages_so_far = 0
  for index, Unnumbered { leaf_count, is_inside } in sheets {
    invariant pagings.size == index and pages_so_far == page_count(pagings)
    invariant every i in 0..index {
      pagings[i].leaf_count == sheets[i].leaf_count
        and pagings[i].is_inside == sheets[i].is_inside
        and pagings[i].pages_inside == pages_inside[i]
    }

    invariant every i in 0..index { starts_right(pagings, i) }

    first_page = 1 + if is_inside { pagings[index - 1].center() } else { pages_so_far }
    pagings.push(Paging { first_page, leaf_count, pages_inside: pages_inside[index], is_inside })
    pages_so_far += 2 * leaf_count
  }

  pagings
}
