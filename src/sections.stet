// What it means for the pages of tucked and gathered sheets to fit together, and why they do. This
// holds only claims and proofs.
import ./paging { Paging, center_of, end_of, is_in_first_half, is_paginated, leaf_with, page_count }

// Whether one sheet is inside another, at any depth.
pub spec fn is_tucked_into(pagings: [Paging], inner: Int, outer: Int) -> Bool {
  0 <= outer < inner < pagings.size
    and every index in outer + 1..inner + 1 { pagings[index].is_inside }
}

// A sheet's page comes before those of the later sheets, unless it's in the second half of a sheet
// that they're tucked into. Then it comes after them.
pub spec fn are_in_reading_order(pagings: [Paging]) -> Bool {
  every later in 0..pagings.size {
    every earlier in 0..later { comes_first(pagings, earlier, later) }
  }
}

spec fn comes_first(pagings: [Paging], earlier: Int, later: Int) -> Bool {
  require 0 <= earlier < later < pagings.size

  every a: Int {
    every b: Int {
      if leaf_with(pagings[earlier], a) is some(leaf) and leaf_with(pagings[later], b) is not none {
        is_behind = is_tucked_into(pagings, later, earlier)
          and not is_in_first_half(pagings[earlier].leaf_count, leaf)
        if is_behind { a > b } else { a < b }
      }
    }
  }
}

pub spec fn some_sheet_has(pagings: [Paging], page: Int) -> Bool {
  any paging in pagings { leaf_with(paging, page) is not none }
}

// How many pages the book has, up to the end of this sheet's section.
spec fn pages_through(pagings: [Paging], index: Int) -> Int {
  require 0 <= index < pagings.size

  page_count(pagings[..index + 1]) + pagings[index].pages_inside
}

pub proof fn pages_fit_together(pagings: [Paging]) {
  require is_paginated(pagings)
  claim every page in 1..page_count(pagings) + 1 { some_sheet_has(pagings, page) }
  claim every paging in pagings {
    1 <= paging.first_page and end_of(paging) <= page_count(pagings) + 1
  }

  claim are_in_reading_order(pagings)

  prove every later in 0..pagings.size {
    every earlier in 0..later { comes_first(pagings, earlier, later) }
  } by {
    sheets_nest_or_follow(pagings, earlier, later)
  }

  prove every index in 0..pagings.size {
    1 <= pagings[index].first_page and end_of(pagings[index]) <= page_count(pagings) + 1
  } by {
    // A sheet ends no later than its section does, and that ends no later than the book.
    ends_within_its_section(pagings, index)
    section_ends_by(pagings, index, pagings.size)
  }

  prove every page in 1..page_count(pagings) + 1 { some_sheet_has(pagings, page) } by {
    sections_leave_no_gap(pagings, pagings.size - 1, page)
  }
}

// A later sheet lies in the gap at an earlier one's center if it's tucked into it, and otherwise
// after the whole of it.
pub proof fn sheets_nest_or_follow(pagings: [Paging], earlier: Int, later: Int) {
  require is_paginated(pagings), 0 <= earlier < later < pagings.size
  claim if is_tucked_into(pagings, later, earlier) {
    center_of(pagings[earlier]) < pagings[later].first_page
      and end_of(pagings[later]) <= center_of(pagings[earlier]) + pagings[earlier].pages_inside + 1
  } else {
    end_of(pagings[earlier]) <= pagings[later].first_page
  }

  decreases later

  if not pagings[later].is_inside {
    ends_within_its_section(pagings, earlier)
    section_ends_by(pagings, earlier, later)
  } else if earlier < later - 1 {
    sheets_nest_or_follow(pagings, earlier, later - 1)
  }
}

// A sheet lies between page 1 and the end of its section.
proof fn ends_within_its_section(pagings: [Paging], index: Int) {
  require is_paginated(pagings), 0 <= index < pagings.size
  claim 1 <= pagings[index].first_page
    and end_of(pagings[index]) <= pages_through(pagings, index) + 1
  decreases index

  if index > 0 { ends_within_its_section(pagings, index - 1) }
}

// `next` is the start of a later section, or the end of the book.
proof fn section_ends_by(pagings: [Paging], index: Int, next: Int) {
  require is_paginated(pagings), 0 <= index < next <= pagings.size
  require next == pagings.size or not pagings[next].is_inside
  claim pages_through(pagings, index) <= page_count(pagings[..next])
  decreases next - index

  if index + 1 < next { section_ends_by(pagings, index + 1, next) }
}

proof fn inner_sheets_fill_the_gap(pagings: [Paging], index: Int, page: Int) {
  require is_paginated(pagings), 0 <= index < pagings.size
  require pagings[index].first_page <= page < end_of(pagings[index])
  claim some_sheet_has(pagings, page)
  decreases pagings.size - index

  if leaf_with(pagings[index], page) is none { inner_sheets_fill_the_gap(pagings, index + 1, page) }
}

proof fn sections_leave_no_gap(pagings: [Paging], index: Int, page: Int) {
  require is_paginated(pagings),
    0 <= index < pagings.size,
    1 <= page <= pages_through(pagings, index)
  claim some_sheet_has(pagings, page)
  decreases index

  if pagings[index].is_inside or page <= page_count(pagings[..index]) {
    sections_leave_no_gap(pagings, index - 1, page)
  } else {
    inner_sheets_fill_the_gap(pagings, index, page)
  }
}
