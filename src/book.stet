// What it means for a book of several sheets to have each page once, and why it does. This holds
// only claims and proofs.
import ./layout { Layout, Spot, has_no_missing_page, has_no_stray_page, number_at }
import ./paging { is_paginated }
import ./sections { are_in_reading_order, pages_fit_together }

spec fn page_count(layouts: [Layout]) -> Int {
  layouts.sum(layout => 2 * layout.sheet.columns * layout.sheet.rows)
}

// The pages from 1 to the last are each printed in one place, and nothing else is.
pub spec fn has_each_page_once(layouts: [Layout]) -> Bool {
  prints_every_page(layouts) and prints_no_other_page(layouts) and repeats_no_page(layouts)
}

spec fn prints_every_page(layouts: [Layout]) -> Bool {
  every page in 1..page_count(layouts) + 1 {
    any layout in layouts {
      any spot: Spot { number_at(layout, spot) is some(number) and number == page }
    }
  }
}

spec fn prints_no_other_page(layouts: [Layout]) -> Bool {
  every layout in layouts {
    every spot: Spot {
      if number_at(layout, spot) is some(page) { 1 <= page <= page_count(layouts) }
    }
  }
}

spec fn repeats_no_page(layouts: [Layout]) -> Bool {
  every i, first in layouts {
    every j, second in layouts {
      every a: Spot {
        every b: Spot {
          if number_at(first, a) is some(page) and number_at(second, b) == page {
            i == j and a == b
          }
        }
      }
    }
  }
}

pub proof fn sheets_make_a_book(layouts: [Layout]) {
  require every layout in layouts { has_no_stray_page(layout) and has_no_missing_page(layout) }
  require every layout in layouts {
    layout.paging.leaf_count == layout.sheet.columns * layout.sheet.rows
  }

  require is_paginated(layouts.map(layout => layout.paging))
  claim has_each_page_once(layouts)
  claim are_in_reading_order(layouts.map(layout => layout.paging))

  pagings = layouts.map(layout => layout.paging)
  pages_fit_together(pagings)
  prove page_count(layouts) == paging.page_count(pagings)

  prove prints_every_page(layouts)
  prove prints_no_other_page(layouts)

  // Each sheet's pages come strictly before or after another's, so no two sheets share one.
  prove repeats_no_page(layouts)
}
