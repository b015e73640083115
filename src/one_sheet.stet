// Runs a script for `--sheet`: lays out one sheet of the book, and folds only its section.
import ./evaluate { evaluate, is_refusal_of, lay_out_sheets }
import ./judging { can_be_bound, is_right_layout, is_what_lay_out_returns }
import ./layout { Layout }
import ./paging { Place }
import ./problem { Problem, Refusal }
import ./script { Script, SheetPlan, parse }
import ./stitches { is_sewn_with, stitches_hold_sheet }

pub data PlacedSheet { layout: Layout, place: Place }

pub data NoSuchSheet { sheet_count: Size }

// Whether the sheets from `outer` to `inner` are one whole section.
spec fn is_section(sheets: [SheetPlan], outer: Int, inner: Int) -> Bool {
  0 <= outer <= inner < sheets.size
    and not sheets[outer].paging.is_inside
    and (every index in outer + 1..inner + 1 { sheets[index].paging.is_inside })
    and (inner + 1 == sheets.size or not sheets[inner + 1].paging.is_inside)
}

// The indexes of the first and last sheets of this sheet's section.
fn section_around(script: Script, index: Size) -> (Size, Size) {
  require index < script.sheets.size
  claim result.0 <= index <= result.1 and is_section(script.sheets, result.0, result.1)

  sheets = script.sheets
  var outer = index, inner = index
  while sheets[outer].paging.is_inside { outer -= 1 }
  while sheets.get(inner + 1) is some(next) and next.paging.is_inside { inner += 1 }
  (outer, inner)
}

spec fn section_of(script: Script, index: Int) -> [SheetPlan] {
  require 0 <= index < script.sheets.size

  (outer, inner) = section_around(script, index)
  script.sheets[outer..inner + 1]
}

// The sheets of the sections before this sheet's that have an odd number of leaves.
spec fn odd_sheets_before(script: Script, index: Int) -> [SheetPlan] {
  require 0 <= index < script.sheets.size

  script.sheets[..section_around(script, index).0].filter(plan => plan.paging.leaf_count % 2 == 1)
}

spec fn has_good_sheet(script: Script, index: Int) -> Bool {
  0 <= index < script.sheets.size
    and odd_sheets_before(script, index).is_empty()
    and every plan in section_of(script, index) { can_be_bound(script.sequences, plan) }
}

spec fn is_sheet_of(placed: PlacedSheet, script: Script, index: Int) -> Bool {
  0 <= index < script.sheets.size
    and is_right_layout(placed.layout, script.sequences, script.sheets[index])
    and is_what_lay_out_returns(placed.layout, script.sequences, script.sheets[index])
    and placed.place.number == index + 1
    and placed.place.outer_number == section_around(script, index).0 + 1
    and placed.place.outer_paging == script.sheets[section_around(script, index).0].paging
}

// Whether there's one problem for each of these sheets in turn, which flags just its `sheet` line.
spec fn flags_sheet_lines(problems: [Problem], sheets: [SheetPlan]) -> Bool {
  problems.size == sheets.size and every index, problem in problems {
    problem.line == sheets[index].sheet_line
      and problem.uses.is_empty()
      and problem.loose_pages.is_empty()
  }
}

// The odd sheets of earlier sections come first, and then the problems of this sheet's section.
spec fn is_refusal_of_sheet(problems: [Problem], script: Script, index: Int) -> Bool {
  require 0 <= index < script.sheets.size

  odd = odd_sheets_before(script, index)
  odd.size <= problems.size
    and flags_sheet_lines(problems[..odd.size], odd)
    and is_refusal_of(problems[odd.size..], script.sequences, section_of(script, index))
}

// An odd sheet will have to be resized, however it's folded, and that moves every later page.
fn flag_odd_sheets(sheets: [SheetPlan]) -> List<Problem> {
  sheets.filter(plan => plan.paging.leaf_count % 2 == 1).map(plan => Problem {
    line: plan.sheet_line,
    message: "no folding can bind an odd number of leaves, so the page numbers after this sheet aren't final",
  })
}

// Returns the sheet with this number, counted from 1. It's sewn together with the rest of its
// section, so a Refusal has the problems of all those sheets. No other sheet is folded, but the
// sizes of the earlier ones are checked, since its page numbers depend on them.
pub fn evaluate_sheet(source: [Str], number: Int) -> PlacedSheet {
  claim succeeds == (parse(source) returns script and has_good_sheet(script, number - 1))
  claim if succeeds {
    parse(source) returns script and is_sheet_of(result, script, number - 1)
  }

  // Its pages never follow those of a sheet that will have to be resized.
  claim if succeeds {
    parse(source) returns script and every index, plan in script.sheets {
      if index < number - 1 { plan.sheet.columns * plan.sheet.rows % 2 == 0 }
    }
  }

  // If it gets a Section line, stitches through that spread hold every leaf of the section.
  claim if succeeds {
    parse(source) returns script
      and every index in 0..script.sheets.size { is_sewn_with(script, index, number - 1) }
  }

  claim if fails NoSuchSheet(missing) {
    parse(source) returns script
      and missing.sheet_count == script.sheets.size
      and not (1 <= number <= script.sheets.size)
  }

  claim if fails Refusal(refusal) {
    if parse(source) returns script {
      1 <= number <= script.sheets.size
        and is_refusal_of_sheet(refusal.problems, script, number - 1)
    }
  }

  parsed = parse(source) catch problem { fail Refusal([problem]) }
  if not (1 <= number <= parsed.sheets.size) {
    fail NoSuchSheet { sheet_count: parsed.sheets.size }
  }

  index = number - 1
  (outer, inner) = section_around(parsed, index)
  earlier_problems = flag_odd_sheets(parsed.sheets[..outer])
  var layouts = lay_out_sheets(parsed.sequences, parsed.sheets[outer..inner + 1]) catch refusal {
    fail Refusal(earlier_problems + refusal.problems)
  }

  if not earlier_problems.is_empty() { fail Refusal(earlier_problems) }

  // The stitches at this sheet's center only go through sheets that were just checked.
  prove every other in 0..parsed.sheets.size { is_sewn_with(parsed, other, index) } by {
    if outer <= other <= inner { stitches_hold_sheet(parsed, other, index) }
  }

  place = Place { number, outer_number: outer + 1, outer_paging: parsed.sheets[outer].paging }
  PlacedSheet { layout: layouts.swap_remove(index - outer), place }
}

// A sheet has the very same layout by itself as in the whole book.
pub proof fn sheet_is_as_in_the_book(source: [Str], number: Int) {
  claim if evaluate(source) returns layouts {
    if evaluate_sheet(source, number) returns placed {
      1 <= number <= layouts.size and identical(placed.layout, layouts[number - 1])
    }
  }
}
