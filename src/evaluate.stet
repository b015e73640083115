// Runs a script: folds each of its sheets, binds it and lays out its pages.
import ./book { has_each_page_once, sheets_make_a_book }
import ./judging {
  can_be_bound, covers_sheet, is_laid_out_from, is_layout_of, is_problem_of, lay_out,
}
import ./layout { Layout }
import ./paging { Paging }
import ./problem { Problem, Refusal }
import ./script { Script, Sequence, SheetPlan, can_run, parse }
import ./sections { are_in_reading_order }
import ./stitches { is_sewn_together, is_sewn_with, stitches_hold_every_leaf, stitches_hold_sheet }

spec fn can_all_be_bound(script: Script) -> Bool {
  every plan in script.sheets { can_be_bound(script.sequences, plan) }
}

// No sheet is dropped, each has its own layout, and together they have each page once, in order.
spec fn is_book_of(layouts: [Layout], script: Script) -> Bool {
  layouts.size == script.sheets.size
    and (every index, layout in layouts {
      is_layout_of(layout, script.sequences, script.sheets[index])
        and is_laid_out_from(layout, script.sequences, script.sheets[index])
    })
    and has_each_page_once(layouts)
    and are_in_reading_order(layouts.map(layout => layout.paging))
}

// Returns a layout for each sheet, or fails with a Refusal that has the problems of them all.
pub fn evaluate(source: [Str]) -> List<Layout> {
  claim succeeds == (parse(source) returns script and can_all_be_bound(script))
  claim if succeeds { parse(source) returns script and is_book_of(result, script) }
  claim if succeeds { parse(source) returns script and is_sewn_together(script) }
  claim if fails refusal {
    if parse(source) returns script {
      is_refusal_of(refusal.problems, script.sequences, script.sheets)
    }
  }

  parsed = parse(source) catch problem { fail Refusal([problem]) }
  lay_out_all(parsed)
}

// A sheet with its place in the book. `outer` is the index of its section's first sheet.
pub data PlacedSheet { layout: Layout, index: Size, outer: Size, outer_paging: Paging }

pub data NoSuchSheet { sheet_count: Size }

// Whether the sheets from `outer` to `inner` are one whole section.
spec fn is_section(sheets: [SheetPlan], outer: Int, inner: Int) -> Bool {
  0 <= outer <= inner < sheets.size
    and not sheets[outer].paging.is_inside
    and (every index in outer + 1..inner + 1 { sheets[index].paging.is_inside })
    and (inner + 1 == sheets.size or not sheets[inner + 1].paging.is_inside)
}

// The indexes of the first and last sheets of this sheet's section.
fn section_around(script: Script, index: Size) -> (Size, Size) {
  require index < script.sheets.size
  claim result.0 <= index <= result.1 and is_section(script.sheets, result.0, result.1)

  sheets = script.sheets
  var outer = index, inner = index
  while sheets[outer].paging.is_inside { outer -= 1 }
  while sheets.get(inner + 1) is some(next) and next.paging.is_inside { inner += 1 }
  (outer, inner)
}

spec fn section_of(script: Script, index: Int) -> [SheetPlan] {
  require 0 <= index < script.sheets.size

  (outer, inner) = section_around(script, index)
  script.sheets[outer..inner + 1]
}

// The sheets of the sections before this sheet's that have an odd number of leaves.
spec fn odd_sheets_before(script: Script, index: Int) -> [SheetPlan] {
  require 0 <= index < script.sheets.size

  script.sheets[..section_around(script, index).0].filter(plan => plan.paging.leaf_count % 2 == 1)
}

spec fn has_good_sheet(script: Script, index: Int) -> Bool {
  0 <= index < script.sheets.size
    and odd_sheets_before(script, index).is_empty()
    and every plan in section_of(script, index) { can_be_bound(script.sequences, plan) }
}

spec fn is_sheet_of(placed: PlacedSheet, script: Script, index: Int) -> Bool {
  0 <= index < script.sheets.size
    and placed.index == index
    and is_layout_of(placed.layout, script.sequences, script.sheets[index])
    and is_laid_out_from(placed.layout, script.sequences, script.sheets[index])
    and placed.outer == section_around(script, index).0
    and placed.outer_paging == script.sheets[placed.outer].paging
}

// Whether there's one problem for each of these sheets in turn, which flags just its `sheet` line.
spec fn flags_sheet_lines(problems: [Problem], sheets: [SheetPlan]) -> Bool {
  problems.size == sheets.size and every index, problem in problems {
    problem.line == sheets[index].sheet_line
      and problem.uses.is_empty()
      and problem.loose_pages.is_empty()
  }
}

// The odd sheets of earlier sections come first, and then the problems of this sheet's section.
spec fn is_refusal_of_sheet(problems: [Problem], script: Script, index: Int) -> Bool {
  require 0 <= index < script.sheets.size

  odd = odd_sheets_before(script, index)
  odd.size <= problems.size
    and flags_sheet_lines(problems[..odd.size], odd)
    and is_refusal_of(problems[odd.size..], script.sequences, section_of(script, index))
}

// An odd sheet will have to be resized, however it's folded, and that moves every later page.
fn flag_odd_sheets(sheets: [SheetPlan]) -> List<Problem> {
  sheets.filter(plan => plan.paging.leaf_count % 2 == 1).map(plan => Problem {
    line: plan.sheet_line,
    message: "no folding can bind an odd number of leaves, so the page numbers after this sheet aren't final",
  })
}

// Returns the sheet with this number, counted from 1. It's sewn together with the rest of its
// section, so a Refusal has the problems of all those sheets. No other sheet is folded, but the
// sizes of the earlier ones are checked, since its page numbers depend on them.
pub fn evaluate_sheet(source: [Str], number: Int) -> PlacedSheet {
  claim succeeds == (parse(source) returns script and has_good_sheet(script, number - 1))
  claim if succeeds {
    parse(source) returns script and is_sheet_of(result, script, number - 1)
  }

  // Its pages never follow those of a sheet that will have to be resized.
  claim if succeeds {
    parse(source) returns script and every index, plan in script.sheets {
      if index < number - 1 { plan.sheet.columns * plan.sheet.rows % 2 == 0 }
    }
  }

  // If it gets a Section line, stitches through that spread hold every leaf of the section.
  claim if succeeds {
    parse(source) returns script
      and every index in 0..script.sheets.size { is_sewn_with(script, index, number - 1) }
  }

  claim if fails NoSuchSheet(missing) {
    parse(source) returns script
      and missing.sheet_count == script.sheets.size
      and not (1 <= number <= script.sheets.size)
  }

  claim if fails Refusal(refusal) {
    if parse(source) returns script {
      1 <= number <= script.sheets.size
        and is_refusal_of_sheet(refusal.problems, script, number - 1)
    }
  }

  parsed = parse(source) catch problem { fail Refusal([problem]) }
  if not (1 <= number <= parsed.sheets.size) {
    fail NoSuchSheet { sheet_count: parsed.sheets.size }
  }

  index = number - 1
  (outer, inner) = section_around(parsed, index)
  earlier_problems = flag_odd_sheets(parsed.sheets[..outer])
  var layouts = lay_out_sheets(parsed.sequences, parsed.sheets[outer..inner + 1]) catch refusal {
    fail Refusal(earlier_problems + refusal.problems)
  }

  if not earlier_problems.is_empty() { fail Refusal(earlier_problems) }

  // The stitches at this sheet's center only go through sheets that were just checked.
  prove every other in 0..parsed.sheets.size { is_sewn_with(parsed, other, index) } by {
    if outer <= other <= inner { stitches_hold_sheet(parsed, other, index) }
  }

  layout = layouts.swap_remove(index - outer)
  PlacedSheet { layout, index, outer, outer_paging: parsed.sheets[outer].paging }
}

// A sheet has the very same layout by itself as in the whole book.
pub proof fn sheet_is_as_in_the_book(source: [Str], number: Int) {
  claim if evaluate(source) returns layouts {
    if evaluate_sheet(source, number) returns placed {
      1 <= number <= layouts.size and identical(placed.layout, layouts[number - 1])
    }
  }
}

// Whether these are the problems of all the sheets that can't be bound, and no others.
spec fn is_refusal_of(problems: [Problem], sequences: [Sequence], sheets: [SheetPlan]) -> Bool {
  (every plan in sheets {
    can_be_bound(sequences, plan) or covers_sheet(problems, sequences, plan)
  })
    and every problem in problems {
      any plan in sheets { is_problem_of(problem, sequences, plan) }
    }
}

fn lay_out_all(parsed: Script) -> List<Layout> {
  claim succeeds == can_all_be_bound(parsed)
  claim if succeeds { is_book_of(result, parsed) and is_sewn_together(parsed) }
  claim if fails refusal {
    is_refusal_of(refusal.problems, parsed.sequences, parsed.sheets)
  }

  layouts = lay_out_sheets(parsed.sequences, parsed.sheets)
  proof sheets_make_a_book(layouts)
  proof stitches_hold_every_leaf(parsed)
  layouts
}

fn lay_out_sheets(sequences: [Sequence], sheets: [SheetPlan]) -> List<Layout> {
  proved require every plan in sheets { can_run(sequences, plan.steps) }
  claim succeeds == every plan in sheets { can_be_bound(sequences, plan) }
  claim if succeeds {
    result.size == sheets.size and every index, layout in result {
      is_layout_of(layout, sequences, sheets[index])
        and is_laid_out_from(layout, sequences, sheets[index])
    }
  }

  claim if fails refusal { is_refusal_of(refusal.problems, sequences, sheets) }

  var layouts = List<Layout>(), problems = List<Problem>()
  for done, plan in sheets {
    invariant layouts.size <= done and problems.is_empty() == (layouts.size == done)

    // The problems so far are those of the sheets so far.
    invariant is_refusal_of(problems, sequences, sheets[..done])
    invariant (layouts.size == done) == every i in 0..done { can_be_bound(sequences, sheets[i]) }
    invariant if layouts.size == done {
      every i in 0..done {
        is_layout_of(layouts[i], sequences, sheets[i])
          and is_laid_out_from(layouts[i], sequences, sheets[i])
      }
    }

    layouts.push(lay_out(sequences, plan) catch refusal {
      proof problems_add_up(problems, refusal.problems, sequences, sheets[..done], plan)
      problems.extend(refusal.problems)
      continue
    })
  }

  if layouts.size < sheets.size { fail Refusal(problems) }
  layouts
}

proof fn problems_add_up(
  earlier: [Problem],
  added: [Problem],
  sequences: [Sequence],
  sheets: [SheetPlan],
  plan: SheetPlan,
) {
  require is_refusal_of(earlier, sequences, sheets), covers_sheet(added, sequences, plan)
  require every problem in added { is_problem_of(problem, sequences, plan) }
  claim is_refusal_of(earlier + added, sequences, sheets + [plan])

  prove covers_sheet(earlier + added, sequences, plan)
}
