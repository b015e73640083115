// Runs a script for the whole book: lays out all of its sheets, or gathers their problems.
import ./book { has_each_page_once, sheets_make_a_book }
import ./judging {
  can_be_bound, covers_sheet, is_problem_of, is_right_layout, is_what_lay_out_returns, lay_out,
}
import ./layout { Layout }
import ./problem { Problem, Refusal }
import ./script { Script, Sequence, SheetPlan, can_run, parse }
import ./sections { are_in_reading_order }
import ./stitches { is_sewn_together, stitches_hold_every_leaf }

spec fn can_all_be_bound(script: Script) -> Bool {
  every plan in script.sheets { can_be_bound(script.sequences, plan) }
}

// No sheet is dropped, each has its own layout, and together they have each page once, in order.
spec fn is_book_of(layouts: [Layout], script: Script) -> Bool {
  layouts.size == script.sheets.size
    and (every index, layout in layouts {
      is_right_layout(layout, script.sequences, script.sheets[index])
        and is_what_lay_out_returns(layout, script.sequences, script.sheets[index])
    })
    and has_each_page_once(layouts)
    and are_in_reading_order(layouts.map(layout => layout.paging))
}

// Whether these are the problems of all the sheets that can't be bound, and no others.
pub spec fn is_refusal_of(problems: [Problem], sequences: [Sequence], sheets: [SheetPlan]) -> Bool {
  (every plan in sheets {
    can_be_bound(sequences, plan) or covers_sheet(problems, sequences, plan)
  })
    and every problem in problems {
      any plan in sheets { is_problem_of(problem, sequences, plan) }
    }
}

// Returns a layout for each sheet, or fails with a Refusal that has the problems of them all.
pub fn evaluate(source: [Str]) -> List<Layout> {
  claim succeeds == (parse(source) returns script and can_all_be_bound(script))
  claim if succeeds { parse(source) returns script and is_book_of(result, script) }
  claim if succeeds { parse(source) returns script and is_sewn_together(script) }
  claim if fails refusal {
    if parse(source) returns script {
      is_refusal_of(refusal.problems, script.sequences, script.sheets)
    }
  }

  parsed = parse(source) catch problem { fail Refusal([problem]) }
  lay_out_all(parsed)
}

fn lay_out_all(parsed: Script) -> List<Layout> {
  claim succeeds == can_all_be_bound(parsed)
  claim if succeeds { is_book_of(result, parsed) and is_sewn_together(parsed) }
  claim if fails refusal {
    is_refusal_of(refusal.problems, parsed.sequences, parsed.sheets)
  }

  layouts = lay_out_sheets(parsed.sequences, parsed.sheets)
  proof sheets_make_a_book(layouts)
  proof stitches_hold_every_leaf(parsed)
  layouts
}

// It carries on after a bad sheet, so that a Refusal has the problems of them all.
pub fn lay_out_sheets(sequences: [Sequence], sheets: [SheetPlan]) -> List<Layout> {
  proved require every plan in sheets { can_run(sequences, plan.steps) }
  claim succeeds == every plan in sheets { can_be_bound(sequences, plan) }
  claim if succeeds {
    result.size == sheets.size and every index, layout in result {
      is_right_layout(layout, sequences, sheets[index])
        and is_what_lay_out_returns(layout, sequences, sheets[index])
    }
  }

  claim if fails refusal { is_refusal_of(refusal.problems, sequences, sheets) }

  var layouts = List<Layout>(), problems = List<Problem>()
  for done, plan in sheets {
    // The problems so far are those of the sheets so far.
    invariant is_refusal_of(problems, sequences, sheets[..done])
    invariant (layouts.size == done) == every i in 0..done { can_be_bound(sequences, sheets[i]) }
    invariant if layouts.size == done {
      every i in 0..done {
        is_right_layout(layouts[i], sequences, sheets[i])
          and is_what_lay_out_returns(layouts[i], sequences, sheets[i])
      }
    }

    layouts.push(lay_out(sequences, plan) catch refusal {
      proof problems_add_up(problems, refusal.problems, sequences, sheets[..done], plan)
      problems.extend(refusal.problems)
      continue
    })
  }

  if layouts.size < sheets.size { fail Refusal(problems) }
  layouts
}

proof fn problems_add_up(
  earlier: [Problem],
  added: [Problem],
  sequences: [Sequence],
  sheets: [SheetPlan],
  plan: SheetPlan,
) {
  require is_refusal_of(earlier, sequences, sheets), covers_sheet(added, sequences, plan)
  require every problem in added { is_problem_of(problem, sequences, plan) }
  claim is_refusal_of(earlier + added, sequences, sheets + [plan])

  prove covers_sheet(earlier + added, sequences, plan)
}
