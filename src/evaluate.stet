// Runs a script: folds each of its sheets, binds it and lays out its pages.
import ./binding { bind, holds_every_leaf }
import ./book { has_each_page_once, sheets_make_a_book }
import ./bundle { Bundle, Leaf }
import ./folding { folds_down, plan_folds, scripted_folds }
import ./layout {
  Layout, has_no_missing_page, has_no_stray_page, impose, marks_the_spine, reads_in_order,
}
import ./loose { explain_loose_leaves }
import ./problem { Problem }
import ./script { Script, Sequence, SheetPlan, can_run, parse }
import ./stack { stack_after }

// One bad sheet spoils the book, so a refusal comes with no layout at all.
pub data Refusal { problems: List<Problem> }

// A sheet's leaves from the top down, once it's folded as its script says.
spec fn scripted_stack(sequences: [Sequence], plan: SheetPlan) -> [Leaf] {
  stack_after(plan.sheet, scripted_folds(sequences, plan))
}

spec fn can_be_bound(sequences: [Sequence], plan: SheetPlan) -> Bool {
  folds_down(sequences, plan)
    and holds_every_leaf(scripted_stack(sequences, plan), plan.binding.spine)
}

// Whether a layout is right for the size, folds, spine, head and first page that the script gives.
spec fn is_layout_of(layout: Layout, sequences: [Sequence], plan: SheetPlan) -> Bool {
  stack = scripted_stack(sequences, plan)
  layout.sheet == plan.sheet
    and layout.first_page == plan.first_page
    and reads_in_order(layout, stack, plan.binding)
    and has_no_stray_page(layout)
    and has_no_missing_page(layout)
    and marks_the_spine(layout, stack, plan.binding.spine)
}

fn lay_out(sequences: [Sequence], plan: SheetPlan) -> Layout {
  proved require can_run(sequences, plan.steps)
  claim succeeds == can_be_bound(sequences, plan)
  claim if succeeds { is_layout_of(result, sequences, plan) }

  folds = plan_folds(sequences, plan) catch problem { fail Refusal { problems: [problem] } }
  folded = Bundle.after_folds(plan.sheet, folds)
  signature = bind(folded, plan.binding)
    else fail Refusal { problems: explain_loose_leaves(sequences, plan, folds, folded) }
  impose(signature, plan.first_page)
}

// Returns a layout for each sheet, or fails with a Refusal that has the problems of them all.
pub fn evaluate(source: [Str]) -> List<Layout> {
  parsed = parse(source) catch problem { fail Refusal { problems: [problem] } }
  lay_out_all(parsed)
}

fn lay_out_all(parsed: Script) -> List<Layout> {
  claim succeeds == every plan in parsed.sheets { can_be_bound(parsed.sequences, plan) }

  claim if succeeds { has_each_page_once(result) }

  // No sheet is dropped from a book that's accepted.
  claim if succeeds { result.size == parsed.sheets.size }
  claim if succeeds {
    every index, layout in result { is_layout_of(layout, parsed.sequences, parsed.sheets[index]) }
  }

  var layouts = List<Layout>(), problems = List<Problem>()
  for done, plan in parsed.sheets {
    invariant layouts.size <= done
    invariant (layouts.size == done)
      == every i in 0..done { can_be_bound(parsed.sequences, parsed.sheets[i]) }
    invariant if layouts.size == done {
      every i in 0..done { is_layout_of(layouts[i], parsed.sequences, parsed.sheets[i]) }
    }

    layouts.push(lay_out(parsed.sequences, plan) catch refusal {
      problems.extend(refusal.problems)
      continue
    })
  }

  if layouts.size < parsed.sheets.size { fail Refusal { problems } }
  proof sheets_make_a_book(layouts)
  layouts
}
