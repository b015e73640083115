// Judges one sheet: folds it, binds it and lays out its pages, or else says what's wrong with it.
import ./binding { Binding, bind, holds_every_leaf }
import ./bundle { Bundle, Leaf }
import ./folding { flags_step, folds_down, plan_folds, scripted_folds }
import ./layout {
  Layout, has_no_missing_page, has_no_stray_page, impose, marks_the_spine, reads_in_order,
}
import ./loose { explain_loose_leaves, lists_every_loose_page, lists_only_its_own_pages }
import ./opening { flags_first_bad_crease, opening_problem, opens_at_center }
import ./problem { Problem, Refusal, suggests }
import ./script { Sequence, SheetPlan, can_run }
import ./stack { stack_after }

// A sheet's leaves from the top down, once it's folded as its script says.
pub spec fn scripted_stack(sequences: [Sequence], plan: SheetPlan) -> [Leaf] {
  stack_after(plan.sheet, scripted_folds(sequences, plan))
}

spec fn holds_together(sequences: [Sequence], plan: SheetPlan) -> Bool {
  folds_down(sequences, plan)
    and holds_every_leaf(scripted_stack(sequences, plan), plan.binding.spine)
}

// A sheet that's a section by itself needn't open.
pub spec fn can_be_bound(sequences: [Sequence], plan: SheetPlan) -> Bool {
  is_alone = not plan.paging.is_inside and plan.paging.pages_inside == 0
  holds_together(sequences, plan)
    and (is_alone or opens_at_center(scripted_stack(sequences, plan), plan.binding))
}

// Whether a layout is right for the size, folds, spine, head and pages that the script gives.
//
// A spine holds leaves in pairs, so no layout is right for an odd number of them. `evaluate_sheet`
// relies on that: it looks for odd sheets only in earlier sections, since laying out its own
// section rules them out there.
pub spec fn is_right_layout(layout: Layout, sequences: [Sequence], plan: SheetPlan) -> Bool {
  stack = scripted_stack(sequences, plan)
  layout.sheet == plan.sheet
    and layout.paging == plan.paging
    and stack.size == plan.paging.leaf_count
    and stack.size % 2 == 0
    and reads_in_order(layout, stack, plan.binding)
    and has_no_stray_page(layout)
    and has_no_missing_page(layout)
    and marks_the_spine(layout, stack, plan.binding.spine)
}

// Whether the problems leave out nothing that's wrong with this sheet. That's the first step that
// can't be carried out, or else each page that would fall out, or else the fold that keeps it shut.
pub spec fn covers_sheet(problems: [Problem], sequences: [Sequence], plan: SheetPlan) -> Bool {
  folds = scripted_folds(sequences, plan)
  if holds_together(sequences, plan) {
    any problem in problems { is_problem_of(problem, sequences, plan) }
  } else if folds_down(sequences, plan) {
    lists_every_loose_page(problems, sequences, plan, folds, scripted_stack(sequences, plan))
  } else {
    any problem in problems { flags_step(problem, sequences, plan, folds.size) }
  }
}

// Whether the problem suggests just the spines with which the sheet could be bound, by either head.
spec fn suggests_what_works(problem: Problem, sequences: [Sequence], plan: SheetPlan) -> Bool {
  advice = problem.spine_advice else return false
  every binding: Binding {
    suggests(advice, binding.spine) == can_be_bound(sequences, SheetPlan { ..plan, binding })
  }
}

// Whether this sheet really has the problem, at the step that's flagged.
pub spec fn is_problem_of(problem: Problem, sequences: [Sequence], plan: SheetPlan) -> Bool {
  folds = scripted_folds(sequences, plan)
  if holds_together(sequences, plan) {
    not can_be_bound(sequences, plan)
      and flags_first_bad_crease(problem, sequences, plan, folds, scripted_stack(sequences, plan))
  } else if folds_down(sequences, plan) {
    lists_only_its_own_pages(problem, sequences, plan, folds, scripted_stack(sequences, plan))
      and suggests_what_works(problem, sequences, plan)
  } else {
    flags_step(problem, sequences, plan, folds.size) and problem.loose_pages.is_empty()
  }
}

pub fn lay_out(sequences: [Sequence], plan: SheetPlan) -> Layout {
  proved require can_run(sequences, plan.steps)
  claim succeeds == can_be_bound(sequences, plan)
  claim if succeeds { is_right_layout(result, sequences, plan) }
  claim if fails refusal {
    covers_sheet(refusal.problems, sequences, plan)
      and every problem in refusal.problems { is_problem_of(problem, sequences, plan) }
  }

  folds = plan_folds(sequences, plan) catch problem { fail Refusal([problem]) }
  folded = Bundle.after_folds(plan.sheet, folds)
  signature = bind(folded, plan.binding)
    else fail Refusal(explain_loose_leaves(sequences, plan, folds, folded))
  if plan.paging.shares_section()
      and opening_problem(sequences, plan, folds, signature) is some(problem) {
    fail Refusal([problem])
  }

  impose(signature, plan.paging)
}

// Whether a layout is the very one that `lay_out` gives for this plan. Two right layouts could
// still differ in their spreads to sew, so it takes this to show that a sheet is the same by itself
// as in the whole book.
pub spec fn is_what_lay_out_returns(
  layout: Layout,
  sequences: [Sequence],
  plan: SheetPlan,
) -> Bool {
  can_run(sequences, plan.steps)
    and lay_out(sequences, plan) returns made
    and identical(layout, made)
}
