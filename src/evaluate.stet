// Runs a script: folds each of its sheets, binds it and lays out its pages.
import ./binding { bind }
import ./bundle { Bundle }
import ./folding { plan_folds }
import ./layout { Layout, impose }
import ./loose { explain_loose_leaves }
import ./problem { Problem }
import ./script { Script, Sequence, SheetPlan, can_run, parse }

// One bad sheet spoils the book, so a refusal comes with no layout at all.
pub data Refusal { problems: List<Problem> }

fn lay_out(sequences: [Sequence], plan: SheetPlan) -> Layout {
  proved require can_run(sequences, plan.steps)

  folds = plan_folds(sequences, plan) catch problem { fail Refusal { problems: [problem] } }
  folded = Bundle.after_folds(plan.sheet, folds)
  signature = bind(folded, plan.binding)
    else fail Refusal { problems: explain_loose_leaves(sequences, plan, folds, folded) }
  impose(signature, plan.first_page)
}

// Returns a layout for each sheet, or fails with a Refusal that has the problems of them all.
pub fn evaluate(source: [Str]) -> List<Layout> {
  parsed = parse(source) catch problem { fail Refusal { problems: [problem] } }
  lay_out_all(parsed)
}

fn lay_out_all(parsed: Script) -> List<Layout> {
  // No sheet is dropped from a book that's accepted.
  claim if succeeds { result.size == parsed.sheets.size }

  var layouts = List<Layout>(), problems = List<Problem>()
  for plan in parsed.sheets {
    layouts.push(lay_out(parsed.sequences, plan) catch refusal {
      problems.extend(refusal.problems)
      continue
    })
  }

  if layouts.size < parsed.sheets.size { fail Refusal { problems } }
  layouts
}
