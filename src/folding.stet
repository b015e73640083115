// Turns a sheet's steps into exact folds. This needs only the bundle's size, so a mistake in a
// script is found before any memory is spent on its leaves.
import ./geometry { Axis, Extent, Fold, can_fold, extent_after, one_leaf }
import ./problem { Problem }
import ./script { FoldStep, Sequence, SheetPlan, can_run }
import ./walk { TracedStep, Walk, written_out }

// The fold that a step asks for, or none if a bundle of this size has no such line between pages.
spec fn fold_for(extent: Extent, step: FoldStep) -> Fold? {
  length = extent.along(step.edge.axis)
  if step.flap is some(flap) {
    if flap < length { Fold { edge: step.edge, way: step.way, flap } } else { none }
  } else {
    if length % 2 == 0 { Fold { edge: step.edge, way: step.way, flap: length / 2 } } else { none }
  }
}

// The folds that these steps ask for, as far as the first that can't be made.
spec fn folds_for(extent: Extent, steps: [TracedStep]) -> [Fold] {
  claim result.size <= steps.size

  first = steps.first() else return []
  fold = fold_for(extent, first.step) else return []
  [fold] + folds_for(extent.after(fold), steps[1..])
}

// A sheet's folds, as its script gives them.
pub spec fn scripted_folds(sequences: [Sequence], plan: SheetPlan) -> [Fold] {
  folds_for(plan.sheet, written_out(sequences, plan.steps))
}

// Whether every fold of a sheet can be made, and they bring it down to the size of one leaf.
pub spec fn folds_down(sequences: [Sequence], plan: SheetPlan) -> Bool {
  folds = scripted_folds(sequences, plan)
  folds.size == written_out(sequences, plan.steps).size
    and extent_after(plan.sheet, folds) == one_leaf
}

// Whether a problem points to the sheet's fold with this index, through the uses that led to it.
// The step that follows the last fold is the spine.
pub spec fn flags_step(
  problem: Problem,
  sequences: [Sequence],
  plan: SheetPlan,
  index: Int,
) -> Bool {
  if written_out(sequences, plan.steps).get(index) is some(step) {
    problem.line == step.line and problem.uses == step.uses
  } else {
    problem.line == plan.spine_line and problem.uses.is_empty()
  }
}

fn describe_length(extent: Extent, axis: Axis) -> Text {
  "{extent.along(axis).with_noun("leaf", "leaves")} {if axis == :across { "wide" } else { "tall" }}"
}

fn exact_fold(extent: Extent, step: FoldStep, line: Int) -> Fold {
  claim fold_for(extent, step) == if succeeds { some(result) } else { none }
  claim if fails problem { problem.line == line and problem.loose_pages.is_empty() }

  FoldStep { edge, way, .. } = step
  length = extent.along(edge.axis)
  size = describe_length(extent, edge.axis)
  if length == 1 {
    fail Problem { line, message: "the bundle is only {size}, so this fold would cross its pages" }
  }

  if step.flap is none and length % 2 == 1 {
    fail Problem {
      line,
      message: "the bundle is {size}, so folding it in half would cross its pages",
      advice: "Say how many leaves to lift, as in `fold {edge.name} 1 {way.name} {edge.opposite().name}`.",
    }
  }

  fold = Fold { edge, way, flap: step.flap else (length / 2) }
  if not extent.allows(fold) {
    fail Problem { line, message: "the bundle is {size}, so a fold can lift at most {length - 1}" }
  }

  fold
}

// Returns folds that bring the sheet down to the size of one leaf, or fails with a Problem.
pub fn plan_folds(sequences: [Sequence], plan: SheetPlan) -> List<Fold> {
  proved require can_run(sequences, plan.steps)
  claim succeeds == folds_down(sequences, plan)
  claim if succeeds {
    result == scripted_folds(sequences, plan) and can_fold(plan.sheet, result)
  }

  // It flags the first fold that can't be made, or else the spine that comes too soon.
  claim if fails problem {
    flags_step(problem, sequences, plan, scripted_folds(sequences, plan).size)
      and problem.loose_pages.is_empty()
  }

  spec all = written_out(sequences, plan.steps)
  var extent = plan.sheet, folds = List<Fold>(), steps = Walk(sequences, plan.steps)
  while steps.next_fold() is some((line, step)) {
    invariant folds.size <= all.size and steps.remaining() == all[folds.size..]
    invariant folds + folds_for(extent, steps.remaining()) == scripted_folds(sequences, plan)
    invariant extent == extent_after(plan.sheet, folds) and can_fold(plan.sheet, folds)

    fold = exact_fold(extent, step, line) catch problem {
      fail Problem { ..problem, uses: steps.uses() }
    }

    extent = extent.after(fold)
    folds.push(fold)
  }

  if extent != one_leaf {
    fail Problem {
      line: plan.spine_line,
      message: "the bundle is still {extent.columns} x {extent.rows} leaves",
      advice: "Fold it down to the size of one leaf before picking its spine.",
    }
  }

  folds
}
