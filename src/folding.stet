// Turns a sheet's steps into exact folds. This needs only the bundle's size, so a mistake in a
// script is found before any memory is spent on its leaves.
import ./geometry { Axis, Extent, Fold, one_leaf }
import ./problem { Problem }
import ./script { FoldStep, Sequence, SheetPlan, can_run }
import ./walk { Walk }

fn describe_length(extent: Extent, axis: Axis) -> Text {
  "{extent.along(axis).with_noun("leaf", "leaves")} {if axis == :across { "wide" } else { "tall" }}"
}

fn exact_fold(extent: Extent, step: FoldStep, line: Int) -> Fold {
  claim if succeeds {
    extent.allows(result) and result.edge == step.edge and result.way == step.way
  }

  claim if succeeds {
    if step.flap is some(flap) {
      result.flap == flap
    } else {
      2 * result.flap == extent.along(step.edge.axis)
    }
  }

  FoldStep { edge, way, .. } = step
  length = extent.along(edge.axis)
  size = describe_length(extent, edge.axis)
  if length == 1 {
    fail Problem { line, message: "the bundle is only {size}, so this fold would cross its pages" }
  }

  if step.flap is none and length % 2 == 1 {
    fail Problem {
      line,
      message: "the bundle is {size}, so folding it in half would cross its pages",
      notes: [
        "Say how many leaves to lift, as in `fold {edge.name} 1 {way.name} {edge.opposite().name}`.",
      ],
    }
  }

  fold = Fold { edge, way, flap: step.flap else (length / 2) }
  if not extent.allows(fold) {
    fail Problem { line, message: "the bundle is {size}, so a fold can lift at most {length - 1}" }
  }

  fold
}

// Returns folds that bring the sheet down to the size of one leaf, or fails with a Problem.
pub fn plan_folds(sequences: [Sequence], plan: SheetPlan) -> List<Fold> {
  proved require can_run(sequences, plan.steps)

  var extent = plan.sheet, folds = List<Fold>(), steps = Walk(sequences, plan.steps)
  while steps.next_fold() is some((line, step)) {
    fold = exact_fold(extent, step, line) catch problem {
      fail Problem { ..problem, uses: steps.uses() }
    }

    extent = extent.after(fold)
    folds.push(fold)
  }

  if extent != one_leaf {
    fail Problem {
      line: plan.spine_line,
      message: "the bundle is still {extent.columns} x {extent.rows} leaves",
      notes: ["Fold it down to the size of one leaf before picking its spine."],
    }
  }

  folds
}
