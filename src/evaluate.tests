// Takes a script with a semicolon between its lines, and returns its problems and their notes.
fn problems(script: Str) -> List<Text> {
  _ = evaluate(script.split(';').list()) catch refusal {
    return refusal.problems.flat_map(
      problem => ["{problem.line}: {problem.message}"] + problem.notes
    )
  }

  []
}

test "a fold has to run between pages" {
  expect problems("sheet 2x1; fold top over bottom; spine left")
    == ["2: the bundle is only 1 leaf tall, so this fold would cross its pages"]
  expect problems("sheet 6x1; fold left over right; fold right under left; spine left") == [
    "3: the bundle is 3 leaves wide, so folding it in half would cross its pages",
    "Say how many leaves to lift, as in `fold right 1 under left`.",
  ]
  expect problems("sheet 4x1; fold left {each(4, 5, Int.max_value())} over right; spine left")
    == ["2: the bundle is 4 leaves wide, so a fold can lift at most 3"]
}

test "a sheet that isn't folded enough is refused, without being built" {
  expect problems("sheet 4000000 x 2000000; fold left over right; spine left") == [
    "3: the bundle is still 2000000 x 2000000 leaves",
    "Fold it down to the size of one leaf before picking its spine.",
  ]
}

test "page numbers carry on from one sheet to the next" {
  folio = "fold left under right\nspine left"
  layouts = evaluate("sheet 2x2\nfold top over bottom\n{folio}\nsheet 2x1\n{folio}".lines())
  expect layouts.map(layout => (layout.first_page, layout.last_page())) == [(1, 8), (9, 12)]
}

test "every sheet's problem is reported" {
  bad = "sheet 2x1; fold left 2 over right; spine left"
  expect problems("{bad}; sheet 2x1; fold left over right; spine left; {bad}") == [
    "2: the bundle is 2 leaves wide, so a fold can lift at most 1",
    "8: the bundle is 2 leaves wide, so a fold can lift at most 1",
  ]
}
