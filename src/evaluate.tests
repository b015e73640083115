import ./samples { folio, gate_fold, lines_of, loose_folio, tucked, zigzag }

// A script's problems, each followed by its notes.
fn problems(script: Str) -> List<Text> {
  _ = evaluate(lines_of(script)) catch refusal {
    return refusal.problems.flat_map(
      problem => ["{problem.line}: {problem.message}"] + problem.notes()
    )
  }

  []
}

test "a fold has to run between pages" {
  expect problems("sheet 2x1; fold top over bottom; spine left")
    == ["2: the bundle is only 1 leaf tall, so this fold would cross its pages"]
  expect problems("sheet 6x1; fold left over right; fold right under left; spine left") == [
    "3: the bundle is 3 leaves wide, so folding it in half would cross its pages",
    "Say how many leaves to lift, as in `fold right 1 under left`.",
  ]
  expect problems("sheet 4x1; fold left {each(4, 5, Int.max_value())} over right; spine left")
    == ["2: the bundle is 4 leaves wide, so a fold can lift at most 3"]
}

test "a sheet that isn't folded enough is refused, without being built" {
  expect problems("sheet 4000000 x 2000000; fold left over right; spine left") == [
    "3: the bundle is still 2000000 x 2000000 leaves",
    "Fold it down to the size of one leaf before picking its spine.",
  ]
}

test "page numbers carry on from one sheet to the next" {
  script = "sheet 2x2; fold top over bottom; fold left under right; spine left; {folio}"
  layouts = evaluate(lines_of(script))
  expect layouts.map(layout => (layout.paging.first_page, layout.paging.last_page()))
    == [(1, 8), (9, 12)]
}

test "every sheet's problem is reported" {
  bad = "sheet 2x1; fold left 2 over right; spine left"
  expect problems("{bad}; {folio}; {bad}") == [
    "2: the bundle is 2 leaves wide, so a fold can lift at most 1",
    "8: the bundle is 2 leaves wide, so a fold can lift at most 1",
  ]
}

test "a spine on an open edge is flagged itself" {
  expect problems(loose_folio) == [
    "3: the bundle has no fold at its right edge, so 2 leaves would be loose",
    "Pages 1-4 would fall out.",
    "With these folds, `spine left` would hold every leaf.",
  ]
  expect problems("sheet 1x1; spine top") == [
    "2: the bundle has no fold at its top edge, so 1 leaf would be loose",
    "Pages 1-2 would fall out.",
    "A spine holds leaves in pairs, so no folding can bind a sheet with an odd number of them.",
  ]
}

test "the fold that closes a gate fold is flagged once, for both gates" {
  expect problems(gate_fold) == [
    "4: this fold prevents binding: 2 leaves would be loose",
    "It puts the sheet's left and right edges in line with a crease that ends up at the spine (line 5).",
    "Pages 3-6 would fall out.",
    "With these folds, `spine right` would hold every leaf.",
  ]
}

test "two folds can each strand a leaf" {
  roll = "sheet 6x1; fold right 1 over left; fold right 1 over left"
  expect problems("{roll}; fold left over right; fold right over left; spine left") == [
    "3: this fold prevents binding: 1 leaf would be loose",
    "It puts the sheet's right edge in line with a crease that ends up at the spine (line 6).",
    "Pages 3-4 would fall out.",
    "With these folds, `spine right` would hold every leaf.",
    "4: this fold prevents binding: 1 leaf would be loose",
    "It puts the sheet's left edge in line with a crease that ends up at the spine (line 6).",
    "Pages 7-8 would fall out.",
    "With these folds, `spine right` would hold every leaf.",
  ]
}

test "loose pages have their numbers in the whole book" {
  letter = "sheet 3x2; fold right 1 over left; fold left over right; fold top over bottom"
  expect problems("{folio}; {letter}; spine left") == [
    "6: this fold prevents binding: 2 leaves would be loose",
    "It puts the sheet's right edge in line with a crease that ends up at the spine (line 8).",
    "Pages 7-8, 13-14 would fall out.",
    "With these folds, `spine top` would hold every leaf.",
  ]
}

test "loose pages skip those of the sheets inside" {
  inner = "sheet 2x2 inside; fold top under bottom; fold left under right; spine left"
  expect problems("{gate_fold}; {inner}").has("Pages 3-4, 13-14 would fall out.")
}

test "the middle leaf of a refused sheet comes before the sheets inside it" {
  letter = "sheet 3x1; fold right 1 over left; fold left over right; spine left"
  expect problems("{letter}; {tucked(loose_folio)}").filter(note => note.starts_with("Pages"))
    == ["Pages 3-4 would fall out.", "Pages 5-8 would fall out."]
}

const sewing =
  "The sheets of a section are opened at their centers, and sewn once through them all."

test "a zigzag can't be the outer or the innermost sheet of a section" {
  expect problems("{zigzag}; {folio}; {tucked(folio)}") == []
  expect problems("{zigzag}; {tucked(folio)}") == [
    "2: this fold keeps the sheet from opening at its center",
    "It makes a crease at the spine that joins pages 1-2 to pages 3-4, so both leaves are on one side of the center.",
    sewing,
  ]
  expect problems("{folio}; {tucked(zigzag)}") == [
    "5: this fold keeps the sheet from opening at its center",
    "It makes a crease at the spine that joins pages 3-4 to pages 5-6, so both leaves are on one side of the center.",
    sewing,
  ]
}

test "each sheet of a section reports only the first kind of problem that it has" {
  script = "sheet 4x1; spine left; {tucked(gate_fold)}; {tucked(zigzag)}"
  expect problems(script).filter(line => line[0].is_digit()) == [
    "2: the bundle is still 4 x 1 leaves",
    "6: this fold prevents binding: 2 leaves would be loose",
    "9: this fold keeps the sheet from opening at its center",
  ]
}

test "sequences that stand for 2^100 folds stop at the first one that can't be made" {
  var script = "define s0; fold left over right; end"
  for level in 1..=100 {
    script += "; define s{level}; do s{level - 1}; do s{level - 1}; end"
  }

  expect problems("{script}; sheet 8x1; do s100; spine left")
    == ["2: the bundle is only 1 leaf wide, so this fold would cross its pages"]
}
