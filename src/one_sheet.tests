import ./drawing { draw_sheet }
import ./paging { Paging }
import ./samples { folio, lines_of, loose_folio, tucked, zigzag }

// What's shown for one sheet: its drawing, or else its problems.
pub fn show_sheet(source: [Str], index: Int) -> (Text, List<Problem>) {
  placed = evaluate_sheet(source, index + 1) catch e {
    return match e {
      Refusal(refusal) => ("", refusal.problems)
      NoSuchSheet(_) => panic("the script has this sheet")
    }
  }

  (draw_sheet(placed), [])
}

// The lines that are flagged for each of a script's sheets, when it's asked for by itself.
fn flagged_by_sheet(script: Str) -> List<List<Int>> {
  List.filled_by(script.count("sheet"), index => {
    (_, problems) = show_sheet(lines_of(script), index)
    problems.map(problem => problem.line)
  })
}

test "one sheet is laid out, with the book's pages, between sheets that can't be" {
  script = "sheet 3x2; spine left; {folio}; {loose_folio}"
  expect flagged_by_sheet(script) == [[2], [], [8]]
  expect evaluate_sheet(lines_of(script), 2).layout.paging
    == Paging { first_page: 13, leaf_count: 2 }
}

test "each odd sheet of an earlier section is flagged, before the section's own problems" {
  odd = "sheet 3x1; spine left; sheet 1x1{each("", " inside")}; spine left"
  expect flagged_by_sheet("{odd}; {folio}; {loose_folio}")[2..] == [[1, 3], [1, 3, 10]]
}

test "an odd sheet has just its usual problem in its own section, and none in an earlier one" {
  expect flagged_by_sheet("{folio}; sheet 3x1; spine left; {tucked(folio)}") == [[], [5], [5]]
}

test "a sheet is refused for the problems of its section, and for no others" {
  section = "{zigzag}; {tucked(folio)}; {tucked(loose_folio)}"
  expect flagged_by_sheet("{section}; {folio}; {tucked(folio)}; sheet 2x1; spine left")
    == [[2, 11], [2, 11], [2, 11], [], [], [19]]
}

test "a sheet in another section isn't folded, however large it is" {
  halves = "fold top over bottom; fold left under right; ".repeat(20)
  script = "sheet 1048576 x 1048576; {halves}spine left; {folio}"
  expect evaluate_sheet(lines_of(script), 2).layout.paging.first_page == (1 << 41) + 1
}

test "a sheet that isn't there gives the count, whether or not the others can be bound" {
  script = "{folio}; {tucked(each(folio, loose_folio))}"
  number = each(Int.min_value(), 0, 3, Int.max_value())
  expect evaluate_sheet(lines_of(script), number) fails NoSuchSheet { sheet_count: 2 }
}

test "a script that can't be read is refused, whichever sheet is asked for" {
  expect flagged_by_sheet("{folio}; sheet 2x1; fold up; spine left") == [[5], [5]]
  expect evaluate_sheet(["sheet 2x1"], 9) fails Refusal { .. }
}
