// What's wrong with a script, and how that's shown to its author.
import ./geometry { Edge }

// A line that runs a named sequence.
pub data Use { line: Int, name: Text }

// The pages from `first` to `last`, including both. The claims about a refusal rely on there being
// at least one, since a problem with an empty range could blame any step.
pub data PageRange { first: Int, last: Int } where first <= last

pub spec fn includes(ranges: [PageRange], page: Int) -> Bool {
  any range in ranges { range.first <= page <= range.last }
}

// Two leaves, each by its first page, whose crease keeps their sheet from opening at its center.
pub data JoinedLeaves { earlier_page: Int, later_page: Int, is_at_spine: Bool }

fn JoinedLeaves.explain(self) -> Text {
  leaves = "pages {@earlier_page}-{@earlier_page + 1} to pages {@later_page}-{@later_page + 1}"
  if @is_at_spine {
    "It makes a crease at the spine that joins {leaves}, so both leaves are on one side of the center."
  } else {
    "It makes a crease away from the spine that joins {leaves}, and so closes the center."
  }
}

// What another spine could do for a sheet that would lose leaves.
pub type SpineAdvice =
  | use_any_of(List<Edge>)  // Each of these would leave the sheet with no problem.
  | none_holds  // The sheet has an odd number of leaves.
  | none_opens  // The sheet has to open, and doesn't at any spine that holds its leaves.

pub spec fn suggests(advice: SpineAdvice, spine: Edge) -> Bool {
  advice is :use_any_of(spines) and spines.has(spine)
}

fn SpineAdvice.explain(self) -> Text {
  match self {
    :use_any_of(spines) => {
      steps = spines.map(spine => "`spine {spine.name}`")
      "With these folds, {steps.join(" or ")} would hold every leaf."
    }
    :none_holds =>
      "A spine holds leaves in pairs, so no folding can bind a sheet with an odd number of them."
    :none_opens =>
      "With these folds, no spine would hold every leaf and let the sheet open at its center."
  }
}

// Lines are counted from 1. If `line` is in a sequence, `uses` says how the sheet got there,
// innermost first. The `cause` and the `advice` are sentences. A problem with `loose_pages` has
// `spine_advice` too.
pub data Problem {
  line: Int,
  uses: List<Use> = [],
  message: Text,
  cause: Text? = none,
  loose_pages: List<PageRange> = [],
  spine_advice: SpineAdvice? = none,
  joined_leaves: JoinedLeaves? = none,
  advice: Text? = none,
}

// The sentences that follow the message.
pub fn Problem.notes(self) -> List<Text> {
  var notes = List<Text>()
  if @cause is some(cause) { notes.push(cause) }
  if not @loose_pages.is_empty() {
    ranges = @loose_pages.map(range => "{range.first}-{range.last}")
    notes.push("Pages {ranges.join(", ")} would fall out.")
  }

  if @spine_advice is some(advice) { notes.push(advice.explain()) }
  if @joined_leaves is some(joined) { notes.push(joined.explain()) }
  if @advice is some(advice) { notes.push(advice) }
  notes
}

fn add_place(edit out: List<Text>, file: Str, source: [Str], line: Int, message: Str) {
  out.push("{file}:{line}: {message}")

  // An empty script has no line to quote.
  if source.get(line - 1) is some(text) { out.push("{"{line}".pad_start(5)} | {text.trim()}") }
}

// `source` has the lines of the script that's called `file`.
pub fn Problem.describe(self, file: Str, source: [Str]) -> Text {
  var out = List<Text>()
  add_place(edit out, file, source, @line, "error: {@message}")
  for use in @uses {
    add_place(edit out, file, source, use.line, "note: that's in `{use.name}`, which is used here")
  }

  for note in @notes() { out.push("  {note}") }

  // Standard error lets color codes through, and a script's could hide the rest of the message.
  out.join("\n").replace("\u{1b}", `\x1b`)
}

// One bad sheet spoils its section and the book, so a refusal comes with no layout at all.
pub type Refusal { pub readonly problems: List<Problem> }
  claim not @problems.is_empty()

pub fn Refusal.new(take problems: List<Problem>) -> Refusal {
  proved require not problems.is_empty()

  Refusal { problems }
}

test "a problem quotes its line" {
  problem = Problem { line: 2, message: "no such edge", advice: "Try left." }
  expect problem.describe("a.fold", ["sheet 2 x 1", "  spine up"])
    == "a.fold:2: error: no such edge\n    2 | spine up\n  Try left."
}

test "a script's escape codes are shown, and not obeyed" {
  expect Problem { line: 1, message: "odd" }.describe("a", ["\u{1b}[8m"]).ends_with(`| \x1b[8m`)
}
