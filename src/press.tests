// Runs scripts, prints what's drawn on the model in paper.tests, folds it and reads it.
import random
import ./drawing { draw }
import ./evaluate { evaluate }
import ./paper { Heading, Joint, Paper }
import ./problem { Problem }

pub data Move { edge: Heading, flap: Int, is_over: Bool }

// A sheet and its folds so far, after which the bundle is `width` by `height`.
pub data Job { columns: Int, rows: Int, width: Int, height: Int, moves: List<Move> = [] }

fn Job.new(columns: Int, rows: Int) -> Job { Job { columns, rows, width: columns, height: rows } }

// Every fold that could come next.
fn Job.choices(self) -> List<Move> {
  var moves = List<Move>()
  for edge in Heading.all {
    length = if edge.x != 0 { @width } else { @height }
    for flap in 1..length {
      for is_over in [true, false] { moves.push(Move { edge, flap, is_over }) }
    }
  }

  moves
}

fn Job.add(edit self, move: Move) {
  edit length = if move.edge.x != 0 { @width } else { @height }
  length = max(move.flap, length - move.flap)
  @moves.push(move)
}

pub fn random_job(columns: Int, rows: Int, edit rng: random.Rng) -> Job {
  var job = Job(columns, rows)
  while job.choices() is [_, ..] {
    job.add(rng.choice(job.choices()) else panic("there's a choice"))
  }

  job
}

// With no `flap`, it's a fold in half.
pub fn fold_line(edge: Heading, is_over: Bool, flap: Int? = none) -> Text {
  count = if flap is some(leaves) { " {leaves}" } else { "" }
  "fold {edge.name}{count} {if is_over { "over" } else { "under" }} {edge.opposite}"
}

// The fold with index i is on line i + 2.
fn Job.script(self, spine: Heading, head: Heading) -> Text {
  folds = @moves.map(move => "{fold_line(move.edge, move.is_over, move.flap)}\n")
  "sheet {@columns} x {@rows}\n{folds.join("")}spine {spine.name} head {head.name}"
}

// The paper after each fold. A sheet that's never folded has just itself.
fn Job.history(self, take paper: Paper) -> List<Paper> {
  if @moves.is_empty() { return [paper] }

  var history = List<Paper>()
  for move in @moves {
    paper.fold(move.edge, move.flap, move.is_over)
    history.push(paper)
  }

  history
}

// The spines that would hold every leaf.
pub fn Job.good_spines(self) -> List<Heading> {
  var paper = Paper(@columns, @rows)
  for move in @moves { paper.fold(move.edge, move.flap, move.is_over) }
  Heading.all.filter(spine => not paper.conjugates(spine, heads_for(spine)[0]).has(none))
}

// The joints that keep the folded sheet from opening at its center.
pub fn Job.bad_joints(self, spine: Heading, head: Heading) -> List<Joint> {
  history = @history(Paper(@columns, @rows))
  half = @columns * @rows / 2
  history[history.size - 1].joints(history, spine, head).filter(joint => {
    is_in_one_half = joint.places.0 / half == joint.places.1 / half
    if joint.is_at_spine { is_in_one_half } else { not is_in_one_half }
  })
}

// The spines that would hold every leaf and let the sheet open at its center.
pub fn Job.opening_spines(self) -> List<Heading> {
  @good_spines().filter(spine => @bad_joints(spine, heads_for(spine)[0]).is_empty())
}

// What a planner should be told when this sheet would lose leaves.
fn Job.advice(self, has_to_open: Bool) -> Text {
  if @columns * @rows % 2 == 1 {
    return "A spine holds leaves in pairs, so no folding can bind a sheet with an odd number of them."
  }

  spines = if has_to_open { @opening_spines() } else { @good_spines() }
  if has_to_open and spines.is_empty() {
    return "With these folds, no spine would hold every leaf and let the sheet open at its center."
  }

  names = spines.map(spine => "`spine {spine.name}`")
  "With these folds, {names.join(" or ")} would hold every leaf."
}

pub fn heads_for(spine: Heading) -> List<Heading> {
  Heading.all.filter(head => (head.x == 0) != (spine.x == 0))
}

// The rows of pages that are drawn, for the front and then the back.
fn drawn_rows(drawn: Str) -> List<List<(Int, Heading)>> {
  drawn.lines().filter(line => line.starts_with("│")).map(line => {
    line
      .replace("│", "")
      .replace("║", "")
      .words()
      .list()
      .chunks(2)
      .map(
        cell => (
          cell[0].to_int() else panic("not a page number"),
          Heading.all.first_where(heading => heading.arrow == cell[1]) else panic("not an arrow"),
        )
      )
  })
}

// Each double line has to join two leaves that stay together, and each such pair needs one.
fn check_spine_lines(drawn: Str, conjugates: [Int?], pages: [Int]) {
  rows = drawn_rows(drawn)
  var pairs = List<(Int, Int)>(), row = 0
  for line in drawn.lines() {
    if line.starts_with("╞") {
      for column, (page, _) in rows[row] { pairs.push((page, rows[row - 1][column].0)) }
    } else if line.starts_with("│") {
      for column, bar in line.char_list().filter(c => c == '│' or c == '║') {
        if bar == '║' { pairs.push((rows[row][column].0, rows[row][column - 1].0)) }
      }

      row += 1
    }
  }

  expect pairs.size == conjugates.size
  expect pairs.all(((a, b)) => conjugates[leaf_of(pages, a)] == leaf_of(pages, b))
}

fn leaf_of(pages: [Int], page: Int) -> Int {
  (pages.find(page) else panic("another sheet's page")) / 2
}

// `drawn` is what's drawn for one sheet, which should have these `pages` of the book. Returns the
// first pages of each two leaves that are joined at the spine.
pub fn check_layout(
  job: Job,
  spine: Heading,
  head: Heading,
  drawn: Str,
  pages: [Int],
) -> List<(Int, Int)> {
  rows = drawn_rows(drawn)
  expect rows.size == 2 * job.rows and rows.all(row => row.size == job.columns)

  var sheet = Paper(job.columns, job.rows)
  sheet.print_and_turn(rows[..job.rows])
  sheet.print_and_turn(rows[job.rows..])
  for move in job.moves { sheet.fold(move.edge, move.flap, move.is_over) }
  expect sheet.read(spine, head) == pages.map(page => (page, true))

  conjugates = sheet.conjugates(spine, head)
  expect not conjugates.has(none)
  check_spine_lines(drawn, conjugates, pages)

  var spreads = List<Text>(), pairs = List<(Int, Int)>()
  for place, conjugate in conjugates {
    page = pages[2 * place + 1]
    if conjugate == place + 1 { spreads.push("{page}-{page + 1}") }
    if conjugate is some(other) { pairs.push((pages[2 * place], pages[2 * other])) }
  }

  expect drawn.contains("spreads: {spreads.join(", ")}\n") == (spreads.size > 1)
  expect drawn.contains("Sew through") == (spreads.size > 1)
  pairs
}

// The pages in a note such as "Pages 1-4, 7-8 would fall out."
fn pages_in(note: Str) -> List<Int> {
  note.trim_prefix("Pages ").trim_suffix(" would fall out.").split(',').list().flat_map(range => {
    ends = range.trim().split('-').map(end => end.to_int() else panic("not a page number"))
    List.filled_by(ends[1] - ends[0] + 1, index => ends[0] + index)
  })
}

// The line that's flagged, and then the lines of the uses that led to it.
pub fn trace_of(problem: Problem) -> List<Int> {
  [problem.line] + problem.uses.map(use => use.line)
}

// `steps` has the trace of each fold, and then of the spine.
pub fn check_refusal(
  job: Job,
  spine: Heading,
  head: Heading,
  problems: [Problem],
  pages: [Int],
  steps: [List<Int>],
  has_to_open: Bool = false,
) {
  history = job.history(Paper(job.columns, job.rows))
  folded = history[history.size - 1]
  var loose = List<(Int, List<Int>)>()
  for place, conjugate in folded.conjugates(spine, head) {
    if conjugate is not none { continue }
    step = steps[folded.stranding_fold(history, spine, head, place) else job.moves.size]
    loose.extend([(pages[2 * place], step), (pages[2 * place + 1], step)])
  }

  advice = job.advice(has_to_open)
  var flagged = List<(Int, List<Int>)>()
  for problem in problems {
    loss =
      problem.notes().first_where(note => note.starts_with("Pages")) else panic("{problem.message}")
    lost = pages_in(loss)
    for page in lost { flagged.push((page, trace_of(problem))) }

    expect problem.message.ends_with(
      " {(lost.size / 2).with_noun("leaf", "leaves")} would be loose"
    )
    expect problem.notes().last_items(2) == [loss, advice]
  }

  expect not loose.is_empty()
  expect flagged.sorted() == loose
}

// The problem has to flag the first fold that makes a bad joint, and name the earliest that it
// makes.
pub fn check_shut(joints: [Joint], problem: Problem, pages: [Int], steps: [List<Int>]) {
  first = joints.min_by(joint => (joint.fold, joint.places.0)) else panic("the sheet opens")
  expect trace_of(problem) == steps[first.fold]
  expect problem.message == "this fold keeps the sheet from opening at its center"
  expect joints.any(joint => {
    (a, b) = joint.places
    place = if joint.is_at_spine { "at" } else { "away from" }
    leaves = "pages {pages[2 * a]}-{pages[2 * a + 1]} to pages {pages[2 * b]}-{pages[2 * b + 1]}"
    joint.fold == first.fold
      and a == first.places.0
      and problem.notes()[0].starts_with("It makes a crease {place} the spine that joins {leaves},")
  })
}

// Tries each spine with each head.
fn check_job(job: Job) {
  steps = List.filled_by(job.moves.size + 1, index => List.filled(1, index + 2))
  pages = List.filled_by(2 * job.columns * job.rows, index => index + 1)
  var accepted = 0
  for spine in Heading.all {
    for head in heads_for(spine) {
      script = job.script(spine, head)
      layouts = evaluate(script.lines()) catch refusal {
        check_refusal(job, spine, head, refusal.problems, pages, steps)
        continue
      }

      _ = check_layout(job, spine, head, draw(layouts), pages)
      accepted += 1
    }
  }

  expect (accepted > 0) == (job.columns * job.rows % 2 == 0)
}

fn Job.endings(self) -> List<Job> {
  choices = @choices()
  if choices.is_empty() { return [self] }

  choices.flat_map(move => {
    var next = copy self
    next.add(move)
    next.endings()
  })
}

pub fn every_folding(columns: Int, rows: Int) -> List<Job> { Job(columns, rows).endings() }

test "every folding of a small sheet reads right, or has its loose leaves flagged" {
  set_time_limit(120s)
  (columns, rows) =
    each((1, 1), (2, 1), (1, 2), (3, 1), (1, 3), (2, 2), (3, 2), (2, 3), (4, 1), (1, 4))
  for job in every_folding(columns, rows) { check_job(job) }
}

type Leaves = Int where 1 <= it <= 8

test "a random folding of a larger sheet does too" (columns: Leaves, rows: Leaves, seed: u64) {
  set_time_limit(120s)
  var rng = random.new(seed)
  check_job(random_job(columns, rows, edit rng))
}

// A sequence has some folds in half, or uses the one before it, once or more.
type Item = half(Heading, Bool) | previous
type Items = List<Item> where 1 <= it.size <= 3

test "nested sequences give the same drawing as their folds written out" (
  inner: (Heading, Bool),
  middle: Items,
  outer: Items,
) {
  var definitions = "", folds = List<(Heading, Bool)>()
  for level, items in [[Item.half(inner.0, inner.1)], middle, outer] {
    definitions += "define s{level}\n"
    previous = replace(edit folds, [])
    for item in items {
      match item {
        :half(edge, is_over) => {
          definitions += "{fold_line(edge, is_over)}\n"
          folds.push((edge, is_over))
        }
        :previous => {
          definitions += "do s{level - 1}\n"
          folds.extend(previous)
        }
      }
    }

    definitions += "end\n"
  }

  across = folds.count(((edge, _)) => edge.x != 0)
  sheet = "sheet {1 << across} x {1 << (folds.size - across)}\n"
  spine = "spine {folds[folds.size - 1].0.name}"
  named = "{definitions}{sheet}do s2\n{spine}"
  written_out =
    sheet + folds.map(((edge, is_over)) => "{fold_line(edge, is_over)}\n").join("") + spine
  expect draw(evaluate(named.lines())) == draw(evaluate(written_out.lines()))
}
