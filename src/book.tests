// Writes scripts of several sheets in the ways that a planner might, and checks each sheet on the
// model of paper.
import random
import ./drawing { draw }
import ./evaluate { evaluate }
import ./one_sheet { show_sheet }
import ./paper { Heading }
import ./problem { Problem }
import ./press {
  Job, check_layout, check_refusal, check_shut, every_folding, fold_line, heads_for, random_job,
  trace_of,
}

// For each fold that a statement makes, `traces` has the lines inside sequences that lead to it,
// innermost first.
data Statement { text: Text, traces: List<List<Int>> = [[]] }

// `named` has the `do` statement for each run of folds that has been defined.
type Writer { rng: random.Rng, lines: List<Text> = [], named: Map<Text, Statement> = Map() }

fn Writer.tosses_heads(edit self) -> Bool { @rng.below(2) == 0 }

// Returns the line's number.
fn Writer.add_line(edit self, text: Str) -> Int {
  if @rng.below(4) == 0 {
    @lines.push(if @tosses_heads() { "" } else { "# spine left" })
  }

  @lines.push(if @tosses_heads() { "{text}" } else { "\t{text.replace(" ", "  ")}# end" })
  @lines.size
}

// Returns the whole trace of each fold.
fn Writer.add_statements(edit self, statements: [Statement]) -> List<List<Int>> {
  var traces = List<List<Int>>()
  for statement in statements {
    line = @add_line(statement.text)
    for trace in statement.traces { traces.push(trace + [line]) }
  }

  traces
}

// Returns statements that make these folds, and defines the sequences that they use.
fn Writer.group(edit self, folds: [Text]) -> List<Statement> {
  var statements = List<Statement>(), rest = folds
  while not rest.is_empty() {
    is_named = @rng.below(3) == 0
    size = if is_named { 1 + @rng.below(rest.size) } else { 1 }
    statements.push(if is_named { @name(rest[..size]) } else { Statement { text: rest[0] } })
    rest = rest[size..]
  }

  statements
}

fn Writer.name(edit self, folds: [Text]) -> Statement {
  key = folds.join(";")
  if @named.get(key) is some(statement) { return statement }

  body = @group(folds)
  name = "run-{@lines.size}"
  _ = @add_line("define {name}")
  statement = Statement { text: "do {name}", traces: @add_statements(body) }
  _ = @add_line("end")
  @named[key] = statement
  statement
}

// A fold in half may leave out its count.
fn Writer.spell_folds(edit self, job: Job) -> List<Text> {
  var folds = List<Text>(), width = job.columns, height = job.rows
  for move in job.moves {
    edit length = if move.edge.x != 0 { width } else { height }
    flap: Int? = if 2 * move.flap == length and @tosses_heads() { none } else { move.flap }
    folds.push(fold_line(move.edge, move.is_over, flap))
    length = max(move.flap, length - move.flap)
  }

  folds
}

// It starts at `line`. `steps` has the trace of each fold, and then the spine's line.
data Sheet {
  job: Job,
  spine: Heading,
  head: Heading,
  is_inside: Bool,
  line: Int,
  steps: List<List<Int>>,
}

fn Writer.add_sheet(edit self, job: Job, spine: Heading, is_inside: Bool) -> Sheet {
  // Its sequences are defined either above the sheet or inside it.
  opening = "sheet {job.columns} x {job.rows}{if is_inside { " inside" } else { "" }}"
  defines_inside = @tosses_heads()
  var line = 0
  if defines_inside { line = @add_line(opening) }
  statements = @group(@spell_folds(job))
  if not defines_inside { line = @add_line(opening) }
  var steps = @add_statements(statements)

  head = @rng.choice(heads_for(spine)) else panic("a spine has two heads")
  clause = if head is :top | :left and @tosses_heads() { "" } else { " head {head.name}" }
  steps.push([@add_line("spine {spine.name}{clause}")])
  Sheet { job, spine, head, is_inside, line, steps }
}

// What a sheet of a generated book is sure to do. Either needs an even number of leaves.
type Promise = nothing | holds | opens

fn Writer.add_random_sheet(
  edit self,
  size: (Int, Int),
  is_inside: Bool,
  promise: Promise,
) -> Sheet {
  loop {
    job = random_job(size.0, size.1, edit @rng)
    spines = match promise {
      :nothing => copy Heading.all[..]
      :holds => job.good_spines()
      :opens => job.opening_spines()
    }

    if @rng.choice(spines) is some(spine) { return @add_sheet(job, spine, is_inside) }
  }
}

// Tucks and gathers blank pages, and then numbers them. Returns the pages of each sheet.
fn number_by_hand(sheets: [Sheet]) -> List<List<Int>> {
  var owners = List<Int>(), center = 0
  for index, sheet in sheets {
    leaves = sheet.job.columns * sheet.job.rows
    at = if sheet.is_inside { center } else { owners.size }
    for _ in 0..2 * leaves { owners.insert(at, index) }
    center = at + 2 * (leaves - leaves / 2)
  }

  var pages = List.filled(sheets.size, List<Int>())
  for passed, owner in owners { pages[owner].push(passed + 1) }
  pages
}

fn holds_another(sheets: [Sheet], index: Int) -> Bool {
  sheets.get(index + 1) is some(next) and next.is_inside
}

// The problems come sheet by sheet, with one for each step that's flagged.
fn check_problems(sheets: [Sheet], problems: [Problem]) {
  pages = number_by_hand(sheets)
  var rest = problems
  for index, Sheet { job, spine, head, is_inside, steps, .. } in sheets {
    traces = rest.map(problem => trace_of(problem))
    count = traces.count(trace => steps.has(trace))
    expect Set.of(traces[..count]).size == count
    has_to_open = is_inside or holds_another(sheets, index)
    if not job.good_spines().has(spine) {
      check_refusal(job, spine, head, rest[..count], pages[index], steps, has_to_open)
    } else if has_to_open {
      joints = job.bad_joints(spine, head)
      expect count == min(joints.size, 1)
      if count > 0 { check_shut(joints, rest[0], pages[index], steps) }
    } else {
      expect count == 0
    }

    rest = rest[count..]
  }

  expect rest.is_empty()
}

// As in "1-8 and 21-28".
fn describe_runs(pages: [Int]) -> Text {
  starts = pages.filter(page => not pages.has(page - 1))
  ends = pages.filter(page => not pages.has(page + 1))
  List.filled_by(starts.size, index => "{starts[index]}-{ends[index]}").join(" and ")
}

fn check_drawing(sheets: [Sheet], output: Str) {
  pages = number_by_hand(sheets)
  drawings = output.split_text("Sheet ").list()
  expect drawings.size == sheets.size + 1

  // `pairs` has the leaves that are joined at the spine, in the section so far.
  var outer = 0, pairs = List<(Int, Int)>()
  for index, Sheet { job, spine, head, is_inside, .. } in sheets {
    (drawn, section) = drawings[index + 1].cut_text("\nSection: ")
    place = if is_inside { ", inside sheet {index}" } else { "" }
    runs = describe_runs(pages[index])
    expect drawn.starts_with(
      "{index + 1}: {job.columns} x {job.rows} leaves, pages {runs}{place}\n"
    )
    if not is_inside {
      outer = index
      pairs.clear()
    }

    pairs.extend(check_layout(job, spine, head, drawn, pages[index]))
    expect (section is not none) == (is_inside and not holds_another(sheets, index))
    if section is some(text) {
      // One line of stitches goes through every crease only if they all nest around it.
      whole = pages[outer..index + 1].flat_map(each => copy each).sorted()
      left = whole[whole.size / 2 - 1]
      expect pairs.all(((a, b)) => a + b == 2 * left)
      expect text.starts_with(
        "sheets {outer + 1}-{index + 1}, pages {describe_runs(whole)}. Sew through spread {left}-{left + 1}.\n\n"
      )
    }
  }
}

// Returns whether the book got a layout.
fn check_script(lines: [Text], sheets: [Sheet]) -> Bool {
  layouts = evaluate(lines.join("\n").lines()) catch refusal {
    check_problems(sheets, refusal.problems)
    return false
  }

  check_problems(sheets, [])
  check_drawing(sheets, draw(layouts))
  true
}

// If it `may_tuck`, two sheets in three go inside the one before.
fn write_book(
  sizes: [(Int, Int)],
  seed: u64,
  promise: Promise,
  may_tuck: Bool,
) -> (List<Text>, List<Sheet>) {
  var writer = Writer { rng: random.new(seed) }, sheets = List<Sheet>()
  for size in sizes {
    is_inside = may_tuck and not sheets.is_empty() and writer.rng.below(3) > 0
    sheets.push(writer.add_random_sheet(size, is_inside, promise))
  }

  (writer.lines, sheets)
}

fn check_book(sizes: [(Int, Int)], seed: u64, promise: Promise, may_tuck: Bool = false) -> Bool {
  (lines, sheets) = write_book(sizes, seed, promise, may_tuck)
  check_script(lines, sheets)
}

type Leaves = Int where 1 <= it <= 5
type Sizes = List<(Leaves, Leaves)> where 1 <= it.size <= 5

fn as_drawn(sizes: Sizes) -> List<(Int, Int)> {
  sizes.map(((columns, rows)) => (Int(columns), Int(rows)))
}

fn made_even(sizes: Sizes) -> List<(Int, Int)> {
  sizes.map(((columns, rows)) => (columns + columns * rows % 2, Int(rows)))
}

test "a book of several sheets reads from its first page to its last" (sizes: Sizes, seed: u64) {
  set_time_limit(120s)
  expect check_book(made_even(sizes), seed, :holds)
}

test "with any spines, each sheet's loose pages are traced to their steps" (
  sizes: Sizes,
  seed: u64,
) {
  set_time_limit(120s)
  _ = check_book(as_drawn(sizes), seed, :nothing, may_tuck: each(false, true))
}

test "a long book reads right as its page numbers get wider" {
  set_time_limit(120s)
  expect check_book(List.filled(45, (4, 3)), 1, :holds)
  expect check_book(List.filled(45, (4, 3)), 1, :opens, may_tuck: true)
}

test "tucked sheets that open read in order, and one line of stitches holds them" (
  sizes: Sizes,
  seed: u64,
) {
  set_time_limit(120s)
  expect check_book(made_even(sizes), seed, :opens, may_tuck: true)
}

test "each tucked sheet that doesn't open has its first bad fold flagged" (
  sizes: Sizes,
  seed: u64,
) {
  set_time_limit(120s)
  _ = check_book(made_even(sizes), seed, :holds, may_tuck: true)
}

test "every folding of a small sheet goes inside another like it, or is refused" {
  set_time_limit(120s)
  (columns, rows) = each((2, 1), (1, 2), (2, 2), (3, 2), (2, 3), (4, 1), (1, 4))
  var accepted = 0
  for seed, job in every_folding(columns, rows) {
    for spine in Heading.all {
      var writer = Writer { rng: random.new(u64(seed)) }
      sheets = [writer.add_sheet(job, spine, false), writer.add_sheet(job, spine, true)]
      accepted += Int(check_script(writer.lines, sheets))
    }
  }

  expect accepted > 0
}

test "a sheet by itself is its part of the whole book's drawing" (sizes: Sizes, seed: u64) {
  set_time_limit(120s)
  may_tuck = each(false, true)
  (lines, sheets) =
    write_book(made_even(sizes), seed, if may_tuck { :opens } else { :holds }, may_tuck)
  source = lines.map(line => line[..])
  whole = draw(evaluate(source))
  (parts, some(key)) = whole.cut_text("Each arrow") else panic("the drawing has no key")
  for index in 0..sheets.size {
    part = parts.split_text("Sheet ").list()[index + 1]
    expect show_sheet(source, index) == ("Sheet {part}Each arrow{key}", [])
  }
}

// The sheets that are sewn together with this one, and itself.
fn section_by_hand(sheets: [Sheet], index: Int) -> List<Sheet> {
  numbers = List.filled_by(sheets.size, at => sheets[..at + 1].count(sheet => not sheet.is_inside))
  List
    .filled_by(sheets.size, at => at)
    .filter(at => numbers[at] == numbers[index])
    .map(at => sheets[at])
}

fn check_each_sheet(sizes: [(Int, Int)], seed: u64, promise: Promise) {
  (lines, sheets) = write_book(sizes, seed, promise, true)
  source = lines.map(line => line[..])
  var all_problems = List<Problem>()
  _ = evaluate(source) catch refusal { all_problems = refusal.problems }
  check_problems(sheets, all_problems)

  pages = number_by_hand(sheets)
  for index, Sheet { job, spine, head, .. } in sheets {
    section = section_by_hand(sheets, index)
    steps = section.flat_map(sheet => copy sheet.steps)
    odd_lines = sheets
      .filter(sheet => sheet.line < section[0].line and sheet.job.good_spines().is_empty())
      .map(sheet => sheet.line)
    (drawn, problems) = show_sheet(source, index)
    expect problems.first_items(odd_lines.size).map(problem => problem.line) == odd_lines
    expect problems[odd_lines.size..]
      == all_problems.filter(problem => steps.has(trace_of(problem)))
    if problems.is_empty() {
      expect drawn.starts_with("Sheet {index + 1}: ")
      _ = check_layout(job, spine, head, drawn.cut_text("\nSection: ").0, pages[index])
    }
  }
}

test "in a book of even sheets, each has just its section's problems, or else reads right" (
  sizes: Sizes,
  seed: u64,
) {
  set_time_limit(120s)
  check_each_sheet(made_even(sizes), seed, each(Promise.nothing, Promise.holds))
}

test "in any book, a sheet is also refused for each earlier section's sheet that no spine holds" (
  sizes: Sizes,
  seed: u64,
) {
  set_time_limit(120s)
  check_each_sheet(as_drawn(sizes), seed, :nothing)
}
