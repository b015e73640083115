// Writes scripts of several sheets in the ways that a planner might, and checks each sheet on the
// model of paper.
import random
import ./drawing { draw }
import ./evaluate { evaluate }
import ./paper { Heading }
import ./press { Job, check_layout, check_refusal, heads_for, random_job }

// For each fold that a statement makes, `traces` has the lines inside sequences that lead to it,
// innermost first.
data Statement { text: Text, traces: List<List<Int>> = [[]] }

// `named` has the `do` statement for each run of folds that has been defined.
type Writer { rng: random.Rng, lines: List<Text> = [], named: Map<Text, Statement> = Map() }

fn Writer.tosses_heads(edit self) -> Bool { @rng.below(2) == 0 }

// Returns the line's number.
fn Writer.add_line(edit self, text: Str) -> Int {
  if @rng.below(4) == 0 {
    @lines.push(if @tosses_heads() { "" } else { "# spine left" })
  }

  @lines.push(if @tosses_heads() { "{text}" } else { "\t{text.replace(" ", "  ")}# end" })
  @lines.size
}

// Returns the whole trace of each fold.
fn Writer.add_statements(edit self, statements: [Statement]) -> List<List<Int>> {
  var traces = List<List<Int>>()
  for statement in statements {
    line = @add_line(statement.text)
    for trace in statement.traces { traces.push(trace + [line]) }
  }

  traces
}

// Returns statements that make these folds, and defines the sequences that they use.
fn Writer.group(edit self, folds: [Text]) -> List<Statement> {
  var statements = List<Statement>(), rest = folds
  while not rest.is_empty() {
    is_named = @rng.below(3) == 0
    size = if is_named { 1 + @rng.below(rest.size) } else { 1 }
    statements.push(if is_named { @name(rest[..size]) } else { Statement { text: rest[0] } })
    rest = rest[size..]
  }

  statements
}

fn Writer.name(edit self, folds: [Text]) -> Statement {
  key = folds.join(";")
  if @named.get(key) is some(statement) { return statement }

  body = @group(folds)
  name = "run-{@lines.size}"
  _ = @add_line("define {name}")
  statement = Statement { text: "do {name}", traces: @add_statements(body) }
  _ = @add_line("end")
  @named[key] = statement
  statement
}

// A fold in half may leave out its count.
fn Writer.spell_folds(edit self, job: Job) -> List<Text> {
  var folds = List<Text>(), width = job.columns, height = job.rows
  for move in job.moves {
    edit length = if move.edge.x != 0 { width } else { height }
    count = if 2 * move.flap == length and @tosses_heads() { "" } else { " {move.flap}" }
    way = if move.is_over { "over" } else { "under" }
    folds.push("fold {move.edge.name}{count} {way} {move.edge.opposite}")
    length = max(move.flap, length - move.flap)
  }

  folds
}

// `steps` has the trace of each fold, and then the spine's line.
data Sheet { job: Job, spine: Heading, head: Heading, first_page: Int, steps: List<List<Int>> }

fn Writer.add_sheet(edit self, job: Job, spine: Heading, first_page: Int) -> Sheet {
  // Its sequences are defined either above the sheet or inside it.
  opening = "sheet {job.columns} x {job.rows}"
  defines_inside = @tosses_heads()
  if defines_inside { _ = @add_line(opening) }
  statements = @group(@spell_folds(job))
  if not defines_inside { _ = @add_line(opening) }
  var steps = @add_statements(statements)

  head = @rng.choice(heads_for(spine)) else panic("a spine has two heads")
  clause = if head is :top | :left and @tosses_heads() { "" } else { " head {head.name}" }
  steps.push([@add_line("spine {spine.name}{clause}")])
  Sheet { job, spine, head, first_page, steps }
}

// If `must_bind`, each sheet has to have an even number of leaves.
fn write_book(sizes: [(Int, Int)], seed: u64, must_bind: Bool) -> (List<Text>, List<Sheet>) {
  var writer = Writer { rng: random.new(seed) }, sheets = List<Sheet>(), page = 1
  for (columns, rows) in sizes {
    job = random_job(columns, rows, edit writer.rng)
    spines = if must_bind { job.good_spines() } else { copy Heading.all[..] }
    spine = writer.rng.choice(spines) else panic("some spine holds an even number of leaves")
    sheets.push(writer.add_sheet(job, spine, page))
    page += 2 * columns * rows
  }

  (writer.lines, sheets)
}

fn check_book(sizes: [(Int, Int)], seed: u64, must_bind: Bool) {
  (lines, sheets) = write_book(sizes, seed, must_bind)
  bad_sheets = sheets.filter(sheet => not sheet.job.good_spines().has(sheet.spine))
  layouts = evaluate(lines.join("\n").lines()) catch refusal {
    // The problems come sheet by sheet, with one for each step that's flagged.
    var rest = refusal.problems[..]
    for Sheet { job, spine, head, first_page, steps } in bad_sheets {
      traces = rest.map(problem => [problem.line] + problem.uses.map(use => use.line))
      count = traces.count(trace => steps.has(trace))
      expect Set.of(traces[..count]).size == count
      check_refusal(job, spine, head, rest[..count], first_page, steps)
      rest = rest[count..]
    }

    expect rest.is_empty()
    return
  }

  expect bad_sheets.is_empty()
  output = draw(layouts)
  drawings = output.split_text("Sheet ").list()
  expect drawings.size == sheets.size + 1
  for index, Sheet { job, spine, head, first_page, .. } in sheets {
    pages = "pages {first_page}-{first_page + 2 * job.columns * job.rows - 1}"
    drawn = drawings[index + 1]
    expect drawn.starts_with("{index + 1}: {job.columns} x {job.rows} leaves, {pages}\n")
    check_layout(job, spine, head, drawn, first_page)
  }
}

type Leaves = Int where 1 <= it <= 5
type Sizes = List<(Leaves, Leaves)> where 1 <= it.size <= 5

test "a book of several sheets reads from its first page to its last" (sizes: Sizes, seed: u64) {
  set_time_limit(120s)
  even_sizes = sizes.map(((columns, rows)) => (columns + columns * rows % 2, Int(rows)))
  check_book(even_sizes, seed, must_bind: true)
}

test "with any spines, each sheet's loose pages are traced to their steps" (
  sizes: Sizes,
  seed: u64,
) {
  set_time_limit(120s)
  check_book(sizes.map(((columns, rows)) => (Int(columns), Int(rows))), seed, must_bind: false)
}

test "a long book reads right as its page numbers get wider" {
  set_time_limit(120s)
  check_book(List.filled(45, (4, 3)), seed: 1, must_bind: true)
}
