// Reads a script, which has one statement on each line. README.md describes the language.
import ./binding { Binding }
import ./geometry { Edge, Extent, Length, Way }
import ./paging { Paging, Unnumbered, is_paginated, paginate }
import ./problem { Problem }

// A fold with no `flap` folds the bundle in half, however large it is by then.
pub data FoldStep { edge: Edge, way: Way, flap: Length? }

// `run` holds an index in the script's `sequences`.
pub type Action = fold(FoldStep) | run(Size)

pub data Step { line: Int, action: Action }

// A sequence has at least one step, and only runs those that were defined before it. So however
// they nest, running one soon reaches a fold, and a sheet only allows so many of those.
pub data Sequence { name: Text, line: Int, steps: List<Step> = [] }

pub data SheetPlan {
  sheet: Extent,
  paging: Paging,
  steps: List<Step>,
  binding: Binding,
  sheet_line: Int,
  spine_line: Int,
} where paging.leaf_count == sheet.columns * sheet.rows

pub type Script { pub readonly sequences: List<Sequence>, pub readonly sheets: List<SheetPlan> }
  claim are_in_order(@sequences)
  claim every plan in @sheets { runs_only_first(@sequences.size, plan.steps) }
  claim is_paginated(@sheets.map(plan => plan.paging))

// Whether these steps run only the first `count` sequences of the script.
pub spec fn runs_only_first(count: Int, steps: [Step]) -> Bool {
  every step in steps {
    if step.action is :run(index) { index < count }
  }
}

// Whether each sequence runs only those that were defined before it.
pub spec fn are_in_order(sequences: [Sequence]) -> Bool {
  every index, sequence in sequences { runs_only_first(index, sequence.steps) }
}

// Whether a script with these sequences could have these steps in a sheet.
pub spec fn can_run(sequences: [Sequence], steps: [Step]) -> Bool {
  are_in_order(sequences) and runs_only_first(sequences.size, steps)
}

// The most items that a list can have.
const max_leaves = 1 << 48

// What's wrong with one statement. `parse` adds its line.
data Mistake { message: Text }

fn read_edge(word: Str) -> Edge {
  Edge.from_name(word)
    else fail Mistake { message: "`{word}` isn't an edge: write left, right, top or bottom" }
}

fn read_length(word: Str) -> Length {
  if word.is_empty() or not word.bytes.all(byte => byte.is_digit()) {
    fail Mistake { message: "expected a number of leaves, but found `{word}`" }
  }

  number = word.parse_digits(10) else fail Mistake { message: "{word} is too large a number" }
  Length.of(number) else fail Mistake { message: "a number of leaves has to be at least 1" }
}

// COLUMNS x ROWS
fn read_size(words: [Str]) -> Extent {
  size = words.join(" ")
  (columns, rest) = size.cut('x')
  rows = rest else ""
  if columns.is_blank() or rows.is_blank() {
    fail Mistake { message: "write a sheet as `sheet COLUMNS x ROWS`, as in `sheet 4 x 2`" }
  }

  Extent { columns: read_length(columns.trim()), rows: read_length(rows.trim()) }
}

// A size has one to three words, as in `4x2` or `4 x 2`. If these don't start with a good one,
// there's no telling where it ends, so it's taken to be all of them but a final `inside`.
fn count_size_words(words: [Str]) -> Int {
  for count in 1..=min(words.size, 3) {
    _ = read_size(words[..count]) catch _ { continue }
    return count
  }

  if words.last() == "inside" { words.size - 1 } else { words.size }
}

// A sheet whose spine hasn't been picked yet.
data OpenSheet { line: Int, sheet: Extent, is_inside: Bool, steps: List<Step> = [] }

// sheet COLUMNS x ROWS [inside]
fn read_sheet(line: Int, words: [Str]) -> OpenSheet {
  claim if succeeds { result.steps.is_empty() }

  count = count_size_words(words)
  sheet = read_size(words[..count])
  is_inside = match words[count..] {
    [] => false
    ["inside"] => true
    ["inside", stray, ..] => fail Mistake {
      message: "expected the end of the line, but found `{stray}`",
    }
    [stray, ..] => fail Mistake {
      message: "expected `inside` or the end of the line, but found `{stray}`",
    }
  }

  OpenSheet { line, sheet, is_inside }
}

// fold EDGE [COUNT] over|under OPPOSITE
fn read_fold(words: [Str]) -> FoldStep {
  if not (3 <= words.size <= 4) {
    fail Mistake {
      message: "write a fold as in `fold left over right` or `fold top 1 under bottom`",
    }
  }

  edge = read_edge(words[0])
  flap: Length? = if words.size == 4 { read_length(words[1]) } else { none }
  way_word = words[words.size - 2]
  way = Way.from_name(way_word)
    else fail Mistake { message: "expected `over` or `under`, but found `{way_word}`" }
  if read_edge(words[words.size - 1]) != edge.opposite() {
    fail Mistake {
      message: "the {edge.name} edge can only be folded {way.name} the {edge.opposite().name}",
    }
  }

  FoldStep { edge, way, flap }
}

// spine EDGE [head EDGE]
fn read_binding(words: [Str]) -> Binding {
  match words {
    [word] => Binding.along(read_edge(word))
    [spine_word, "head", head_word] => {
      spine = read_edge(spine_word)
      head = read_edge(head_word)
      if head.axis == spine.axis {
        fail Mistake { message: "the head has to be one of the two edges that meet the spine" }
      }

      Binding { spine, head }
    }
    else => fail Mistake { message: "write a spine as in `spine left` or `spine top head right`" }
  }
}

const name_bytes = ascii_set_where(c => c is 'a'..='z' | 'A'..='Z' | '0'..='9' | '_' | '-')

// define NAME, or do NAME
fn read_name(keyword: Str, words: [Str]) -> Text {
  [name] = words
    else fail Mistake { message: "write one name after `{keyword}`, as in `{keyword} quarto`" }
  if not name.bytes.all(byte => name_bytes.has(byte)) {
    fail Mistake { message: "`{name}` isn't a name: use ASCII letters, digits, - and _" }
  }

  name
}

// A sheet that has its spine. Its pages depend on the sheets after it, so they're numbered last.
data ClosedSheet { body: OpenSheet, binding: Binding, spine_line: Int }

type Parser {
  sequences: List<Sequence> = [],
  sheets: List<ClosedSheet> = [],
  leaf_count: Int = 0,
  sequence_indexes: Map<Text, Size> = Map(),
  open_sheet: OpenSheet? = none,
  open_sequence: Sequence? = none,
}
  claim are_in_order(@sequences)
  claim every closed in @sheets { runs_only_first(@sequences.size, closed.body.steps) }
  claim every name, index in @sequence_indexes {
    index < @sequences.size and @sequences[index].name == name
  }
  claim if @open_sequence is some(open) { runs_only_first(@sequences.size, open.steps) }
  claim if @open_sheet is some(open) { runs_only_first(@sequences.size, open.steps) }

fn Parser.start_sheet(edit self, take started: OpenSheet) {
  proved require started.steps.is_empty()

  if @open_sheet is some(open) {
    fail Mistake {
      message: "the sheet from line {open.line} needs a `spine` before another starts",
    }
  }

  if started.is_inside and @sheets.is_empty() {
    fail Mistake {
      message: "the first sheet can't be `inside`, since there's none before it to go into",
    }
  }

  Extent { columns, rows } = started.sheet
  if columns > (max_leaves - @leaf_count) / rows {
    fail Mistake { message: "this makes more leaves than a computer can hold" }
  }

  @open_sheet = started
  @leaf_count += columns * rows
}

fn Parser.start_sequence(edit self, line: Int, name: Str) {
  if @sequence_indexes.get(name) is some(index) {
    fail Mistake { message: "`{name}` was already defined on line {@sequences[index].line}" }
  }

  @open_sequence = Sequence { name, line }
}

fn Parser.finish_sequence(edit self, words: [Str]) {
  if not words.is_empty() { fail Mistake { message: "write `end` on a line by itself" } }
  sequence = @open_sequence.take() else fail Mistake { message: "this `end` has no `define`" }
  if sequence.steps.is_empty() { fail Mistake { message: "`{sequence.name}` has no folds" } }

  @sequence_indexes[sequence.name] = @sequences.size
  @sequences.push(sequence)
}

fn Parser.find_sequence(self, name: Str) -> Size {
  claim if succeeds { result < @sequences.size and @sequences[result].name == name }

  if @open_sequence is some(open) and open.name == name {
    fail Mistake { message: "`{name}` can't use itself" }
  }

  @sequence_indexes.get(name)
    else fail Mistake { message: "no sequence called `{name}` is defined above this line" }
}

fn Parser.add_step(edit self, step: Step) {
  proved require if step.action is :run(index) { index < @sequences.size }

  if edit @open_sequence is some(sequence) { return sequence.steps.push(step) }

  edit open = @open_sheet
    else fail Mistake { message: "there's no sheet to fold: folds go between `sheet` and `spine`" }
  open.steps.push(step)
}

fn Parser.finish_sheet(edit self, line: Int, binding: Binding) {
  open = @open_sheet.take() else fail Mistake {
    message: "there's no sheet to bind: each `sheet` has one `spine`, after its folds",
  }

  @sheets.push(ClosedSheet { body: open, binding, spine_line: line })
}

fn Parser.into_script(take self) -> Script {
  claim result.sheets.size == (old self).sheets.size

  pagings = paginate(@sheets.map(closed => Unnumbered {
    leaf_count: closed.body.sheet.columns * closed.body.sheet.rows,
    is_inside: closed.body.is_inside,
  }))

  var sheets = List<SheetPlan>()
  for index, ClosedSheet { body, binding, spine_line } in @sheets {
    sheets.push(SheetPlan {
      sheet: body.sheet,
      paging: pagings[index],
      steps: body.steps,
      binding,
      sheet_line: body.line,
      spine_line,
    })
  }

  Script { sequences: @sequences, sheets }
}

fn Parser.read_statement(edit self, line: Int, keyword: Str, words: [Str]) {
  if @open_sequence is some(open) and keyword is "sheet" | "spine" | "define" {
    fail Mistake {
      message: "`{open.name}` from line {open.line} needs an `end` before `{keyword}`",
    }
  }

  match keyword {
    "sheet" => @start_sheet(read_sheet(line, words))
    "fold" => @add_step(Step { line, action: :fold(read_fold(words)) })
    "define" => @start_sequence(line, read_name(keyword, words))
    "end" => @finish_sequence(words)
    "do" => @add_step(Step { line, action: :run(@find_sequence(read_name(keyword, words))) })
    "spine" => @finish_sheet(line, read_binding(words))
    else => fail Mistake {
      message: "expected sheet, fold, spine, define, end or do, but found `{keyword}`",
    }
  }
}

// The text of a saved script, with LF at the end of each line. Only a comment can hold anything but
// ASCII, so bytes that aren't UTF-8 do no harm. Byte-order marks are dropped everywhere, since
// each of several files that were joined may have one.
pub fn decode(input: [u8]) -> Text {
  input.utf8_lossy().replace("\r\n", "\n").replace("\r", "\n").replace("\u{feff}", "")
}

fn code_of(character: Char) -> Text { "U+{Int(character).hex(4).upper_ascii()}" }

// A statement can look right and still have a character that doesn't show, such as a no-break
// space.
fn point_out_non_ascii(statement: Str) -> Text? {
  characters = statement.char_list()
  index = try characters.find_where(character => character.utf8_size() > 1)
  code = code_of(characters[index])
  "Character {index + 1} of this line is {code}, and only a comment can have anything but ASCII."
}

// What follows one of these characters could look like a statement, though it's still the comment.
fn check_for_line_break(comment: Str, line: Int) {
  for character in comment.chars {
    if character is '\u{b}' | '\u{c}' | '\u{85}' | '\u{2028}' | '\u{2029}' {
      fail Problem {
        line,
        message: "this comment has {code_of(character)}, which some editors show as a new line",
      }
    }
  }
}

// Fails with the first Problem.
pub fn parse(source: [Str]) -> Script {
  claim if succeeds { not result.sheets.is_empty() }

  var parser = Parser {}
  for index, text in source {
    line = index + 1
    (statement, rest) = text.cut('#')
    words = statement.words().list()
    if words is [keyword, ..] {
      parser.read_statement(line, keyword, words[1..]) catch mistake {
        fail Problem { line, message: mistake.message, cause: point_out_non_ascii(statement) }
      }
    }

    if rest is some(comment) { check_for_line_break(comment, line) }
  }

  if parser.open_sequence is some(open) {
    fail Problem { line: open.line, message: "`{open.name}` has no `end`" }
  }

  if parser.open_sheet is some(open) {
    fail Problem {
      line: open.line,
      message: "this sheet has no spine: end its folds with a line such as `spine left`",
    }
  }

  if parser.sheets.is_empty() {
    fail Problem {
      line: max(source.size, 1),
      message: "the script has no sheet: start one with a line such as `sheet 4 x 2`",
    }
  }

  parser.into_script()
}
