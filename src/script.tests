// Takes a script with a semicolon between its lines, and returns what's wrong with it.
fn mistake(script: Str) -> Text {
  _ = parse(script.split(';').list()) catch problem { return "{problem.line}: {problem.message}" }
  "none"
}

test "a script is read, whatever its spacing and comments" {
  script = parse("# A note\n\n sheet 3x2\r\nfold\ttop 1  under bottom# why\nspine top".lines())
  steps = [Step { line: 4, action: :fold(FoldStep { edge: :top, way: :under, flap: 1 }) }]
  binding = Binding { spine: :top, head: :left }

  expect script.sheets == [
    SheetPlan {
      sheet: Extent { columns: 3, rows: 2 },
      paging: Paging { first_page: 1, leaf_count: 6 },
      steps,
      binding,
      sheet_line: 3,
      spine_line: 5,
    },
  ]
}

test "a sheet goes inside the one before it, to any depth, until one starts a new section" {
  sheets = ["4 x 2", "2x2 inside", "2 x 1  inside # the center", "2 x 1", "1x2 inside"]
  script = parse(sheets.map(sheet => "sheet {sheet}\nspine left\n").join("").lines())
  expect script.sheets.map(plan => plan.paging) == [
    Paging { first_page: 1, leaf_count: 8, pages_inside: 12 },
    Paging { first_page: 9, leaf_count: 4, pages_inside: 4, is_inside: true },
    Paging { first_page: 13, leaf_count: 2, is_inside: true },
    Paging { first_page: 29, leaf_count: 2, pages_inside: 4 },
    Paging { first_page: 31, leaf_count: 2, is_inside: true },
  ]
}

test "`inside` is the last word of a sheet that isn't the first" {
  expect mistake("define inside; fold left over right; end; sheet 2 x 1 inside; spine left")
    == "4: the first sheet can't be `inside`, since there's none before it to go into"

  first = "sheet 2x1; spine left"
  expect mistake("{first}; sheet {each("inside", "2 inside", "2 x inside")}")
    == "3: write a sheet as `sheet COLUMNS x ROWS`, as in `sheet 4 x 2`"

  expect mistake("{first}; sheet 2 x 1inside")
    == "3: expected a number of leaves, but found `1inside`"
  expect mistake("{first}; sheet 2 x 1 Inside")
    == "3: expected `inside` or the end of the line, but found `Inside`"
  expect mistake("{first}; sheet 2 x 1 inside 1")
    == "3: expected the end of the line, but found `1`"
  expect mistake("sheet 2x1; sheet 2x1 inside")
    == "2: the sheet from line 1 needs a `spine` before another starts"
}

test read_binding {
  ["right"]                => Binding { spine: :right, head: :top }
  ["bottom"]               => Binding { spine: :bottom, head: :left }
  ["top", "head", "right"] => Binding { spine: :top, head: :right }
}

test "a sheet's size is checked" {
  expect mistake(each("sheet", "sheet 4", "sheet 4 x", "sheet x 2"))
    == "1: write a sheet as `sheet COLUMNS x ROWS`, as in `sheet 4 x 2`"
  expect mistake("sheet 0 x 2") == "1: a number of leaves has to be at least 1"
  expect mistake("sheet -4 x 2") == "1: expected a number of leaves, but found `-4`"
  expect mistake("sheet 4 x 2 2") == "1: expected `inside` or the end of the line, but found `2`"
  expect mistake("sheet 1 x 9223372036854775808") == "1: 9223372036854775808 is too large a number"
  expect mistake("sheet 4294967296 x 4294967296")
    == "1: this makes more leaves than a computer can hold"
  expect mistake("sheet 16777216 x 16777216; spine left; sheet 1 x 1")
    == "3: this makes more leaves than a computer can hold"
}

test mistake {
  "fold left"              => "1: write a fold as in `fold left over right` or `fold top 1 under bottom`"
  "fold up over down"      => "1: `up` isn't an edge: write left, right, top or bottom"
  "fold left onto right"   => "1: expected `over` or `under`, but found `onto`"
  "fold left over top"     => "1: the left edge can only be folded over the right"
  "fold left 0 over right" => "1: a number of leaves has to be at least 1"
  "spine"                  => "1: write a spine as in `spine left` or `spine top head right`"
  "spine left head right"  => "1: the head has to be one of the two edges that meet the spine"
  "crease"                 => "1: expected sheet, fold, spine, define, end or do, but found `crease`"
}

test "statements have to come in order" {
  expect mistake("sheet 2x1; spine left; fold left over right")
    == "3: there's no sheet to fold: folds go between `sheet` and `spine`"
  expect mistake("sheet 2x1; spine left; spine left")
    == "3: there's no sheet to bind: each `sheet` has one `spine`, after its folds"
  expect mistake("sheet 2x1; sheet 2x1")
    == "2: the sheet from line 1 needs a `spine` before another starts"
  expect mistake("sheet 2x1; fold left over right")
    == "1: this sheet has no spine: end its folds with a line such as `spine left`"
  expect mistake("# nothing")
    == "1: the script has no sheet: start one with a line such as `sheet 4 x 2`"
}

test "a sequence needs a new name, a fold and an end" {
  half = "define half; fold left over right"
  expect mistake("define") == "1: write one name after `define`, as in `define quarto`"
  expect mistake("do a b") == "1: write one name after `do`, as in `do quarto`"
  expect mistake("define half:") == "1: `half:` isn't a name: use ASCII letters, digits, - and _"
  expect mistake("{half}; end; define half") == "4: `half` was already defined on line 1"
  expect mistake("define half; end") == "2: `half` has no folds"
  expect mistake("{half}; end half") == "3: write `end` on a line by itself"
  expect mistake("end") == "1: this `end` has no `define`"
  expect mistake(half) == "1: `half` has no `end`"

  keyword = each("sheet", "spine", "define")
  expect mistake("{half}; {keyword}") == "3: `half` from line 1 needs an `end` before `{keyword}`"
}

test "a sequence is used after its definition, and on a sheet" {
  half = "define half; fold left over right"
  expect mistake("{half}; do half") == "3: `half` can't use itself"
  expect mistake("sheet 2x1; do half; {half}; end")
    == "2: no sequence called `half` is defined above this line"
  expect mistake("{half}; end; do half")
    == "4: there's no sheet to fold: folds go between `sheet` and `spine`"
  expect mistake("sheet 2x1; {half}; end; do half; spine left") == "none"
}

const every_statement = """
  define half
    fold left 1 over right
  end
  sheet 2 x 1
  do half
  spine left head top
  """

test "whatever isn't ASCII is named and placed, unless it's in a comment" (drawn: Char, at: u8) {
  odd = if drawn.utf8_size() > 1 { drawn } else { '\u{200b}' }
  var lines = every_statement.lines().map(line => "{line}")
  index = each(0..6)
  statement = copy lines[index]
  column = at % (statement.size + 1)

  check_comment(index, "{odd}")

  // This comment keeps a byte-order mark from being the first thing in the script.
  lines[index] = "{statement[..column]}{odd}{statement[column..]}"
  _ = parse("# A note\n{lines.join("\n")}".lines()) catch problem {
    code = Int(odd).hex(4).upper_ascii()
    expect problem.line == index + 2
    expect problem.notes().any(note => note.contains("{column + 1} of this line is U+{code},"))
    return
  }

  panic("the script was accepted")
}

// What Unicode counts as a line break, apart from LF and CR.
table Break           | text: Str  | code: Str {
  vertical_tab        | "\u{b}"    | "000B"
  form_feed           | "\u{c}"    | "000C"
  next_line           | "\u{85}"   | "0085"
  line_separator      | "\u{2028}" | "2028"
  paragraph_separator | "\u{2029}" | "2029"
}

fn Break.message(self) -> Text {
  "this comment has U+{@code}, which some editors show as a new line"
}

// Adds a comment to a line of a good script, or else on a line of its own after the last.
fn check_comment(index: Int, comment: [u8]) {
  var lines = every_statement.lines().map(line => copy line.bytes)
  lines.push([])
  lines[index].extend(concat(["#", comment]))
  text = decode(lines.join("\n"))

  breaks = Break.all.filter(each => comment.contains(each.text))
  if breaks.min_by(each => comment.cut_bytes(each.text).0.size) is some(first) {
    _ = parse(text.lines()) catch problem {
      expect problem == Problem { line: index + 1, message: first.message() }
      return
    }

    panic("the script was accepted")
  }

  expect parse(text.lines()) == parse(every_statement.lines())
}

type CommentPart = byte(u8) | character(Char) | line_break(Break)

test "a comment is refused for its first line break, and otherwise changes nothing" (
  parts: List<CommentPart>,
) {
  comment = parts.flat_map(part => match part {
    :byte(byte) => List.filled(1, byte)
    :character(character) => concat(["{character}"])
    :line_break(line_break) => concat([line_break.text])
  })

  // LF or CR would end the comment.
  check_comment(each(0..7), comment.filter(byte => byte is not '\n' | '\r'))
}

test "a part of a line break's bytes isn't one, and doesn't hide one" {
  damaged = each(Break.next_line, :line_separator).text.bytes
  piece = if each(false, true) { damaged[1..] } else { damaged[..damaged.size - 1] }
  check_comment(0, piece)
  check_comment(0, concat([piece, each(Break.all).text]))
}

test "a wrong statement is reported before its comment, and a comment before the next line" {
  line_break = each(Break.all)
  expect mistake("end # a{line_break.text}b") == "1: this `end` has no `define`"
  expect mistake("# a{line_break.text}b; end") == "1: {line_break.message()}"
}

test "a form feed outside a comment is a space" {
  expect mistake("\u{c}; sheet 2x1\u{c}# a note; spine\u{c}left") == "none"
}

table Word | text: Str {
  inside   | "inside"
  capital  | "Inside"
  longer   | "insides"
  number   | "1"
  times    | "x"
  size     | "2x1"
}

test "after a good size, the first word that doesn't belong is named" (
  columns: u8,
  rows: u8,
  words: List<Word>,
) {
  size = "{Int(columns) + 1}{each("x", " x", "x ", " \tx ")}{Int(rows) + 1}"
  is_inside = each(false, true)
  rest = (if is_inside { [Word.inside] + words } else { copy words }).map(word => word.text)
  found = mistake("sheet 2x1; spine left; sheet {size} {rest.join(" ")}; spine left")

  allowed = Int(rest.first() == "inside")
  wanted = if allowed == 0 { "`inside` or the end" } else { "the end" }
  if rest.get(allowed) is some(stray) {
    expect found == "3: expected {wanted} of the line, but found `{stray}`"
  } else {
    expect found == "none"
  }
}

test "a bad size is still blamed, whatever follows it" {
  expect mistake("sheet 0 x 1 Inside") == "1: a number of leaves has to be at least 1"
  expect mistake("sheet 2 x 0 inside") == "1: a number of leaves has to be at least 1"

  rows = each("one Inside", "0 Inside", "inside 1")
  expect mistake("sheet 2 x {rows}") == "1: expected a number of leaves, but found `{rows}`"
}
