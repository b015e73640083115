// The sheets that tests build their scripts from. Each runs from its `sheet` line to its `spine`
// line, and has no line break after that.

pub const folio = """
  sheet 2 x 1
  fold left under right
  spine left
  """

// Its spine is on the open edge, so both its leaves are loose.
pub const loose_folio = """
  sheet 2 x 1
  fold left under right
  spine right
  """

// A script needs this before a `quarto` or an `octavo`.
pub const define_quarto = """
  define quarto
    fold top under bottom
    fold left under right
  end
  """

pub const quarto = """
  sheet 2 x 2
  do quarto
  spine left
  """

pub const octavo = """
  sheet 4 x 2
  fold left under right
  do quarto
  spine left
  """

// This is bound on its first fold, so it holds its leaves but doesn't open at its center.
pub const shut_quarto = """
  sheet 2 x 2
  fold left under right
  fold top under bottom
  spine left
  """

// This holds its leaves in two pairs that lie side by side, so it doesn't open either.
pub const zigzag = """
  sheet 4 x 1
  fold left 1 over right
  fold left 1 under right
  fold left over right
  spine left
  """

// The last fold leaves both gates loose.
pub const gate_fold = """
  sheet 4 x 1
  fold left 1 over right
  fold right 1 over left
  fold left over right
  spine left
  """

// The same sheet, inside the one before it.
pub fn tucked(sheet: Str) -> Text {
  (sheet_line, some(steps)) = sheet.cut('\n') else panic("a sheet has several lines")
  "{sheet_line} inside\n{steps}"
}

// So that a short script fits on one line of a test, a semicolon ends a line too.
pub fn lines_of(script: Str) -> List<Str> {
  script.lines().flat_map(line => line.split(';').list())
}
