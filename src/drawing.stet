// Draws layouts as text.
import ./geometry { Edge }
import ./layout { Layout, Side, Spot }
import ./one_sheet { PlacedSheet }
import ./paging { Place }

const key = "Each arrow points to the top of its page. Double lines are the folds at the spine.\n"

table arrow(head: Edge) -> Str {
  :left   => "←"
  :right  => "→"
  :top    => "↑"
  :bottom => "↓"
}

// The horizontal lines of the grid, with the characters where they meet the vertical ones.
table Rule | start: Str | stroke: Str | crossing: Str | spine_crossing: Str | end: Str {
  top      | "┌"        | "─"         | "┬"           | "╥"                 | "┐"
  middle   | "├"        | "─"         | "┼"           | "╫"                 | "┤"
  spine    | "╞"        | "═"         | "╪"           | "╬"                 | "╡"
  bottom   | "└"        | "─"         | "┴"           | "╨"                 | "┘"
}

fn add_rule(edit out: Text, layout: Layout, rule: Rule, cell_width: Int) {
  out.add(rule.start)
  for column in 0..layout.sheet.columns {
    if column > 0 {
      out.add(if layout.is_spine(:across, column) { rule.spine_crossing } else { rule.crossing })
    }

    out.add(rule.stroke.repeat(cell_width))
  }

  out.add("{rule.end}\n")
}

fn add_side(edit out: Text, layout: Layout, side: Side) {
  digits = "{layout.paging.last_page()}".size
  cell_width = digits + 4  // There's an arrow and three spaces too.

  for row in 0..layout.sheet.rows {
    rule: Rule = if row == 0 {
      :top
    } else if layout.is_spine(:down, row) {
      :spine
    } else {
      :middle
    }

    add_rule(edit out, layout, rule, cell_width)

    for column in 0..layout.sheet.columns {
      page = layout.page_at(Spot { side, column, row })
      out.add(if layout.is_spine(:across, column) { "║" } else { "│" })
      out.add(" {"{page.number}".pad_start(digits)} {arrow(page.head)} ")
    }

    out.add("│\n")
  }

  add_rule(edit out, layout, :bottom, cell_width)
}

fn add_heading(edit out: Text, layout: Layout, place: Place) {
  paging = layout.paging
  out.add("Sheet {place.number}: {layout.sheet.columns} x {layout.sheet.rows} leaves, ")
  out.add("pages {paging.first_page}-")
  if paging.holds_another() {
    out.add("{paging.center()} and {paging.page_of(paging.first_half())}-")
  }

  out.add("{paging.last_page()}")
  if paging.is_inside { out.add(", inside sheet {place.number - 1}") }
  out.add("\n")
}

// The line that follows a section's innermost sheet, whose layout and place these are.
fn add_section(edit out: Text, layout: Layout, place: Place) {
  Place { number, outer_number, outer_paging } = place
  center = layout.paging.center()
  out.add("\nSection: sheets {outer_number}-{number}, ")
  out.add("pages {outer_paging.first_page}-{outer_paging.last_page()}. ")
  out.add("Sew through spread {center}-{center + 1}.\n")
}

// A sheet's part of the output, which is the same in the whole book and by itself.
fn add_sheet(edit out: Text, layout: Layout, place: Place) {
  add_heading(edit out, layout, place)
  out.add("\nFront\n")
  add_side(edit out, layout, :front)
  out.add("\nBack (turn the sheet over from left to right)\n")
  add_side(edit out, layout, :back)
  if layout.centers.size > 1 {
    spreads = layout.centers.map(page => "{page}-{page + 1}").join(", ")
    out.add("\nNote: the folds at this spine don't all nest, so one line of stitches won't do.\n")
    out.add("Sew through each of these spreads: {spreads}\n")
  }

  if layout.paging.is_inside and not layout.paging.holds_another() {
    add_section(edit out, layout, place)
  }

  out.add("\n")
}

// Draws both sides of each sheet.
pub fn draw(layouts: [Layout]) -> Text {
  var out = "", outer = 0
  for index, layout in layouts {
    if not layout.paging.is_inside { outer = index }
    place = Place {
      number: index + 1,
      outer_number: outer + 1,
      outer_paging: layouts[outer].paging,
    }

    add_sheet(edit out, layout, place)
  }

  out + key
}

pub fn draw_sheet(placed: PlacedSheet) -> Text {
  var out = ""
  add_sheet(edit out, placed.layout, placed.place)
  out + key
}
