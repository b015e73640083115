// Which page prints on each panel of the flat sheet, and which way up.
import ./binding { Binding, Signature, cut_edge_at_spine, is_held }
import ./bundle { Leaf, Panel, flat_line, is_within, line_of, shift_parity }
import ./geometry { Axis, Edge, Extent }
import ./paging { Paging, book_page, end_of, leaf_with }

// The back is always seen as it lies after the sheet is turned over from left to right.
pub type Side = front | back

// `head` is where the top of the page points, for someone who's looking at its side of the sheet.
pub data Page { number: Int, head: Edge }

data PrintedLeaf { front: Page, back: Page }

// A place for one page. Its column is counted from the left of the side that it's on.
pub data Spot { side: Side, column: Int, row: Int }

// `centers` has the left-hand page of each spread that's one piece of paper, in order. There's just
// one if all the folds at the spine nest.
pub type Layout {
  pub readonly sheet: Extent,
  pub readonly paging: Paging,
  pub readonly centers: List<Int>,
  spine_axis: Axis,
  leaves: Map<Panel, PrintedLeaf>,
}
  // No part of the sheet is left without its pages.
  claim every panel: Panel {
    if is_within(@sheet, panel.column, panel.row) { @leaves.has(panel) }
  }

pub fn Layout.page_at(self, spot: Spot) -> Page {
  require 0 <= spot.column < @sheet.columns, 0 <= spot.row < @sheet.rows
  claim never panics

  column = if spot.side == :front { spot.column } else { @sheet.columns - 1 - spot.column }
  leaf = @leaves.get(Panel { column, row: spot.row }) else panic("every panel has its pages")
  if spot.side == :front { leaf.front } else { leaf.back }
}

// Whether a grid line of the flat sheet ends up at the spine, which `impose` proves.
pub fn Layout.is_spine(self, axis: Axis, line: Int) -> Bool {
  axis == @spine_axis and line % 2 == 1
}

// A reader holds the book with its spine on the left and its head up. Returns whether that leaves
// the top of the bundle facing them.
fn opens_from_top(binding: Binding) -> Bool { binding.spine.clockwise() == binding.head }

// Where a leaf comes in the book, counted from 0, given its depth in the bundle.
pub fn leaf_index(binding: Binding, leaf_count: Int, depth: Int) -> Int {
  if opens_from_top(binding) { depth } else { leaf_count - 1 - depth }
}

fn print_leaf(leaf: Leaf, binding: Binding, first_page: Int) -> PrintedLeaf {
  head = leaf.edge_toward(binding.head)
  is_front_first = leaf.is_front_up() == opens_from_top(binding)
  PrintedLeaf {
    front: Page { number: if is_front_first { first_page } else { first_page + 1 }, head },
    back: Page {
      number: if is_front_first { first_page + 1 } else { first_page },
      head: head.from_behind(),
    },
  }
}

fn print_leaves(signature: Signature, paging: Paging) -> Map<Panel, PrintedLeaf> {
  require paging.leaf_count == signature.bundle.leaves.size
  claim every depth, leaf in signature.bundle.leaves {
    result.get(leaf.panel) is some(printed)
      and reads_right(
        signature.binding, signature.bundle.leaves.size, paging, depth, leaf, printed.front,
        printed.back,
      )
  }

  claim every panel: Panel {
    if is_within(signature.bundle.sheet, panel.column, panel.row) { result.has(panel) }
  }

  claim every _, printed in result {
    leaf_with(paging, printed.front.number) is not none
      and leaf_with(paging, printed.back.number) is not none
      and printed.front.number != printed.back.number
  }

  claim every a, first in result {
    every b, second in result { a == b or share_no_page(first, second) }
  }

  stack = signature.bundle.leaves
  var leaves = Map<Panel, PrintedLeaf>()
  for depth, leaf in stack {
    invariant every d in 0..depth {
      leaves.get(stack[d].panel) is some(printed)
        and reads_right(
          signature.binding,
          stack.size,
          paging,
          d,
          stack[d],
          printed.front,
          printed.back,
        )
    }

    // The pages that are taken so far all lie to one side of this leaf's.
    invariant every _, printed in leaves {
      if opens_from_top(signature.binding) {
        max(printed.front.number, printed.back.number) < book_page(paging, 2 * depth)
      } else {
        min(printed.front.number, printed.back.number)
          >= book_page(paging, 2 * (stack.size - depth))
      }
    }

    invariant every a, first in leaves {
      every b, second in leaves { a == b or share_no_page(first, second) }
    }

    index = leaf_index(signature.binding, stack.size, depth)
    leaves[leaf.panel] = print_leaf(leaf, signature.binding, paging.page_of(index))
  }

  leaves
}

spec fn share_no_page(a: PrintedLeaf, b: PrintedLeaf) -> Bool {
  a.front.number != b.front.number
    and a.front.number != b.back.number
    and a.back.number != b.front.number
    and a.back.number != b.back.number
}

fn find_centers(signature: Signature, paging: Paging) -> List<Int> {
  stack = signature.bundle.leaves
  var centers = List<Int>()
  for depth in 1..stack.size {
    above = stack[depth - 1]
    if above.panel.neighbor(above.edge_toward(signature.binding.spine)) == stack[depth].panel {
      index = min(
        leaf_index(signature.binding, stack.size, depth - 1),
        leaf_index(signature.binding, stack.size, depth),
      )
      centers.push(paging.page_of(index) + 1)
    }
  }

  centers.sorted()
}

pub fn impose(signature: Signature, paging: Paging) -> Layout {
  require paging.leaf_count == signature.bundle.leaves.size
  claim result.sheet == signature.bundle.sheet and result.paging == paging
  claim result.paging.leaf_count % 2 == 0
  claim reads_in_order(result, signature.bundle.leaves, signature.binding)
  claim has_no_stray_page(result)
  claim has_no_missing_page(result) by {
    reading_finds_every_page(result, signature.bundle.leaves, signature.binding)
  }

  claim marks_the_spine(result, signature.bundle.leaves, signature.binding.spine)

  // The same lines are marked when they're counted from the right, so they serve for the back too.
  claim every line in 0..result.sheet.columns + 1 {
    result.is_spine(:across, line) == result.is_spine(:across, result.sheet.columns - line)
  }

  proof odd_lines_are_at_the_spine(signature)
  proof leaves_come_in_pairs(signature)
  leaves = print_leaves(signature, paging)
  Layout {
    sheet: signature.bundle.sheet,
    paging,
    centers: find_centers(signature, paging),
    spine_axis: signature.binding.spine.axis,
    leaves,
  }
}

// Someone who turns the pages of the folded sheet finds each of them upright and in order.
pub spec fn reads_in_order(layout: Layout, stack: [Leaf], binding: Binding) -> Bool {
  every depth, leaf in stack {
    Panel { column, row } = leaf.panel
    is_within(layout.sheet, column, row)
      and reads_right(
        binding,
        stack.size,
        layout.paging,
        depth,
        leaf,
        layout.page_at(Spot { side: :front, column, row }),
        layout.page_at(Spot { side: :back, column: layout.sheet.columns - 1 - column, row }),
      )
  }
}

// The number of the page at a spot, or none if that's off the sheet.
pub spec fn number_at(layout: Layout, spot: Spot) -> Int? {
  if is_within(layout.sheet, spot.column, spot.row) { layout.page_at(spot).number } else { none }
}

// Each spot has one of the sheet's own pages, and no two spots have the same one.
pub spec fn has_no_stray_page(layout: Layout) -> Bool {
  every spot: Spot {
    if number_at(layout, spot) is some(number) {
      leaf_with(layout.paging, number) is not none
        and every other: Spot { other == spot or number_at(layout, other) != number }
    }
  }
}

// Each of the sheet's own pages is printed somewhere on it.
pub spec fn has_no_missing_page(layout: Layout) -> Bool {
  every page in layout.paging.first_page..end_of(layout.paging) {
    if leaf_with(layout.paging, page) is not none { prints(layout, page) }
  }
}

spec fn prints(layout: Layout, page: Int) -> Bool {
  any spot: Spot { number_at(layout, spot) is some(number) and number == page }
}

proof fn reading_finds_every_page(layout: Layout, stack: [Leaf], binding: Binding) {
  require reads_in_order(layout, stack, binding), stack.size == layout.paging.leaf_count
  claim has_no_missing_page(layout)

  prove every page in layout.paging.first_page..end_of(layout.paging) {
    if leaf_with(layout.paging, page) is not none { prints(layout, page) }
  } by {
    index = leaf_with(layout.paging, page) else 0
    depth = if opens_from_top(binding) { index } else { stack.size - 1 - index }
    Panel { column, row } = stack[depth].panel
    prove is_within(layout.sheet, column, row)
    front = number_at(layout, Spot { side: :front, column, row })
    back = number_at(layout, Spot { side: :back, column: layout.sheet.columns - 1 - column, row })
    prove (front is some(a) and a == page) or (back is some(b) and b == page)
  }
}

// A line of the sheet is marked as the spine exactly if the leaves beside it have it there.
pub spec fn marks_the_spine(layout: Layout, stack: [Leaf], spine: Edge) -> Bool {
  every leaf in stack {
    every edge: Edge {
      is_within(layout.sheet, leaf.panel.column, leaf.panel.row)
        and layout.is_spine(edge.axis, flat_line(leaf.panel, edge)) == lies_at(spine, leaf, edge)
    }
  }
}

// Whether this edge of the flat leaf lies along `spine`, in a bundle that's one leaf in size.
spec fn lies_at(spine: Edge, leaf: Leaf, edge: Edge) -> Bool {
  edge.axis == spine.axis and line_of(leaf, edge) == if spine.is_far { 1 } else { 0 }
}

// The lines along an axis go to the spine and to the opposite edge in turn. The corner leaf is
// held, so it has line 1 at the spine, and not the sheet's edge.
proof fn odd_lines_are_at_the_spine(signature: Signature) {
  claim every leaf in signature.bundle.leaves {
    every edge: Edge {
      lies_at(signature.binding.spine, leaf, edge)
        == (edge.axis == signature.binding.spine.axis and flat_line(leaf.panel, edge) % 2 == 1)
    }
  }

  stack = signature.bundle.leaves
  spine = signature.binding.spine
  prove stack.count(leaf => leaf.panel == Panel { column: 0, row: 0 }) == 1
  prove every leaf in stack {
    is_within(signature.bundle.sheet, leaf.panel.column, leaf.panel.row)
  }

  if stack.first_where(leaf => leaf.panel == Panel { column: 0, row: 0 }) is some(corner) {
    prove is_held(stack, spine, corner)
    prove shift_parity(corner, spine.axis) == if spine.is_far { 0 } else { 1 }
    prove every leaf in stack {
      shift_parity(leaf, spine.axis) == shift_parity(corner, spine.axis)
    }
  }
}

// The leaf in the far corner is held too, so the sheet's far edge is an even line.
pub proof fn leaves_come_in_pairs(signature: Signature) {
  claim signature.bundle.sheet.along(signature.binding.spine.axis) % 2 == 0
  claim signature.bundle.leaves.size % 2 == 0

  odd_lines_are_at_the_spine(signature)
  stack = signature.bundle.leaves
  spine = signature.binding.spine
  far = Panel { column: signature.bundle.sheet.columns - 1, row: signature.bundle.sheet.rows - 1 }
  if stack.first_where(leaf => leaf.panel == far) is some(corner) {
    prove cut_edge_at_spine(signature.bundle, spine, corner) is none
  }
}

// The rest describes a reader, who goes from the ink on the sheet to the book. It works with
// vectors on the table, with x to the right and y toward the bottom.

spec fn x_of(edge: Edge) -> Int {
  match edge {
    :left => -1
    :right => 1
    :top | :bottom => 0
  }
}

spec fn y_of(edge: Edge) -> Int {
  match edge {
    :top => -1
    :bottom => 1
    :left | :right => 0
  }
}

spec fn sign(is_reversed: Bool) -> Int {
  if is_reversed { -1 } else { 1 }
}

// Whether a page that's printed on this side of the leaf has its top at `head` of the bundle.
spec fn is_upright(page: Page, side: Side, leaf: Leaf, head: Edge) -> Bool {
  x_of(page.head) * sign(side == :back) * sign(leaf.across.is_mirrored) == x_of(head)
    and y_of(page.head) * sign(leaf.down.is_mirrored) == y_of(head)
}

// How many pages the reader passes before coming to this side of the leaf.
spec fn pages_before(binding: Binding, leaf_count: Int, depth: Int, leaf: Leaf, side: Side) -> Int {
  faces_up = sign(side == :back) * sign(leaf.across.is_mirrored) * sign(leaf.down.is_mirrored) > 0
  from_top = 2 * depth + if faces_up { 0 } else { 1 }
  if is_spine_on_left(binding) { from_top } else { 2 * leaf_count - 1 - from_top }
}

// Whether the spine is on the left for someone who looks down on the bundle with its head up.
spec fn is_spine_on_left(binding: Binding) -> Bool {
  Binding { spine, head } = binding
  x_of(spine) * y_of(head) - y_of(spine) * x_of(head) > 0
}

// The leaf that the reader comes to after passing `index` others, or none if there's no such leaf.
pub spec fn leaf_in_book(stack: [Leaf], binding: Binding, index: Int) -> Leaf? {
  stack.get(if is_spine_on_left(binding) { index } else { stack.size - 1 - index })
}

spec fn reads_right(
  binding: Binding,
  leaf_count: Int,
  paging: Paging,
  depth: Int,
  leaf: Leaf,
  front: Page,
  back: Page,
) -> Bool {
  front.number == book_page(paging, pages_before(binding, leaf_count, depth, leaf, :front))
    and back.number == book_page(paging, pages_before(binding, leaf_count, depth, leaf, :back))
    and is_upright(front, :front, leaf, binding.head)
    and is_upright(back, :back, leaf, binding.head)
}
