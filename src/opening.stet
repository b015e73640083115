// Whether a sheet opens at its center before it's trimmed, and which fold is responsible if not.
//
// Once a sheet is down to one leaf in size, there's a crease between any two leaves that were
// neighbors on the flat sheet. Those at the spine have to go around the center, so that stitches
// there hold them. Any other that did would keep the center shut.
import ./binding { Binding, Signature, adjoins, are_joined_at, holds_every_leaf }
import ./bundle { Leaf, Panel, flat_line }
import ./creases { creasing_step, creases_after_fold, is_crease, place_of }
import ./folding { flags_step }
import ./geometry { Axis, Edge, Extent, Fold, can_fold, extent_after }
import ./layout { leaf_in_book, leaf_index, leaves_come_in_pairs }
import ./paging { Paging, book_page, center_of, is_in_first_half }
import ./problem { JoinedLeaves, Problem }
import ./script { Sequence, SheetPlan, can_run }
import ./walk { locate_fold }

// Two leaves, by their places in the sheet as it's read. On the flat sheet, the later one lies
// across this `edge` of the earlier.
pub data Crease { earlier: Int, later: Int, edge: Edge }

// Whether the sheet has this crease, and it's at the spine but within one half, or else elsewhere
// but between the two halves.
pub spec fn is_bad_crease(stack: [Leaf], binding: Binding, crease: Crease) -> Bool {
  a = leaf_in_book(stack, binding, crease.earlier) else return false
  b = leaf_in_book(stack, binding, crease.later) else return false
  joins_halves =
    is_in_first_half(stack.size, crease.earlier) != is_in_first_half(stack.size, crease.later)
  crease.earlier < crease.later
    and adjoins(a.panel, crease.edge, b.panel)
    and are_joined_at(binding.spine, a, b) != joins_halves
}

pub spec fn opens_at_center(stack: [Leaf], binding: Binding) -> Bool {
  every crease: Crease { not is_bad_crease(stack, binding, crease) }
}

// Whether these two leaves are joined by a crease at the spine that goes around the spread after
// `left_page`, so that stitches through that spread go through the crease too.
spec fn are_sewn(
  stack: [Leaf],
  binding: Binding,
  paging: Paging,
  left_page: Int,
  index: Int,
  other: Int,
) -> Bool {
  a = leaf_in_book(stack, binding, index) else return false
  b = leaf_in_book(stack, binding, other) else return false
  are_joined_at(binding.spine, a, b)
    and book_page(paging, 2 * min(index, other) + 1)
      <= left_page
      < book_page(paging, 2 * max(index, other))
}

pub spec fn sews_every_leaf(
  stack: [Leaf],
  binding: Binding,
  paging: Paging,
  left_page: Int,
) -> Bool {
  every index in 0..stack.size {
    any other in 0..stack.size { are_sewn(stack, binding, paging, left_page, index, other) }
  }
}

// Any spread at the sheet's center will do, whether it's the sheet's own or one inside it.
pub proof fn open_sheet_is_sewn(stack: [Leaf], binding: Binding, paging: Paging, left_page: Int) {
  require holds_every_leaf(stack, binding.spine), opens_at_center(stack, binding)
  require paging.leaf_count == stack.size, 0 <= left_page - center_of(paging) <= paging.pages_inside
  claim sews_every_leaf(stack, binding, paging, left_page)

  prove every index in 0..stack.size {
    any other in 0..stack.size { are_sewn(stack, binding, paging, left_page, index, other) }
  } by {
    a = stack[leaf_index(binding, stack.size, index)]
    prove leaf_in_book(stack, binding, index) == a
    if stack.find_where(b => are_joined_at(binding.spine, a, b)) is some(depth) {
      other = leaf_index(binding, stack.size, depth)
      prove leaf_in_book(stack, binding, other) == stack[depth]
      earlier = min(index, other)
      later = max(index, other)
      prove not is_bad_crease(stack, binding, Crease { earlier, later, edge: binding.spine })
      prove not is_bad_crease(stack, binding, Crease {
        earlier,
        later,
        edge: binding.spine.opposite(),
      })

      prove are_sewn(stack, binding, paging, left_page, index, other)
    }
  }
}

// The index of the fold that makes a crease. `stack` is the plan's sheet after its `folds`.
spec fn maker_of(plan: SheetPlan, folds: [Fold], stack: [Leaf], crease: Crease) -> Int {
  leaf = leaf_in_book(stack, plan.binding, crease.earlier) else return folds.size
  creasing_step(plan.sheet, folds, crease.edge.axis, flat_line(leaf.panel, crease.edge))
}

// Whether these are the book's pages for a crease's leaves, with the right word on where it is.
spec fn names_crease(joined: JoinedLeaves, plan: SheetPlan, stack: [Leaf], crease: Crease) -> Bool {
  a = leaf_in_book(stack, plan.binding, crease.earlier) else return false
  b = leaf_in_book(stack, plan.binding, crease.later) else return false
  joined.earlier_page == book_page(plan.paging, 2 * crease.earlier)
    and joined.later_page == book_page(plan.paging, 2 * crease.later)
    and joined.is_at_spine == are_joined_at(plan.binding.spine, a, b)
}

// The problem flags the first fold that makes a bad crease, and names one that this fold makes.
pub spec fn flags_first_bad_crease(
  problem: Problem,
  sequences: [Sequence],
  plan: SheetPlan,
  folds: [Fold],
  stack: [Leaf],
) -> Bool {
  joined = problem.joined_leaves else return false
  problem.loose_pages.is_empty() and any crease: Crease {
    step = maker_of(plan, folds, stack, crease)
    is_bad_crease(stack, plan.binding, crease)
      and names_crease(joined, plan, stack, crease)
      and step < folds.size
      and flags_step(problem, sequences, plan, step)
      and every other: Crease {
        if is_bad_crease(stack, plan.binding, other) { step <= maker_of(plan, folds, stack, other) }
      }
  }
}

// The leaf that a reader comes to after passing `index` others.
fn leaf_at(signature: Signature, index: Int) -> Leaf {
  claim leaf_in_book(signature.bundle.leaves, signature.binding, index) == result

  stack = signature.bundle.leaves
  stack[leaf_index(signature.binding, stack.size, index)]
}

fn is_at_spine(signature: Signature, crease: Crease) -> Bool {
  leaf_at(signature, crease.earlier).edge_toward(signature.binding.spine) == crease.edge
}

// In the order of their earlier leaves.
fn find_bad_creases(signature: Signature) -> List<Crease> {
  claim every crease: Crease {
    result.has(crease) == is_bad_crease(signature.bundle.leaves, signature.binding, crease)
  }

  leaf_count = signature.bundle.leaves.size
  var indexes = Map<Panel, Int>()
  spec stack = signature.bundle.leaves
  spec binding = signature.binding
  for index in 0..leaf_count {
    invariant every panel, i in indexes {
      leaf_in_book(stack, binding, i) is some(leaf) and leaf.panel == panel
    }

    invariant every i in 0..index {
      leaf_in_book(stack, binding, i) is some(leaf) and indexes.get(leaf.panel) == i
    }

    indexes[leaf_at(signature, index).panel] = index
  }

  var creases = List<Crease>()
  for earlier in 0..leaf_count {
    invariant every crease: Crease {
      creases.has(crease) == (crease.earlier < earlier and is_bad_crease(stack, binding, crease))
    }

    for done, edge in Edge.all {
      invariant every crease: Crease {
        creases.has(crease)
          == ((crease.earlier < earlier or (crease.earlier == earlier and Int(crease.edge) < done))
            and is_bad_crease(stack, binding, crease))
      }

      later = indexes.get(leaf_at(signature, earlier).panel.neighbor(edge)) else continue
      crease = Crease { earlier, later, edge }
      joins_halves = 2 * earlier < leaf_count <= 2 * later
      if earlier < later and is_at_spine(signature, crease) != joins_halves { creases.push(crease) }
    }
  }

  creases
}

// The other head only reverses the order of the leaves, which swaps the two halves.
proof fn opens_with_either_head(stack: [Leaf], binding: Binding, other: Binding) {
  require stack.size <= Int.max_value(), stack.size % 2 == 0, binding.spine == other.spine
  claim if opens_at_center(stack, binding) { opens_at_center(stack, other) }

  if binding != other and opens_at_center(stack, binding) {
    prove every crease: Crease { not is_bad_crease(stack, other, crease) } by {
      if 0 <= crease.earlier < crease.later < stack.size {
        prove not is_bad_crease(stack, binding, Crease {
          earlier: stack.size - 1 - crease.later,
          later: stack.size - 1 - crease.earlier,
          edge: crease.edge.opposite(),
        })
      }
    }
  }
}

// The answer is the same for either head.
pub fn can_open(signature: Signature) -> Bool {
  claim every binding: Binding {
    if binding.spine == signature.binding.spine {
      result == opens_at_center(signature.bundle.leaves, binding)
    }
  } by {
    leaves_come_in_pairs(signature)
    opens_with_either_head(signature.bundle.leaves, signature.binding, binding)
    opens_with_either_head(signature.bundle.leaves, binding, signature.binding)
  }

  find_bad_creases(signature).is_empty()
}

// The index of the fold that creases this grid line of the flat sheet.
fn fold_that_creases(sheet: Extent, folds: [Fold], axis: Axis, line: Int) -> Size {
  require 0 < line < sheet.along(axis)
  proved require can_fold(sheet, folds)
  claim result < folds.size and result == creasing_step(sheet, folds, axis, line)

  var extent = sheet, place = line
  for index, fold in folds {
    invariant extent == extent_after(sheet, folds[..index])
    invariant place == place_of(sheet, folds[..index], axis, line)

    // No fold so far has creased the line.
    invariant not is_crease(sheet, folds[..index], axis, line)

    prove folds[..index + 1] == folds[..index] + [fold]
    proof creases_after_fold(sheet, folds[..index], fold, axis)
    if fold.edge.axis == axis {
      if place == extent.crease(fold) { return index }
      place = extent.line_after(fold, place)
    }

    extent = extent.after(fold)
  }

  panic("a sheet that's folded down to one leaf is creased along every line")
}

fn fold_that_makes(plan: SheetPlan, folds: [Fold], signature: Signature, crease: Crease) -> Size {
  proved require can_fold(plan.sheet, folds), signature.binding == plan.binding
  claim result < folds.size and result == maker_of(plan, folds, signature.bundle.leaves, crease)

  panel = leaf_at(signature, crease.earlier).panel
  axis = crease.edge.axis
  near_line = if axis == :across { panel.column } else { panel.row }
  fold_that_creases(plan.sheet, folds, axis, near_line + Int(crease.edge.is_far))
}

// Returns none if the sheet opens at its center. `signature` is the plan's sheet after its `folds`.
pub fn opening_problem(
  sequences: [Sequence],
  plan: SheetPlan,
  folds: [Fold],
  signature: Signature,
) -> Problem? {
  proved require can_run(sequences, plan.steps), can_fold(plan.sheet, folds)
  proved require signature.binding == plan.binding
  claim (result is none) == opens_at_center(signature.bundle.leaves, plan.binding)
  claim if result is some(problem) {
    flags_first_bad_crease(problem, sequences, plan, folds, signature.bundle.leaves)
  }

  creases = find_bad_creases(signature)
  spec stack = signature.bundle.leaves
  var makers = List<Size>()
  for done, each_crease in creases {
    invariant makers.size == done
    invariant every i in 0..done {
      makers[i] < folds.size and makers[i] == maker_of(plan, folds, stack, creases[i])
    }

    makers.push(fold_that_makes(plan, folds, signature, each_crease))
  }

  first = try makers.find_min_by(maker => maker)
  crease = creases[first]

  // This crease is a bad one, and no bad one is made before it.
  prove creases.has(crease) and is_bad_crease(stack, plan.binding, crease)

  // That's because each bad crease is in the list, with its fold at the same place in `makers`.
  prove every other: Crease {
    if is_bad_crease(stack, plan.binding, other) {
      makers[first] <= maker_of(plan, folds, stack, other)
    }
  } by {
    prove creases.has(other)
    if creases.find(other) is some(at) { prove makers[at] == maker_of(plan, folds, stack, other) }
  }

  (line, uses) = locate_fold(sequences, plan.steps, makers[first])
  Problem {
    line,
    uses,
    message: "this fold keeps the sheet from opening at its center",
    joined_leaves: JoinedLeaves {
      earlier_page: plan.paging.page_of(crease.earlier),
      later_page: plan.paging.page_of(crease.later),
      is_at_spine: is_at_spine(signature, crease),
    },
    advice: "The sheets of a section are opened at their centers, and sewn once through them all.",
  }
}
