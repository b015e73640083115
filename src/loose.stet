// Explains why a bundle can't be bound: the step responsible, and the pages that would fall out.
import ./binding {
  Binding, Culprit, bind, cut_edge_at_spine, find_culprit, holds_every_leaf, is_held,
}
import ./bundle { Bundle, Leaf }
import ./creases { responsible_step }
import ./folding { flags_step }
import ./geometry { Edge, Fold, can_fold, one_leaf }
import ./layout { leaf_in_book, leaf_index }
import ./opening { can_open, opens_at_center }
import ./paging { Paging, book_page, end_of, leaf_with }
import ./problem { PageRange, Problem, SpineAdvice, includes, suggests }
import ./script { Sequence, SheetPlan, can_run }
import ./walk { locate_fold, written_out }

// If the leaf at this place in the book is loose, the edge of the sheet that it has at the spine.
spec fn cut_edge_of(stack: [Leaf], binding: Binding, index: Int) -> Edge? {
  leaf = try leaf_in_book(stack, binding, index)
  if is_held(stack, binding.spine, leaf) { none } else { leaf.edge_toward(binding.spine) }
}

// The step that's responsible if the leaf at this place in the book is loose, and otherwise none.
// `stack` is the plan's sheet after its `folds`.
spec fn blame_for_leaf(plan: SheetPlan, folds: [Fold], stack: [Leaf], index: Int) -> Int? {
  responsible_step(plan.sheet, folds, try cut_edge_of(stack, plan.binding, index))
}

spec fn blame_for_page(plan: SheetPlan, folds: [Fold], stack: [Leaf], page: Int) -> Int? {
  blame_for_leaf(plan, folds, stack, try leaf_with(plan.paging, page))
}

// Whether this page would fall out, and the problem flags the step that's responsible.
spec fn accounts_for(
  problem: Problem,
  sequences: [Sequence],
  plan: SheetPlan,
  folds: [Fold],
  stack: [Leaf],
  page: Int,
) -> Bool {
  blame_for_page(plan, folds, stack, page) is some(step)
    and flags_step(problem, sequences, plan, step)
}

// Each page that would fall out is listed by a problem that flags the step responsible.
pub spec fn lists_every_loose_page(
  problems: [Problem],
  sequences: [Sequence],
  plan: SheetPlan,
  folds: [Fold],
  stack: [Leaf],
) -> Bool {
  every page in plan.paging.first_page..end_of(plan.paging) {
    if blame_for_page(plan, folds, stack, page) is some(step) {
      any problem in problems {
        includes(problem.loose_pages, page) and flags_step(problem, sequences, plan, step)
      }
    }
  }
}

// The problem lists some pages, and the step that it flags is responsible for losing each of them.
pub spec fn lists_only_its_own_pages(
  problem: Problem,
  sequences: [Sequence],
  plan: SheetPlan,
  folds: [Fold],
  stack: [Leaf],
) -> Bool {
  not problem.loose_pages.is_empty() and every page: Int {
    if includes(problem.loose_pages, page) {
      accounts_for(problem, sequences, plan, folds, stack, page)
    }
  }
}

spec fn are_pages_of(ranges: [PageRange], paging: Paging, leaf_indexes: [Int]) -> Bool {
  ranges.is_empty() == leaf_indexes.is_empty()
    and (every index in leaf_indexes {
      includes(ranges, book_page(paging, 2 * index))
        and includes(ranges, book_page(paging, 2 * index + 1))
    })
    and every page: Int {
      if includes(ranges, page) {
        leaf_with(paging, page) is some(index) and leaf_indexes.has(index)
      }
    }
}

// The pages of the leaves at these places in the book.
fn page_ranges(paging: Paging, leaf_indexes: [Int]) -> List<PageRange> {
  require every index in leaf_indexes { 0 <= index < paging.leaf_count }
  claim are_pages_of(result, paging, leaf_indexes)

  var ranges = List<PageRange>()
  sorted = leaf_indexes.sorted()
  for done, index in sorted {
    invariant are_pages_of(ranges, paging, sorted[..done])

    page = paging.page_of(index)
    if edit ranges.last() is some(range) and range.last + 1 == page {
      range.last = page + 1
    } else {
      ranges.push(PageRange { first: page, last: page + 1 })
    }
  }

  ranges
}

spec fn is_good_binding(stack: [Leaf], paging: Paging, binding: Binding) -> Bool {
  holds_every_leaf(stack, binding.spine)
    and (not paging.shares_section() or opens_at_center(stack, binding))
}

spec fn suggests_good_spines(advice: SpineAdvice, stack: [Leaf], paging: Paging) -> Bool {
  every binding: Binding {
    suggests(advice, binding.spine) == is_good_binding(stack, paging, binding)
  }
}

// The spines that would leave this folded sheet with no problem, or else why there are none.
fn advise_on_spines(bundle: Bundle, paging: Paging) -> SpineAdvice {
  require bundle.extent == one_leaf
  claim suggests_good_spines(result, bundle.leaves, paging)

  spines = Edge.all.filter(spine => is_good_spine(bundle, paging, spine))
  if not spines.is_empty() { return :use_any_of(spines) }

  // A spine holds leaves in pairs, so none can hold an odd number of them.
  if paging.leaf_count % 2 == 1 { return :none_holds }

  // If a sheet has an even number of columns, its left and right edges end up on the same side of
  // the bundle, and the other side is all folds. The same goes for rows. So some spine holds every
  // leaf, and was passed over only because the sheet doesn't open there.
  :none_opens
}

fn is_good_spine(bundle: Bundle, paging: Paging, spine: Edge) -> Bool {
  require bundle.extent == one_leaf
  claim every binding: Binding {
    if binding.spine == spine { result == is_good_binding(bundle.leaves, paging, binding) }
  }

  signature = bind(bundle, Binding.along(spine)) else return false
  not paging.shares_section() or can_open(signature)
}

// The places in the book of the leaves that have this edge of the sheet at the spine.
fn leaves_ending_at(bundle: Bundle, binding: Binding, edge: Edge) -> List<Int> {
  require bundle.extent == one_leaf
  claim every index in result { cut_edge_of(bundle.leaves, binding, index) == edge }
  claim every index in 0..bundle.leaves.size {
    if cut_edge_of(bundle.leaves, binding, index) == edge { result.has(index) }
  }

  var leaf_indexes = List<Int>()
  for depth, leaf in bundle.leaves {
    invariant every index in leaf_indexes { cut_edge_of(bundle.leaves, binding, index) == edge }
    invariant every index in 0..bundle.leaves.size {
      if leaf_index(binding, bundle.leaves.size, index) < depth
          and cut_edge_of(bundle.leaves, binding, index) == edge {
        leaf_indexes.has(index)
      }
    }

    if cut_edge_at_spine(bundle, binding.spine, leaf) == edge {
      leaf_indexes.push(leaf_index(binding, bundle.leaves.size, depth))
    }
  }

  leaf_indexes
}

// The loose leaves that one step is responsible for.
data Stranded { culprit: Culprit, cut_edges: List<Edge>, leaf_indexes: List<Int> }

// Whether the group has some leaves, and its culprit is a real step that's responsible for each.
spec fn is_sound(group: Stranded, plan: SheetPlan, folds: [Fold], stack: [Leaf]) -> Bool {
  (group.culprit is not :fold(fold_index) or fold_index < folds.size)
    and not group.leaf_indexes.is_empty()
    and every index in group.leaf_indexes {
      blame_for_leaf(plan, folds, stack, index) == group.culprit.step(folds.size)
    }
}

// Groups the loose leaves by the step that's responsible, in the order of those steps.
fn find_stranded(plan: SheetPlan, folds: [Fold], bundle: Bundle) -> List<Stranded> {
  require bundle.extent == one_leaf
  proved require can_fold(plan.sheet, folds)
  claim every group in result { is_sound(group, plan, folds, bundle.leaves) }
  claim every index in 0..bundle.leaves.size {
    if blame_for_leaf(plan, folds, bundle.leaves, index) is not none {
      any group in result { group.leaf_indexes.has(index) }
    }
  }

  var groups = List<Stranded>()
  for done, edge in Edge.all {
    invariant every index in 0..bundle.leaves.size {
      if cut_edge_of(bundle.leaves, plan.binding, index) is some(cut) and Int(cut) < done {
        any group in groups { group.leaf_indexes.has(index) }
      }
    }

    leaf_indexes = leaves_ending_at(bundle, plan.binding, edge)
    if leaf_indexes.is_empty() { continue }
    culprit = find_culprit(plan.sheet, folds, edge)
    if edit groups.first_where(group => group.culprit == culprit) is some(group) {
      group.cut_edges.push(edge)
      group.leaf_indexes.append(leaf_indexes)
    } else {
      groups.push(Stranded { culprit, cut_edges: [edge], leaf_indexes })
    }
  }

  groups.sorted_by(group => group.culprit.step(folds.size))
}

fn explain(
  sequences: [Sequence],
  plan: SheetPlan,
  stranded: Stranded,
  spine_advice: SpineAdvice,
) -> Problem {
  proved require can_run(sequences, plan.steps)
  proved require written_out(sequences, plan.steps).size <= Int.max_value()
  claim flags_step(
    result,
    sequences,
    plan,
    stranded.culprit.step(written_out(sequences, plan.steps).size),
  )
  claim are_pages_of(result.loose_pages, plan.paging, stranded.leaf_indexes)
  claim result.spine_advice == spine_advice

  leaves = stranded.leaf_indexes.size.with_noun("leaf", "leaves")
  loose_pages = page_ranges(plan.paging, stranded.leaf_indexes)
  spine = plan.binding.spine.name
  :fold(index) = stranded.culprit else return Problem {
    line: plan.spine_line,
    message: "the bundle has no fold at its {spine} edge, so {leaves} would be loose",
    loose_pages,
    spine_advice,
  }

  edges = stranded.cut_edges.map(edge => edge.name).join(" and ")
  noun = if stranded.cut_edges.size == 1 { "edge" } else { "edges" }
  cause = "It puts the sheet's {edges} {noun} in line with a crease that ends up at the spine (line {plan.spine_line})."
  (line, uses) = locate_fold(sequences, plan.steps, index)
  Problem {
    line,
    uses,
    message: "this fold prevents binding: {leaves} would be loose",
    cause,
    loose_pages,
    spine_advice,
  }
}

// Returns a Problem for each step that's responsible for a loose leaf. `bundle` is the plan's sheet
// after its `folds`.
pub fn explain_loose_leaves(
  sequences: [Sequence],
  plan: SheetPlan,
  folds: [Fold],
  bundle: Bundle,
) -> List<Problem> {
  require bundle.extent == one_leaf
  proved require can_run(sequences, plan.steps), can_fold(plan.sheet, folds)
  proved require folds.size == written_out(sequences, plan.steps).size
  claim lists_every_loose_page(result, sequences, plan, folds, bundle.leaves)
  claim every problem in result {
    lists_only_its_own_pages(problem, sequences, plan, folds, bundle.leaves)
  }

  claim every problem in result {
    problem.spine_advice is some(advice)
      and suggests_good_spines(advice, bundle.leaves, plan.paging)
  }

  claim result.is_empty() == holds_every_leaf(bundle.leaves, plan.binding.spine)

  spec stack = bundle.leaves
  groups = find_stranded(plan, folds, bundle)
  spine_advice = advise_on_spines(bundle, plan.paging)
  var problems = List<Problem>()
  for done, stranded in groups {
    invariant problems.size == done
    invariant every i in 0..done {
      flags_step(problems[i], sequences, plan, groups[i].culprit.step(folds.size))
        and are_pages_of(problems[i].loose_pages, plan.paging, groups[i].leaf_indexes)
    }

    problems.push(explain(sequences, plan, stranded, spine_advice))
  }

  prove every i in 0..groups.size {
    lists_only_its_own_pages(problems[i], sequences, plan, folds, stack)
  } by {
    prove is_sound(groups[i], plan, folds, stack)
  }

  prove every depth, leaf in stack {
    is_held(stack, plan.binding.spine, leaf) or not groups.is_empty()
  } by {
    prove leaf_in_book(stack, plan.binding, leaf_index(plan.binding, stack.size, depth)) == leaf
  }

  prove if not groups.is_empty() { not holds_every_leaf(stack, plan.binding.spine) } by {
    prove blame_for_leaf(plan, folds, stack, groups[0].leaf_indexes[0]) is not none
  }

  problems
}
