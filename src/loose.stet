// Explains why a bundle can't be bound: the step responsible, and the pages that would fall out.
import ./binding { cut_edge_at_spine, fold_that_strands }
import ./bundle { Bundle }
import ./geometry { Edge, Fold, can_fold, one_leaf }
import ./layout { leaf_index }
import ./problem { PageRange, Problem }
import ./script { Sequence, SheetPlan, can_run }
import ./walk { locate_fold }

// The pages of the leaves at these places in the book.
fn page_ranges(first_page: Int, leaf_indexes: [Int]) -> List<PageRange> {
  var ranges = List<PageRange>()
  for index in leaf_indexes.sorted() {
    page = first_page + 2 * index
    if edit ranges.last() is some(range) and range.last + 1 == page {
      range.last = page + 1
    } else {
      ranges.push(PageRange { first: page, last: page + 1 })
    }
  }

  ranges
}

// If a sheet has an even number of columns, its left and right edges end up on the same side of the
// bundle, and the other side is all folds. The same goes for rows. So some spine always works,
// unless the number of leaves is odd.
fn advice(bundle: Bundle) -> Text {
  if bundle.leaves.size % 2 == 1 {
    return "A spine holds leaves in pairs, so no folding can bind a sheet with an odd number of them."
  }

  spines = Edge.all
    .filter(spine => bundle.leaves.all(leaf => cut_edge_at_spine(bundle, spine, leaf) is none))
    .map(spine => "`spine {spine.name}`")
  "With these folds, {spines.join(" or ")} would hold every leaf."
}

// The loose leaves that one step is responsible for.
data Stranded { cut_edges: List<Edge> = [], leaf_indexes: List<Int> = [] }

// Groups the loose leaves by the index of the fold that's responsible. That's none for them all if
// the spine has no crease.
fn find_stranded(plan: SheetPlan, folds: [Fold], bundle: Bundle) -> List<(Size?, Stranded)> {
  require bundle.extent == one_leaf
  proved require can_fold(plan.sheet, folds)

  spine = plan.binding.spine
  var groups = List<(Size?, Stranded)>()
  for edge in Edge.all {
    var leaf_indexes = List<Int>()
    for depth, leaf in bundle.leaves {
      if cut_edge_at_spine(bundle, spine, leaf) == edge {
        leaf_indexes.push(leaf_index(plan.binding, bundle.leaves.size, depth))
      }
    }

    if leaf_indexes.is_empty() { continue }
    culprit = fold_that_strands(plan.sheet, folds, edge)
    if edit groups.first_where(group => group.0 == culprit) is some(group) {
      group.1.cut_edges.push(edge)
      group.1.leaf_indexes.append(leaf_indexes)
    } else {
      groups.push((culprit, Stranded { cut_edges: [edge], leaf_indexes }))
    }
  }

  groups.sorted_by(group => group.0 else 0)
}

// Returns a Problem for each step that's responsible for a loose leaf. `bundle` is the plan's sheet
// after its `folds`.
pub fn explain_loose_leaves(
  sequences: [Sequence],
  plan: SheetPlan,
  folds: [Fold],
  bundle: Bundle,
) -> List<Problem> {
  require bundle.extent == one_leaf
  proved require can_run(sequences, plan.steps), can_fold(plan.sheet, folds)

  find_stranded(plan, folds, bundle).map(((culprit, stranded)) => {
    leaves = stranded.leaf_indexes.size.with_noun("leaf", "leaves")
    loose_pages = page_ranges(plan.first_page, stranded.leaf_indexes)
    spine = plan.binding.spine.name
    index = culprit else return Problem {
      line: plan.spine_line,
      message: "the bundle has no fold at its {spine} edge, so {leaves} would be loose",
      loose_pages,
      advice: advice(bundle),
    }

    edges = stranded.cut_edges.map(edge => edge.name).join(" and ")
    noun = if stranded.cut_edges.size == 1 { "edge" } else { "edges" }
    cause = "It puts the sheet's {edges} {noun} in line with a crease that ends up at the spine (line {plan.spine_line})."
    (line, uses) = locate_fold(sequences, plan.steps, index)
    Problem {
      line,
      uses,
      message: "this fold prevents binding: {leaves} would be loose",
      cause,
      loose_pages,
      advice: advice(bundle),
    }
  })
}
