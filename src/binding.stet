// Whether a folded bundle can be bound, and which fold is responsible if it can't.
//
// Trimming cuts every fold but those at the spine. So a leaf stays in the book only if the paper
// carries on around the spine into another leaf. It's loose if the sheet ends there instead.
import ./bundle { Bundle, Leaf, Panel, line_of }
import ./creases {
  crossing_fold_keeps_creases, is_stranded, lists_creases, parallel_fold_adds_a_crease, place_of,
  responsible_step,
}
import ./geometry { Edge, Extent, Fold, can_fold, extent_after, one_leaf }

// The edges of the folded bundle that become the book's spine and the top of its pages.
pub data Binding { spine: Edge, head: Edge } where spine.axis != head.axis

// The binding that a script gets if it names no head.
pub fn Binding.along(spine: Edge) -> Binding {
  Binding { spine, head: if spine.axis == :across { :top } else { :left } }
}

// Whether `b` is the next panel after `a`, toward `edge` of the flat sheet.
pub spec fn adjoins(a: Panel, edge: Edge, b: Panel) -> Bool {
  step = if edge.is_far { 1 } else { -1 }
  match edge.axis {
    :across => b.row == a.row and b.column == a.column + step
    :down => b.column == a.column and b.row == a.row + step
  }
}

// The two leaves are one piece of paper, and the edge that they share lies along the spine.
pub spec fn are_joined_at(spine: Edge, a: Leaf, b: Leaf) -> Bool {
  spine_line = if spine.is_far { 1 } else { 0 }
  [spine, spine.opposite()].any(
    edge => adjoins(a.panel, edge, b.panel)
      and line_of(a, edge) == spine_line
      and line_of(b, edge.opposite()) == spine_line
  )
}

pub spec fn is_held(stack: [Leaf], spine: Edge, leaf: Leaf) -> Bool {
  any other in stack { are_joined_at(spine, leaf, other) }
}

pub spec fn holds_every_leaf(stack: [Leaf], spine: Edge) -> Bool {
  every leaf in stack { is_held(stack, spine, leaf) }
}

// The edge of the sheet at which this leaf ends, if that's what it has at the spine.
pub fn cut_edge_at_spine(bundle: Bundle, spine: Edge, leaf: Leaf) -> Edge? {
  require bundle.extent == one_leaf
  claim if bundle.leaves.has(leaf) { (result is none) == is_held(bundle.leaves, spine, leaf) }

  edge = leaf.edge_toward(spine)
  next = leaf.panel.neighbor(edge)
  is_on_sheet = 0 <= next.column < bundle.sheet.columns and 0 <= next.row < bundle.sheet.rows
  if is_on_sheet { none } else { edge }
}

// A bundle that's ready to be bound and trimmed. Only a Signature can be given a layout.
pub type Signature { pub readonly bundle: Bundle, pub readonly binding: Binding }
  claim @bundle.extent == one_leaf
  claim holds_every_leaf(@bundle.leaves, @binding.spine)

// Returns none if a leaf would fall out.
pub fn bind(bundle: Bundle, binding: Binding) -> Signature? {
  require bundle.extent == one_leaf
  claim (result is not none) == holds_every_leaf(bundle.leaves, binding.spine)
  claim if result is some(signature) { signature.bundle == bundle and signature.binding == binding }

  for leaf in bundle.leaves {
    if cut_edge_at_spine(bundle, binding.spine, leaf) is not none { return none }
  }

  Signature { bundle, binding }
}

// The step that's responsible for a loose leaf: a fold, by its index, or else the choice of spine.
pub type Culprit = fold(Size) | spine

// A sheet's steps are counted from 0: first its folds, and then its spine.
pub fn Culprit.step(self, fold_count: Int) -> Int {
  match self {
    :fold(index) => index
    :spine => fold_count
  }
}

// Blames the first fold that lines up `cut_edge` of the sheet with a crease. Later folds move the
// two together, so from then on that crease can't be the spine without leaving leaves loose. If no
// fold does, a spine along that edge has no crease at all, and is itself to blame.
pub fn find_culprit(sheet: Extent, folds: [Fold], cut_edge: Edge) -> Culprit {
  proved require can_fold(sheet, folds)
  claim if result is :fold(index) { index < folds.size }
  claim result.step(folds.size) == responsible_step(sheet, folds, cut_edge)

  var extent = sheet, edge_line = sheet.line_at(cut_edge), creases = List<Int>()
  for index, fold in folds {
    invariant extent == extent_after(sheet, folds[..index])
    invariant edge_line == place_of(sheet, folds[..index], cut_edge.axis, sheet.line_at(cut_edge))

    // `creases` has just the places where the paper really doubles back.
    invariant lists_creases(sheet, folds[..index], cut_edge.axis, creases)

    // No fold so far has stranded the edge.
    invariant index <= responsible_step(sheet, folds, cut_edge)

    prove folds[..index + 1] == folds[..index] + [fold]
    if fold.edge.axis == cut_edge.axis {
      spec before = creases
      creases.push(extent.crease(fold))
      for edit crease in creases { crease = extent.line_after(fold, crease) }
      edge_line = extent.line_after(fold, edge_line)
      proof parallel_fold_adds_a_crease(sheet, folds[..index], fold, before, creases)
      prove creases.has(edge_line) == is_stranded(sheet, folds[..index + 1], cut_edge)
      if creases.has(edge_line) { return :fold(index) }
    } else {
      proof crossing_fold_keeps_creases(sheet, folds[..index], fold, cut_edge.axis, creases)
    }

    extent = extent.after(fold)
  }

  :spine
}
