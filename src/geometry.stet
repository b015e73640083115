// Directions and sizes on the table where the sheet is folded, as seen from above. Lengths are
// counted in leaves, from the left and from the top.

pub type Axis = across | down

// The far edge of an axis is the one at which the count ends.
pub table Edge | axis: Axis | is_far: Bool {
  left         | :across    | false
  right        | :across    | true
  top          | :down      | false
  bottom       | :down      | true
}

pub fn Edge.opposite(self) -> Edge {
  match self {
    :left => :right
    :right => :left
    :top => :bottom
    :bottom => :top
  }
}

// The next edge, going clockwise.
pub fn Edge.clockwise(self) -> Edge {
  match self {
    :left => :top
    :top => :right
    :right => :bottom
    :bottom => :left
  }
}

// What this edge looks like from the other side, after turning the paper over from left to right.
pub fn Edge.from_behind(self) -> Edge {
  if @axis == :across { @opposite() } else { self }
}

pub type Length = Int where it >= 1

pub data Extent { columns: Length, rows: Length }

pub fn Extent.along(self, axis: Axis) -> Length {
  match axis {
    :across => @columns
    :down => @rows
  }
}

pub const one_leaf = Extent { columns: 1, rows: 1 }

// The grid line on which an edge lies.
pub fn Extent.line_at(self, edge: Edge) -> Int {
  if edge.is_far { @along(edge.axis) } else { 0 }
}

// Whether the flap ends up on top of the rest of the bundle, or beneath it.
pub type Way = over | under

// Lifts the `flap` columns or rows that are nearest to `edge`, through all their layers.
pub data Fold { edge: Edge, way: Way, flap: Length }

// A fold has to leave some of the bundle on the table.
pub fn Extent.allows(self, fold: Fold) -> Bool { fold.flap < @along(fold.edge.axis) }

// A flap may be longer than what it's folded onto, and then it overhangs.
pub fn Extent.after(self, fold: Fold) -> Extent {
  require @allows(fold)

  length = max(fold.flap, @along(fold.edge.axis) - fold.flap)
  match fold.edge.axis {
    :across => Extent { columns: length, rows: @rows }
    :down => Extent { columns: @columns, rows: length }
  }
}

// The size of a sheet after these folds, skipping any that can't be made.
pub spec fn extent_after(sheet: Extent, folds: [Fold]) -> Extent {
  fold = folds.last() else return sheet
  before = extent_after(sheet, folds[..folds.size - 1])
  if before.allows(fold) { before.after(fold) } else { before }
}

// Whether each of these folds can be made when its turn comes.
pub spec fn can_fold(sheet: Extent, folds: [Fold]) -> Bool {
  every index, fold in folds { extent_after(sheet, folds[..index]).allows(fold) }
}

// The grid line along which the fold is made.
pub fn Extent.crease(self, fold: Fold) -> Int {
  require @allows(fold)

  if fold.edge.is_far { @along(fold.edge.axis) - fold.flap } else { fold.flap }
}

// Where a grid line that's parallel to the crease lies afterward. The crease takes the place of the
// edge that was lifted, and every line keeps its distance from it.
pub fn Extent.line_after(self, fold: Fold, line: Int) -> Int {
  require @allows(fold)

  distance = (line - @crease(fold)).abs()
  if fold.edge.is_far { @after(fold).along(fold.edge.axis) - distance } else { distance }
}

test "a fold brings lines together that are equally far from its crease" {
  strip = Extent { columns: 3, rows: 1 }
  lines = [0, 1, 2, 3]
  short_flap = Fold { edge: :left, way: :over, flap: 1 }
  long_flap = Fold { edge: :right, way: :under, flap: 2 }

  expect lines.map(line => strip.line_after(short_flap, line)) == [1, 0, 1, 2]
  expect lines.map(line => strip.line_after(long_flap, line)) == [1, 2, 1, 0]
  expect strip.after(long_flap) == Extent { columns: 2, rows: 1 }
  expect not strip.allows(Fold { edge: :top, way: :over, flap: 1 })
}
