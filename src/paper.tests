// A model of real paper, which uses none of the program's code. A sheet is a set of squares in
// space, and a fold swings some of them half a turn around a hinge. A square is 2 units wide.

// x is to the right, y toward the top of the table, and z up from the table.
pub data Vector { x: Int = 0, y: Int = 0, z: Int = 0 }

fn Vector.plus(self, v: Vector) -> Vector { Vector { x: @x + v.x, y: @y + v.y, z: @z + v.z } }
fn Vector.times(self, n: Int) -> Vector { Vector { x: @x * n, y: @y * n, z: @z * n } }
fn Vector.dot(self, v: Vector) -> Int { @x * v.x + @y * v.y + @z * v.z }

fn Vector.cross(self, v: Vector) -> Vector {
  Vector { x: @y * v.z - @z * v.y, y: @z * v.x - @x * v.z, z: @x * v.y - @y * v.x }
}

// Half a turn around a unit vector.
fn Vector.swung(self, axis: Vector) -> Vector { axis.times(2 * @dot(axis)).plus(@times(-1)) }

const up = Vector { z: 1 }

pub table Heading | opposite: Str | arrow: Str | x: Int | y: Int {
  left            | "right"       | "←"        | -1     | 0
  right           | "left"        | "→"        | 1      | 0
  top             | "bottom"      | "↑"        | 0      | 1
  bottom          | "top"         | "↓"        | 0      | -1
}

fn Heading.vector(self) -> Vector { Vector { x: @x, y: @y } }

pub data Ink { number: Int, top: Vector, facing: Vector }

// One of a square's four borders. Two squares are joined if they have a border with the same `id`.
data Border { id: Vector, outward: Vector }

data Square { center: Vector, borders: List<Border>, inks: List<Ink> = [] }

fn Square.swing(edit self, hinge: Vector, axis: Vector) {
  @center = hinge.plus(@center.plus(hinge.times(-1)).swung(axis))
  for edit border in @borders { border.outward = border.outward.swung(axis) }
  for edit ink in @inks {
    ink.top = ink.top.swung(axis)
    ink.facing = ink.facing.swung(axis)
  }
}

pub type Paper { squares: List<Square> }

pub fn Paper.new(columns: Int, rows: Int) -> Paper {
  squares = List.filled_by(columns * rows, index => {
    center = Vector { x: 2 * (index % columns), y: -2 * (index / columns) }
    borders =
      Heading.all.map(side => Border { id: center.plus(side.vector()), outward: side.vector() })
    Square { center, borders }
  })

  Paper { squares }
}

// How far the paper reaches in a direction.
fn Paper.reach(self, direction: Vector) -> Int {
  (@squares.map(square => square.center.dot(direction)).max() else panic("no paper")) + 1
}

// Prints on the side that's up, in rows from the top left, and turns the sheet over sideways.
pub fn Paper.print_and_turn(edit self, rows: [List<(Int, Heading)>]) {
  left = -@reach(Heading.left.vector())
  top = @reach(Heading.top.vector())
  for edit square in @squares {
    (number, heading) = rows[(top - square.center.y) / 2][(square.center.x - left) / 2]
    square.inks.push(Ink { number, top: heading.vector(), facing: up })
    square.swing(Vector {}, Heading.top.vector())
  }
}

pub fn Paper.fold(edit self, edge: Heading, flap: Int, is_over: Bool) {
  outward = edge.vector()
  crease = @reach(outward) - 2 * flap
  lift = if is_over { up } else { up.times(-1) }
  hinge = outward.times(crease).plus(lift.times(@reach(lift)))
  for edit square in @squares {
    if square.center.dot(outward) > crease { square.swing(hinge, outward.cross(up)) }
  }
}

// The other square that has this border, unless it's an edge of the sheet.
fn Paper.partner(self, index: Int, border: Int) -> Int? {
  id = @squares[index].borders[border].id
  for other, square in @squares {
    if other != index and square.borders.any(each => each.id == id) { return other }
  }

  none
}

fn Paper.border_toward(self, index: Int, spine: Heading) -> Int {
  @squares[index].borders.find_where(border => border.outward == spine.vector())
    else panic("a square has a border on each side")
}

// Whether a square's border is in line with a crease, when seen from above.
fn Paper.is_at_a_crease(self, index: Int, border: Int) -> Bool {
  across = @squares[index].borders[border].outward
  line = @squares[index].center.plus(across).dot(across)
  for other, square in @squares {
    for at, each in square.borders {
      if each.outward.dot(across) == 0 or square.center.plus(each.outward).dot(across) != line {
        continue
      }

      partner = @partner(other, at) else continue
      if @squares[partner].center.dot(across) == square.center.dot(across) { return true }
    }
  }

  false
}

// The direction toward a reader who has the spine on their left and the head up.
fn toward_reader(spine: Heading, head: Heading) -> Vector { head.vector().cross(spine.vector()) }

// The squares' indexes, in the order that a reader comes to them.
fn Paper.reading_order(self, spine: Heading, head: Heading) -> List<Int> {
  reader = toward_reader(spine, head)
  List
    .filled_by(@squares.size, index => Int(index))
    .sorted_by(index => -@squares[index].center.dot(reader))
}

// The page numbers that a reader sees in turn, each with whether it's upright.
pub fn Paper.read(self, spine: Heading, head: Heading) -> List<(Int, Bool)> {
  reader = toward_reader(spine, head)
  @reading_order(spine, head)
    .flat_map(index => @squares[index].inks.sorted_by(ink => -ink.facing.dot(reader)))
    .map(ink => (ink.number, ink.top == head.vector()))
}

// For each leaf in reading order, the place of the leaf that it's joined to after trimming.
pub fn Paper.conjugates(self, spine: Heading, head: Heading) -> List<Int?> {
  order = @reading_order(spine, head)
  order.map(index => {
    partner = try @partner(index, @border_toward(index, spine))
    Int(try order.find(partner))
  })
}

// `history` has the paper after each fold, and ends with this one. Returns the first fold after
// which the border that a leaf has at the spine was in line with a crease.
pub fn Paper.stranding_fold(
  self,
  history: [Paper],
  spine: Heading,
  head: Heading,
  place: Int,
) -> Int? {
  index = @reading_order(spine, head)[place]
  border = @border_toward(index, spine)
  Int(try history.find_where(paper => paper.is_at_a_crease(index, border)))
}

// Two leaves that are one piece of paper until it's trimmed, by their places in reading order.
pub data Joint { places: (Int, Int), is_at_spine: Bool, fold: Int }

// Each joint once, with the first fold in `history` after which its leaves were doubled up.
pub fn Paper.joints(self, history: [Paper], spine: Heading, head: Heading) -> List<Joint> {
  order = @reading_order(spine, head)
  var joints = List<Joint>()
  for place, index in order {
    for at, border in @squares[index].borders {
      partner = @partner(index, at) else continue
      other = order.find(partner) else panic("every square is read")
      if other < place { continue }
      fold = history.find_where(paper => {
        gap = paper.squares[index].center.plus(paper.squares[partner].center.times(-1))
        gap.x == 0 and gap.y == 0
      }) else panic("the paper is folded down to one square")

      joints.push(Joint {
        places: (place, other),
        is_at_spine: border.outward == spine.vector(),
        fold,
      })
    }
  }

  joints
}
