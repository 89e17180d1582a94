// The side view is a grid of cells. x runs right from a bottle's mouth, and y up from its floor.
import server/store

// Far wider than any bottle. The range lets the compiler prove the arithmetic on cells.
pub type Coordinate = Int where -1000 <= it <= 1000

pub data Cell { x: Coordinate, y: Coordinate }

pub Cell is store.Row

// A cell is shown as players type it.
pub Cell is Shown {
  fn text(self) -> Text { "{@x} {@y}" }
}

pub fn Cell.new(x: Int, y: Int) -> Cell { Cell { x, y } }

pub fn Cell.plus(self, offset: Cell) -> Cell { Cell(@x + offset.x, @y + offset.y) }

pub fn Cell.minus(self, offset: Cell) -> Cell { Cell(@x - offset.x, @y - offset.y) }

// The four steps by which a part can be carried.
pub const steps = [Cell(0, -1), Cell(1, 0), Cell(-1, 0), Cell(0, 1)]

// Whether `after` is `before`, carried `x` cells right and `y` cells up.
pub spec fn is_shifted(before: [Cell], after: [Cell], x: Int, y: Int) -> Bool {
  after.size == before.size and every i in 0..after.size {
    after[i].x == before[i].x + x and after[i].y == before[i].y + y
  }
}

pub fn shifted(cells: [Cell], offset: Cell) -> List<Cell> {
  claim is_shifted(cells, result, offset.x, offset.y)

  cells.map(cell => cell.plus(offset))
}

// The lower left corner of the box around some cells, which is where players say that a part is.
pub fn corner(cells: [Cell]) -> Cell {
  claim every cell in cells { result.x <= cell.x and result.y <= cell.y }
  claim any cell in cells { cell.x == result.x }
  claim any cell in cells { cell.y == result.y }

  var lowest = cells[0]
  for cell in cells { lowest = Cell(min(lowest.x, cell.x), min(lowest.y, cell.y)) }

  lowest
}

// The upper right corner of that box.
pub fn far_corner(cells: [Cell]) -> Cell {
  var highest = cells[0]
  for cell in cells {
    highest = Cell(max(highest.x, cell.x), max(highest.y, cell.y))
  }

  highest
}

// Whether two bodies lie edge to edge anywhere.
pub spec fn share_an_edge(one: [Cell], other: [Cell]) -> Bool {
  any a in one {
    any b in other { (a.x - b.x).abs() + (a.y - b.y).abs() == 1 }
  }
}

pub fn touch(one: [Cell], other: [Cell]) -> Bool {
  claim result == share_an_edge(one, other)

  one.any(cell => steps.any(step => other.has(cell.plus(step))))
}

pub fn is_one_piece(cells: [Cell]) -> Bool {
  var unreached = copy cells
  var frontier: List<Cell> = [unreached.pop() else return false]
  while frontier.pop() is some(cell) {
    for step in steps {
      if unreached.find(cell.plus(step)) is some(at) { frontier.push(unreached.swap_remove(at)) }
    }
  }

  unreached.is_empty()
}

// Whether each cell of `one` is in or beside a cell of `other`, sideways or diagonally.
pub spec fn keeps_near(one: [Cell], other: [Cell]) -> Bool {
  every a in one {
    any b in other { -1 <= a.x - b.x <= 1 and -1 <= a.y - b.y <= 1 }
  }
}

// Whether no bit of a body has gone further than the next cell, sideways or diagonally.
pub fn is_small_move(before: [Cell], after: [Cell]) -> Bool {
  claim result == (keeps_near(before, after) and keeps_near(after, before))

  before.all(cell => is_near(cell, after)) and after.all(cell => is_near(cell, before))
}

pub fn is_near(cell: Cell, body: [Cell]) -> Bool {
  body.any(other => (cell.x - other.x).abs() <= 1 and (cell.y - other.y).abs() <= 1)
}

expect corner([Cell(3, 1), Cell(2, 4)]) == Cell(2, 1)
expect is_small_move([Cell(0, 0)], [Cell(1, 1)])
expect not is_small_move([Cell(0, 0)], [Cell(0, 0), Cell(2, 0)])
expect not is_small_move([Cell(0, 0), Cell(0, 2)], [Cell(0, 0)])
