// The giant's bottles. Each lies on its side, with its mouth to the left and a floor of putty.
import ./grid { Cell }

pub const neck_length = 4

pub table Bottle | length: Int | height: Int | neck_bottom: Int | neck_top: Int {
  flask          | 30          | 14          | 5                | 8
  magnum         | 36          | 15          | 6                | 8
  demijohn       | 36          | 20          | 9                | 10
}

pub fn Bottle.neck_height(self) -> Int { @neck_top - @neck_bottom + 1 }

// Every thread leaves by a ring at the inner end of the neck, which keeps it off the glass.
pub fn Bottle.ring(self) -> Cell {
  // The ring is in the neck, with a clear run from there to the mouth.
  claim 0 <= result.x < neck_length
  claim every x in 0..=result.x { not @is_glass(Cell(x, result.y)) }

  Cell(neck_length - 1, (@neck_bottom + @neck_top) / 2)
}

// How many rows above or below the neck a row is.
pub fn Bottle.rows_from_neck(self, y: grid.Coordinate) -> Int {
  max(max(@neck_bottom - y, y - @neck_top), 0)
}

// Left of the mouth is open air. To its right, all but the bottle's inside counts as glass, so the
// neck is the only way in.
pub fn Bottle.is_glass(self, cell: Cell) -> Bool {
  claim if cell.x == 0 { result == not (@neck_bottom <= cell.y <= @neck_top) }
  claim if cell.x >= 0 and not result { cell.x < @length and 0 <= cell.y < @height }

  // The shoulders slope back by a cell for every two rows.
  rows = @rows_from_neck(cell.y)
  first_x = if rows == 0 { 0 } else { neck_length + (rows - 1) / 2 }
  cell.x >= 0 and not (first_x <= cell.x < @length and 0 <= cell.y < @height)
}

expect Bottle.flask.is_glass(each(Cell(3, 4), Cell(3, 9), Cell(5, 0), Cell(30, 5), Cell(9, -1)))
expect not Bottle.flask.is_glass(each(Cell(-1, 0), Cell(4, 4), Cell(6, 0), Cell(29, 13)))

test "each row of a bottle is open from its shoulder to its base" {
  // Where the rows begin, from the floor up.
  (kind, shoulders, base) = each(
    (Bottle.flask, "65544000044556", 30),
    (Bottle.magnum, "665544000445566", 36),
    (Bottle.demijohn, "87766554400445566778", 36),
  )
  for y in -2..shoulders.size + 2 {
    first = shoulders.get(y)?.to_digit(10) else base
    for x in -2..base + 2 {
      expect kind.is_glass(Cell(x, y)) == (0 <= x < first or x >= base)
    }
  }
}
