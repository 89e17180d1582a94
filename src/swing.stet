// The cells that a mast and its sails fill at each notch of the hinge, and where a knot on them is.
import ./design { Mast, Sail }
import ./grid { Cell }

// A hinge clicks from flat, at notch 0, to upright. The notches are close enough that nothing on
// the longest mast skips a cell.
const halfway = 32
pub const upright = 2 * halfway
pub type Notch = Int where 0 <= it <= upright

// Threads are measured far more finely than cells, in whole numbers so that no error builds up. A
// span is the width of a cell.
pub const span = 100_000

pub data Point { x: Int, y: Int }

pub fn center(cell: Cell) -> Point { Point { x: cell.x * span, y: cell.y * span } }

pub fn Point.distance(self, to: Point) -> Int { ((@x - to.x).pow(2) + (@y - to.y).pow(2)).isqrt() }

pub fn Point.cell(self) -> Cell { Cell(nearest(@x, span), nearest(@y, span)) }

// Divides, and rounds to the nearest whole number.
pub fn nearest(amount: Int, divisor: Int) -> Int { (2 * amount + divisor).floor_div(2 * divisor) }

// A mast at one place and angle.
pub data Swing { mast: Mast, foot: Cell, notch: Notch = 0 }

pub fn Swing.hinge(self) -> Cell { @foot.plus(Cell(0, @mast.post)) }

// The mast's slope is rise over run.
fn Swing.run(self) -> Int { min(upright - @notch, halfway) }

fn Swing.rise(self) -> Int { min(@notch, halfway) }

// The point that's `along` spans up the mast, and `across` spans toward what will be its right.
pub fn Swing.point(self, along: Int, across: Int = 0) -> Point {
  claim if @notch == 0 { result.x == (@foot.x + @mast.folds.sign * along) * span }

  sign = @mast.folds.sign
  slant = center(Cell(@run(), @rise())).distance(center(Cell(0, 0)))
  hinge = center(@hinge())
  Point {
    x: hinge.x + (sign * along * @run() + across * @rise()) * span * span / slant,
    y: hinge.y + (along * @rise() - sign * across * @run()) * span * span / slant,
  }
}

// A mast has one cell in each column until it's halfway up, and then one in each row. This says
// how many of those a point is from the hinge.
fn Swing.index_of(self, point: Point) -> Int {
  hinge = center(@hinge())
  offset = if @notch <= halfway {
    (point.x - hinge.x) * @mast.folds.sign
  } else {
    point.y - hinge.y
  }

  nearest(offset, span)
}

// The mast's cell at an index, or the one that's `across` cells toward what will be its right.
fn Swing.cell(self, index: Int, across: Int = 0) -> Cell {
  claim if @notch == 0 {
    result.x == @foot.x + @mast.folds.sign * index
      and result.y == @foot.y + @mast.post - @mast.folds.sign * across
  }

  sign = @mast.folds.sign
  on_mast = Cell(sign * nearest(index * @run(), halfway), nearest(index * @rise(), halfway))
  aside = if @notch <= halfway { Cell(0, -sign * across) } else { Cell(across, 0) }
  @hinge().plus(on_mast).plus(aside)
}

// Whether these are the cells of a mast that lies flat, from its foot to its tip.
pub spec fn lies_flat(mast: Mast, body: [Cell]) -> Bool {
  body.size == mast.post + 1 + mast.length and every i in 0..body.size {
    body[i].x == body[0].x + mast.folds.sign * max(i - mast.post, 0)
      and body[i].y == body[0].y + min(i, mast.post)
  }
}

// The mast's cells in order: its post from the foot up, its hinge, and then out to its tip.
pub fn Swing.mast_body(self) -> List<Cell> {
  claim if @notch == 0 { lies_flat(@mast, result) and result[0] == @foot }

  post = List.filled_by(@mast.post, height => @foot.plus(Cell(0, height)))
  post + List.filled_by(@index_of(@point(@mast.length)) + 1, index => @cell(index))
}

// The cells of a sail whose bottom row is `height` up this mast, and that's drawn out to a width of
// `spread`. That's 1 while it's furled.
pub fn Swing.sail_body(self, sail: Sail, height: Int, spread: Int = 1) -> List<Cell> {
  require spread == 1 or @notch == upright

  // On a flat mast, it's a row that's just over the mast or just under it.
  claim if @notch == 0 {
    result.size == sail.widths.size and every i in 0..result.size {
      result[i].x == @foot.x + @mast.folds.sign * (height + i)
        and result[i].y == @foot.y + @mast.post - @mast.folds.sign * sail.side.sign
    }
  }

  side = sail.side.sign
  first = @index_of(@point(height, side))
  last = @index_of(@point(height + sail.widths.size - 1, side))
  var body = List.filled_by(last - first + 1, index => @cell(first + index, side))
  for row, width in sail.widths {
    for across in 2..=min(width, spread) { body.push(@cell(first + row, side * across)) }
  }

  body
}
