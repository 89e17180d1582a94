// Draws a bottle in ASCII, within 80 columns. A cell is two characters wide, so it's about square.
import ./bottle { Bottle, neck_length }
import ./design { Design, Hull, Sail }
import ./grid { Cell }
import ./pose { Pose }
import ./ship
import ./swing { nearest, Point, span, upright }

// The open air that's shown left of the mouth, in characters.
const margin = 3

pub data Extras { workers: Size = 0, snag: Cell? = none, is_corked: Bool = false }

// Rows run from the putty, at y = -1, up to the glass on top. Column 0 is the mouth's first.
type Canvas { rows: List<List<u8>> }

pub fn draw(now: Pose, extras: Extras = Extras {}) -> Text {
  kind = now.layout.bottle
  var canvas = Canvas(kind.length, kind.height)
  canvas.draw_glass(kind)
  for name, body in now.layout.bodies {
    match now.ship.design(name) {
      :hull(hull) => canvas.draw_hull(hull, body)
      :mast(mast) => canvas.draw_mast(mast.post, body)
      :sail(sail) => {
        is_aloft = now.ship.stage(name) is :fastened and now.swing(name).notch == upright
        canvas.draw_sail(sail, body, is_aloft)
      }
    }
  }

  canvas.draw_workers(kind, extras.workers)
  if extras.is_corked {
    for y in kind.neck_bottom..=kind.neck_top { canvas.write(-margin, y, "[%%") }
  } else {
    canvas.draw_threads(now)
  }

  if extras.snag is some(cell) { canvas.fill(cell, "XX") }
  canvas.text(kind, has_rulers: not extras.is_corked)
}

// A part by itself. A mast is shown folded, and a sail set.
pub fn draw_design(made: Design) -> Text {
  shape = if made is :sail(sail) { sail.shape() } else { ship.folded_body(made) }
  body = shape.map(cell => cell.minus(grid.corner(shape)))
  far = grid.far_corner(body)
  var canvas = Canvas(far.x + 1, far.y + 1)
  match made {
    :hull(hull) => canvas.draw_hull(hull, body)
    :mast(mast) => canvas.draw_mast(mast.post, body)
    :sail(sail) => canvas.draw_sail(sail, body, is_aloft: true)
  }

  canvas.rows[1..far.y + 2].reversed().map(row => "{row.utf8_lossy().trim_end()}\n").join("")
}

fn Canvas.new(length: Int, height: Int) -> Canvas {
  Canvas { rows: List.filled(height + 2, List.filled(margin + 2 * length + 2, u8(' '))) }
}

fn Canvas.write(edit self, column: Int, y: Int, text: Str) {
  for i, byte in text.bytes { @rows[y + 1][margin + column + i] = byte }
}

fn Canvas.fill(edit self, cell: Cell, pair: Str) { @write(2 * cell.x, cell.y, pair) }

fn Canvas.is_blank(self, column: Int, y: Int, width: Int = 1) -> Bool {
  @rows[y + 1][margin + column..margin + column + width].all(byte => byte == ' ')
}

fn Canvas.draw_glass(edit self, kind: Bottle) {
  base = 2 * kind.length
  for y in -1..=kind.height {
    shoulder = 2 * neck_length - 3 + kind.rows_from_neck(y)
    if y == kind.height {
      @write(shoulder, y, "_".repeat(base - shoulder))
    } else if y == -1 {
      @write(shoulder, y, "\\{"~".repeat(base - shoulder - 1)}/")
    } else {
      @write(base, y, if y == kind.height - 1 { "\\" } else { " |" })
      if y > kind.neck_top { @write(shoulder, y, "/") }
      if y < kind.neck_bottom { @write(shoulder, y, "\\") }
    }

    if y == kind.neck_top + 1 { @write(0, y, "_".repeat(shoulder)) }
    if y == kind.neck_bottom - 1 { @write(0, y, "\"".repeat(shoulder)) }
  }
}

fn Canvas.draw_hull(edit self, hull: Hull, body: [Cell]) {
  for i, cell in body { @fill(cell, hull.blocks[i].timber.drawn) }
}

fn Canvas.draw_mast(edit self, post: Int, body: [Cell]) {
  for i, cell in body {
    @fill(
      cell,
      if i < post { "||" } else if i == post { "@@" } else { spar(cell.minus(body[i - 1])) },
    )
  }
}

fn spar(direction: Cell) -> Str {
  match (direction.x, direction.y) {
    (0, _) => "||"
    (_, 0) => "--"
    (1, _) => "//"
    else => `\\`
  }
}

fn Canvas.draw_sail(edit self, sail: Sail, body: [Cell], is_aloft: Bool) {
  edge = if sail.side is :left { "(:" } else { ":)" }
  for cell in body {
    is_edge = not body.has(cell.plus(Cell(sail.side.sign, 0)))
    @fill(cell, if not is_aloft { "ss" } else if is_edge { edge } else { "::" })
  }
}

// Workers stand wherever there's room on the putty.
fn Canvas.draw_workers(edit self, kind: Bottle, count: Int) {
  var drawn = 0
  for column in reverse 2 * neck_length + kind.neck_bottom..2 * kind.length - 3 {
    if drawn < count and @is_blank(column, 0, 4) and @is_blank(column, 1, 4) {
      @write(column, 1, `\o/`)
      @write(column, 0, `/ \`)
      drawn += 1
    }
  }
}

fn Canvas.draw_threads(edit self, now: Pose) {
  ring = now.layout.bottle.ring()
  if @is_blank(2 * ring.x, ring.y) { @write(2 * ring.x, ring.y, "O") }
  for name, tied in now.ship.threads {
    points = now.route(name, tied) + [swing.center(Cell(-1, ring.y))]
    for i in 1..points.size { @draw_dots(points[i - 1], points[i]) }
  }
}

// A thread passes behind whatever else is there.
fn Canvas.draw_dots(edit self, from: Point, to: Point) {
  count = max(max((to.x - from.x).abs(), (to.y - from.y).abs()).ceil_div(span), 1)
  for i in 0..=count {
    height = from.y + (to.y - from.y) * i / count
    column = 2 * nearest(from.x + (to.x - from.x) * i / count, span)
    y = nearest(height, span)
    if @is_blank(column, y) {
      @write(column, y, if height > y * span { "'" } else { "." })
    }
  }
}

fn Canvas.text(self, kind: Bottle, has_rulers: Bool) -> Text {
  var text = ""
  for i, row in reverse @rows {
    label = if has_rulers and 1 <= i <= kind.height { "{i - 1}" } else { "" }
    text.add("{label.pad_start(2)}{row.utf8_lossy().trim_end()}\n")
  }

  if has_rulers {
    labels = List.filled_by(kind.length / 2, i => "{2 * i}".pad_end(4)).join("")
    text.add("{" ".repeat(2 + margin)}{labels.trim_end()}\n")
  }

  text
}
