// The parts that players design, and how they write them.
import ./grid { Cell }
import ./refusal { Refusal }
import ./words

const max_hull_rows = 6
const max_hull_width = 24
const max_post = 4
const max_sail_width = 10
pub const max_mast_length = 16

pub table Side | sign: Int {
  left         | -1
  right        | 1
}

// What a cell of a hull is made of, with the character that's typed for it and the two that draw
// it.
pub table Timber | typed: u8 | drawn: Str {
  plank          | '#'       | "##"
  wale           | '='       | "=="
  gunport        | 'o'       | "[]"
  spar           | '-'       | "--"
  bow            | '\\'      | "\\#"
  stern          | '/'       | "#/"
}

pub data Block { at: Cell, timber: Timber }

pub data Hull { blocks: List<Block> }

// A mast is hinged on top of a post, and lies to one side until it's raised.
pub data Mast { length: Int, folds: Side, post: Int }
  where 1 <= length <= max_mast_length and 0 <= post <= max_post

// A sail is furled along one side of a mast, and is drawn out from there like a curtain. `widths`
// has its rows, from the bottom up.
pub data Sail { side: Side, widths: List<Int> } where 1 <= widths.size <= max_mast_length

pub type Design = hull(Hull) | mast(Mast) | sail(Sail)

pub fn Sail.width(self) -> Int { @widths.max() else panic("a sail has a row") }

// The sail's cells when it's set, measured from its mast.
pub fn Sail.shape(self) -> List<Cell> {
  var cells = List<Cell>()
  for y, width in @widths {
    cells += List.filled_by(width, x => Cell(@side.sign * (x + 1), y))
  }

  cells
}

// The row at whose end a thread is tied.
pub fn Sail.widest_row(self) -> Int { @widths.find(@width()) else panic("one row is widest") }

pub fn Design.describe(self) -> Text {
  match self {
    :hull(_) => "hull section"
    :mast(mast) => "mast of {mast.length}, folds {mast.folds.name}"
    :sail(sail) => "sail {sail.width()} by {sail.widths.size}, opens {sail.side.name}"
  }
}

// Each word is a row, from the top down, and a dot is a gap.
pub fn parse_hull(rows: [Str]) -> Design {
  if rows.size > max_hull_rows or rows.any(row => row.size > max_hull_width) {
    fail Refusal("A hull section has at most {max_hull_rows} rows of {max_hull_width}.")
  }

  var blocks = List<Block>()
  for depth, row in rows {
    for x, typed in row.bytes {
      if typed == '.' { continue }
      timber = Timber.all.first_where(timber => timber.typed == typed)
        else fail Refusal(`Draw a hull with # = o - \ and /, and a dot for a gap.`)
      blocks.push(Block { at: Cell(x, rows.size - 1 - depth), timber })
    }
  }

  if not grid.is_one_piece(blocks.map(block => block.at)) {
    fail Refusal("A hull section has to be one piece, joined edge to edge.")
  }

  :hull(Hull { blocks })
}

pub fn parse_mast(length: Str, folds: Str = "right", post: Str = "1") -> Design {
  :mast(Mast {
    length: words.number(length, "A mast's length", 1, max_mast_length),
    folds: parse_side(folds),
    post: words.number(post, "A post's height", 0, max_post),
  })
}

// The widths are written from the top down.
pub fn parse_sail(side: Str, rows: [Str]) -> Design {
  if not 1 <= rows.size <= max_mast_length {
    fail Refusal("A sail has from 1 to {max_mast_length} rows.")
  }

  widths = rows.reversed().map(row => words.number(row, "A row's width", 1, max_sail_width))
  :sail(Sail { side: parse_side(side), widths })
}

fn parse_side(word: Str) -> Side {
  Side.from_name(word.lower_ascii()) else fail Refusal("A side is left or right.")
}
