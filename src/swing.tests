import ./design { Side }

fn at_notch(length: Int, folds: Side, notch: Int) -> Swing {
  Swing { mast: Mast { length, folds, post: 1 }, foot: Cell(20, 2), notch }
}

test "a mast lies to its side, leans and stands" {
  stump: List<Cell> = [Cell(20, 2), Cell(20, 3)]
  expect at_notch(2, :right, 0).mast_body() == stump + [Cell(21, 3), Cell(22, 3)]
  expect at_notch(3, :left, halfway).mast_body() == stump + [Cell(19, 4), Cell(18, 5)]
  expect at_notch(2, each(Side.all), upright).mast_body() == stump + [Cell(20, 4), Cell(20, 5)]
}

test "a sail lies over or under its mast, and opens to its own side" {
  sail = Sail { side: :left, widths: [2, 1] }
  expect at_notch(4, :right, 0).sail_body(sail, 2) == [Cell(22, 4), Cell(23, 4)]
  expect at_notch(4, :left, 0).sail_body(sail, 2) == [Cell(18, 2), Cell(17, 2)]
  expect at_notch(4, each(Side.all), upright).sail_body(sail, 2, 2)
    == [Cell(19, 5), Cell(19, 6), Cell(18, 5)]
}

test "no mast skips a cell, or changes its length" {
  length = each(1..=design.max_mast_length)
  folds = each(Side.all)
  for notch in 0..upright {
    before = at_notch(length, folds, notch)
    expect grid.is_small_move(before.mast_body(), at_notch(length, folds, notch + 1).mast_body())
    expect (before.point(length).distance(center(before.hinge())) - length * span).abs() <= 2
  }
}

test "a mast's cells are the nearest ones to its true line" {
  length = each(1..=design.max_mast_length)
  folds = each(Side.all)
  for notch in 0..=upright {
    angle = F64(min(notch, 32)).atan2(F64(min(64 - notch, 32)))
    spar = at_notch(length, folds, notch).mast_body()[1..].map(cell => cell.minus(Cell(20, 3)))
    along = spar.map(cell => F64(folds.sign * cell.x) * angle.cos() + F64(cell.y) * angle.sin())
    aside = spar.map(cell => F64(folds.sign * cell.x) * angle.sin() - F64(cell.y) * angle.cos())
    expect spar[0] == Cell(0, 0) and aside.all(distance => distance.abs() <= 0.5)
    expect (along[spar.size - 1] - F64(length)).abs() < 1.0
    for i in 1..spar.size { expect grid.is_near(spar[i], [spar[i - 1]]) }
  }
}

test "a mast sweeps every cell of its quarter circle" {
  length = each(1..=design.max_mast_length)
  folds = each(Side.all)
  var swept = Set<Cell>()
  for notch in 0..=upright { swept.extend(at_notch(length, folds, notch).mast_body()) }

  for x in 0..=length {
    for y in 0..=(length * length - x * x).isqrt() {
      expect swept.has(Cell(20 + folds.sign * x, 3 + y))
    }
  }
}

type Width = Int where 1 <= it <= 10
type Widths = List<Width> where 1 <= it.size <= 8

test "an opening sail fills just the cells of its design that it has reached" (
  widths: Widths,
  side: Side,
  folds: Side,
  spread: Width,
) {
  var expected = List<Cell>()
  for row, width in widths {
    for x in 1..=min(width, spread) { expected.push(Cell(20 + side.sign * x, 6 + row)) }
  }

  sail = Sail { side, widths: widths.map(width => Int(width)) }
  body = at_notch(10, folds, upright).sail_body(sail, 3, spread)
  expect body.size == expected.size and Set.of(body) == Set.of(expected)
}

test "no furled sail skips a cell, leaves its mast or gets into it" {
  folds = each(Side.all)
  side = each(Side.all)
  top = each(1..=design.max_mast_length)
  for height in 1..=top {
    sail = Sail { side, widths: List.filled(top - height + 1, 1) }
    for notch in 0..upright {
      before = at_notch(top, folds, notch)
      body = before.sail_body(sail, height)
      expect grid.is_small_move(body, at_notch(top, folds, notch + 1).sail_body(sail, height))

      // At a leaning mast's tip, the nearest cell can be a diagonal neighbor.
      expect body.all(cell => grid.is_near(cell, before.mast_body()))
      expect not body.any(cell => before.mast_body().has(cell))
    }
  }
}
