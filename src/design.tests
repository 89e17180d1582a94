test "a hull is written from the top down" {
  :hull(hull) = parse_hull(["#o", "./"]) else panic("it's a hull")
  expect hull.blocks.map(block => (block.at, block.timber))
    == [(Cell(0, 1), Timber.plank), (Cell(1, 1), Timber.gunport), (Cell(1, 0), Timber.stern)]
}

test "a hull that's empty, in pieces, too large or of unknown stuff is refused" {
  drawing = each("", "...", "#.#", "#. .#", "#x", "# # # # # # #", "#########################")
  expect parse_hull(drawing.words().list()) fails Refusal { .. }
}

test "a sail is written from the top down, and tied at the lowest of its widest rows" {
  :sail(sail) = parse_sail("left", ["1", "3", "3", "2"]) else panic("it's a sail")
  expect sail.widths == [2, 3, 3, 1] and sail.widest_row() == 1
}

expect parse_sail("left", each("", "0", "11", "2 x").words().list()) fails Refusal { .. }
expect parse_mast("9") == :mast(Mast { length: 9, folds: :right, post: 1 })
expect parse_mast(each("0", "17")) fails Refusal { .. }
expect parse_mast("9", "up") fails Refusal { .. }
expect parse_mast("9", "left", each("-1", "5")) fails Refusal { .. }
