import ./samples { sloop, tie }
import ./ship { Ship }
import ./tug

test "a rigged sloop is drawn with its thread, its workers and rulers" {
  var ship = sloop()
  tie(edit ship, "main")
  expect draw(Pose(ship), Extras { workers: 2, snag: Cell(20, 8) }).lines()[5..] == [
    ` 9   ______/                                                      |`,
    ` 8                                           XX                   |`,
    ` 7                                                                |`,
    ` 6 . . . . O . . .                                                |`,
    ` 5                 ' ' ' ' . . . .                                |`,
    ` 4   """"""\                       ' ' ' . ssssssssssss           |`,
    ` 3          \                        @@------------------         |`,
    ` 2           \                       ||                           |`,
    ` 1            \      \#================================#/\o/ \o/  |`,
    ` 0             \       \##############################/  / \ / \  |`,
    `                \~~~~~~~~~~~~~~~~~~~~~~~~~~~~~~~~~~~~~~~~~~~~~~~~/`,
    `     0   2   4   6   8   10  12  14  16  18  20  22  24  26  28`,
  ]
}

test "a finished sloop is drawn with its sail set and a cork" {
  var ship = sloop()
  tie(edit ship, "jib")
  expect draw(tug.play(ship).end, Extras { is_corked: true }).lines()[..10] == [
    `                _________________________________________________`,
    `               /                                                 \`,
    `              /                      ||                           |`,
    `             /                     (:||                           |`,
    `            /                    (:::||                           |`,
    `     ______/                   (:::::||                           |`,
    `  [%%                        (:::::::||                           |`,
    `  [%%                      (:::::::::||                           |`,
    `  [%%                    (:::::::::::||                           |`,
    `  [%%                                ||                           |`,
  ]
}

expect draw(Pose(Ship(each(Bottle.all)))).lines().all(line => line.size < 80)
expect draw_design(samples.sail("left", "1 3")) == "       (:\n   (:::::\n"
expect draw_design(design.parse_mast("2", "left")) == "   ----@@\n       ||\n"
