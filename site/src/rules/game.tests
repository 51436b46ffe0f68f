import ./helpers { clockwise, counterclockwise, drawing, played }

const picture = "ROGWV OGWV. GWV.R WV.RO V.ROG"
const first = Move.stroke(clockwise(4, 0, 0))
const second = Move.stroke(counterclockwise(3, 2, 1))

fn puzzle() -> Puzzle { Puzzle(drawing(picture), [first, second]) }

test "the solution wins, and the water settles by itself after the last stroke" {
  expect played(puzzle(), []).verdict() == :unfinished
  expect played(puzzle(), [first]).verdict() == :stirring
  game = played(puzzle(), [first, second])
  expect game.verdict() == :solved
  expect game.pond().picture().letters() == picture
}

test "the same strokes miss if their timing is different" {
  expect played(puzzle(), [first, :drift, :drift, second]).verdict() == :missed
  expect played(puzzle(), [second, first]).verdict() == :missed
}

test "a picture that's whole while eddies are waiting hasn't been won" {
  // The stroke takes the one red leaf straight to its place, in a corner that its eddies miss.
  strokes = [Move.stroke(clockwise(3, 0, 0)), Move.stroke(clockwise(4, 2, 2))]
  lone_leaf = Puzzle(drawing("..R... ...... ...... ...... ...... ......"), strokes)
  var game = played(lone_leaf, [strokes[0]])
  expect game.pond().shows(lone_leaf.target) and game.verdict() == :stirring
  expect game.play(:drift) and game.verdict() == :solved
}

test "a puzzle can be won with a stroke to spare, and then takes no more moves" {
  needless = Move.stroke(clockwise(3, 3, 3))
  useful = Move.stroke(clockwise(3, 0, 0))
  corner = Puzzle(drawing("ROG... WVR... GOW... ...... ...... ......"), [useful, needless])
  var game = played(corner, [useful, :drift])
  expect game.verdict() == :solved and game.strokes_left() == 1
  expect not game.play(needless)
}

test "each paddle is used once, a stroke stays in the pond, and calm water can't drift" {
  var game = Game(puzzle())
  expect not game.play(:drift)
  expect not game.play(:stroke(clockwise(4, 2, 0)))
  expect not game.play(:stroke(clockwise(5, 0, 0)))
  expect game.play(first)
  expect not game.play(first)
  expect (game.paddles_left(4), game.paddles_left(3), game.moves.size) == (0, 1, 1)
}

test "undo brings back the leaves, the eddies and the paddle" {
  var game = played(puzzle(), [first, second])
  game.undo()
  expect game == played(puzzle(), [first])
  game.restart()
  game.undo()
  expect game == Game(puzzle())
}

test "the forecast is where the leaves come to rest" {
  game = played(puzzle(), [first])
  other = Move.stroke(clockwise(3, 1, 1))
  expect game.forecast(other) == played(puzzle(), [first, other]).pond()
  expect game.forecast(:drift) == played(puzzle(), [first, :drift, :drift]).pond()
}
