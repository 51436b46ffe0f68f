import ./helpers { clockwise, counterclockwise, drawing, played }

const picture = "ROGWV OGWV. GWV.R WV.RO V.ROG"
const first = Move.stroke(clockwise(4, 0, 0))
const second = Move.stroke(counterclockwise(3, 2, 1))

fn puzzle() -> Puzzle { Puzzle(drawing(picture), [first, second]) }

test "the solution wins, and the water settles by itself after the last stroke" {
  expect played(puzzle(), []).verdict() == :unfinished
  expect played(puzzle(), [first]).verdict() == :stirring
  game = played(puzzle(), [first, second])
  expect game.verdict() == :solved
  expect game.pond().picture().letters() == picture
}

test "the same strokes miss if their timing is different" {
  expect played(puzzle(), [first, :drift, :drift, second]).verdict() == :missed
  expect played(puzzle(), [second, first]).verdict() == :missed
}

test "a picture that's whole while eddies are waiting hasn't been won" {
  // The stroke takes the one red leaf straight to its place, in a corner that its eddies miss.
  strokes = [Move.stroke(clockwise(3, 0, 0)), Move.stroke(clockwise(4, 2, 2))]
  lone_leaf = Puzzle(drawing("..R... ...... ...... ...... ...... ......"), strokes)
  var game = played(lone_leaf, [strokes[0]])
  expect game.pond().shows(lone_leaf.target) and game.verdict() == :stirring
  expect game.play(:drift) and game.verdict() == :solved
}

test "a puzzle can be won with a stroke to spare, and then takes no more moves" {
  needless = Move.stroke(clockwise(3, 3, 3))
  useful = Move.stroke(clockwise(3, 0, 0))
  corner = Puzzle(drawing("ROG... WVR... GOW... ...... ...... ......"), [useful, needless])
  var game = played(corner, [useful, :drift])
  expect game.verdict() == :solved and game.strokes_left() == 1
  expect not game.play(needless)
}

test "each paddle is used once, a stroke stays in the pond, and calm water can't drift" {
  var game = Game(puzzle())
  expect not game.play(:drift)
  expect not game.play(:stroke(clockwise(4, 2, 0)))
  expect not game.play(:stroke(clockwise(5, 0, 0)))
  expect game.play(first)
  expect not game.play(first)
  expect (game.paddles_left(4), game.paddles_left(3), game.moves.size) == (0, 1, 1)
}

test "undo brings back the leaves, the eddies and the paddle" {
  var game = played(puzzle(), [first, second])
  game.undo()
  expect game == played(puzzle(), [first])
  game.restart()
  game.undo()
  expect game == Game(puzzle())
}

test "the forecast is where the leaves come to rest" {
  game = played(puzzle(), [first])
  other = Move.stroke(clockwise(3, 1, 1))
  expect game.forecast(other) == played(puzzle(), [first, other]).pond()
  expect game.forecast(:drift) == played(puzzle(), [first, :drift, :drift]).pond()
}

test "a solution doesn't play through if it drifts on calm water, or has already won" {
  expect plays_through(puzzle())
  expect plays_through(Puzzle(drawing(picture), [first, :drift, :drift, second]))
  expect not plays_through(Puzzle(drawing(picture), [:drift, first]))
  expect not plays_through(Puzzle(drawing(picture), [first, :drift, :drift, :drift, second]))
  expect not plays_through(Puzzle(drawing(picture), [first, second, :drift]))
  expect not plays_through(Puzzle(drawing("..... ..... ..... ..... ....."), [first]))
}

test "a game is resumed as its moves left it, even if they lost" {
  moves: List<Move> = each([], [first], [first, :drift, :drift], [second, first])
  expect Game.resumed(puzzle(), moves) == played(puzzle(), moves)
}

test "a game is resumed at its start if a move is refused, or if the moves win" {
  huge = Int.max_value()
  moves: List<Move> = each(
    [first, second],
    [first, second, :drift],
    [:drift, first],
    [first, first],
    [first, :stroke(clockwise(3, 3, 0))],
    [first, :stroke(clockwise(3, -1, 0))],
    [first, :stroke(clockwise(3, huge, 0))],
    [first, :stroke(clockwise(3, 0, huge))],
    [first, :stroke(clockwise(huge, 1, 1))],
  )

  expect Game.resumed(puzzle(), moves) == Game(puzzle())
}

// A plain model of the brief, which shares no code with the rules. It keeps a grid of letters, and
// gives each whirlpool a birth number.
data ModelWhirlpool { left: Int, top: Int, size: Int, is_clockwise: Bool, born: Int }
data Model { grid: List<List<u8>>, waiting: List<ModelWhirlpool> = [], births: Int = 0 }

fn Model.add(edit self, left: Int, top: Int, size: Int, is_clockwise: Bool) {
  @waiting.push(ModelWhirlpool { left, top, size, is_clockwise, born: @births })
  @births += 1
}

fn Model.act(edit self) {
  var acting = replace(edit @waiting, [])
  while acting.max_by(it => (it.size, -it.born)) is some(next) {
    acting.retain(it => it.born != next.born)
    for _ in 0..if next.is_clockwise { 1 } else { 3 } { @rotate(next) }
    if next.size == 2 { continue }
    shift = if next.is_clockwise { 0 } else { 1 }
    @add(next.left + shift, next.top, next.size - 1, not next.is_clockwise)
    @add(next.left + 1 - shift, next.top + 1, next.size - 1, not next.is_clockwise)
  }
}

// Each row of the square becomes its old column, read from the bottom up.
fn Model.rotate(edit self, square: ModelWhirlpool) {
  before = copy @grid
  for y in 0..square.size {
    for x in 0..square.size {
      @grid[square.top + y][square.left + x] =
        before[square.top + square.size - 1 - x][square.left + y]
    }
  }
}

type Offset = Int where 0 <= it <= 3
type Width = Int where 3 <= it <= 5

test "any moves leave the leaves as the plain model does" (
  tries: List<(Width, Offset, Offset, Bool)?>,
) {
  patchwork = drawing("ROGWV.RO GWV.ROGW V.ROGWV. OGWV.ROG WV.ROGWV .ROGWV.R RGVOW.GR VW.GROWV")
  strokes = [5, 5, 4, 4, 3, 3].map(size => Move.stroke(clockwise(size, 1, 2)))
  var game = Game(Puzzle(patchwork, strokes))
  var model = Model {
    grid: game.pond().picture().letters().words().list().map(row => concat([row])),
  }

  for tried in tries {
    if tried is some((size, left, top, is_clockwise)) {
      stroke = if is_clockwise {
        clockwise(size, left, top)
      } else {
        counterclockwise(size, left, top)
      }

      if not game.play(:stroke(stroke)) { continue }
      model.add(left, top, size, is_clockwise)
    } else {
      expect game.play(:drift) == not model.waiting.is_empty()
    }

    model.act()
    while game.strokes_left() == 0 and not model.waiting.is_empty() { model.act() }
    expect game.pond().picture().letters() == model.grid.map(row => row.utf8_lossy()).join(" ")
    expect (game.verdict() == :stirring) == not model.waiting.is_empty()
  }
}
