import ../levels/level { clockwise, counterclockwise }
import ./helpers { drawing, played }

const picture = "ROGWV OGWV. GWV.R WV.RO V.ROG"
const first = clockwise(4, 0, 0)
const second = counterclockwise(3, 2, 1)

fn puzzle() -> Puzzle { Puzzle(drawing(picture), [first, second]) }

test "the solution wins, and the water settles by itself after the last stroke" {
  expect played(puzzle(), []).verdict() == :unfinished
  expect played(puzzle(), [first]).verdict() == :stirring
  game = played(puzzle(), [first, second])
  expect game.verdict() == :solved
  expect game.pond().picture().letters() == picture
}

test "the same strokes miss if their timing is different" {
  expect played(puzzle(), [first, :drift, :drift, second]).verdict() == :missed
  expect played(puzzle(), [second, first]).verdict() == :missed
}

test "a picture that's whole while eddies are waiting hasn't been won" {
  // The stroke takes the one red leaf straight to its place, in a corner that its eddies miss.
  strokes = [clockwise(3, 0, 0), clockwise(4, 2, 2)]
  lone_leaf = Puzzle(drawing("..R... ...... ...... ...... ...... ......"), strokes)
  var game = played(lone_leaf, [strokes[0]])
  expect game.pond().shows(lone_leaf.target) and game.verdict() == :stirring
  expect game.play(:drift) and game.verdict() == :solved
}

test "a puzzle can be won with a stroke to spare, and then takes no more moves" {
  needless = clockwise(3, 3, 3)
  useful = clockwise(3, 0, 0)
  corner = Puzzle(drawing("ROG... WVR... GOW... ...... ...... ......"), [useful, needless])
  var game = played(corner, [useful, :drift])
  expect game.verdict() == :solved and game.strokes_left() == 1
  expect not game.play(needless)
}

test "each paddle is used once, a stroke stays in the pond, and calm water can't drift" {
  var game = Game(puzzle())
  expect not game.play(:drift)
  expect not game.play(clockwise(4, 2, 0))
  expect not game.play(clockwise(5, 0, 0))
  expect game.play(first)
  expect not game.play(first)
  expect (game.paddles_left(4), game.paddles_left(3), game.moves.size) == (0, 1, 1)
}

test "undo brings back the leaves, the eddies and the paddle" {
  var game = played(puzzle(), [first, second])
  game.undo()
  expect game == played(puzzle(), [first])
  game.restart()
  game.undo()
  expect game == Game(puzzle())
}

test "a swap exchanges the last two moves, whether they're strokes or drifts" {
  (a, b, c) = (first, second, clockwise(3, 0, 2))
  three_strokes = Puzzle(drawing(picture), [a, b, c])
  (before, after): (List<Move>, List<Move>) = each(
    ([a, b], [b, a]),
    ([a, b, :drift], [a, :drift, b]),
    ([a, :drift, b], [a, b, :drift]),
    ([a, c, b], [a, b, c]),
  )

  expect played(three_strokes, before).swapped() == played(three_strokes, after)
}

test "there's no swap with fewer than two moves, with two the same, or after a win" {
  moves: List<Move> = each([], [first], [first, :drift, :drift], [first, second])
  expect played(puzzle(), moves).swapped() is none
  expect played(Puzzle(drawing(picture), [first, first, second]), [first, first]).swapped() is none
}

test "there's no swap that would drift on calm water, or after the last stroke" {
  three_strokes = Puzzle(drawing(picture), [first, second, second])
  expect played(three_strokes, [first, :drift]).swapped() is none
  expect played(three_strokes, [second, :drift, first, :drift]).swapped() is none
  expect played(three_strokes, [first, :drift, second, :drift]).swapped() is not none
  expect played(puzzle(), [first, :drift, second]).swapped() is none
}

test "there's no swap whose drift would win, and leave no turn for its stroke" {
  (useful, needless) = (clockwise(3, 0, 0), clockwise(3, 3, 3))
  corner =
    Puzzle(drawing("ROG... WVR... GOW... ...... ...... ......"), [useful, needless, needless])
  expect played(corner, [useful, :drift]).verdict() == :solved
  expect played(corner, [useful, second, :drift]).swapped() is none
}

test "the forecast is where the leaves come to rest" {
  game = played(puzzle(), [first])
  other = clockwise(3, 1, 1)
  expect game.forecast(other) == played(puzzle(), [first, other]).pond()
  expect game.forecast(:drift) == played(puzzle(), [first, :drift, :drift]).pond()
}

test "a solution doesn't play through if it drifts on calm water, or has already won" {
  expect plays_through(puzzle())
  expect plays_through(Puzzle(drawing(picture), [first, :drift, :drift, second]))
  expect not plays_through(Puzzle(drawing(picture), [:drift, first]))
  expect not plays_through(Puzzle(drawing(picture), [first, :drift, :drift, :drift, second]))
  expect not plays_through(Puzzle(drawing(picture), [first, second, :drift]))
  expect not plays_through(Puzzle(drawing("..... ..... ..... ..... ....."), [first]))
}

test "a game is resumed as its moves left it, even if they lost" {
  moves: List<Move> = each([], [first], [first, :drift, :drift], [second, first])
  expect Game.resumed(puzzle(), moves) == played(puzzle(), moves)
}

test "a game is resumed at its start if a move is refused, or if the moves win" {
  huge = Int.max_value()
  moves: List<Move> = each(
    [first, second],
    [first, second, :drift],
    [:drift, first],
    [first, first],
    [first, clockwise(3, 3, 0)],
    [first, clockwise(3, -1, 0)],
    [first, clockwise(3, huge, 0)],
    [first, clockwise(3, 0, huge)],
    [first, clockwise(huge, 1, 1)],
  )

  expect Game.resumed(puzzle(), moves) == Game(puzzle())
}

// A plain model of the brief, which shares no code with the rules. It keeps a grid of letters, and
// gives each whirlpool a birth number.
data ModelWhirlpool { left: Int, top: Int, size: Int, is_clockwise: Bool, born: Int }
data Model { grid: List<List<u8>>, waiting: List<ModelWhirlpool> = [], births: Int = 0 }

fn Model.add(edit self, left: Int, top: Int, size: Int, is_clockwise: Bool) {
  @waiting.push(ModelWhirlpool { left, top, size, is_clockwise, born: @births })
  @births += 1
}

fn Model.act(edit self) {
  var acting = replace(edit @waiting, [])
  while acting.max_by(it => (it.size, -it.born)) is some(next) {
    acting.retain(it => it.born != next.born)
    for _ in 0..if next.is_clockwise { 1 } else { 3 } { @rotate(next) }
    if next.size == 2 { continue }
    shift = if next.is_clockwise { 0 } else { 1 }
    @add(next.left + shift, next.top, next.size - 1, not next.is_clockwise)
    @add(next.left + 1 - shift, next.top + 1, next.size - 1, not next.is_clockwise)
  }
}

// Each row of the square becomes its old column, read from the bottom up.
fn Model.rotate(edit self, square: ModelWhirlpool) {
  before = copy @grid
  for y in 0..square.size {
    for x in 0..square.size {
      @grid[square.top + y][square.left + x] =
        before[square.top + square.size - 1 - x][square.left + y]
    }
  }
}

type Offset = Int where 0 <= it <= 3
type Width = Int where 3 <= it <= 5

const patchwork = "ROGWV.RO GWV.ROGW V.ROGWV. OGWV.ROG WV.ROGWV .ROGWV.R RGVOW.GR VW.GROWV"

fn model_of(pond: Pond) -> Model {
  Model { grid: pond.picture().letters().words().list().map(row => concat([row])) }
}

fn Model.letters(self) -> Text { @grid.map(row => row.utf8_lossy()).join(" ") }

test "any moves leave the leaves as the plain model does" (
  tries: List<(Width, Offset, Offset, Bool)?>,
) {
  strokes = [5, 5, 4, 4, 3, 3].map(size => clockwise(size, 1, 2))
  var game = Game(Puzzle(drawing(patchwork), strokes))
  var model = model_of(game.pond())
  for tried in tries {
    if tried is some((size, left, top, is_clockwise)) {
      move = if is_clockwise {
        clockwise(size, left, top)
      } else {
        counterclockwise(size, left, top)
      }

      if not game.play(move) { continue }
      model.add(left, top, size, is_clockwise)
    } else {
      expect game.play(:drift) == not model.waiting.is_empty()
    }

    model.act()
    while game.strokes_left() == 0 and not model.waiting.is_empty() { model.act() }
    expect game.pond().picture().letters() == model.letters()
    expect (game.verdict() == :stirring) == not model.waiting.is_empty()
  }
}

// The model after `moves`, with this many paddles. It's none if a drift finds no eddy waiting.
fn Model.after(self, moves: [Move], paddles: Int) -> Model? {
  var model = copy self, paddles_left = paddles
  for move in moves {
    if move is :stroke(stroke) {
      model.add(stroke.left, stroke.top, stroke.size, stroke.spin == :clockwise)
      paddles_left -= 1
    } else if model.waiting.is_empty() {
      return none
    }

    model.act()
    while paddles_left == 0 and not model.waiting.is_empty() { model.act() }
  }

  model
}

type Deed = stroke(Width, Offset, Offset) | drift | swap

// No strokes that are tried here win, since the solution's have the other spin.
test "any moves and swaps leave the leaves as the plain model does" (deeds: List<Deed>) {
  strokes = [5, 4, 3, 3].map(size => counterclockwise(size, 1, 2))
  var game = Game(Puzzle(drawing(patchwork), strokes)), moves = List<Move>()
  start = model_of(game.pond())
  for deed in deeds {
    if deed == :swap {
      var exchanged = copy moves
      if moves.size >= 2 { exchanged.swap(moves.size - 2, moves.size - 1) }
      expect (game.swapped() is none) == (exchanged == moves or start.after(exchanged, 4) is none)
      swapped = game.swapped() else continue
      expect swapped.swapped() == game
      game = swapped
      moves = exchanged
    } else {
      move: Move = if deed is :stroke(size, left, top) {
        clockwise(size, left, top)
      } else {
        :drift
      }

      if game.play(move) { moves.push(move) }
    }

    model = start.after(moves, 4) else panic("the game has drifted on calm water")
    expect game.moves == moves and game.pond().picture().letters() == model.letters()
    expect game.water().eddies.size == model.waiting.size
  }
}
