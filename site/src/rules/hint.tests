import ../levels/course
import ../levels/level { clockwise, counterclockwise }
import ../levels/wild { Seed, Weather, wild_level }
import ./game { Verdict }
import ./helpers { drawing, played }
import ./puzzle { Puzzle }

type LevelIndex = Int where 0 <= it < 15
type Offset = Int where 0 <= it <= 5
type Width = Int where 3 <= it <= 5

test "from the start, the hints are the solution" {
  level = course.levels[each(0..course.levels.size)]
  for done, move in level.solution {
    expect hint_for(played(level.puzzle(), level.solution[..done])) == :play(move)
  }
}

test "from the start of a wild pond, the hints are its solution" (weather: Weather, seed: Seed) {
  puzzle = wild_level(weather, seed).puzzle()
  for done, move in puzzle.solution {
    expect hint_for(played(puzzle, puzzle.solution[..done])) == :play(move)
  }
}

// `borrow` makes one of the solution's own moves, perhaps out of turn. Random strokes alone would
// seldom leave a game that can still be won.
type Wandering = stroke(Width, Offset, Offset, Spin) | drift | borrow(u8)

fn wandered(puzzle: Puzzle, wanderings: [Wandering]) -> Game {
  var game = Game(puzzle)
  for wandering in wanderings {
    _ = game.play(match wandering {
      :stroke(size, left, top, spin) => :stroke(Whirlpool { left, top, size, spin })
      :drift => :drift
      :borrow(at) => puzzle.solution[at % puzzle.solution.size]
    })
  }

  game
}

// Undoes moves for as long as the hints say to. From then on, each has to be a move toward the win.
fn follow_hints(take game: Game) -> Verdict {
  while game.verdict() != :solved and (game.is_over() or hint_for(game) == :turn_back) {
    expect not game.moves.is_empty()
    game.undo()
  }

  while not game.is_over() {
    :play(move) = hint_for(game) else panic("a hint went back on the one before")
    expect game.play(move)
  }

  game.verdict()
}

test "following the hints wins from wherever a player has wandered" (
  index: LevelIndex,
  wanderings: List<Wandering>,
) {
  set_time_limit(120s)
  expect follow_hints(wandered(course.levels[index].puzzle(), wanderings)) == :solved
}

test "following the hints wins a wild pond too" (
  weather: Weather,
  seed: Seed,
  wanderings: List<Wandering>,
) {
  set_time_limit(120s)
  expect follow_hints(wandered(wild_level(weather, seed).puzzle(), wanderings)) == :solved
}

test "with one stroke left, a hint reaches every square of the pond, with either spin" {
  last = Move.stroke(Whirlpool { left: each(0, 2), top: each(0, 2), size: 3, spin: each(Spin.all) })
  expect every_stroke(Game(Puzzle(drawing("R.... ..... ..... ..... ....."), [last]))).has(last)
}

test "a player who makes the strokes in another order that works isn't sent back" {
  toadstool = course.levels[2]
  game = played(toadstool.puzzle(), [toadstool.solution[1]])
  expect hint_for(game) == :play(toadstool.solution[0])
}

test "a last stroke that isn't in the solution is found" {
  // The player's first stroke sends the red leaf the wrong way, so the solution is no more use.
  solution = [clockwise(3, 0, 1), clockwise(3, 3, 3)]
  lone_leaf = Puzzle(drawing("...... ...... ..R... ...... ...... ......"), solution)
  var game = played(lone_leaf, [counterclockwise(3, 0, 0)])
  rescue = clockwise(3, 0, 0)
  expect hint_for(game) == :play(rescue)
  expect game.play(rescue) and game.verdict() == :solved
}

test "a hopeless stroke is turned back" {
  expect hint_for(played(course.levels[3].puzzle(), [clockwise(3, 4, 4)])) == :turn_back
}
