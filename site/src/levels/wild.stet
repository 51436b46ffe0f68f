// Ponds without end, each made from a seed. A link holds only the seed, so a change to how the
// random numbers are used here changes the pond that an old link opens. wild.tests would show that.
// Draw only by `below`, `float`, `sample` and `shuffle`, which Stet keeps the same in each release.
import random { Rng }
import ../rules/brief { is_playable }
import ../rules/game { Game, plays_through }
import ../rules/picture { Color, Picture }
import ../rules/puzzle { Puzzle }
import ../rules/water { Move }
import ../rules/whirlpool { Spin, Whirlpool }
import ./level { Level }

pub table Weather | title: Str | side: Int {
  breeze          | "Breeze"   | 7
  gust            | "Gust"     | 7
  storm           | "Storm"    | 8
}

// Any number that a link can hold, which is up to 2^63 - 1.
pub type Seed = Int where it >= 0

pub fn Weather.paddles(self) -> List<Int> {
  match self {
    :breeze => [3, 3]
    :gust => [4, 3, 3]
    :storm => [5, 4, 4, 3]
  }
}

pub fn wild_level(weather: Weather, seed: Seed) -> Level {
  claim is_playable(result.puzzle())

  var rng = random.new(seed)
  advice = "A new rosette, which {weather.paddles().size} strokes will mend. It may need a drift."
  loop {
    picture = rosette(edit rng, weather.side)
    solution = random_moves(edit rng, weather)
    level = Level { name: weather.title, advice, solution, drawing: picture.letters() }
    puzzle = level.puzzle()
    if is_fair(puzzle) and plays_through(puzzle) { return level }
  }
}

// A round pattern that looks the same in every mirror, so that it's plain when it's whole.
fn rosette(edit rng: Rng, side: Int) -> Picture {
  colors = rng.sample(Color.all.filter(color => color != :green), 3) + [Color.green]
  wedge = List.filled_by(side, _ => List.filled_by(side, _ => colors[rng.below(colors.size)]))
  rows = List.filled_by(side, row => {
    List.filled_by(side, column => {
      // These are distances from the middle, in half cells.
      (x, y) = ((2 * column + 1 - side).abs(), (2 * row + 1 - side).abs())
      if x * x + y * y > side * side { Color.green } else { wedge[min(x, y)][max(x, y)] }
    })
  })

  Picture { rows }
}

fn random_moves(edit rng: Rng, weather: Weather) -> List<Move> {
  var sizes = weather.paddles(), moves = List<Move>()
  rng.shuffle(edit sizes)
  for size in sizes {
    if not moves.is_empty() and rng.float() < 0.2 { moves.push(:drift) }
    (left, top) = (rng.below(weather.side - size + 1), rng.below(weather.side - size + 1))
    moves.push(:stroke(Whirlpool { left, top, size, spin: Spin.all[rng.below(2)] }))
  }

  moves
}

// Each stroke has to take several crosses off the forecast, so that there's a trail to follow.
fn is_fair(puzzle: Puzzle) -> Bool {
  var game = Game(puzzle), misplaced = puzzle.start.misplaced_count(puzzle.target)
  for move in puzzle.solution {
    remaining = game.forecast(move).misplaced_count(puzzle.target)
    if move != :drift and remaining > misplaced - 3 { return false }
    if not game.play(move) { return false }
    misplaced = remaining
  }

  true
}
