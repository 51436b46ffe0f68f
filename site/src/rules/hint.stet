// Looks for a way to win from where the player has got to.
import ./game { Game }
import ./water { Move }
import ./whirlpool { Spin, Whirlpool }

// The search doesn't try everything, so `turn_back` doesn't mean that the game can't be won.
pub type Hint = play(Move) | turn_back

pub fn hint_for(game: Game) -> Hint {
  require not game.is_over()

  // Trying every square is only quick enough for the last stroke.
  strokes = if game.strokes_left() == 1 { every_stroke(game) } else { [] }
  if winning_move(game, strokes) is some(move) { :play(move) } else { :turn_back }
}

// Tries the solution's strokes and `others`, in any order and with any drifts between them.
fn winning_move(game: Game, others: [Move]) -> Move? {
  for move in Set.of(likely_moves(game) + others) {
    var next = copy game
    if not next.play(move) { continue }
    if next.verdict() == :solved { return move }
    if not next.is_over() and winning_move(next, others) is not none { return move }
  }

  none
}

// The solution's own next move comes first, so that a player who is on its path is kept there.
fn likely_moves(game: Game) -> List<Move> {
  solution = game.puzzle.solution
  ahead = solution[min(game.moves.size, solution.size)..]
  ahead + solution.filter(move => not game.moves.has(move)) + [Move.drift]
}

fn every_stroke(game: Game) -> List<Move> {
  var strokes = List<Move>()
  for size in game.sizes_left() {
    for top in 0..=game.side() - size {
      for left in 0..=game.side() - size {
        for spin in Spin.all { strokes.push(:stroke(Whirlpool { left, top, size, spin })) }
      }
    }
  }

  strokes
}
