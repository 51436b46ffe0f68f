// Looks for a way to win from where the player has got to.
import ./brief
import ./game { Game }
import ./water { Move }
import ./whirlpool { Spin, Whirlpool }

// The search doesn't try everything, so `turn_back` doesn't mean that the game can't be won.
pub type Hint = play(Move) | turn_back

pub fn hint_for(game: Game) -> Hint {
  require not game.is_over()

  // A move that's hinted at is one that the game allows, and it begins a way to win.
  claim if result is :play(move) {
    any rest: List<Move> { game.standing().is_won_by([move] + rest) }
  }

  // A player who has kept to the solution is never sent back, and so nor is one who hasn't moved.
  claim if game.standing().is_on_course() { result != :turn_back }

  // Trying every square is only quick enough for the last stroke.
  strokes = if game.strokes_left() == 1 { every_stroke(game) } else { [] }
  if winning_line(game, strokes) is some(line) { :play(line[0]) } else { :turn_back }
}

// Tries the solution's strokes and `others`, in any order and with any drifts between them.
fn winning_line(game: Game, others: [Move]) -> List<Move>? {
  claim if result is some(line) { not line.is_empty() and game.standing().is_won_by(line) }
  claim if game.standing().is_on_course() { result is not none }

  proof brief.course_goes_on(game.standing())
  candidates = Set.of(likely_moves(game) + others)
  for move in candidates {
    invariant if game.standing().is_on_course() {
      game.moves.size < game.puzzle.solution.size
        and _rest.has(game.puzzle.solution[game.moves.size])
    }

    var next = copy game
    if not next.play(move) { continue }
    proof brief.course_goes_on(next.standing())
    proof brief.line_extends(game.standing(), move, [])
    if next.verdict() == :solved { return [move] }
    if not next.is_over() and winning_line(next, others) is some(rest) { return [move] + rest }
  }

  none
}

// The solution's own next move comes first, so that a player who is on its path is kept there.
fn likely_moves(game: Game) -> List<Move> {
  claim if game.moves.size < game.puzzle.solution.size {
    result.has(game.puzzle.solution[game.moves.size])
  }

  solution = game.puzzle.solution
  ahead = solution[min(game.moves.size, solution.size)..]
  ahead + solution.filter(move => not game.moves.has(move)) + [Move.drift]
}

fn every_stroke(game: Game) -> List<Move> {
  var strokes = List<Move>()
  for size in game.sizes_left() {
    for top in 0..=game.side() - size {
      for left in 0..=game.side() - size {
        for spin in Spin.all { strokes.push(:stroke(Whirlpool { left, top, size, spin })) }
      }
    }
  }

  strokes
}
