// What keeps a puzzle that's been made by hand from being one to play.
import ./brief { Standing, is_playable }
import ./game { Game }
import ./puzzle { Puzzle }
import ./water { Move, Water, last_turns }

// Moves count from 1.
pub type Flaw = no_last_stroke | calm_drift(move: Int) | not_jumbled | early_win(move: Int)

pub fn Flaw.message(self) -> Text {
  match self {
    :no_last_stroke => "End with a stroke."
    :calm_drift(move) => "Move {move} drifts on calm water."
    :not_jumbled => "The leaves already show the picture."
    :early_win(move) => "The picture is whole after move {move}."
  }
}

// Whether the move at `at` is a drift with no eddy waiting for it.
pub spec fn is_calm_drift(moves: [Move], at: Int) -> Bool {
  0 <= at < moves.size
    and moves[at] == :drift
    and brief.waiting_after(brief.turns_on(moves[..at])).is_empty()
}

spec fn is_won_after(puzzle: Puzzle, count: Int) -> Bool {
  0 <= count <= puzzle.solution.size
    and Standing { puzzle, moves: puzzle.solution[..count] }.is_won()
}

// The first kind of flaw that the puzzle has, at its earliest move.
pub fn flaw_in(puzzle: Puzzle) -> Flaw? {
  spec all = puzzle.solution
  spec ends_well = all.last() is some(:stroke(_))
  spec drifts_well = every at in 0..all.size { not is_calm_drift(all, at) }
  spec is_jumbled = not puzzle.start.shows(puzzle.target)
  claim match result {
    some(:no_last_stroke) => not ends_well
    some(:calm_drift(move)) => ends_well
      and is_calm_drift(all, move - 1)
      and every at in 0..move - 1 { not is_calm_drift(all, at) }
    some(:not_jumbled) => ends_well and drifts_well and not is_jumbled
    some(:early_win(move)) => ends_well
      and drifts_well
      and is_jumbled
      and move < all.size
      and is_won_after(puzzle, move)
      and every count in 0..move { not is_won_after(puzzle, count) }
    none => ends_well
      and drifts_well
      and is_jumbled
      and every count in 0..all.size { not is_won_after(puzzle, count) }
  }

  // Nobody is handed a pond that's already won, or that can't be.
  claim if result is none {
    not Standing { puzzle, moves: [] }.is_won() and is_playable(puzzle)
  }

  moves = puzzle.solution
  if moves.last() is none | some(:drift) { return :no_last_stroke }
  if first_calm_drift(puzzle.start.side, moves) is some(at) { return :calm_drift(at + 1) }
  if puzzle.start.shows(puzzle.target) { return :not_jumbled }

  // With no drift on calm water, the game refuses its solution's next move only once it's won.
  var game = Game(puzzle)
  for done, move in moves {
    invariant identical(game.puzzle, puzzle) and game.moves == moves[..done]
    invariant every count in 0..done { not is_won_after(puzzle, count) }

    // The last stroke is still to come, so the water hasn't settled by itself.
    prove brief.stroke_count(moves[done..]) > 0 by {
      prove moves[done..].has(moves[moves.size - 1])
    }

    prove brief.stroke_count(moves[..done]) < brief.stroke_count(moves)
    prove (game.moves + [move]).is_prefix_of(moves)
    prove not is_calm_drift(moves, done)
    if not game.play(move) { return :early_win(done) }
  }

  none
}

fn first_calm_drift(side: Size, moves: [Move]) -> Size? {
  require moves.all(move => move.is_within(side))
  claim if result is some(at) { is_calm_drift(moves, at) }
  claim every at in 0..(result else moves.size) { not is_calm_drift(moves, at) }

  var water = Water(side, [])
  for at, move in moves {
    invariant water.side == side and last_turns(water.beats) == brief.turns_on(moves[..at])

    if move == :drift and water.is_calm() { return at }
    water.advance(move)
  }

  none
}
