// What keeps a puzzle that's been made by hand from being one to play.
import ./game { Game }
import ./puzzle { Puzzle }
import ./water { Move, Water }

// Moves count from 1.
pub type Flaw = no_last_stroke | calm_drift(move: Int) | not_jumbled | early_win(move: Int)

pub fn Flaw.message(self) -> Text {
  match self {
    :no_last_stroke => "End with a stroke."
    :calm_drift(move) => "Move {move} drifts on calm water."
    :not_jumbled => "The leaves already show the picture."
    :early_win(move) => "The picture is whole after move {move}."
  }
}

// The first kind of flaw that the puzzle has, at its earliest move.
pub fn flaw_in(puzzle: Puzzle) -> Flaw? {
  moves = puzzle.solution
  if moves.last() is none | some(:drift) { return :no_last_stroke }
  if first_calm_drift(puzzle.start.side, moves) is some(at) { return :calm_drift(at + 1) }
  if puzzle.start.shows(puzzle.target) { return :not_jumbled }

  // With no drift on calm water, the game refuses its solution's next move only once it's won.
  var game = Game(puzzle)
  for done, move in moves {
    if not game.play(move) { return :early_win(done) }
  }

  none
}

fn first_calm_drift(side: Size, moves: [Move]) -> Size? {
  require moves.all(move => move.is_within(side))

  var water = Water(side, [])
  for at, move in moves {
    if move == :drift and water.is_calm() { return at }
    water.advance(move)
  }

  none
}
