import ./game { Game }
import ./picture { Picture }
import ./puzzle { Puzzle }
import ./water { Move }
import ./whirlpool { Spin, Whirlpool }

pub fn drawing(text: Str) -> Picture { Picture.parse(text) else panic("it isn't a picture") }

// For a move, use `clockwise` or `counterclockwise`, from levels/level.stet.
pub fn whirl(spin: Spin, size: Int, left: Int, top: Int) -> Whirlpool {
  Whirlpool { left, top, size, spin }
}

pub fn played(puzzle: Puzzle, moves: [Move]) -> Game {
  var game = Game(puzzle)
  for move in moves { expect game.play(move) }
  game
}
