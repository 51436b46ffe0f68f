import ./game { Game }
import ./picture { Picture }
import ./puzzle { Puzzle }
import ./water { Move }
import ./whirlpool { Whirlpool }

pub fn drawing(text: Str) -> Picture { Picture.parse(text) else panic("it isn't a picture") }

pub fn clockwise(size: Int, left: Int, top: Int) -> Whirlpool {
  Whirlpool { left, top, size, spin: :clockwise }
}

pub fn counterclockwise(size: Int, left: Int, top: Int) -> Whirlpool {
  Whirlpool { left, top, size, spin: :counterclockwise }
}

pub fn played(puzzle: Puzzle, moves: [Move]) -> Game {
  var game = Game(puzzle)
  for move in moves { expect game.play(move) }
  game
}
