// A puzzle as it's written down: a drawing, and the moves that should lead to it.
import ../rules/picture { Picture }
import ../rules/puzzle { Puzzle }
import ../rules/water { Move }
import ../rules/whirlpool { Whirlpool }

pub data Level { name: Text, advice: Text, solution: List<Move>, drawing: Text }

pub fn Level.picture(self) -> Picture {
  Picture.parse(@drawing) else panic("a level's drawing has to be a picture")
}

pub fn Level.puzzle(self) -> Puzzle { Puzzle(@picture(), @solution) }

pub fn clockwise(size: Int, left: Int, top: Int) -> Move {
  :stroke(Whirlpool { left, top, size, spin: :clockwise })
}

pub fn counterclockwise(size: Int, left: Int, top: Int) -> Move {
  :stroke(Whirlpool { left, top, size, spin: :counterclockwise })
}
