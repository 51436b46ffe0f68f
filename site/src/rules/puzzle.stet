// A jumbled pond, the picture that's wanted, and one way to get there.
import ./brief
import ./picture { Picture }
import ./pond { Pond }
import ./water { Move, Water }

pub type Puzzle {
  pub readonly start: Pond,
  pub readonly target: Picture,
  pub readonly solution: List<Move>,
}
  // Every target comes from real strokes: they fit in the pond, and once their last eddy has died
  // the leaves show the picture.
  claim @start.side == @target.side()
  claim @solution.all(move => move.is_within(@start.side))
  claim brief.make_picture(brief.carried(@start, brief.turns_until_calm(@solution)), @target)

// Jumbles the picture by running all that `solution` stirs up backward, eddies and all.
pub fn Puzzle.new(target: Picture, solution: [Move]) -> Puzzle {
  require solution.all(move => move.is_within(target.side()))
  claim result.target == target and result.solution == solution

  turns = Water(target.side(), solution).settled().turns()
  Puzzle { start: Pond(target).before(turns), target, solution }
}

// The sizes of the strokes that the player is given, which are those of the solution.
pub fn Puzzle.paddles(self) -> List<Int> { stroke_sizes(@solution) }

// Each of those sizes once, from the smallest.
pub fn Puzzle.paddle_sizes(self) -> List<Int> {
  claim every size: Int {
    result.has(size) == (brief.paddle_count(@solution, size) > 0)
  }

  claim every i in 1..result.size { result[i - 1] < result[i] }

  Set.of(@paddles()).keys().sorted()
}

pub fn stroke_sizes(moves: [Move]) -> List<Int> {
  claim result.size == brief.stroke_count(moves)
  claim every size: Int {
    result.count(it => it == size) == brief.paddle_count(moves, size)
  }

  moves.filter_map(move => if move is :stroke(stroke) { some(stroke.size) } else { none })
}
