// One try at a puzzle. Only the moves are kept, and the water and the leaves follow from them.
import ./brief { paddle_count, stroke_count }
import ./pond { Pond }
import ./puzzle { Puzzle, stroke_sizes }
import ./water { Move, Water, all_turns }
import ./whirlpool { Whirlpool }

pub type Verdict =
  // There are eddies left, so the picture isn't judged yet.
  | stirring
  // The water is calm and the picture is wrong, but there are strokes left.
  | unfinished
  | solved
  | missed

pub type Game { pub readonly puzzle: Puzzle, pub readonly moves: List<Move> }
  claim @moves.all(move => move.is_within(@puzzle.start.side))

  // A game never uses more paddles than it was given, of any one size or in all.
  claim every size: Int {
    paddle_count(@moves, size) <= paddle_count(@puzzle.solution, size)
  }
  claim stroke_count(@moves) <= stroke_count(@puzzle.solution)

// These say how a game stands by the brief alone, without the code below.

pub spec fn Game.is_out_of_strokes(self) -> Bool {
  stroke_count(@moves) == stroke_count(@puzzle.solution)
}

pub spec fn Game.turns_so_far(self) -> [Whirlpool] {
  if @is_out_of_strokes() { brief.turns_until_calm(@moves) } else { brief.turns_during(@moves) }
}

pub spec fn Game.eddies_waiting(self) -> [Whirlpool] {
  if @is_out_of_strokes() { [] } else { brief.waiting_after(brief.turns_on(@moves)) }
}

pub spec fn Game.is_won(self) -> Bool {
  @eddies_waiting().is_empty()
    and brief.make_picture(brief.carried(@puzzle.start, @turns_so_far()), @puzzle.target)
}

// Until the game is won, any paddle that's left can be used on any square that fits.
pub spec fn Game.is_legal(self, move: Move) -> Bool {
  match move {
    :drift => not @eddies_waiting().is_empty()
    :stroke(stroke) => not @is_won()
      and stroke.is_within(@puzzle.start.side)
      and paddle_count(@moves, stroke.size) < paddle_count(@puzzle.solution, stroke.size)
  }
}

// A game takes each move of the solution in turn, and is then won.
pub spec fn is_playable(puzzle: Puzzle) -> Bool {
  moves = puzzle.solution
  Game { puzzle, moves }.is_won()
    and every done in 0..moves.size { Game { puzzle, moves: moves[..done] }.is_legal(moves[done]) }
}

pub fn Game.new(puzzle: Puzzle) -> Game {
  claim identical(result.puzzle, puzzle) and result.moves.is_empty()

  Game { puzzle, moves: [] }
}

pub fn Game.side(self) -> Size { @puzzle.start.side }

pub fn Game.strokes_left(self) -> Int {
  claim result == stroke_count(@puzzle.solution) - stroke_count(@moves)

  @puzzle.paddles().size - stroke_sizes(@moves).size
}

pub fn Game.paddles_left(self, size: Int) -> Int {
  claim result == paddle_count(@puzzle.solution, size) - paddle_count(@moves, size)

  @puzzle.paddles().count(it => it == size) - stroke_sizes(@moves).count(it => it == size)
}

pub fn Game.sizes_left(self) -> List<Int> {
  claim every size: Int {
    result.has(size) == (paddle_count(@moves, size) < paddle_count(@puzzle.solution, size))
  }

  // While a stroke is left, there's a paddle to make it with, and not after.
  claim result.is_empty() == (stroke_count(@moves) == stroke_count(@puzzle.solution))

  sizes = @puzzle.paddle_sizes().filter(size => @paddles_left(size) > 0)
  proof brief.paddles_add_up(@moves, @puzzle.solution)
  prove if sizes.is_empty() { stroke_count(@puzzle.solution) <= stroke_count(@moves) } by {
    brief.paddles_add_up(@puzzle.solution, @moves)
  }

  sizes
}

// After the last stroke there's nothing left to choose, so the water settles by itself.
pub fn Game.water(self) -> Water {
  claim result.side == @side()
  claim if @strokes_left() == 0 { result.is_calm() }
  claim all_turns(result.beats) == @turns_so_far() and result.eddies == @eddies_waiting()

  water = Water(@side(), @moves)
  if @strokes_left() == 0 { water.settled() } else { water }
}

pub fn Game.pond(self) -> Pond {
  claim result.side == @puzzle.start.side
  claim result.leaves == brief.carried(@puzzle.start, @turns_so_far())

  @puzzle.start.after(@water().turns())
}

// Where the leaves would come to rest after `move`, if no other stroke followed.
pub fn Game.forecast(self, move: Move) -> Pond {
  require move.is_within(@side())
  claim result.leaves == brief.carried(@puzzle.start, brief.turns_until_calm(@moves + [move]))

  @puzzle.start.after(Water(@side(), @moves + [move]).settled().turns())
}

pub fn Game.verdict(self) -> Verdict {
  // The picture is judged only after the last eddy dies, and then it always is.
  claim (result == :solved) == (@water().eddies.is_empty() and @pond().shows(@puzzle.target))
  claim (result == :solved) == @is_won()
  claim (result == :stirring) == not @eddies_waiting().is_empty()

  // Nobody is told that they've lost while they still have a stroke, or an eddy could still help.
  claim if result == :missed { @strokes_left() == 0 and @water().eddies.is_empty() }
  claim (result == :missed) == (@is_out_of_strokes() and not @is_won())

  // The puzzle's own moves win it.
  claim if @moves == @puzzle.solution { result == :solved }

  if not @water().is_calm() { return :stirring }
  if @pond().shows(@puzzle.target) { return :solved }
  if @strokes_left() == 0 { :missed } else { :unfinished }
}

pub fn Game.is_over(self) -> Bool {
  claim result == (@is_won() or @is_out_of_strokes())

  @verdict() is :solved | :missed
}

pub fn Game.allows(self, move: Move) -> Bool {
  claim result == @is_legal(move)

  // In any puzzle, the solution's next move is refused only if there's no need for it.
  claim if (@moves + [move]).is_prefix_of(@puzzle.solution) and not result {
    @is_won() or (move == :drift and @eddies_waiting().is_empty())
  }

  proof brief.paddles_add_up(@moves, @puzzle.solution)
  proof brief.has_paddle_for_next(@moves, move, @puzzle.solution)
  match move {
    :drift => not @water().is_calm()
    :stroke(stroke) =>
      stroke.is_within(@side()) and @paddles_left(stroke.size) > 0 and not @is_over()
  }
}

// Returns false, and does nothing, if the move isn't allowed.
pub fn Game.play(edit self, move: Move) -> Bool {
  claim result == old @allows(move)
  claim identical(@puzzle, old @puzzle)
  claim @moves == if result { old @moves + [move] } else { old @moves }

  // A picture that's been won can't be spoiled by another move.
  claim if old @verdict() == :solved { not result }

  if not @allows(move) { return false }
  @moves.push(move)
  true
}

pub fn Game.undo(edit self) {
  claim identical(@puzzle, old @puzzle)
  claim @moves == (old @moves)[..max(old @moves.size - 1, 0)]

  _ = @moves.pop()
}

pub fn Game.restart(edit self) {
  claim identical(@puzzle, old @puzzle) and @moves.is_empty()

  @moves.clear()
}

// Not every puzzle passes, since its solution might drift on calm water, or win before its end.
pub fn plays_through(puzzle: Puzzle) -> Bool {
  claim result == is_playable(puzzle)

  var game = Game(puzzle)
  for done, move in puzzle.solution {
    invariant identical(game.puzzle, puzzle) and game.moves == puzzle.solution[..done]
    invariant every i in 0..done {
      Game { puzzle, moves: puzzle.solution[..i] }.is_legal(puzzle.solution[i])
    }

    if not game.play(move) { return false }
  }

  game.verdict() == :solved
}
