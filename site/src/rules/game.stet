// One try at a puzzle. Only the moves are kept, and the water and the leaves follow from them.
import ./brief { Standing, is_playable, paddle_count, stroke_count }
import ./pond { Pond }
import ./puzzle { Puzzle, stroke_sizes }
import ./water { Move, Water, all_turns }

pub type Verdict =
  // There are eddies left, so the picture isn't judged yet.
  | stirring
  // The water is calm and the picture is wrong, but there are strokes left.
  | unfinished
  | solved
  | missed

pub type Game { pub readonly puzzle: Puzzle, pub readonly moves: List<Move> }
  claim @moves.all(move => move.is_within(@puzzle.start.side))

  // A game never uses more paddles than it was given, of any one size or in all.
  claim every size: Int {
    paddle_count(@moves, size) <= paddle_count(@puzzle.solution, size)
  }
  claim stroke_count(@moves) <= stroke_count(@puzzle.solution)

  // However a game was come by, it's in a position that the rules allow.
  claim Standing { puzzle: @puzzle, moves: @moves }.is_by_the_rules()

// How the game stands by the brief alone, without the code below.
pub spec fn Game.standing(self) -> Standing { Standing { puzzle: @puzzle, moves: @moves } }

pub fn Game.new(puzzle: Puzzle) -> Game {
  claim identical(result.puzzle, puzzle) and result.moves.is_empty()

  Game { puzzle, moves: [] }
}

// The game after `moves`, which may be anything at all. It's at its start instead if the rules
// refuse one of them, or if they would win.
pub fn Game.resumed(puzzle: Puzzle, moves: [Move]) -> Game {
  spec saved = Standing { puzzle, moves }
  claim identical(result.puzzle, puzzle)
  claim result.moves == if saved.is_by_the_rules() and not saved.is_won() { moves } else { [] }

  // Nothing that's saved can win a pond for the player.
  claim result.moves.is_empty() or not result.standing().is_won()

  var game = Game(puzzle)
  for done, move in moves {
    invariant identical(game.puzzle, puzzle) and game.moves == moves[..done]

    if not game.play(move) { return Game(puzzle) }
  }

  if game.verdict() == :solved { Game(puzzle) } else { game }
}

pub fn Game.side(self) -> Size { @puzzle.start.side }

pub fn Game.strokes_left(self) -> Int {
  claim result == stroke_count(@puzzle.solution) - stroke_count(@moves)

  @puzzle.paddles().size - stroke_sizes(@moves).size
}

pub fn Game.paddles_left(self, size: Int) -> Int {
  claim result == paddle_count(@puzzle.solution, size) - paddle_count(@moves, size)

  @puzzle.paddles().count(it => it == size) - stroke_sizes(@moves).count(it => it == size)
}

pub fn Game.sizes_left(self) -> List<Int> {
  claim every size: Int {
    result.has(size) == (paddle_count(@moves, size) < paddle_count(@puzzle.solution, size))
  }

  // While a stroke is left, there's a paddle to make it with, and not after.
  claim result.is_empty() == (stroke_count(@moves) == stroke_count(@puzzle.solution))

  sizes = @puzzle.paddle_sizes().filter(size => @paddles_left(size) > 0)
  proof brief.paddles_add_up(@moves, @puzzle.solution)
  prove if sizes.is_empty() { stroke_count(@puzzle.solution) <= stroke_count(@moves) } by {
    brief.paddles_add_up(@puzzle.solution, @moves)
  }

  sizes
}

// After the last stroke there's nothing left to choose, so the water settles by itself.
pub fn Game.water(self) -> Water {
  claim result.side == @side()
  claim all_turns(result.beats) == @standing().turns_so_far()
    and result.eddies == @standing().eddies_waiting()

  water = Water(@side(), @moves)
  if @strokes_left() == 0 { water.settled() } else { water }
}

pub fn Game.pond(self) -> Pond {
  claim result.side == @puzzle.start.side
  claim result.leaves == @standing().leaves()

  @puzzle.start.after(@water().turns())
}

// Where the leaves would come to rest after `move`, if no other stroke followed.
pub fn Game.forecast(self, move: Move) -> Pond {
  require move.is_within(@side())
  claim result.leaves == brief.carried(@puzzle.start, brief.turns_until_calm(@moves + [move]))

  @puzzle.start.after(Water(@side(), @moves + [move]).settled().turns())
}

pub fn Game.verdict(self) -> Verdict {
  // The picture is judged only after the last eddy dies, and then it always is.
  claim (result == :solved) == @standing().is_won()
  claim (result == :stirring) == not @standing().eddies_waiting().is_empty()

  // Nobody is told that they've lost while they still have a stroke, or an eddy could still help.
  claim (result == :missed) == (@standing().is_out_of_strokes() and not @standing().is_won())

  // The puzzle's own moves win it.
  claim if @moves == @puzzle.solution { result == :solved }

  if not @water().is_calm() { return :stirring }
  if @pond().shows(@puzzle.target) { return :solved }
  if @strokes_left() == 0 { :missed } else { :unfinished }
}

pub fn Game.is_over(self) -> Bool {
  claim result == (@standing().is_won() or @standing().is_out_of_strokes())

  @verdict() is :solved | :missed
}

pub fn Game.allows(self, move: Move) -> Bool {
  claim result == @standing().is_legal(move)

  // In any puzzle, the solution's next move is refused only if there's no need for it.
  claim if (@moves + [move]).is_prefix_of(@puzzle.solution) and not result {
    @standing().is_won() or (move == :drift and @standing().eddies_waiting().is_empty())
  }

  proof brief.paddles_add_up(@moves, @puzzle.solution)
  proof brief.has_paddle_for_next(@moves, move, @puzzle.solution)
  match move {
    :drift => not @water().is_calm()
    :stroke(stroke) =>
      stroke.is_within(@side()) and @paddles_left(stroke.size) > 0 and not @is_over()
  }
}

// Returns false, and does nothing, if the move isn't allowed.
pub fn Game.play(edit self, move: Move) -> Bool {
  claim result == old @allows(move)
  claim identical(@puzzle, old @puzzle)
  claim @moves == if result { old @moves + [move] } else { old @moves }

  // A picture that's been won can't be spoiled by another move.
  claim if old @verdict() == :solved { not result }

  if not @allows(move) { return false }
  @moves.push(move)
  true
}

pub fn Game.undo(edit self) {
  claim identical(@puzzle, old @puzzle)
  claim @moves == (old @moves)[..max(old @moves.size - 1, 0)]

  _ = @moves.pop()
}

// The game as it would be if the last two moves had been made in the other order. It's none if
// there's nothing to swap, if the game is won, or if the rules would refuse that order.
pub fn Game.swapped(self) -> Game? {
  spec other = @standing().exchanged()
  claim (result is not none)
    == (other.moves != @moves and not @standing().is_won() and other.is_by_the_rules())
  claim if result is some(game) {
    identical(game.puzzle, @puzzle) and game.moves == other.moves
  }

  // No move is lost or added, and no paddle is gained or spent.
  claim if result is some(game) {
    is_permutation(game.moves, @moves)
      and every size: Int { paddle_count(game.moves, size) == paddle_count(@moves, size) }
  }

  [.., earlier, later] = @moves else return none
  if earlier == later or @verdict() == :solved { return none }
  var game = copy self
  game.undo()
  game.undo()
  if game.play(later) and game.play(earlier) { game } else { none }
}

// Unless it has won, a second swap gives back exactly the game that there was.
pub proof fn swaps_back(game: Game) {
  claim if game.swapped() is some(once) and not once.standing().is_won() {
    once.swapped() is some(twice)
      and identical(twice.puzzle, game.puzzle)
      and twice.moves == game.moves
  }
}

// The rules never stand in the way of two strokes, since the eddies of one are still waiting for
// the other.
pub proof fn strokes_swap(game: Game) {
  claim if game.moves is [.., :stroke(earlier), :stroke(later)] and later.size >= 3 {
    (game.swapped() is not none) == (earlier != later and not game.standing().is_won())
  }

  if game.moves is [.., :stroke(earlier), :stroke(later)] and later.size >= 3 {
    before = game.moves[..game.moves.size - 2]
    brief.stroke_stirs(before, later, game.side())
    prove Standing { puzzle: game.puzzle, moves: before }.is_legal(:stroke(earlier))
    prove Standing { puzzle: game.puzzle, moves: before }.is_legal(:stroke(later))
    between = Standing { puzzle: game.puzzle, moves: before + [Move.stroke(later)] }
    prove not between.is_out_of_strokes()
    prove between.is_legal(:stroke(earlier))
    prove game.standing().exchanged().is_by_the_rules()
  }
}

pub fn Game.restart(edit self) {
  claim identical(@puzzle, old @puzzle) and @moves.is_empty()

  @moves.clear()
}

// Not every puzzle passes, since its solution might drift on calm water, or win before its end.
pub fn plays_through(puzzle: Puzzle) -> Bool {
  claim result == is_playable(puzzle)

  var game = Game(puzzle)
  for done, move in puzzle.solution {
    invariant identical(game.puzzle, puzzle) and game.moves == puzzle.solution[..done]

    if not game.play(move) { return false }
  }

  game.verdict() == :solved
}
