// The rules of a whole game, written out from the brief. None of this is built or run. The claims
// on the water, puzzles, games and hints say that the code agrees with it, so it must never call
// that code. It borrows only where one turn carries a leaf and what fits in the pond.
import ./picture { Picture }
import ./pond { Leaf, Pond, destination }
import ./puzzle { Puzzle }
import ./water { Move }
import ./whirlpool { Whirlpool }

part proofs/brief

// Two eddies, one cell narrower and with the other spin, in the corners that the spin picks.
pub spec fn eddies_of(parent: Whirlpool) -> [Whirlpool] {
  if parent.size == 2 { return [] }

  // No pond reaches this far, but a spec has to have an answer that fits in an Int.
  if max(parent.left, parent.top) == Int.max_value() { return [] }
  (left, top, size) = (parent.left, parent.top, parent.size - 1)
  match parent.spin {
    :clockwise => [
      Whirlpool { left, top, size, spin: :counterclockwise },
      Whirlpool { left: left + 1, top: top + 1, size, spin: :counterclockwise },
    ]
    :counterclockwise => [
      Whirlpool { left: left + 1, top, size, spin: :clockwise },
      Whirlpool { left, top: top + 1, size, spin: :clockwise },
    ]
  }
}

// The eddies that `turns` leave for the next move.
pub spec fn waiting_after(turns: [Whirlpool]) -> [Whirlpool] {
  turns.flat_map(turn => eddies_of(turn))
}

// An eddy waits for just one move, so its age is told by which turn of the last move shed it.
spec data Aged { whirlpool: Whirlpool, born: Int }

spec fn shed_by(turns: [Whirlpool]) -> [Aged] {
  latest = turns.last() else return []
  born = turns.size - 1
  shed_by(turns[..born]) + eddies_of(latest).map(eddy => Aged { whirlpool: eddy, born })
}

// All that acts on `move`, if `last` were the turns of the move before. A stroke is the youngest.
spec fn contenders(last: [Whirlpool], move: Move) -> [Aged] {
  match move {
    :stroke(stroke) => shed_by(last) + [Aged { whirlpool: stroke, born: last.size }]
    :drift => shed_by(last)
  }
}

// Of two twins, the upper is older.
spec fn is_older(a: Aged, b: Aged) -> Bool {
  a.born < b.born or (a.born == b.born and a.whirlpool.top < b.whirlpool.top)
}

// From largest to smallest, with the older first on a tie.
spec fn acts_before(a: Aged, b: Aged) -> Bool {
  a.whirlpool.size > b.whirlpool.size or (a.whirlpool.size == b.whirlpool.size and is_older(a, b))
}

spec fn is_ranked(all: [Aged]) -> Bool {
  every j in 0..all.size {
    every i in 0..j { not acts_before(all[j], all[i]) }
  }
}

spec fn ranked(all: [Aged]) -> [Aged] {
  claim is_permutation(result, all) and is_ranked(result)

  latest = all.last() else return []
  inserted(latest, ranked(all[..all.size - 1]))
}

spec fn inserted(item: Aged, all: [Aged]) -> [Aged] {
  claim is_permutation(result, all + [item])
  claim if is_ranked(all) { is_ranked(result) }

  last = all.last() else return [item]
  if acts_before(item, last) { inserted(item, all[..all.size - 1]) + [last] } else { all + [item] }
}

// The turns of `move`, in order, if `last` were the turns of the move before.
pub spec fn next_turns(last: [Whirlpool], move: Move) -> [Whirlpool] {
  ranked(contenders(last, move)).map(aged => aged.whirlpool)
}

// The turns of the last of `moves`, when they're made in order from calm water.
pub spec fn turns_on(moves: [Move]) -> [Whirlpool] {
  latest = moves.last() else return []
  next_turns(turns_on(moves[..moves.size - 1]), latest)
}

// The turns of all of `moves`, in order.
pub spec fn turns_during(moves: [Move]) -> [Whirlpool] {
  if moves.is_empty() { [] } else { turns_during(moves[..moves.size - 1]) + turns_on(moves) }
}

// The turns that follow `last` if the water is left alone, until no eddy is waiting.
pub spec fn aftermath(last: [Whirlpool]) -> [Whirlpool] {
  decreases widest(last)

  if waiting_after(last).is_empty() { return [] }
  proof drifting_narrows(last)
  next_turns(last, :drift) + aftermath(next_turns(last, :drift))
}

// All that `moves` stir up, to the last eddy.
pub spec fn turns_until_calm(moves: [Move]) -> [Whirlpool] {
  turns_during(moves) + aftermath(turns_on(moves))
}

pub spec fn stroke_count(moves: [Move]) -> Int { moves.count(move => move != :drift) }

// How many of `moves` use a paddle of this size.
pub spec fn paddle_count(moves: [Move], size: Int) -> Int {
  moves.count(move => move is :stroke(stroke) and stroke.size == size)
}

// Each leaf of `start`, with its color, where `turns` leave it.
pub spec fn carried(start: Pond, turns: [Whirlpool]) -> [Leaf] {
  start.leaves.map(leaf => Leaf { color: leaf.color, cell: destination(turns, leaf.cell) })
}

pub spec fn make_picture(leaves: [Leaf], picture: Picture) -> Bool {
  every leaf in leaves {
    leaf.cell.is_within(picture.rows.size)
      and picture.rows[leaf.cell.row][leaf.cell.column] == leaf.color
  }
}

// A puzzle, and the moves that have been made on it.
pub spec data Standing { puzzle: Puzzle, moves: [Move] }

pub spec fn Standing.is_out_of_strokes(self) -> Bool {
  stroke_count(@moves) == stroke_count(@puzzle.solution)
}

// After the last stroke, the water settles by itself.
pub spec fn Standing.turns_so_far(self) -> [Whirlpool] {
  if @is_out_of_strokes() { turns_until_calm(@moves) } else { turns_during(@moves) }
}

pub spec fn Standing.eddies_waiting(self) -> [Whirlpool] {
  if @is_out_of_strokes() { [] } else { waiting_after(turns_on(@moves)) }
}

pub spec fn Standing.leaves(self) -> [Leaf] { carried(@puzzle.start, @turns_so_far()) }

pub spec fn Standing.is_won(self) -> Bool {
  @eddies_waiting().is_empty() and make_picture(@leaves(), @puzzle.target)
}

// Until the game is won, any paddle that's left can be used on any square that fits.
pub spec fn Standing.is_legal(self, move: Move) -> Bool {
  match move {
    :drift => not @eddies_waiting().is_empty()
    :stroke(stroke) => not @is_won()
      and stroke.is_within(@puzzle.start.side)
      and paddle_count(@moves, stroke.size) < paddle_count(@puzzle.solution, stroke.size)
  }
}

// Whether each of the moves was legal in its turn.
pub spec fn Standing.is_by_the_rules(self) -> Bool {
  every done in 0..@moves.size {
    Standing { puzzle: @puzzle, moves: @moves[..done] }.is_legal(@moves[done])
  }
}

// The same puzzle, with the last two moves in each other's places.
pub spec fn Standing.exchanged(self) -> Standing {
  count = @moves.size
  if count < 2 { return self }
  Standing { puzzle: @puzzle, moves: @moves[..count - 2] + [@moves[count - 1], @moves[count - 2]] }
}

// Whether `line` could be played from here, and would win.
pub spec fn Standing.is_won_by(self, line: [Move]) -> Bool {
  move = line.first() else return @is_won()
  @is_legal(move) and Standing { puzzle: @puzzle, moves: @moves + [move] }.is_won_by(line[1..])
}

// Each move of the solution is legal in its turn, and the game is then won.
pub spec fn is_playable(puzzle: Puzzle) -> Bool {
  moves = puzzle.solution
  Standing { puzzle, moves }.is_won() and every done in 0..moves.size {
    Standing { puzzle, moves: moves[..done] }.is_legal(moves[done])
  }
}

// The player has kept to a playable solution, and hasn't yet won.
pub spec fn Standing.is_on_course(self) -> Bool {
  is_playable(@puzzle) and @moves.is_prefix_of(@puzzle.solution) and not @is_won()
}
