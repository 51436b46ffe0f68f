part of brief

// The order in which eddies are shed is their order of age.
proof fn shed_in_order_of_age(turns: [Whirlpool]) {
  claim shed_by(turns).map(aged => aged.whirlpool) == waiting_after(turns)
  claim every aged in shed_by(turns) { aged.born < turns.size }
  claim every j in 0..shed_by(turns).size {
    every i in 0..j { is_older(shed_by(turns)[i], shed_by(turns)[j]) }
  }

  if turns.size > 0 { shed_in_order_of_age(turns[..turns.size - 1]) }
}

// Ranking by the rule is one sort by size that keeps ties, and a list has only one such order.
proof fn stable_sort_is_by_age(all: [Aged], turns: [Whirlpool]) {
  require every j in 0..all.size {
    every i in 0..j { is_older(all[i], all[j]) }
  }

  require every j in 0..turns.size {
    every i in 0..j { turns[i].size >= turns[j].size }
  }

  require keeps_ties(turns, all.map(aged => aged.whirlpool), (a, b) => a.size > b.size)
  claim turns == ranked(all).map(aged => aged.whirlpool)

  by_rule = ranked(all)
  plain = all.map(aged => aged.whirlpool)
  acting = by_rule.map(aged => aged.whirlpool)

  // Where each came from. No two have the same age, so each is found in just one place.
  sources = by_rule.map(aged => all.find(aged) else 0)
  prove every i in 0..all.size { all.find(all[i]) == i }
  prove every i in 0..all.size { 0 <= sources[i] < all.size and all[sources[i]] == by_rule[i] }
  prove is_permutation(sources, range_list(0, all.size)) by {
    permutation_map(by_rule, all, aged => all.find(aged) else 0)
    prove all.map(aged => all.find(aged) else 0) == range_list(0, all.size)
  }

  prove is_gathered(acting, plain, sources)

  keeps_ties_by_indexes(acting, plain, sources, (a, b) => a.size > b.size)
  stable_sorts_agree(turns, acting, plain, (a, b) => a.size > b.size)
}

// The code keeps no ages. It lists the eddies as they were shed, and its sort by size keeps ties.
pub proof fn sorts_by_age(last: [Whirlpool], move: Move, turns: [Whirlpool]) {
  require every j in 0..turns.size {
    every i in 0..j { turns[i].size >= turns[j].size }
  }

  require keeps_ties(
    turns,
    if move is :stroke(stroke) { waiting_after(last) + [stroke] } else { waiting_after(last) },
    (a, b) => a.size > b.size,
  )
  claim turns == next_turns(last, move)

  shed_in_order_of_age(last)
  stable_sort_is_by_age(contenders(last, move), turns)
}

spec fn widest(turns: [Whirlpool]) -> Int {
  claim result >= 0 and every turn in turns { turn.size <= result }
  claim result == 0 or any turn in turns { turn.size == result }

  last = turns.last() else return 0
  max(widest(turns[..turns.size - 1]), last.size)
}

// This is why an aftermath comes to an end.
proof fn drifting_narrows(last: [Whirlpool]) {
  require not waiting_after(last).is_empty()
  claim widest(next_turns(last, :drift)) < widest(last)

  shed_in_order_of_age(last)
  permutation_map(ranked(shed_by(last)), shed_by(last), aged => aged.whirlpool)
  prove every eddy in waiting_after(last) { eddy.size < widest(last) }
}

// A stroke that's wider than 2 always leaves eddies waiting.
pub proof fn stroke_stirs(moves: [Move], stroke: Whirlpool, side: Size) {
  require stroke.size >= 3 and stroke.is_within(side)
  claim not waiting_after(turns_on(moves + [Move.stroke(stroke)])).is_empty()

  prove not eddies_of(stroke).is_empty()
}

// No paddle is wider than 5, so a stroke keeps the water stirring for at most three drifts.
pub proof fn has_few_moves(moves: [Move]) {
  require every move in moves {
    if move is :stroke(stroke) { stroke.size <= 5 }
  }

  require every at in 0..moves.size {
    if moves[at] == :drift { not waiting_after(turns_on(moves[..at])).is_empty() }
  }

  claim widest(turns_on(moves)) <= 5
  claim moves.size + max(widest(turns_on(moves)) - 2, 0) <= 4 * stroke_count(moves)

  if moves.last() is some(latest) {
    earlier = moves[..moves.size - 1]
    last = turns_on(earlier)
    prove every at in 0..earlier.size { earlier[..at] == moves[..at] }
    has_few_moves(earlier)
    shed_in_order_of_age(last)
    permutation_map(
      ranked(contenders(last, latest)),
      contenders(last, latest),
      aged => aged.whirlpool,
    )
    prove every eddy in waiting_after(last) { eddy.size < widest(last) }
    prove every turn in next_turns(last, latest) { turn.size <= 5 }
    if latest == :drift {
      drifting_narrows(last)
      prove widest(last) >= 3
    }
  }
}

// If no size of paddle is overused, then the strokes run out just when every size does.
pub proof fn paddles_add_up(used: [Move], given: [Move]) {
  require every size: Int { paddle_count(used, size) <= paddle_count(given, size) }
  claim stroke_count(used) <= stroke_count(given)
  claim if stroke_count(used) == stroke_count(given) {
    every size: Int { paddle_count(used, size) == paddle_count(given, size) }
  }

  if used.last() is some(latest) {
    earlier = used[..used.size - 1]
    if latest is :stroke(stroke) {
      // Take one paddle of this size from each side.
      at = given.find_where(move => move is :stroke(other) and other.size == stroke.size) else 0
      prove paddle_count(used, stroke.size) > 0
      prove given[at] is :stroke(other) and other.size == stroke.size

      paddles_add_up(earlier, given.without(at))
    } else {
      paddles_add_up(earlier, given)
    }
  }
}

// A player who has kept to the solution still has the paddle for its next stroke.
pub proof fn has_paddle_for_next(made: [Move], move: Move, solution: [Move]) {
  claim if (made + [move]).is_prefix_of(solution) and move is :stroke(stroke) {
    solution.has(move) and paddle_count(made, stroke.size) < paddle_count(solution, stroke.size)
  }
}

// A player who is on course has a next move in the solution, and may make it.
pub proof fn course_goes_on(standing: Standing) {
  spec (moves, solution) = (standing.moves, standing.puzzle.solution)
  claim if standing.is_on_course() {
    moves.size < solution.size
      and standing.is_legal(solution[moves.size])
      and not standing.is_out_of_strokes()
  }
}

// A legal move, and then a winning line, make a winning line.
pub proof fn line_extends(standing: Standing, move: Move, rest: [Move]) {
  require standing.is_legal(move)
  claim standing.is_won_by([move] + rest)
    == Standing { puzzle: standing.puzzle, moves: standing.moves + [move] }.is_won_by(rest)
}
