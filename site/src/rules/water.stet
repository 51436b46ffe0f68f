// How the water moves from one move to the next. None of this depends on the leaves.
import ./brief
import ./whirlpool { Whirlpool, smallest_size }

// To drift is to let the eddies turn without making a stroke.
pub type Move = stroke(Whirlpool) | drift

pub fn Move.is_within(self, side: Int) -> Bool {
  match self {
    :stroke(whirlpool) => whirlpool.is_within(side)
    :drift => true
  }
}

// The whirlpools that act during one move, in the order that they act.
pub data Beat { turns: List<Whirlpool> }

// The eddies that this beat leaves for the next. One that's shed earlier is older.
pub fn Beat.shed(self) -> List<Whirlpool> {
  claim result == brief.waiting_after(@turns)

  @turns.flat_map(whirlpool => whirlpool.shed())
}

// The beat in which the waiting eddies, listed from the oldest, meet a move.
pub fn Beat.new(eddies: [Whirlpool], move: Move) -> Beat {
  // A stroke is younger than any eddy that was waiting for it.
  spec oldest_first = if move is :stroke(stroke) { eddies + [stroke] } else { eddies }

  // Each whirlpool acts once, from largest to smallest, with the older first on a tie.
  claim is_permutation(result.turns, oldest_first)
  claim every j in 0..result.turns.size {
    every i in 0..j { result.turns[i].size >= result.turns[j].size }
  }

  claim keeps_ties(result.turns, oldest_first, (a, b) => a.size > b.size)

  var turns: List<Whirlpool> = eddies
  if move is :stroke(stroke) { turns.push(stroke) }
  turns.sort_by(whirlpool => -whirlpool.size)
  Beat { turns }
}

// All that the water has done in a pond that's `side` cells across, and the eddies that are
// waiting.
pub type Water {
  pub readonly side: Size,
  pub readonly beats: List<Beat>,
  pub readonly eddies: List<Whirlpool>,
}
  // No whirlpool ever reaches over the bank.
  claim every beat in @beats { beat.turns.all(whirlpool => whirlpool.is_within(@side)) }
  claim every eddy in @eddies { eddy.is_within(@side) }

  // The waiting eddies are just those that the last beat shed.
  claim @eddies == brief.waiting_after(last_turns(@beats))

pub spec fn last_turns(beats: [Beat]) -> [Whirlpool] {
  if beats.is_empty() { [] } else { beats[beats.size - 1].turns }
}

pub spec fn all_turns(beats: [Beat]) -> [Whirlpool] { beats.flat_map(beat => beat.turns) }

// The water after `moves`, starting from calm.
pub fn Water.new(side: Size, moves: [Move]) -> Water {
  require moves.all(move => move.is_within(side))
  claim result.side == side and result.beats.size == moves.size

  // Each move has its own beat, in the order that they were made.
  claim every i in 0..moves.size { result.beats[i].turns == brief.turns_on(moves[..i + 1]) }
  claim all_turns(result.beats) == brief.turns_during(moves)
  claim last_turns(result.beats) == brief.turns_on(moves)

  var water = Water { side, beats: [], eddies: [] }
  for done, move in moves {
    invariant water.side == side and water.beats.size == done
    invariant every i in 0..done { water.beats[i].turns == brief.turns_on(moves[..i + 1]) }
    invariant all_turns(water.beats) == brief.turns_during(moves[..done])

    water.advance(move)
  }

  water
}

pub fn Water.is_calm(self) -> Bool { @eddies.is_empty() }

// Every turn so far, in order.
pub fn Water.turns(self) -> List<Whirlpool> {
  claim result.all(whirlpool => whirlpool.is_within(@side))
  claim result == all_turns(@beats)

  @beats.flat_map(beat => beat.turns)
}

pub fn Water.advance(edit self, move: Move) {
  require move.is_within(@side)
  claim @side == old @side
  claim @beats == old @beats + [Beat(old @eddies, move)]
  claim @eddies == Beat(old @eddies, move).shed()
  claim last_turns(@beats) == brief.next_turns(last_turns(old @beats), move)

  beat = Beat(@eddies, move)
  proof brief.sorts_by_age(last_turns(@beats), move, beat.turns)
  @eddies = beat.shed()
  @beats.push(beat)
}

// The water once it has been left to drift until the last eddy dies.
pub fn Water.settled(self) -> Water {
  claim terminates
  claim result.eddies.is_empty() and result.side == @side

  // Nothing that has happened is changed, and every eddy gets its turn before it dies.
  claim @beats.is_prefix_of(result.beats)
  claim all_turns(result.beats) == all_turns(@beats) + brief.aftermath(last_turns(@beats))

  var water = copy self

  // No eddy is wider than the pond, and each drift leaves them all one smaller.
  var widest: Int = @side
  while widest >= smallest_size and not water.is_calm() {
    invariant every eddy in water.eddies { eddy.size <= widest }
    invariant @beats.is_prefix_of(water.beats)
    invariant all_turns(water.beats) + brief.aftermath(last_turns(water.beats))
      == all_turns(@beats) + brief.aftermath(last_turns(@beats))

    water.advance(:drift)
    widest -= 1
  }

  water
}
