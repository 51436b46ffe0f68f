// The drawn ponds, in the order that they teach the game.
import ../rules/game { Game, plays_through }
import ./eddies
import ./level { Level }
import ./millrace
import ./place { Place }
import ./ripples

pub const levels: List<Level> = ripples.levels + eddies.levels + millrace.levels

// The build plays every pond, so none is released with a solution that the game would refuse.
const are_playable: Bool = levels.all(level => plays_through(level.puzzle()))
claim are_playable

// The drawn pond that `game` has won, if any, when it's played at `place`.
pub fn level_won_by(game: Game, place: Place) -> Level? {
  // A made pond wins no drawn one, though it may be an exact copy.
  claim if place is not :drawn(_) { result is none }

  claim if result is some(level) {
    game.standing().is_won() and levels.has(level) and level.puzzle() == game.puzzle
  }

  claim if result is none and place is :drawn(_) and game.standing().is_won() {
    every level in levels { level.puzzle() != game.puzzle }
  }

  if place is not :drawn(_) or game.verdict() != :solved { return none }
  levels.first_where(level => level.puzzle() == game.puzzle)
}

// Ponds are numbered from 1.
pub data Chapter { key title: Text, first: Int, last: Int }

pub const chapters: List<Chapter> = [
  Chapter { title: "Ripples", first: 1, last: 5 },
  Chapter { title: "Eddies of eddies", first: 6, last: 10 },
  Chapter { title: "The millrace", first: 11, last: 15 },
]
