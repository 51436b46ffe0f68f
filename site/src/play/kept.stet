// The half-played ponds, which the browser remembers. Each has its own key in storage, so that
// damage to one, or a save from another tab, can't cost any other its moves.
import json { Json }
import ../levels/place { Place }
import ../rules/game { Game }
import ../rules/puzzle { Puzzle }
import ../rules/water { Move }
import ./saving { forget, next_serial, save }

// Of two wild or made ponds, the one that changed later has the higher `serial`.
data Kept { moves: List<Move>, serial: Int = 0 }
Kept is Json { is_saved = true }

const wild_or_made_limit = 20

// Browsers have made ponds' moves under this too, so it has to stay as it is.
const wild_or_made_prefix = "eddies-moves/wild/"

// A drawn pond is saved by name, as it is when it's solved. Any other is saved by its code, which
// holds all that it can differ in.
fn key_of(place: Place) -> Text {
  claim result.starts_with(wild_or_made_prefix) == (place is not :drawn(_))

  match place {
    :drawn(_) => {
      key = "eddies-moves/drawn/{place.level().name}"

      // They part at the "d" of "drawn".
      prove not key.starts_with(wild_or_made_prefix) by { differ_at(key, wild_or_made_prefix, 13) }
      key
    }
    :wild(_, _) | :made(_) => "{wild_or_made_prefix}{place.code()}"
  }
}

proof fn differ_at(text: [u8], prefix: [u8], at: Size) {
  require at < text.size and at < prefix.size and text[at] != prefix[at]
  claim not text.starts_with(prefix)
}

fn kept_under(key: Str) -> Kept? { json.try_decode<Kept>(try Storage.get(:local, key)) }

// Any game that isn't won comes back from its text with just the moves that it had.
pub proof fn reads_back(game: Game, serial: Int) {
  require not game.standing().is_won()

  spec text = json.encode(Kept { moves: game.moves, serial })
  claim json.try_decode<Kept>(text) is some(kept)
    and Game.resumed(game.puzzle, kept.moves).moves == game.moves
}

pub fn game_at(place: Place, puzzle: Puzzle) -> Game {
  // Looking at a pond saves and erases nothing, whatever is found there.
  claim never uses Storage.set

  Game.resumed(puzzle, kept_under(key_of(place))?.moves else [])
}

// Only a change of moves may call this, since another tab may have saved the same pond.
pub fn keep(place: Place, game: Game) {
  // No other pond can write or erase a drawn pond's moves.
  claim before save(saved, _) { place is :drawn(_) or saved.starts_with(wild_or_made_prefix) }
  claim before forget(erased) {
    place is :drawn(_) or erased.starts_with(wild_or_made_prefix)
  }

  key = key_of(place)
  if game.moves.is_empty() or game.verdict() == :solved { return forget(key) }
  others = if place is :drawn(_) { [] } else { wild_or_made_besides(key) }
  text =
    json.encode(Kept { moves: game.moves, serial: next_serial(others.map(other => other.serial)) })
  if save(key, text) {
    for other in crowded_out(others) { forget(other.key) }
  } else {
    // What's left there is from before this change, so it's no longer how the player left the pond.
    forget(key)
  }
}

data Entry { key: Text, serial: Int }

// One that can't be read counts as the oldest.
fn wild_or_made_besides(key: Str) -> List<Entry> {
  claim every other in result { other.key.starts_with(wild_or_made_prefix) }

  Storage.keys(:local)
    .filter(other => other.starts_with(wild_or_made_prefix) and other != key)
    .map(other => Entry { key: other, serial: kept_under(other)?.serial else Int.min_value() })
}

// Those that have to be forgotten, to leave room for one more.
fn crowded_out(others: [Entry]) -> List<Entry> {
  // Of the 20 places, 19 are left for these, and none goes while an older one stays.
  claim others.size - result.size == min(others.size, 19)
  claim every gone in result {
    others.has(gone) and others.all(other => result.has(other) or gone.serial <= other.serial)
  }

  oldest_first = others.sorted_by(other => other.serial)
  oldest_first[..max(others.size + 1 - wild_or_made_limit, 0)]
}
