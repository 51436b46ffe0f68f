// The half-played ponds, which the browser remembers. Each has its own key in storage, so that
// damage to one, or a save from another tab, can't cost any other its moves.
import json { Json }
import ../levels/place { Place }
import ../rules/game { Game }
import ../rules/puzzle { Puzzle }
import ../rules/water { Move }

data Kept { moves: List<Move> }
Kept is Json { is_saved = true }

const wild_prefix = "eddies-moves/wild/"

// A drawn pond is saved by name, as it is when it's solved.
fn key_of(place: Place) -> Text {
  match place {
    :numbered(_) => "eddies-moves/drawn/{place.level().name}"
    :wild(_, _) => "{wild_prefix}{place.code()}"
  }
}

fn kept_under(key: Str) -> Kept? { json.try_decode<Kept>(try Storage.get(:local, key)) }

pub fn game_at(place: Place, puzzle: Puzzle) -> Game {
  Game.resumed(puzzle, kept_under(key_of(place))?.moves else [])
}

// Only a change of moves may call this, since another tab may have saved the same pond.
pub fn keep(place: Place, game: Game) {
  key = key_of(place)
  if game.moves.is_empty() or game.verdict() == :solved { return forget(key) }
  _ = Storage.set(:local, key, json.encode(Kept { moves: game.moves }))
}

// This fails only in a browser that allows no storage, where there's nothing to forget.
fn forget(key: Str) { _ = Storage.set(:local, key, none) }
