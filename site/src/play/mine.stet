// My ponds, which the browser remembers. Each has its own key in storage, so no save, from any tab,
// can lose another. The key holds the whole pond, and the text under it only puts the list in
// order.
import ../levels/made { Made }
import ../levels/made_code { code_of, made_from }
import ./saving

pub const prefix = "eddies-mine/"

fn key_of(made: Made) -> Text { "{prefix}{code_of(made)}" }

fn keys() -> List<Text> { Storage.keys(:local).filter(key => key.starts_with(prefix)) }

// One that can't be read counts as the oldest.
fn serial_under(key: Str) -> Int { Storage.get(:local, key)?.to_int() else Int.min_value() }

// From the one that was finished last.
pub fn all() -> List<Made> {
  keys().sorted_by(serial_under).reversed().filter_map(key => made_from(key[prefix.size..]))
}

pub fn has(made: Made) -> Bool { Storage.get(:local, key_of(made)) is not none }

pub fn put_first(made: Made) {
  _ = saving.save(key_of(made), "{saving.next_serial(keys().map(serial_under))}")
}

pub fn delete(made: Made) { saving.forget(key_of(made)) }
