// Saving under a storage key of one's own, with the warning that a slot would give.
import storage

// Only a slot can give Stet's warning about saving, which the solved ponds use too, and a slot's
// key is fixed. So whatever storage refuses is offered again through this one, which is never read.
live refused = storage.slot<Text>("eddies-refused", "")

// Returns false, and warns, if storage refuses it.
pub fn save(key: Str, text: Str) -> Bool {
  if not Storage.set(:local, key, text) {
    @refused.set(key + text)
    return false
  }

  if @refused.has_failed { @refused.set("") }
  true
}

// This fails only in a browser that allows no storage, where there's nothing to forget.
pub fn forget(key: Str) { _ = Storage.set(:local, key, none) }

// A serial that comes after all of `others`. A clock would be simpler, but can be set back. Only
// text that's been edited by hand can have the last serial that there is.
pub fn next_serial(others: [Int]) -> Int {
  latest = others.max() else return 0
  latest.checked_add(1) else latest
}
