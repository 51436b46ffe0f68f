// The pond that this tab showed last, which the browser remembers for this tab alone.
import ../levels/place { Place }

const key = "eddies-last-shown"

pub var place = recalled()

fn recalled() -> Place? { Place.parse(try Storage.get(:session, key)) }

pub fn read_again() { @place = recalled() }

pub fn remember(shown: Place) {
  @place = shown

  // If storage refuses this pond, the one before it mustn't be taken for the last.
  if not Storage.set(:session, key, shown.code()) { _ = Storage.set(:session, key, none) }
}
