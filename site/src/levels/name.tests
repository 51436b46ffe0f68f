fn fits(text: Str) -> Bool { unicode.trim(text).char_count() <= 20 }

const pieces: List<Text> = ["a", "b", " ", "\u{3000}", "🍁", "e\u{301}", "mill", "aaaaa"]

fn spelled(picks: [u8]) -> Text { picks.map(pick => pieces[Int(pick) % pieces.size]).join("") }

// The model tries the new text whole, and then a code point shorter each time.
test "as much of the new text goes in as fits, and only what was selected goes out" (
  parts: [List<u8>; 4],
  is_full: Bool,
) {
  (selected, after, added) = (spelled(parts[1]), spelled(parts[2]), spelled(parts[3]))
  var before = spelled(parts[0])
  while is_full and fits(before + "a" + selected + after) { before.add("a") }
  name = before + selected + after
  if not fits(name) { return }

  var most = added.char_count()
  while not fits(before + added.first_chars(most) + after) { most -= 1 }
  field = Field { before: before + added, after }.fitted(name)
  expect field.after == after
  expect field.before.starts_with(before) and (before + added).starts_with(field.before)
  expect unicode.trim(field.text()) == unicode.trim(before + added.first_chars(most) + after)
  if most == added.char_count() { expect field.before == before + added }
}
