fn fits(text: Str) -> Bool { unicode.trim(text).char_count() <= 20 }

const pieces: List<Text> = [
  "a",
  "b",
  " ",
  "\u{3000}",
  "\u{feff}",
  "🍁",
  "e\u{301}",
  "mill",
  "aaaaa",
]

fn spelled(picks: [u8]) -> Text { picks.map(pick => pieces[Int(pick) % pieces.size]).join("") }

// The model tries the new text whole, and then a code point shorter each time.
test "as much of the new text goes in as fits, and only what was selected goes out" (
  parts: [List<u8>; 4],
  is_full: Bool,
) {
  (selected, after, added) = (spelled(parts[1]), spelled(parts[2]), spelled(parts[3]))
  var before = spelled(parts[0])
  while is_full and fits(before + "a" + selected + after) { before.add("a") }
  name = before + selected + after
  if not fits(name) { return }

  var most = added.char_count()
  while not fits(before + added.first_chars(most) + after) { most -= 1 }
  field = Field { before: before + added, after }.fitted(name)
  expect field.after == after
  expect field.before.starts_with(before) and (before + added).starts_with(field.before)
  expect unicode.trim(field.text()) == unicode.trim(before + added.first_chars(most) + after)
  if most == added.char_count() { expect field.before == before + added }
}

test "spaces at either end take no room, but a cut leaves none past the limit" {
  (name, before, after, fitted) = each(
    ("", "The old mill at dusk in winter", "", "The old mill at dusk"),
    ("", "  The old mill at dusk in winter", "", "  The old mill at dusk"),
    ("The old mill at dusk", "The old mill at dusk ", "", "The old mill at dusk "),
    ("The old mill at dusk ", "The old mill at dusk i", "", "The old mill at dusk "),
    ("The old mill at dusk", "My ", "The old mill at dusk", ""),
    ("The old mill at dusk", "The  ", "old mill at dusk", "The "),
  )

  expect Field { before, after }.fitted(name) == Field { before: fitted, after }
}

test "new text is cut at its end, though an input method has left the caret inside it" {
  edited = Field { before: "The 亜意", after: "うえお mill at dusk" }
  expect edited.fitted("The old mill at dusk")
    == Field { before: "The 亜意う", after: " mill at dusk" }
}

test "whatever an edit leaves in the field, it's made to fit" (parts: [List<u8>; 3]) {
  name = Name.of(spelled(parts[0])) else return
  expect fits(Field { before: spelled(parts[1]), after: spelled(parts[2]) }.fitted(name).text())
}

test "the characters that take no room at a name's ends are those that trimming takes off" {
  for code in 0..0x10000 {
    char = Char.of(code) else continue
    expect is_trimmed_off(char) == unicode.trim("{char}").is_empty()
  }
}
