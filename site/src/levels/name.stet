// A made pond's name, and how much of what's typed into it goes in.
import unicode

const longest_name = 20

// It's kept as it was typed, so that a space can be followed by another word.
pub type Name = Text where unicode.trim(it).char_count() <= longest_name

// The text in a name's field, on either side of the caret.
pub data Field { before: Text, after: Text }

pub fn Field.text(self) -> Text { @before + @after }

// What's left of an edit to `name`, once it's made to fit.
pub fn Field.fitted(self, name: Str) -> Field {
  if Name.of(@text()) is not none { return self }
  Field { before: unicode.trim(@text()).first_chars(longest_name), after: "" }
}

// Whatever is put in place of a selection, all that was on either side of it stays, and all that
// comes between is the start of the new text, with the caret just after it.
pub proof fn only_selection_is_lost(before: Str, selected: Str, after: Str, added: Str) {
  spec field = Field { before: before + added, after }.fitted(before + selected + after)
  claim field.after == after
  claim field.before.starts_with(before) and (before + added).starts_with(field.before)
}
