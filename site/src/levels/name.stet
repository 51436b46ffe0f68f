// A made pond's name, and how much of what's typed into it goes in.
import unicode

const longest_name = 20

// It's kept as it was typed, so that a space can be followed by another word.
pub type Name = Text where unicode.trim(it).char_count() <= longest_name

// The text in a name's field, on either side of the caret.
pub data Field { before: Text, after: Text }

pub fn Field.text(self) -> Text { @before + @after }

// The field held `name` until an edit left it like this. Only the new text is cut to make it fit.
pub fn Field.fitted(self, name: Str) -> Field {
  // If a selection was replaced, all that was on either side of it stays. All that comes between is
  // the start of the new text, with the caret just after it.
  claim if name.ends_with(@after) {
    result.after == @after and @before.starts_with(result.before)
  }

  claim every start in 0..=min(name.size - @after.size, @before.size) {
    if name.ends_with(@after)
        and name.is_boundary(start)
        and @before.bytes[..start] == name.bytes[..start] {
      start <= result.before.size
    }
  }

  if Name.of(@text()) is not none { return self }

  // An input method may leave the caret inside the new text, so not all that's after it is old.
  after = name.common_suffix(@after)
  head = @before + @after[..@after.size - after.size]
  rest = name[..name.size - after.size]
  before = rest.common_prefix(head)
  added = head[before.size..]
  prove if name.ends_with(@after) { after == @after and head == @before }
  prove every start in 0..=min(rest.size, head.size) {
    if rest.is_boundary(start) and rest.bytes[..start] == head.bytes[..start] {
      start <= before.size
    }
  }

  // The x has the new text's last spaces counted, so that a cut leaves none hanging past the limit.
  excess = unicode.trim("{head}x{after}").char_count() - 1 - longest_name
  Field { before: before + added.first_chars(added.char_count() - excess), after }
}
