// A made pond's name, and how much of what's typed into it goes in.
import unicode

const longest_name = 20

// It's kept as it was typed, so that a space can be followed by another word.
pub type Name = Text where unicode.trim(it).char_count() <= longest_name

// The text in a name's field, on either side of the caret.
pub data Field { before: Text, after: Text }

pub fn Field.text(self) -> Text { @before + @after }

// The field held `name` until an edit left it like this. Only the new text is cut to make it fit.
pub fn Field.fitted(self, name: Str) -> Field {
  // If a selection was replaced, all that was on either side of it stays. All that comes between is
  // the start of the new text, with the caret just after it.
  claim if name.ends_with(@after) {
    result.after == @after and @before.starts_with(result.before)
  }

  claim every start in 0..=min(name.size - @after.size, @before.size) {
    if name.ends_with(@after)
        and name.is_boundary(start)
        and @before.bytes[..start] == name.bytes[..start] {
      start <= result.before.size
    }
  }

  if Name.of(@text()) is not none { return self }
  change = @change_from(name)
  Field { before: change.kept_start + change.added_that_fits(), after: change.kept_end }
}

// A field's text in three parts. The name already had the first and the last.
data Change { kept_start: Text, added: Text, kept_end: Text }

// An input method may leave the caret inside the new text, so not all that's after it need be old.
fn Field.change_from(self, name: Str) -> Change {
  // If the caret is just after the new text, that's where the change ends.
  claim if name.ends_with(@after) {
    result.kept_end == @after and result.kept_start + result.added == @before
  }

  kept_end = name.common_suffix(@after)

  // These are the name and the field's text, each without that end.
  old_front = name[..name.size - kept_end.size]
  new_front = @before + @after[..@after.size - kept_end.size]
  kept_start = old_front.common_prefix(new_front)
  prove if name.ends_with(@after) { kept_end == @after and new_front == @before }
  prove every start in 0..=min(old_front.size, new_front.size) {
    if old_front.is_boundary(start) and old_front.bytes[..start] == new_front.bytes[..start] {
      start <= kept_start.size
    }
  }

  Change { kept_start, added: new_front[kept_start.size..], kept_end }
}

// Spaces at the name's two ends take no room. Those at the end of the new text always do, so that a
// cut leaves none hanging past the limit.
fn Change.added_that_fits(self) -> Str {
  front = @kept_start + @added
  (_, counted_front) = unicode.split_prefix_where(front, is_trimmed_off)
  (counted_end, _) = unicode.split_suffix_where(@kept_end, is_trimmed_off)
  excess = counted_front.char_count() + counted_end.char_count() - longest_name
  @added.first_chars(@added.char_count() - excess)
}

// What `unicode.trim` takes off: any space, and the byte order mark.
fn is_trimmed_off(char: Char) -> Bool { char.is_space() or char == '\u{feff}' }
