// A square picture with a color in each cell.
import ./whirlpool { Cell }

// Each color of leaf has a letter, so that a picture can be written as text.
pub table Color | letter: u8 {
  green         | '.'
  red           | 'R'
  orange        | 'O'
  gold          | 'G'
  white         | 'W'
  violet        | 'V'
}

pub data Picture { rows: List<List<Color>> } where rows.all(row => row.size == rows.size)

pub fn Picture.side(self) -> Size { @rows.size }

pub fn Picture.color_at(self, cell: Cell) -> Color { @rows[cell.row][cell.column] }

// Reads rows of letters with spaces or line breaks between them, such as "R. .R".
pub fn Picture.parse(text: Str) -> Picture? {
  var rows = List<List<Color>>()
  for word in text.words() {
    var row = List<Color>()
    for letter in word.bytes {
      row.push(try Color.all.first_where(color => color.letter == letter))
    }

    rows.push(row)
  }

  if rows.all(row => row.size == rows.size) { Picture { rows } } else { none }
}

// The text that `parse` reads.
pub fn Picture.letters(self) -> Text {
  @rows.map(row => row.map(color => "{Char(color.letter)}").join("")).join(" ")
}
