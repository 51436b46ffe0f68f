test "a picture is read row by row, and written back the same" {
  picture = Picture.parse("RO.\nGW.\nV..") else panic("it's a picture")
  expect picture.side() == 3
  expect picture.color_at(Cell { column: 1, row: 0 }) == :orange
  expect picture.color_at(Cell { column: 0, row: 2 }) == :violet
  expect picture.letters() == "RO. GW. V.."
}

test "a picture has to be square, and use only the leaves' letters" {
  expect Picture.parse(each("RR RR RR", "RR R", "RX RR")) is none
}

// A wild pond's picture is handed over as its letters.
test "any picture is read back from its letters" (colors: [Color; 16], side: u8) {
  size = side % 5
  picture = Picture {
    rows: List.filled_by(size, row => List.filled_by(size, column => colors[4 * row + column])),
  }

  expect Picture.parse(picture.letters()) == picture
}
