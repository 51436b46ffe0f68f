import ../rules/helpers as rules { drawing }
import ./helpers { drafted, grown_kite, kite, kite_moves, kite_picture, longest_moves }
import ./level { clockwise }
import ./name { Field }

test "a cell takes the color that it's painted, and no other does" {
  var draft = Draft.blank()
  draft.paint(Cell { column: 2, row: 1 }, :violet)
  expect draft.picture.letters() == "....... ..V.... ....... ....... ....... ....... ......."
}

test "growing adds green, and shrinking drops the last column and row for good" {
  var draft = kite()
  draft.resize(8)
  expect draft.picture.letters() == grown_kite
  for cell in [Cell { column: 7, row: 0 }, Cell { column: 0, row: 7 }] { draft.paint(cell, :red) }
  draft.resize(7)
  expect draft == kite()
  draft.resize(8)
  expect draft.picture.letters() == grown_kite
}

test "shrinking is refused while a stroke covers the last column or the last row" {
  var draft =
    drafted("", grown_kite, [clockwise(3, 4, 4), each(clockwise(3, 5, 0), clockwise(4, 0, 4))])
  draft.resize(7)
  expect draft.side() == 8
  draft.remove(1)
  draft.resize(7)
  expect draft.side() == 7
}

test "a drift needs an eddy, and there's no fifth stroke" {
  var draft = drafted("", grown_kite, [])
  for move in longest_moves {
    if move != :drift { expect not draft.allows(:drift) }
    draft.add(move)
  }

  draft.add(clockwise(3, 0, 0))
  expect draft.moves == longest_moves
}

test "a name is trimmed in any script, and cut at twenty code points" {
  (typed, title) = each(
    (" Kite ", "Kite"),
    ("", "Untitled"),
    ("\u{3000}\u{a0} ", "Untitled"),
    ("\u{3000}凧 凧\u{3000}", "凧 凧"),
    ("  {"🍁".repeat(20)}  ", "🍁".repeat(20)),
    (" {"🍁".repeat(21)}", "🍁".repeat(20)),
    ("{"e\u{301}".repeat(11)}", "e\u{301}".repeat(10)),
    ("{"a".repeat(19)} b", "a".repeat(19)),
  )

  var draft = Draft.blank()
  draft.rename(Field { before: typed, after: "" }.fitted("").text())
  expect draft.title() == title
}

test "there's no draft beyond the workshop's limits" {
  expect Draft.of("a".repeat(21), drawing(kite_picture), kite_moves) is none
  for side in [6, 9] {
    expect Draft.of("", drawing("{".".repeat(side)} ".repeat(side)), kite_moves) is none
  }

  for stroke in [clockwise(2, 0, 0), clockwise(6, 0, 0), clockwise(3, 5, 0), clockwise(3, 0, -1)] {
    expect Draft.of("", drawing(kite_picture), [stroke]) is none
  }

  expect Draft.of("", drawing(kite_picture), List.filled(5, clockwise(3, 0, 0))) is none
}
