import ../rules/flaw { flaw_in }
import ../rules/game { Game }
import ../rules/helpers as rules { played }
import ../rules/whirlpool { Cell }
import ./helpers {
  drafted, finished, grown_kite, kite, kite_code, kite_moves, kite_picture, longest_moves,
}
import ./level { clockwise }
import ./name { Field }

const alphabet = "ABCDEFGHIJKLMNOPQRSTUVWXYZabcdefghijklmnopqrstuvwxyz0123456789-_"

const longest_code = "made-170-CAABAAAAEyAAATQyAABTUAAABQAAAAQAAABAAAAAAAAAkP7-_rf-_v7G_v7-pf_wn42B8J-NgfCfjYHwn42B8J-NgfCfjYHwn42B8J-NgfCfjYHwn42B8J-NgfCfjYHwn42B8J-NgfCfjYHwn42B8J-NgfCfjYHwn42B8J-NgQ58a481b7"

// These two were worked out by another program, from the description in made_code.stet.
test "links are spelled as they always have been, in at most 200 characters" {
  (code, draft) = each(
    (kite_code, kite(name: " Kite ")),
    (longest_code, drafted("🍁".repeat(20), grown_kite, longest_moves)),
  )

  expect code_of(finished(draft)) == code and made_from(code) == finished(draft)
  expect code.size <= 200
}

test "a code that's cut short, or has one character changed, added or dropped, is no pond" {
  set_time_limit(120s)
  code = each(code_of(finished(kite(name: "<b>Змей</b> & 凧?"))), longest_code)
  for at in 0..=code.size {
    (before, rest) = (code[..at], code[at..])
    after = rest.slice(1, rest.size) else ""
    var damaged: List<Text> = [before, "{before}{after}"]
    for other in "{alphabet} .=+é".chars {
      damaged.extend(["{before}{other}{rest}", "{before}{other}{after}"])
    }

    for text in damaged { expect text == code or made_from(text) is none }
  }
}

test "a whole code for a pond that the workshop couldn't finish is no pond" {
  for name in ["", " Kite", "Kite\u{3000}"] {
    expect made_from(sealed(packed(kite(name: name)))) is none
  }

  one_red = "R...... {"....... ".repeat(6)}"
  for draft in [
    drafted("A", kite_picture, []),
    drafted("A", kite_picture, kite_moves + [Move.drift]),
    drafted("A", kite_picture, kite_moves[1..]),
    drafted("A", one_red, [clockwise(3, 4, 4)]),
    drafted("A", one_red, [clockwise(3, 0, 0), :drift, clockwise(3, 4, 4)]),
  ] {
    expect made_from(sealed(packed(draft))) is none
  }
}

test "a whole code for a pond beyond the workshop's limits is no pond" {
  head = packed(kite())[..29].list()
  stroke = packed_move(clockwise(3, 2, 2))
  expect made_from(sealed(concat([head, [stroke, 255], "A"]))) is not none
  for bytes in [
    concat([head, [stroke, 255], "A".repeat(21)]),
    concat([head, [stroke, 255, 0xc3]]),
    concat([head, [stroke, stroke, stroke, stroke, stroke, 255], "A"]),
    concat([head, [packed_move(clockwise(3, 5, 2)), 255], "A"]),
    concat([head, [216, 255], "A"]),
    concat([[6], head[1..25], [stroke, 255], "A"]),
    concat([[7, 0x60], head[2..], [stroke, 255], "A"]),
  ] {
    expect made_from(sealed(bytes)) is none
  }
}

test "whatever bytes a link holds, any pond that it opens is jumbled, and can be won" (
  edits: List<(u8, u8)>,
) {
  var bytes = packed(kite())
  for (at, byte) in edits[..min(edits.size, 2)] { bytes[Int(at) % bytes.size] = byte }
  made = made_from(sealed(bytes)) else return
  puzzle = made.level().puzzle()
  expect Game(puzzle).verdict() == :unfinished
  expect played(puzzle, puzzle.solution).verdict() == :solved
}

data Step { size: u8, left: u8, top: u8, spin: Spin, drifts: u8 }

test "any draft without a flaw finishes, and its link opens just that pond" (
  name: Text,
  is_large: Bool,
  colors: [Color; 64],
  steps: [Step; 4],
  count: u8,
) {
  var draft = Draft.blank()
  side = if is_large { 8 } else { 7 }
  draft.rename(Field { before: name, after: "" }.fitted("").text())
  draft.resize(side)
  for at in 0..side * side {
    draft.paint(Cell { column: at % side, row: at / side }, colors[at])
  }

  for step in steps[..count % 4 + 1] {
    for _ in 0..step.drifts % 4 { draft.add(:drift) }
    size = 3 + Int(step.size) % 3
    (left, top) = (Int(step.left) % (side - size + 1), Int(step.top) % (side - size + 1))
    draft.add(:stroke(Whirlpool { left, top, size, spin: step.spin }))
  }

  expect (Made.finish(draft) is none) == (flaw_in(draft.puzzle()) is not none)
  code = code_of(Made.finish(draft) else return)
  expect code.size <= 200 and code.bytes.all(byte => alphabet.has(byte))
  level = (made_from(code) else panic("it doesn't read back")).level()
  expect level.name == draft.title() and level.puzzle() == draft.puzzle()
}
