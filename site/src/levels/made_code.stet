// How a made pond is written in a link. Links have to go on working, so nothing here may change,
// and nor may the order of the colors. made_code.tests would show that. A new format needs a new
// prefix.
//
// A code is "made-", the body's length, "-", the body, and the body's CRC-32 in eight hex digits.
// The length gives away a code that has lost or gained anything, and the CRC any one character
// that's changed. The body is these bytes, in URL-safe base64:
// - the pond's side
// - four for each row, with a color in each half
// - one for each move, and then `end_of_moves`
// - the name, in UTF-8
import codec
import crc
import ../rules/brief
import ../rules/picture { Color, Picture }
import ../rules/water { Move }
import ../rules/whirlpool { Spin, Whirlpool }
import ./draft { Draft }
import ./made { Made }

pub const prefix = "made-"

const drift_byte: u8 = 254
const end_of_moves: u8 = 255

pub fn code_of(made: Made) -> Text {
  claim result.size <= 200

  // The side, 32 bytes of picture, the moves, their end and the name come to at most 130 bytes.
  proof brief.has_few_moves(made.draft.moves)
  prove made.draft.moves.size <= 16
  prove made.draft.name.size <= 80
  prove packed(made.draft).size <= 130
  sealed(packed(made.draft))
}

// A pond has just one code, so any other spelling of it is damage.
pub fn made_from(code: Str) -> Made? {
  claim if result is some(made) { code_of(made) == code }

  draft = try unpacked(try unsealed(code))
  if sealed(packed(draft)) == code { Made.of(draft) } else { none }
}

// A made pond's link opens exactly the pond that was made.
pub proof fn reads_back(made: Made) {
  claim made_from(code_of(made)) == made

  unseals(packed(made.draft))
  unpacks(made.draft)
}

proof fn unseals(bytes: [u8]) {
  claim unsealed(sealed(bytes)) == bytes

  spec body = codec.base64_url(bytes)
  spec sum = Int(crc.crc32(0, body)).hex(8)
  prove codec.from_base64_exact(body, codec.base64_url_safe) == bytes
  prove sealed(bytes).strip_prefix(prefix) is some(rest) and rest == "{body.size}-{body}{sum}"
  prove "{body.size}-{body}{sum}".cut('-') is (length, some(rest))
    and length == "{body.size}"
    and rest == "{body}{sum}"
  prove "{body}{sum}".slice(0, body.size) == body
}

proof fn unpacks(draft: Draft) {
  claim unpacked(packed(draft)) == draft

  spec (bytes, side) = (packed(draft), draft.side())
  spec moves = draft.moves.map(packed_move)
  prove every move in draft.moves {
    packed_move(move) != end_of_moves and unpacked_move(packed_move(move)) == move
  }

  prove moves.map(unpacked_move) == draft.moves
  prove bytes[1..1 + 4 * side] == packed_picture(draft.picture)
  prove bytes[1 + 4 * side..] == moves + [end_of_moves] + draft.name.bytes
  prove bytes[1 + 4 * side..].cut(end_of_moves) is (before, some(after))
    and before == moves
    and after == draft.name.bytes
  picture_unpacks(draft.picture)
}

proof fn picture_unpacks(picture: Picture) {
  require picture.side() == 7 or picture.side() == 8
  claim unpacked_picture(packed_picture(picture), picture.side()) == picture
}

fn sealed(bytes: [u8]) -> Text {
  claim if bytes.size <= 130 { result.size <= 200 }

  body = codec.base64_url(bytes)
  prove if body.size < 1000 { "{body.size}".size <= 3 }
  "{prefix}{body.size}-{body}{Int(crc.crc32(0, body)).hex(8)}"
}

// This doesn't check the seal.
fn unsealed(code: Str) -> List<u8>? {
  (length, some(rest)) = (try code.strip_prefix(prefix)).cut('-') else return none
  body = try rest.slice(0, try length.parse_digits(10))
  codec.from_base64_exact(body, codec.base64_url_safe)
}

fn packed(draft: Draft) -> List<u8> {
  [u8(draft.side())]
    + packed_picture(draft.picture)
    + draft.moves.map(packed_move)
    + [end_of_moves]
    + draft.name.bytes
}

fn unpacked(bytes: [u8]) -> Draft? {
  side = Int(try bytes.first())
  moves_at = 1 + 4 * side
  if side > 8 or bytes.size < moves_at { return none }
  (moves, some(name)) = bytes[moves_at..].cut(end_of_moves) else return none
  Draft.of(try name.utf8(), unpacked_picture(bytes[1..moves_at], side), moves.map(unpacked_move))
}

// A row of seven ends with a 0.
fn packed_picture(picture: Picture) -> List<u8> {
  proved require picture.side() == 7 or picture.side() == 8
  claim never panics

  List.filled_by(4 * picture.side(), at => {
    (row, column) = (picture.rows[at / 4], at % 4 * 2)
    u8(16 * Int(row[column]) + Int(row.get(column + 1) else Color.green))
  })
}

// Like `unpacked_move`, this has an answer for any bytes. If they aren't just those that the answer
// packs to, `made_from` refuses the code.
fn unpacked_picture(bytes: [u8], side: Size) -> Picture {
  proved require side <= 8 and bytes.size == 4 * side
  claim never panics

  rows = List.filled_by(side, row => {
    List.filled_by(side, column => {
      pair = Int(bytes[4 * row + column / 2])
      Color.all[(if column % 2 == 0 { pair / 16 } else { pair % 16 }) % 6]
    })
  })

  Picture { rows }
}

// A stroke has 3 sizes, 2 spins, 6 rows and 6 columns, which make 216.
fn packed_move(move: Move) -> u8 {
  :stroke(stroke) = move else return drift_byte
  u8(72 * (stroke.size - 3) + 36 * Int(stroke.spin) + 6 * stroke.top + stroke.left)
}

fn unpacked_move(byte: u8) -> Move {
  if byte == drift_byte { return :drift }
  n = Int(byte)
  :stroke(Whirlpool { left: n % 6, top: n / 6 % 6, size: n / 72 + 3, spin: Spin.all[n / 36 % 2] })
}
