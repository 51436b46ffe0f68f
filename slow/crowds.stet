// Tries every crowd that a game can have, with every aim, and checks that each whirlpool gets both
// of its numbers. It takes some minutes: `stet build slow/crowds.stet && tmp/crowds`.
import parallel
import /site/src/paint/outlines { Outline, outlines_of }
import /site/src/paint/swirls { inset_of }
import /site/src/paint/tags { Tag, tags_of }
import /site/src/play/layout { middle_of }
import /site/src/rules/water { Beat, Move, Water }
import /site/src/rules/whirlpool { Spin, Whirlpool }

// A 7×7 pond's squares are all in this one too.
const side = 8

fn strokes_from(smallest: Int) -> List<Whirlpool> {
  var strokes = List<Whirlpool>()
  for size in smallest..=5 {
    for left in 0..=side - size {
      for top in 0..=side - size {
        for spin in Spin.all { strokes.push(Whirlpool { left, top, size, spin }) }
      }
    }
  }

  strokes
}

fn moves_from(smallest: Int) -> List<Move> {
  strokes_from(smallest).map(stroke => Move.stroke(stroke)) + [Move.drift]
}

// A smaller or earlier stroke than these has no eddy left.
fn crowds() -> List<List<Whirlpool>> {
  var found = Set<List<Whirlpool>>()
  for first in moves_from(5) {
    for second in moves_from(4) {
      for third in moves_from(3) {
        found.add(Beat(Water(side, [first, second, third]).eddies, :drift).turns)
      }
    }
  }

  found.keys()
}

fn is_in_its_half(tag: Tag) -> Bool {
  middle = middle_of(tag.square)
  tag.corner.outward * (tag.middle.x - middle.x + tag.middle.y - middle.y) > -0.000001
}

// A number's value and a stroke's spin have no say in where it goes.
fn has_room(crowd: [Whirlpool]) -> Bool {
  eddies = outlines_of(crowd).map(outline => (0, outline))
  if tags_of(eddies).count(is_in_its_half) != 2 * crowd.size { return false }
  strokes_from(3).filter(square => square.spin == :clockwise).all(square => {
    aim = Outline { square, tint: "", inset: inset_of(square) }
    tags_of(copy eddies + [(0, aim)]).size == 2 * crowd.size + 2
  })
}

fn main() -> u8 {
  all = crowds()
  short = parallel.map(all, crowd => has_room(crowd)).count(is_roomy => not is_roomy)
  Console.print("Of {all.size} crowds, {short} leave a number without room.")
  if short == 0 { 0 } else { 1 }
}
