import crc
import ../rules/helpers { played }

test "a wild pond starts jumbled, has its weather's paddles and can be won" (
  weather: Weather,
  seed: Seed,
) {
  level = wild_level(weather, seed)
  puzzle = level.puzzle()
  expect puzzle.paddles().sorted() == weather.paddles().sorted()
  expect puzzle.start.misplaced_count(puzzle.target) >= 6
  expect played(puzzle, level.solution).verdict() == :solved
}

test "a seed always gives the same pond, and another seed gives another" {
  expect wild_level(:gust, 12) == wild_level(:gust, 12)
  expect wild_level(:gust, 12) != wild_level(:gust, 13)
}

// The tests below record the ponds that links have already been shared for. If one fails, mend the
// generator and not the test. A new kind of pond needs a new weather, and so a new link.

// The picture that's wanted, and then the leaves as they start.
fn pictures(weather: Weather, seed: Seed) -> List<Text> {
  puzzle = wild_level(weather, seed).puzzle()
  [puzzle.target.letters(), puzzle.start.picture().letters()]
}

test "a link opens the pond that it always has, from the smallest seed to the largest" {
  expect pictures(:breeze, 0) == [
    "..WOW.. .VVWVV. WVW.WVW OW.V.WO WVW.WVW .VVWVV. ..WOW..",
    "..WOW.. .VVW.VW WVW.VVO OVWWWW. WV.VWVW .WV.VV. ..WOW..",
  ]
  expect pictures(:gust, 4294967296) == [
    "..V.V.. .RVWVR. VV.R.VV .WR.RW. VV.R.VV .RVWVR. ..V.V..",
    "..VWV.. ..VRVR. VR.V.VV .RW.VW. VW..VR. ..VRRV. .VVR.V.",
  ]
  expect pictures(:storm, Int.max_value()) == [
    "..O..O.. .OW..WO. OWO..OWO ...OO... ...OO... OWO..OWO .OW..WO. ..O..O..",
    "..W..... .OWOOOO. ..W..O.W .W..OOWO ...OOO.. .....OWO ..OO.WO. .OO..O..",
  ]
}

// Covers the pictures and the solutions of 200 ponds, of which half have seeds of over 56 bits.
fn checksum(weather: Weather) -> u32 {
  var sum = u32(0)
  for step in 0..100 {
    for seed in [step, Int.max_value() / (step + 1)] {
      sum = crc.crc32(sum, pictures(weather, seed).join(" "))
      for move in wild_level(weather, seed).solution { sum = crc.crc32(sum, spelled(move)) }
    }
  }

  sum
}

fn spelled(move: Move) -> Text {
  match move {
    :stroke(stroke) => "{stroke.size} {stroke.left} {stroke.top} {stroke.spin.sign()};"
    :drift => "drift;"
  }
}

// A small change, such as to what counts as fair, would alter only a few ponds in a hundred.
test checksum {
  :breeze => 2980721535
  :gust   => 2575236440
  :storm  => 1813737829
}
