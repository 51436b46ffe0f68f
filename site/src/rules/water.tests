import ../levels/level { clockwise }
import ./helpers { whirl }

test "a stroke of 4 sheds two 3s, which shed four 2s, which die" {
  water = Water(6, [clockwise(4, 1, 1)]).settled()
  expect water.beats.map(beat => beat.turns) == [
    [whirl(:clockwise, 4, 1, 1)],
    [whirl(:counterclockwise, 3, 1, 1), whirl(:counterclockwise, 3, 2, 2)],
    [
      whirl(:clockwise, 2, 2, 1), whirl(:clockwise, 2, 1, 2), whirl(:clockwise, 2, 3, 2),
      whirl(:clockwise, 2, 2, 3),
    ],
  ]
}

test "eddies wait for the next move" {
  water = Water(6, [clockwise(3, 0, 0)])
  expect water.turns() == [whirl(:clockwise, 3, 0, 0)]
  expect water.eddies == [whirl(:counterclockwise, 2, 0, 0), whirl(:counterclockwise, 2, 1, 1)]
}

test "a stroke acts before smaller eddies, though they're older" {
  water = Water(6, [clockwise(3, 0, 0), clockwise(3, 1, 0)])
  expect water.beats[1].turns == [
    whirl(:clockwise, 3, 1, 0), whirl(:counterclockwise, 2, 0, 0),
    whirl(:counterclockwise, 2, 1, 1),
  ]
}

test "a stroke acts after eddies of its own size, and its eddies are younger than theirs" {
  water = Water(6, [clockwise(4, 0, 0), clockwise(3, 1, 0)])
  expect water.beats[1].turns == [
    whirl(:counterclockwise, 3, 0, 0), whirl(:counterclockwise, 3, 1, 1),
    whirl(:clockwise, 3, 1, 0),
  ]
  expect water.eddies[4..] == [whirl(:counterclockwise, 2, 1, 0), whirl(:counterclockwise, 2, 2, 1)]
}

test "even a stroke as wide as the pond dies out" {
  water = Water(5, [clockwise(5, 0, 0)]).settled()
  expect water.beats.map(beat => beat.turns.size) == [1, 2, 4, 8]
}

test "calm water has nothing to settle" { expect Water(5, []).settled().beats.is_empty() }
