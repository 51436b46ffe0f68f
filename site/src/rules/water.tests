import ./helpers { clockwise, counterclockwise }

test "a stroke of 4 sheds two 3s, which shed four 2s, which die" {
  water = Water(6, [:stroke(clockwise(4, 1, 1))]).settled()
  expect water.beats.map(beat => beat.turns) == [
    [clockwise(4, 1, 1)],
    [counterclockwise(3, 1, 1), counterclockwise(3, 2, 2)],
    [clockwise(2, 2, 1), clockwise(2, 1, 2), clockwise(2, 3, 2), clockwise(2, 2, 3)],
  ]
}

test "eddies wait for the next move" {
  water = Water(6, [:stroke(clockwise(3, 0, 0))])
  expect water.turns() == [clockwise(3, 0, 0)]
  expect water.eddies == [counterclockwise(2, 0, 0), counterclockwise(2, 1, 1)]
}

test "a stroke acts before smaller eddies, though they're older" {
  water = Water(6, [:stroke(clockwise(3, 0, 0)), :stroke(clockwise(3, 1, 0))])
  expect water.beats[1].turns
    == [clockwise(3, 1, 0), counterclockwise(2, 0, 0), counterclockwise(2, 1, 1)]
}

test "a stroke acts after eddies of its own size, and its eddies are younger than theirs" {
  water = Water(6, [:stroke(clockwise(4, 0, 0)), :stroke(clockwise(3, 1, 0))])
  expect water.beats[1].turns
    == [counterclockwise(3, 0, 0), counterclockwise(3, 1, 1), clockwise(3, 1, 0)]
  expect water.eddies[4..] == [counterclockwise(2, 1, 0), counterclockwise(2, 2, 1)]
}

test "even a stroke as wide as the pond dies out" {
  water = Water(5, [:stroke(clockwise(5, 0, 0))]).settled()
  expect water.beats.map(beat => beat.turns.size) == [1, 2, 4, 8]
}

test "calm water has nothing to settle" { expect Water(5, []).settled().beats.is_empty() }
