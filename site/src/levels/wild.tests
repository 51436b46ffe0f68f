import ../rules/helpers { played }

test "a wild pond starts jumbled, has its weather's paddles and can be won" (
  weather: Weather,
  seed: u32,
) {
  level = wild_level(weather, seed)
  puzzle = level.puzzle()
  expect puzzle.paddles().sorted() == weather.paddles().sorted()
  expect puzzle.start.misplaced_count(puzzle.target) >= 6
  expect played(puzzle, level.solution).verdict() == :solved
}

test "a seed always gives the same pond, and another seed gives another" {
  expect wild_level(:gust, 12) == wild_level(:gust, 12)
  expect wild_level(:gust, 12) != wild_level(:gust, 13)
}
