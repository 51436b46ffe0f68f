import ../rules/game { Game }
import ../rules/helpers { played }

test "each pond starts jumbled, and the game takes every move of its solution and is won" {
  level = levels[each(0..levels.size)]
  expect Game(level.puzzle()).verdict() == :unfinished
  expect played(level.puzzle(), level.solution).verdict() == :solved
}

test "each pond's paddles are 3, 4 or 5 cells wide" {
  paddles = levels[each(0..levels.size)].puzzle().paddles()
  expect not paddles.is_empty() and paddles.all(size => 3 <= size <= 5)
}

test "the chapters list each pond once, in order" {
  var numbers = List<Int>()
  for chapter in chapters {
    for number in chapter.first..=chapter.last { numbers.push(number) }
  }

  expect numbers == List.filled_by(levels.size, index => index + 1)
}

test "no two ponds have the same name" { expect Set.of(levels.map(level => level.name)).size == 15 }

// Progress is saved by name, so a pond that's renamed would go back to being unsolved.
test "every name that a player may have saved is still a pond's" {
  saved = [
    "Heart", "Daisy", "Toadstool", "Sailboat", "Tulip", "Goldfish", "Duckling", "Butterfly", "Fox",
    "The Mill", "Rainbow", "Owl", "Snail", "Crown", "Waterwheel",
  ]
  for name in saved { expect levels.any(level => level.name == name) }
}

test "the sailboat's strokes miss with a drift between them, and the tulip's miss without" {
  (sailboat, tulip) = (levels[3], levels[4])
  slow = [sailboat.solution[0], :drift, sailboat.solution[1]]
  expect played(sailboat.puzzle(), slow).verdict() == :missed
  expect played(tulip.puzzle(), tulip.solution.filter(move => move != :drift)).verdict() == :missed
}
