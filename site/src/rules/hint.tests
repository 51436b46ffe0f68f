import ../levels/course
import ./helpers { clockwise, counterclockwise, drawing, played }
import ./puzzle { Puzzle }

type LevelIndex = Int where 0 <= it < 15
type Offset = Int where 0 <= it <= 4
type Width = Int where 3 <= it <= 5

test "from the start, the hints are the solution" {
  level = course.levels[each(0..course.levels.size)]
  for done, move in level.solution {
    expect hint_for(played(level.puzzle(), level.solution[..done])) == :play(move)
  }
}

test "following the hints wins from wherever a player has wandered" (
  index: LevelIndex,
  wanderings: List<(Width, Offset, Offset, Spin)?>,
) {
  set_time_limit(120s)
  var game = Game(course.levels[index].puzzle())
  for wandering in wanderings {
    _ = game.play(match wandering {
      some((size, left, top, spin)) => :stroke(Whirlpool { left, top, size, spin })
      none => :drift
    })
  }

  for _ in 0..30 {
    if game.verdict() == :solved { return }
    if not game.is_over() and hint_for(game) is :play(move) {
      expect game.play(move)
    } else {
      expect not game.moves.is_empty()
      game.undo()
    }
  }

  panic("the hints went round in circles")
}

test "a player who makes the strokes in another order that works isn't sent back" {
  toadstool = course.levels[2]
  game = played(toadstool.puzzle(), [toadstool.solution[1]])
  expect hint_for(game) == :play(toadstool.solution[0])
}

test "a last stroke that isn't in the solution is found" {
  // The player's first stroke sends the red leaf the wrong way, so the solution is no more use.
  solution = [Move.stroke(clockwise(3, 0, 1)), Move.stroke(clockwise(3, 3, 3))]
  lone_leaf = Puzzle(drawing("...... ...... ..R... ...... ...... ......"), solution)
  var game = played(lone_leaf, [:stroke(counterclockwise(3, 0, 0))])
  rescue = Move.stroke(clockwise(3, 0, 0))
  expect hint_for(game) == :play(rescue)
  expect game.play(rescue) and game.verdict() == :solved
}

test "a hopeless stroke is turned back" {
  expect hint_for(played(course.levels[3].puzzle(), [:stroke(clockwise(3, 4, 4))])) == :turn_back
}
