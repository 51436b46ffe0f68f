import ../levels/course
import ../levels/level { counterclockwise }
import ../rules/game { Game }
import ../rules/helpers { drawing, whirl }
import ../rules/water { Water }
import ../rules/whirlpool { Spin }

type Place = Int where 0 <= it <= 3
type Width = Int where 3 <= it <= 5
type Step = stroke(Width, Place, Place, Spin) | drift | undo | swap | restart | watch(u8)

fn take_step(edit game: Game, step: Step) {
  match step {
    :stroke(size, left, top, spin) => _ = game.play(:stroke(Whirlpool { left, top, size, spin }))
    :drift => _ = game.play(:drift)
    :undo => game.undo()
    :swap => if game.swapped() is some(swapped) { game = swapped }
    :restart => game.restart()
    :watch(_) => {}
  }
}

test "however play interrupts it, what's shown comes to rest as the game stands" (
  steps: List<Step>,
) {
  var game = Game(course.levels[14].puzzle())
  var motion = Motion(game.puzzle.start)
  for step in steps {
    take_step(edit game, step)
    if step is :watch(frames) {
      goal = game.water().beats
      for _ in 0..frames / 8 { _ = motion.advance(goal, 0.1) }
    }
  }

  water = game.water()
  for _ in 0..500 { _ = motion.advance(water.beats, 0.2) }
  expect motion.has_reached(water.beats)
  expect motion.pond == game.pond() and motion.waiting() == water.eddies
}

test "a game that's resumed is at rest, as if it had been watched, and can be run back" (
  steps: List<Step>,
) {
  var game = Game(course.levels[14].puzzle())
  for step in steps { take_step(edit game, step) }
  (start, water) = (game.puzzle.start, game.water())
  var resumed = Motion.after(start, water.beats), watched = Motion(start)
  for _ in 0..500 { _ = watched.advance(water.beats, 0.2) }
  expect resumed.has_reached(water.beats) and resumed.advance(water.beats, 0.2).is_empty()
  expect resumed.pond == game.pond() and resumed.waiting() == water.eddies
  expect resumed.quarters == watched.quarters
  for _ in 0..500 { _ = resumed.advance([], 0.2) }
  expect resumed.pond == start
}

test "a swap runs just the last two moves back, and then forward in their new order" {
  (kept, earlier, later) =
    (whirl(:clockwise, 2, 0, 0), whirl(:clockwise, 2, 1, 1), whirl(:counterclockwise, 2, 2, 1))
  start = Pond(drawing("ROGW OGWV GWV. WV.R"))
  var motion =
    Motion.after(start, Water(4, [:stroke(kept), :stroke(earlier), :stroke(later)]).beats)
  goal = Water(4, [:stroke(kept), :stroke(later), :stroke(earlier)]).beats
  var seen = List<Whirlpool>()
  for _ in 0..50 { seen.extend(motion.advance(goal, 0.1)) }
  expect seen == [later.reversed(), earlier.reversed(), later, earlier]
}

test "whirlpools that overlap take turns, and one that's apart doesn't wait" {
  (large, inside, apart) =
    (whirl(:clockwise, 3, 0, 0), whirl(:clockwise, 2, 1, 1), whirl(:counterclockwise, 2, 3, 0))
  goal = [Beat { turns: [large, inside, apart] }]
  var motion = Motion(Pond(drawing("RO... GW... ..... ..... .....")))
  expect motion.advance(goal, 0.1) == [large, apart]
  expect motion.waiting() == [inside]
  expect motion.advance(goal, 1.0).is_empty()
  expect motion.waiting() == large.shed() + [inside]
  expect motion.advance(goal, 0.1) == [inside]
}

test "a leaf turns with its square, and turns back when that's undone" {
  var motion = Motion(Pond(drawing("RO. GW. ...")))
  _ = motion.advance(Water(3, [counterclockwise(2, 1, 0)]).beats, 1.0)
  expect motion.quarters == [0, -1, -1, 0, -1, -1, 0, 0, 0]
  _ = motion.advance([], 1.0)
  expect motion.quarters.all(count => count == 0)
}
