import ../rules/helpers { drawing, whirl }
import ../rules/pond { Pond }
import ../rules/water { Beat }

test "as a turn ends, each leaf is arriving where the rules put it, so none jumps" {
  goal = [Beat { turns: [each(whirl(:clockwise, 3, 1, 0), whirl(:counterclockwise, 3, 0, 1))] }]
  var motion = Motion(Pond(drawing("ROGW .V.. ..R. G...")))
  _ = motion.advance(goal, 0.485)
  expect not motion.has_reached(goal)
  arriving = leaf_sprites(motion, 0.0)
  _ = motion.advance(goal, 0.01)
  expect motion.has_reached(goal)
  for number, arrived in leaf_sprites(motion, 0.0) {
    expect arrived.x.is_near(arriving[number].x, 0.01)
      and arrived.y.is_near(arriving[number].y, 0.01)
    expect arrived.angle.is_near(arriving[number].angle, 0.01)
  }
}
