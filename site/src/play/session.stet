// The game that's being played, and all that the player can do to it.
import ../levels/course
import ../rules/game { Game }

pub var level = course.levels[0]
pub var game = Game(course.levels[0].puzzle())
