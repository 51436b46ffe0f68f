// The ponds that have been solved, which the browser remembers.
import json { Json }
import storage
import ../levels/course
import ../levels/level { Level }

// Ponds are saved by name, so that new ones can be put between them.
data Progress { solved: List<Text> = [] }
Progress is Json

live saved = storage.slot("eddies-progress", Progress {})

pub fn is_solved(level: Level) -> Bool { @saved.value.solved.has(level.name) }

pub live solved_count = course.levels.count(level => is_solved(level))

// The number of the first pond after `number` that's unsolved, going round to the start if need be.
pub fn next_unsolved(number: Int) -> Int? {
  count = course.levels.size
  order = List.filled_by(count, step => (number + step) % count + 1)
  order.first_where(other => not is_solved(course.levels[other - 1]))
}

pub fn record_solved(level: Level) {
  if not is_solved(level) { @saved.change(it => it.solved.push(level.name)) }
}
