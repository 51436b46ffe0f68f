// The ponds that have been solved, which the browser remembers.
import json { Json }
import storage
import ../levels/course
import ../levels/level { Level }

// Ponds are saved by name, so that new ones can be put between them.
data Progress { solved: List<Text> = [] }
Progress is Json

fn Progress.add(edit self, name: Str) {
  // This pond is now solved, and no other is gained or lost.
  claim every other: Text {
    @solved.has(other) == (other == name or (old @solved).has(other))
  }

  if not @solved.has(name) { @solved.push(name) }
}

live saved = storage.slot("eddies-progress", Progress {})

pub fn is_solved(level: Level) -> Bool { @saved.value.solved.has(level.name) }

pub live solved_count = course.levels.count(level => is_solved(level))

// The number of the first pond after `number` that's unsolved, going round to the start if need be.
pub fn next_unsolved(number: Int) -> Int? {
  count = course.levels.size
  order = List.filled_by(count, step => (number + step) % count + 1)
  order.first_where(other => not is_solved(course.levels[other - 1]))
}

// This saves even a pond that shows as solved, since its last save may have failed.
pub fn record_solved(level: Level) { @saved.change(it => it.add(level.name)) }
