// The ponds that have been solved, which the browser remembers.
import json { Json }
import storage
import ../levels/course
import ../levels/level { Level }

// Ponds are saved by name, so that new ones can be put between them.
data Progress { solved: List<Text> = [] }
Progress is Json

fn Progress.add(edit self, name: Str) {
  // This pond is now solved, and no other is gained or lost.
  claim every other: Text {
    @solved.has(other) == (other == name or (old @solved).has(other))
  }

  if not @solved.has(name) { @solved.push(name) }
}

live saved = storage.slot("eddies-progress", Progress {})

pub fn is_solved(level: Level) -> Bool { @saved.value.solved.has(level.name) }

pub live solved_count = course.levels.count(level => is_solved(level))

// The numbers of the ponds that are still to be solved, in order.
live unsolved = List
  .filled_by(course.levels.size, at => at + 1)
  .filter(number => not is_solved(course.levels[number - 1]))

pub live first_unsolved = @unsolved.first()

// It goes round to the start if need be.
pub fn next_unsolved_after(number: Int) -> Int? {
  @unsolved.first_where(other => other > number) else @first_unsolved
}

// This saves even a pond that shows as solved, since its last save may have failed.
pub fn record_solved(level: Level) { @saved.change(it => it.add(level.name)) }
