// The pond as it's shown, which chases the game one beat at a time. The game never waits for it, so
// a move or an undo in the middle of a turn only changes what it's chasing.
import ../rules/pond { Pond }
import ../rules/water { Beat }
import ../rules/whirlpool { Whirlpool }

// The seconds between beats, which give the eye time to find the new eddies.
const pause_seconds = 0.22

// How many times faster the water runs when it's being undone.
const rewind_speed = 3.5

// `progress` runs from 0 to 1. A turn's leaves change cells only once it gets there.
pub data Turn { whirlpool: Whirlpool, progress: F64 = 0.0 }

pub fn Turn.is_done(self) -> Bool { @progress >= 1.0 }

pub fn Turn.is_under_way(self) -> Bool { 0.0 < @progress < 1.0 }

// Wider whirlpools are heavier.
fn Turn.seconds(self) -> F64 { 0.16 + 0.11 * F64(@whirlpool.size) }

pub type Motion {
  pub readonly pond: Pond,
  // For each leaf, how many clockwise quarter turns it has made.
  pub readonly quarters: List<Int>,
  // The turns of the latest beat, which is the last of `beats` unless it's being rewound.
  pub readonly turns: List<Turn> = [],
  pub readonly is_rewinding: Bool = false,
  beats: List<Beat> = [],
  pause: F64 = 0.0,
}

pub fn Motion.new(start: Pond) -> Motion {
  Motion { pond: start, quarters: List.filled(start.leaves.size, 0) }
}

// The pond once `beats` are over, as if they had been watched.
pub fn Motion.after(start: Pond, beats: [Beat]) -> Motion {
  var motion = Motion { ..Motion(start), beats }
  for beat in beats {
    for whirlpool in beat.turns { motion.finish(whirlpool) }
  }

  motion
}

fn Motion.is_turning(self) -> Bool { @turns.any(turn => not turn.is_done()) }

pub fn Motion.has_reached(self, goal: [Beat]) -> Bool { @beats == goal and not @is_turning() }

// Returns the whirlpools that have begun to turn.
pub fn Motion.advance(edit self, goal: [Beat], seconds: F64) -> List<Whirlpool> {
  if not @is_turning() {
    @pause -= seconds
    if @pause > 0.0 or @beats == goal { return [] }
    @begin_beat_toward(goal)
  }

  begun = @turn_for(if @is_rewinding { seconds * rewind_speed } else { seconds })

  // Only a beat that has another close behind it needs a pause.
  @pause = if @is_rewinding or @beats == goal { 0.0 } else { pause_seconds }
  begun
}

fn Motion.begin_beat_toward(edit self, goal: [Beat]) {
  @is_rewinding = @beats.size > goal.size or goal[..@beats.size] != @beats
  if @is_rewinding {
    undone = @beats.pop() else panic("no beats at all would be on the way to any goal")
    @turns = undone.turns.reversed().map(whirlpool => Turn { whirlpool: whirlpool.reversed() })
  } else {
    next = goal[@beats.size]
    @turns = next.turns.map(whirlpool => Turn { whirlpool })
    @beats.push(next)
  }
}

// Whirlpools that share no cell can turn at once, since their order makes no difference.
fn Motion.turn_for(edit self, seconds: F64) -> List<Whirlpool> {
  var begun = List<Whirlpool>()
  free = List.filled_by(@turns.size, at => @is_free_to_turn(at))
  for at, is_free in free {
    if not is_free { continue }
    edit turn = @turns[at]
    whirlpool = turn.whirlpool
    if turn.progress == 0.0 and seconds > 0.0 { begun.push(whirlpool) }
    turn.progress = min(turn.progress + seconds / turn.seconds(), 1.0)
    if turn.is_done() { @finish(whirlpool) }
  }

  begun
}

fn Motion.is_free_to_turn(self, at: Int) -> Bool {
  turn = @turns[at]
  not turn.is_done()
    and @turns[..at].all(
      earlier => earlier.is_done() or not earlier.whirlpool.overlaps(turn.whirlpool)
    )
}

fn Motion.finish(edit self, whirlpool: Whirlpool) {
  for number, leaf in @pond.leaves {
    if whirlpool.covers(leaf.cell) { @quarters[number] += whirlpool.spin.sign() }
  }

  @pond.turn(whirlpool)
}

// The eddies that lie on the water without turning: those that await their place in this beat, and
// those that have been shed for the next.
pub fn Motion.waiting(self) -> List<Whirlpool> {
  if not @is_turning() { return @beats.last()?.shed() else [] }
  if @is_rewinding { return [] }
  @turns.filter(turn => not turn.is_under_way()).flat_map(turn => {
    if turn.is_done() { turn.whirlpool.shed() } else { [turn.whirlpool] }
  })
}
