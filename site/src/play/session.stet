// The game that's being played, and all that the player can do to it.
import ../levels/course
import ../rules/game { Game, Verdict }
import ../rules/hint { Hint, hint_for }
import ../rules/picture { Picture }
import ../rules/puzzle { Puzzle }
import ../rules/water { Move }
import ../rules/whirlpool { Spin, Whirlpool }
import ./address
import ./hand { Hand }
import ./kept
import ./layout { middle_of }
import ./motion { Motion }
import ./paddle { Paddle }
import ./progress
import ./sound

// This has no leaves and is never shown. It stands in until a pond is opened.
const no_game = Game(Puzzle(Picture { rows: [] }, []))

pub var game = no_game
pub var motion = Motion(no_game.puzzle.start)
pub var hand = Hand { paddle: Paddle { size: 3 } }
pub var seconds_since_win = 0.0

// The hint that was asked for, until the game next changes.
pub var hint: Hint? = none

pub live level = address.place.level()
pub live water = @game.water()
pub live is_at_rest = @motion.has_reached(@water.beats)

// The game knows its verdict at once, but the player isn't told until the leaves have stopped.
pub live verdict: Verdict? = if @is_at_rest { some(@game.verdict()) } else { none }
pub live is_over = @game.is_over()
pub live can_swap = @game.swapped() is not none

// The sizes of paddle that haven't been used up, from the smallest.
pub live sizes_left = @game.sizes_left()

// The stroke that the player is about to make.
pub live aimed: Whirlpool? = if @is_over { none } else { @hand.aimed_stroke(@game.side()) }

// The leaves that have come to rest on the screen are those that the game judges.
tested claim if @is_at_rest {
  @motion.pond == @game.pond() and @motion.waiting() == @water.eddies
}

// The game is on the pond that's named, and the paddle in hand is one that can still be used.
tested claim address.is_in_workshop or @game.puzzle == @level.puzzle()
tested claim @is_over or @sizes_left.has(@hand.paddle.size)

// A hint is never left over from an earlier move.
tested claim if @hint is some(:play(move)) { @game.allows(move) }

// Coming from the workshop opens a pond afresh, even if it's the one that was last on show.
task open_pond {
  run while not address.is_in_workshop
  restart on address.place

  @game = kept.game_at(address.place, @level.puzzle())
  @motion = Motion.after(@game.puzzle.start, @water.beats)
  @hand = Hand { paddle: first_paddle(@game) }
  @hint = none
}

// The widest paddle is only a first guess, and needn't be the one to start with. A lost game has
// none left, so it gets the one that it would start again with.
fn first_paddle(game: Game) -> Paddle {
  sizes = if game.is_over() { game.puzzle.paddle_sizes() } else { game.sizes_left() }
  Paddle { size: sizes.last() else panic("every puzzle has a stroke") }
}

pub fn let_time_pass(seconds: F64) {
  if not @is_at_rest {
    begun = @motion.advance(@water.beats, seconds)
    for whirlpool in begun {
      if not @motion.is_rewinding { sound.drop(whirlpool) }
    }

    if @verdict == :solved { sound.chime() }
  }

  @seconds_since_win = if @verdict == :solved { @seconds_since_win + seconds } else { 0.0 }
}

pub fn press(event: PointerEvent) { @hand.press(event, @game.side()) }

pub fn follow(event: PointerEvent) { @hand.follow(event, @game.side()) }

pub fn leave() { @hand.leave() }

pub fn lift() { @hand.lift() }

pub fn nudge(across: F64, down: F64) { @hand.nudge_stroke(across, down, @game.side()) }

pub fn choose_spin(spin: Spin) { @hand.paddle.spin = spin }

pub fn flip_spin() { @hand.paddle.flip_spin() }

pub fn choose_size(size: Int) { @hand.paddle.size = size }

pub fn choose_next_size() { @hand.paddle.choose_next_size(@sizes_left) }

pub fn stroke() {
  play(:stroke(@aimed else return))
  @hand.end_stroke()
}

pub fn drift() { play(:drift) }

fn play(move: Move) {
  if not @game.play(move) { return }
  if not @sizes_left.has(@hand.paddle.size) { choose_next_size() }
  follow_up_move()
}

pub fn swap() {
  @game = @game.swapped() else return
  follow_up_move()
}

// A move has just been made, or made again by a swap, and it may have won.
fn follow_up_move() {
  sound.wake()
  @hint = none
  kept.keep(address.place, @game)
  if course.level_won_by(@game, address.place) is some(won) { progress.record_solved(won) }
}

// Hands back the paddle of the stroke that's undone, since that's the one to try again with.
pub fn undo() {
  @hint = none
  last = @game.moves.last() else return
  if last is :stroke(undone) { choose_size(undone.size) }
  @game.undo()
  kept.keep(address.place, @game)
}

pub fn restart() {
  @hint = none
  if @game.moves.is_empty() { return }
  @game.restart()
  kept.keep(address.place, @game)
}

// A stroke that's hinted at is also lined up, so that it only has to be confirmed.
pub fn ask_for_hint() {
  if @is_over { return }
  @hint = hint_for(@game)
  if @hint is some(:play(:stroke(hinted))) {
    paddle = Paddle { size: hinted.size, spin: hinted.spin }
    @hand = Hand { paddle, point: middle_of(hinted), grip: :placed }
  } else {
    lift()
  }
}
