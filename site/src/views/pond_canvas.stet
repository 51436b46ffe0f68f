// The game's canvas.
import browser
import ../paint/scene { Scene }
import ../play/session
import ../play/travel
import ./aiming_canvas { AimingCanvas }
import ./frame { next_frame }

fn scene_at(time: F64) -> Scene {
  Scene {
    motion: session.motion,
    target: session.game.puzzle.target,
    is_at_rest: session.is_at_rest,
    aimed: session.aimed,
    hint: session.hint,
    seconds_since_win: session.seconds_since_win,
    time,
  }
}

fn animate(canvas: HTMLCanvasElement) {
  pen = canvas.get_context("2d") else return
  var last = await next_frame()
  loop {
    now = await next_frame()
    session.let_time_pass(now.seconds_since(last))
    scene_at(now.time()).paint(pen)
    last = now
  }
}

pub view PondCanvas() {
  <AimingCanvas
    grip={session.hand.grip}
    aimed={session.aimed}
    aria-label="The millpond. The arrow keys aim, and Enter makes a stroke."
    aria-busy={not session.is_at_rest}
    class.playable={not session.is_over}
    on.mount={await animate(element)}
    on.pointerdown={session.press(event)}
    on.pointermove={session.follow(event)}
    on.pointerleave={session.leave()}
    on.plain_click={session.stroke()}
    on.right_click={session.flip_spin()}
    on.confirm={if session.verdict == :solved { travel.go_to_next() } else { session.stroke() }}
  />
}
