// What the game's canvas and the workshop's have in common: which clicks and keys count, and
// telling a screen reader of the aim.
import ../play/hand { Grip, only_aims }
import ../rules/whirlpool { Whirlpool }

// `children` say what's aimed at, if it isn't a stroke.
pub view AimingCanvas(
  grip: Grip,
  aimed: Whirlpool?,
  children: view(),
  on.plain_click,
  on.right_click,
  on.confirm,
  ...canvas,
) {
  // A finger can't hover to see what a stroke would do, so its taps only aim.
  var is_by_touch = false

  fn confirm(event: KeyEvent) {
    event.prevent_default()
    if not event.repeat { on.confirm() }
  }

  <canvas
    id="pond"
    role="button"
    tabindex="0"
    on.pointerdown={@is_by_touch = only_aims(event)}
    on.click={if is_plain_click(event) and not @is_by_touch { on.plain_click() }}
    on.contextmenu.prevent={if not @is_by_touch { on.right_click() }}
    on.keydown={if event.key is "Enter" | " " { confirm(event) }}
    ...
  ></canvas>
  <p id="aim" class="sr-only" aria-live="polite">
    if grip != :placed { return }
    if aimed is some(stroke) { {in_words(stroke)} }
    children()
  </p>
}

// The second half of a double click isn't a stroke, and nor is a press that's dragged away.
// On a Mac, a click with Control held is a right click.
fn is_plain_click(event: PointerEvent) -> Bool {
  is_on_pond = 0.0 <= event.x <= event.width and 0.0 <= event.y <= event.height
  is_on_pond and event.click_count <= 1 and not event.ctrl
}

fn in_words(stroke: Whirlpool) -> Text {
  "{stroke.size} by {stroke.size}, {stroke.spin.name}, "
    + "from column {stroke.left + 1} and row {stroke.top + 1}"
}
