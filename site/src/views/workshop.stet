// The screen on which a pond is made.
import icons { Icon }
import widgets/toasts
import ../levels/draft { Draft, paddle_sizes, sides }
import ../levels/name { Field }
import ../paint/species { species_of }
import ../play/bench
import ../play/toolbox
import ../play/travel
import ../rules/picture { Color }
import ./easel_canvas { EaselCanvas }
import ./mosaic { Mosaic }
import ./move_list { MoveList }
import ./pickers { PaddlePicker, SpinPicker }

live advice = if toolbox.tool != :paddle {
  "Click or drag to paint the picture. Then pick a paddle, and add the strokes that solve it."
} else if bench.draft.strokes_left() > 0 {
  "Add the strokes that solve your pond, in order. The start is jumbled to match."
} else {
  "That's all four strokes. Remove one to add another."
}

pub view Workshop() {
  <title>"Workshop · Eddies of Eddies"</title>
  <main class="workshop">
    <EaselCanvas/>
    <div class="naming">
      <h2 class="caption">"Workshop"</h2>
      <NameField/>
      <SidePicker/>
    </div>
    <p class="advice">{@advice}</p>
    <Start/>
    <div class="controls">
      <Palette/>
      <PaddlePicker
        sizes={paddle_sizes}
        count_left={_ => none}
        chosen={if toolbox.tool == :paddle { toolbox.hand.paddle.size } else { none }}
        is_disabled={bench.draft.strokes_left() == 0}
        on.choose={toolbox.choose_size(value)}
      />
      <SpinPicker
        chosen={toolbox.hand.paddle.spin}
        is_disabled={bench.draft.strokes_left() == 0}
        on.choose={toolbox.choose_spin(value)}
      />
      <DraftTools/>
      <div class="standing" class.solved={bench.flaw is none}>
        <p role="status">{bench.flaw?.message() else "This pond is ready to play."}</p>
        <button class="primary" disabled={bench.flaw is not none} on.click={travel.finish_draft()}>
          "Finish"
        </button>
      </div>
      <p class="tip">
        "Arrows aim and "
        <kbd>"Enter"</kbd>
        " places. "
        <kbd>"C"</kbd>
        " color, "
        <kbd>"P"</kbd>
        " paddle, "
        <kbd>"S"</kbd>
        " spin."
      </p>
    </div>
    <MoveList/>
  </main>
}

// The field's own `maxlength` would count an emoji twice, and the spaces that are trimmed too.
view NameField() {
  // `on.input` only hears of text that the value's type can hold. A Name can't hold text that's too
  // long, which is just what has to be cut, so the value is a Text.
  live name_as_text: Text = bench.draft.name

  // After a cut, the caret belongs just after this text. Otherwise the browser has it right.
  var text_before_caret: Text? = none

  fn place_caret() { Window.place_caret("name", @text_before_caret else return) }

  fn take_edit(text: Str, event: TextEvent) {
    (_, caret) = event.selection else panic("a text field has a selection")
    fitted = Field { before: text[..caret], after: text[caret..] }.fitted(bench.draft.name)
    bench.rename(fitted.text())
    was_cut = fitted.text() != text
    @text_before_caret = if was_cut { fitted.before } else { none }

    // An input method keeps its text and its caret until it's done.
    if not event.is_composing { place_caret() }
  }

  <input
    id="name"
    aria-label="Name"
    placeholder="Untitled"
    dir="auto"
    autocomplete="off"
    value={@name_as_text}
    on.input={take_edit(value, event)}
    on.compositionend={place_caret()}
  />
}

view SidePicker() {
  fn resize(side: Size) {
    if bench.draft.allows_side(side) {
      bench.resize(side)
    } else {
      toasts.show("The pond can't shrink while a stroke covers its last column or row.")
    }
  }

  <div class="picker sides" role="group" aria-label="Size">
    <div class="segmented">
      for side in sides {
        <button
          aria-label="{side} by {side} pond"
          aria-pressed={side == bench.draft.side()}
          on.click={resize(side)}
        >
          "{side}×{side}"
        </button>
      }
    </div>
  </div>
}

view Start() {
  live misplaced = bench.puzzle.start.misplaced_count(bench.puzzle.target)

  <figure id="start">
    <Mosaic picture={bench.puzzle.start.picture()} label="The jumbled start"/>
    <figcaption>"The start" <small>"{@misplaced} out of place"</small></figcaption>
  </figure>
}

view Palette() {
  <div class="picker palette" role="group" aria-label="Paint">
    <span>"Paint"</span>
    <div class="segmented">
      for color in Color.all {
        species = species_of(color)
        <button
          aria-label="Paint {color.name}"
          title="{color.name} {species.name}"
          aria-pressed={toolbox.tool == :brush(color)}
          on.click={toolbox.choose_color(color)}
        >
          <svg viewBox="-52 -52 104 104" aria-hidden="true">
            <path d={species.outline} fill={species.tint} stroke={species.rim} stroke-width="3"/>
            <path d={species.veins} fill="none" stroke={species.shade} stroke-width="3"/>
          </svg>
        </button>
      }
    </div>
  </div>
}

view DraftTools() {
  <div class="tools">
    <button
      class.ready={toolbox.aimed is not none and toolbox.hand.grip == :placed}
      aria-label="Add stroke"
      disabled={toolbox.aimed is none}
      on.click={toolbox.stroke()}
    >
      <Icon name={icons.plus}/>
      "Stroke"
    </button>
    <button
      aria-label="Add drift"
      disabled={not bench.draft.allows(:drift)}
      on.click={bench.add(:drift)}
    >
      <Icon name={icons.plus}/>
      "Drift"
    </button>
    <button disabled={not bench.can_undo} on.click={bench.undo()}>
      <Icon name={icons.undo_2}/>
      "Undo"
    </button>
    <button disabled={bench.draft == Draft.blank()} on.click={bench.clear()}>
      <Icon name={icons.eraser}/>
      "Clear"
    </button>
  </div>
}
