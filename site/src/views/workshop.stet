// The screen on which a pond is made.
import icons { Icon }
import ../levels/draft { Draft, sides }
import ../paint/species { species_of }
import ../play/bench
import ../play/hand
import ../rules/picture { Color }
import ./easel_canvas { EaselCanvas }

pub view Workshop() {
  <title>"Workshop · Eddies of Eddies"</title>
  <main class="workshop">
    <EaselCanvas/>
    <div class="naming">
      <h2 class="caption">"Workshop"</h2>
      <NameField/>
      <SidePicker/>
    </div>
    <p class="advice">"Paint the picture by clicking or dragging."</p>
    <div class="controls">
      <Palette/>
      <Tools/>
    </div>
  </main>
}

// The field's own `maxlength` would count an emoji twice, so it's the draft that cuts a name short.
view NameField() {
  // If the field held a Name, it would keep text that's too long from the handler.
  live typed: Text = bench.draft.name

  <input
    aria-label="Name"
    placeholder="Untitled"
    dir="auto"
    autocomplete="off"
    value={@typed}
    on.input={bench.rename(value)}
  />
}

view SidePicker() {
  <div class="picker sides" role="group" aria-label="Size">
    <div class="segmented">
      for side in sides {
        <button
          aria-label="{side} by {side} pond"
          aria-pressed={side == bench.draft.side()}
          on.click={bench.resize(side)}
        >
          "{side}×{side}"
        </button>
      }
    </div>
  </div>
}

view Palette() {
  <div class="picker palette" role="group" aria-label="Paint">
    <span>"Paint"</span>
    <div class="segmented">
      for color in Color.all {
        species = species_of(color)
        <button
          aria-label="Paint {color.name}"
          title="{color.name} {species.name}"
          aria-pressed={hand.tool == :brush(color)}
          on.click={hand.choose_color(color)}
        >
          <svg viewBox="-52 -52 104 104" aria-hidden="true">
            <path d={species.outline} fill={species.tint} stroke={species.rim} stroke-width="3"/>
            <path d={species.veins} fill="none" stroke={species.shade} stroke-width="3"/>
          </svg>
        </button>
      }
    </div>
  </div>
}

view Tools() {
  <div class="tools">
    <button disabled={not bench.can_undo} on.click={bench.undo()}>
      <Icon name={icons.undo_2}/>
      "Undo"
    </button>
    <button disabled={bench.draft == Draft.blank()} on.click={bench.clear()}>
      <Icon name={icons.eraser}/>
      "Clear"
    </button>
  </div>
}
