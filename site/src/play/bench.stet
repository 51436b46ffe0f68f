// The draft in the workshop, which the browser remembers, and all that can be done to it.
import storage
import ../levels/draft { Draft }
import ../levels/made { Made }
import ../levels/name { Name }
import ../rules/flaw { flaw_in }
import ../rules/picture { Color }
import ../rules/water { Move }
import ../rules/whirlpool { Cell }
import ./mine
import ./steps { Steps }

var steps = Steps()

// An undo here mustn't erase what another tab has done since.
live saved = storage.slot("eddies-draft", Draft.blank(), on.outside_change: @steps = Steps())

pub live draft = @saved.value
pub live puzzle = @draft.puzzle()
pub live flaw = flaw_in(@puzzle)
pub live can_undo = @steps.can_undo()

fn changed(make_change: fn(edit Draft)) -> Draft {
  var next = copy @draft
  make_change(edit next)
  next
}

// Makes `next` the draft, in a way that Undo can take back.
fn step_to(next: Draft, is_drag: Bool = false) {
  if next == @draft { return }
  @steps.record(@draft, next, is_drag)
  @saved.set(next)
}

pub fn undo() { @saved.set(@steps.undo(@draft) else return) }

pub fn clear() { step_to(Draft.blank()) }

// Whether nothing would be lost with the draft. This asks storage, which any tab may have changed.
pub fn can_spare_draft() -> Bool {
  @saved.read_again()
  @draft == Draft.blank() or (Made.finish(@draft) is some(made) and mine.has(made))
}

// No other function lets a draft in from outside, so app.stet has its claim about this one.
pub fn replace_with(other: Draft) { step_to(other) }

// Typing isn't a step.
pub fn rename(name: Name) { @saved.set(changed(it => it.rename(name))) }

pub fn resize(side: Size) { step_to(changed(it => it.resize(side))) }

pub fn add(move: Move) { step_to(changed(it => it.add(move))) }

pub fn remove(at: Size) { step_to(changed(it => it.remove(at))) }

pub fn begin_drag() { @steps.close_drag() }

// All that's painted from one `begin_drag` to the next is one step.
pub fn paint(cells: [Cell], color: Color) {
  painted = changed(it => {
    for cell in cells { it.paint(cell, color) }
  })

  step_to(painted, is_drag: true)
}
