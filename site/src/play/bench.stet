// The draft in the workshop, which the browser remembers, and the steps that Undo takes back.
import storage
import extra/undo
import ../levels/draft { Draft }
import ../levels/made { Made }
import ../levels/name { Name }
import ../rules/flaw { flaw_in }
import ../rules/picture { Color }
import ../rules/water { Move }
import ../rules/whirlpool { Cell }
import ./mine

// Typing isn't a step, so only a step that replaced the name brings one back.
data Step { before: Draft, has_replaced_name: Bool = false }

// An undo here mustn't erase what another tab has done since.
live saved = storage.slot("eddies-draft", Draft.blank(), on.outside_change: forget_steps())

// No step is ever too old to undo.
var history = undo.History<Step>.new(max_steps: 1 << 50)

// Whether the latest step is the drag that's still going on.
var is_in_drag = false

pub live draft = @saved.value
pub live puzzle = @draft.puzzle()
pub live flaw = flaw_in(@puzzle)
pub live can_undo = @history.can_undo()

fn forget_steps() {
  @history.clear()
  @is_in_drag = false
}

// Makes `next` the draft, as one step.
fn step_to(next: Draft) {
  if next == @draft { return }
  @history.record(Step { before: @draft, has_replaced_name: next.name != @draft.name })
  @is_in_drag = false
  @saved.set(next)
}

fn change(make_change: fn(edit Draft)) {
  var next = copy @draft
  make_change(edit next)
  step_to(next)
}

pub fn undo() {
  var step = Step { before: @draft }
  if not @history.undo(edit step) { return }
  if not step.has_replaced_name { step.before.rename(@draft.name) }
  @is_in_drag = false
  @saved.set(step.before)
}

pub fn clear() { step_to(Draft.blank()) }

// Whether nothing would be lost with the draft. This asks storage, which any tab may have changed.
pub fn can_spare_draft() -> Bool {
  @saved.read_again()
  @draft == Draft.blank() or (Made.finish(@draft) is some(made) and mine.has(made))
}

// No other function lets a draft in from outside, so app.stet has its claim about this one.
pub fn replace_with(other: Draft) { step_to(other) }

pub fn rename(name: Name) {
  var next = copy @draft
  next.rename(name)
  @saved.set(next)
}

pub fn resize(side: Size) { change(it => it.resize(side)) }

pub fn add(move: Move) { change(it => it.add(move)) }

pub fn remove(at: Size) { change(it => it.remove(at)) }

pub fn begin_drag() { @is_in_drag = false }

// All that's painted from one `begin_drag` to the next is one step.
pub fn paint(cells: [Cell], color: Color) {
  var next = copy @draft
  for cell in cells { next.paint(cell, color) }
  if next == @draft { return }
  if @is_in_drag { @saved.set(next) } else { step_to(next) }
  @is_in_drag = true
}
