// The changes to the draft that Undo can take back.
import extra/undo
import ../levels/draft { Draft }

// Typing isn't a step, so only a step that replaced the name brings one back.
data Step { before: Draft, has_replaced_name: Bool = false }

pub type Steps {
  history: undo.History<Step>,
  // Whether the latest step is a drag that more paint would still be part of.
  is_drag_open: Bool = false,
}

// No step is ever too old to undo.
pub fn Steps.new() -> Steps {
  Steps { history: undo.History<Step>.new(max_steps: 1 << 50) }
}

pub fn Steps.can_undo(self) -> Bool { @history.can_undo() }

// A drag's changes are all one step, until the drag is closed or another change comes between them.
pub fn Steps.record(edit self, before: Draft, after: Draft, is_drag: Bool) {
  if not (is_drag and @is_drag_open) {
    @history.record(Step { before, has_replaced_name: after.name != before.name })
  }

  @is_drag_open = is_drag
}

pub fn Steps.close_drag(edit self) { @is_drag_open = false }

// Returns `draft` with the latest step taken back, or none if there's no step.
pub fn Steps.undo(edit self, draft: Draft) -> Draft? {
  var step = Step { before: draft }
  if not @history.undo(edit step) { return none }
  @close_drag()
  if not step.has_replaced_name { step.before.rename(draft.name) }
  step.before
}
