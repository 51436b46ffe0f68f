// A pond that was made by hand, and has been finished.
import ../rules/brief { is_playable }
import ../rules/flaw { flaw_in }
import ./draft { Draft }
import ./level { Level }

pub type Made { pub readonly draft: Draft }
  claim is_finished(@draft)

  // However it was come by, it begins jumbled and can be won with its paddles.
  claim not @draft.puzzle().start.shows(@draft.picture) and is_playable(@draft.puzzle())

fn is_finished(draft: Draft) -> Bool {
  draft.name == draft.title() and flaw_in(draft.puzzle()) is none
}

// It's none unless finishing a draft could give just this.
pub fn Made.of(draft: Draft) -> Made? {
  if is_finished(draft) { Made { draft } } else { none }
}

// It's none if the draft has a flaw.
pub fn Made.finish(draft: Draft) -> Made? {
  // The pond has all that the draft had, so a draft that it came from can be got back.
  claim if result is some(made) {
    made.draft.name == draft.title()
      and made.draft.picture == draft.picture
      and made.draft.moves == draft.moves
  }

  var titled = copy draft
  titled.rename(draft.title())
  Made.of(titled)
}

pub fn Made.level(self) -> Level {
  claim result.name == @draft.name and result.solution == @draft.moves

  strokes = @draft.puzzle().paddles().size.with_noun("stroke", "strokes")
  Level {
    name: @draft.name,
    advice: "Its maker mends this pond in {strokes}.",
    solution: @draft.moves,
    drawing: @draft.picture.letters(),
  }
}
