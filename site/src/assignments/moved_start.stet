// A waiting request's start moves by itself as the days pass, and the editor shows it where it is
// today. That isn't the teacher's edit, so it stays out of the draft until a save needs it. It
// can't be the form's preset either, since a draft isn't put back once its preset has changed.
//
// No other file reads `Opened.start`, which is where the server says that the start is today, or
// `Entries.moved_start`, by which a draft tells a moved start from one that the teacher chose.
import editing { Draft }
import time { Date }
import ../../../share/assignment_form { Entries, Opened }
import ../../../share/work { Work }

// The start as it's saved, and where it has moved to. They're the same if it hasn't moved.
pub type Start { saved: Date, moved: Date }

// Follows the start of the assignment that's open in the editor.
pub helper start_of(opened: Opened) {
  live from_server = Start { saved: opened.details.work.start, moved: opened.start }
  var at_opening = @from_server

  // A declined request's start doesn't move, but a reply doesn't take back one that's on the
  // screen.
  pub live value = if opened.refusal is not none and @at_opening.saved == @from_server.saved {
    @at_opening
  } else {
    @from_server
  }
}

// The draft's work as the editor shows it. `start` is none for a new assignment.
pub fn shown_work(draft: Draft<Entries>, start: Start?) -> Draft<Work> {
  var work = copy draft.work
  if start is some(known) and is_unchanged(draft, known) { work.start.set(known.moved) }
  work
}

// The start that the editor opens with still counts as unchanged, and any other is the teacher's.
pub fn enter_start(edit draft: Draft<Entries>, start: Start?, typed: Str) {
  editing.enter(edit draft.work.start, typed)
  known = start else return
  draft.moved_start.set(if known.moved != known.saved { known.moved } else { none })
}

// Gives the draft the start that's shown, so that it can be saved.
pub fn settle_start(edit draft: Draft<Entries>, start: Start) {
  if is_unchanged(draft, start) { enter_start(edit draft, start, "{start.moved}") }
}

fn is_unchanged(draft: Draft<Entries>, start: Start) -> Bool {
  draft.work.start.value() == (draft.moved_start.value() else start.saved)
}
