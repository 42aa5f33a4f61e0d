// A waiting request's start moves by itself as the days pass, and the editor shows it where it is
// today. That isn't the teacher's edit, so it stays out of the draft until a save needs it. It
// can't be the form's preset either, since a draft isn't put back once its preset has changed.
import editing { Draft }
import time { Date }
import ../../../share/assignment_form { Entries }
import ../../../share/work { Work }

// The start as it's saved, and as the editor opens with it. They're often the same.
pub data Starts { saved: Date, opened: Date }

fn is_unchanged(draft: Draft<Entries>, starts: Starts) -> Bool {
  draft.work.start.value() == (draft.moved_start.value() else starts.saved)
}

// `starts` is none for a new assignment.
pub fn shown_work(draft: Draft<Entries>, starts: Starts?) -> Draft<Work> {
  var work = copy draft.work
  if starts is some(known) and is_unchanged(draft, known) { work.start.set(known.opened) }
  work
}

// The start that the editor opens with still counts as unchanged, and any other is the teacher's.
pub fn enter_start(edit draft: Draft<Entries>, starts: Starts?, start: Str) {
  editing.enter(edit draft.work.start, start)
  known = starts else return
  draft.moved_start.set(if known.opened != known.saved { known.opened } else { none })
}

// Gives the draft the start that's shown, so that it can be saved.
pub fn settle_start(edit draft: Draft<Entries>, starts: Starts) {
  if is_unchanged(draft, starts) { enter_start(edit draft, starts, "{starts.opened}") }
}
