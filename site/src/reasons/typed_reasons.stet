// Stores the reason that's typed beside an unfinished assignment. A sign-out has to erase it, but
// leaves drafts alone. So the reason is kept apart, and the assignment's draft has only its key.
import drafts { Summary }
import json { Json }
import storage

// `over` is the saved reason that this was typed over, or chosen over. A draft gets a new id when
// it's continued, so `draft_id` follows that.
pub data Typed { text: Text, over: Text, draft_id: Text = "" }

pub Typed is Json

pub helper typed_reasons() {
  live stored = storage.slot("typed reasons", Map<Text, Typed>())
  pub live by_key = @stored.value

  pub fn put(key: Str, typed: Typed) {
    @stored.change(all => { all[key] = typed })
  }

  pub fn erase(key: Str) {
    @stored.change(all => { _ = all.swap_remove(key) })
  }
}

// Whether this is the draft that the form on the screen is editing.
pub fn is_in_form(draft: Summary) -> Bool {
  draft.has_form
    and draft.unshown.is_empty()
    and not draft.can_continue
    and draft.status is not :sending_elsewhere
}
