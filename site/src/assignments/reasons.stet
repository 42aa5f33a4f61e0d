// The reason that's typed beside an unfinished assignment. A sign-out has to erase it, but leaves
// drafts alone. So the reason is kept apart, and the assignment's draft has only its key.
import drafts { Summary }
import editing { Draft }
import json { Json }
import page
import storage

// `over` is the saved reason that this was typed over, or chosen over. A draft gets a new id when
// it's continued, so `draft_id` follows that.
data Typed { text: Text, over: Text, draft_id: Text = "" }

Typed is Json

helper typed_reasons() {
  live stored = storage.slot("typed reasons", Map<Text, Typed>())
  pub live by_key = @stored.value

  pub fn put(key: Str, typed: Typed) {
    @stored.change(all => { all[key] = typed })
  }

  pub fn erase(key: Str) {
    @stored.change(all => { _ = all.swap_remove(key) })
  }
}

// `saved` is the reason that was last sent, if any.
pub view ReasonField(edit reason_key: Draft<Text>, saved: Str, is_needed: Bool) {
  live reasons = typed_reasons()
  live typed = @reasons.by_key.get(@reason_key.text())
  live text = @typed?.text else saved
  live draft_id = drafts.all.first_where(is_in_form)?.id

  fn keep(typed: Typed) { @reasons.put(@reason_key.text(), typed) }

  fn enter(entered: Str) {
    if entered == saved { return use_saved() }
    over = copy (@typed?.over else saved)
    if @typed is none { @reason_key.set(page.uuid()) }
    keep(Typed { text: entered, over, draft_id: @draft_id else "" })
  }

  fn use_saved() {
    @reasons.erase(@reason_key.text())
    @reason_key.set("")
  }

  task follow_draft {
    restart on @draft_id, @reason_key

    // If a sign-out has erased the reason, its key isn't left to pass for an edit.
    own = @typed else return @reason_key.set("")
    if @draft_id is some(draft_id) { keep(Typed { ..own, draft_id }) }
  }

  <label>
    "Or tell the coordinator why it can't move"
    <textarea
      value={@text}
      on.input={enter(value)}
      data-never-store=""
      required={is_needed}
    ></textarea>
  </label>
  if @typed is some(own) and not saved.is_empty() and own.over != saved and own.text != saved {
    <div class="alert warning reason-note" role="alert">
      <p>"This changed to “{saved}” while you were editing."</p>
      <button type="button" class="small" on.click={keep(Typed { ..own, over: saved })}>
        "Keep mine"
      </button>
      <button type="button" class="small" on.click={use_saved()}>"Use theirs"</button>
    </div>
  }

  // Without these fields no reason is sent, so the server refuses an overload that the teacher
  // hasn't seen.
  if is_needed {
    <input type="hidden" name="reason" value={@text}/>
    <input type="hidden" name="seen_reason" value={@typed?.over else saved}/>
  }
}

fn is_in_form(draft: Summary) -> Bool {
  draft.has_form
    and draft.unshown.is_empty()
    and not draft.can_continue
    and draft.status is not :sending_elsewhere
}

// This follows a list of the drafts that can't be put back, which lacks their reasons. `has_form`
// says whether that's a form's own list, or the layout's.
pub view ListedReasons(has_form: Bool) {
  live reasons = typed_reasons()
  live listed = drafts.all.filter(it => {
    it.has_form == has_form
      and not it.can_continue
      and not is_in_form(it)
      and not drafts.on_other_screens().any(other => other.id == it.id)
  })

  for draft in @listed key draft.id {
    if @reasons.by_key.values().first_where(it => it.draft_id == draft.id) is some(typed) {
      title = draft.unshown.first_where(it => it.label == "Title")?.text else "it"
      <p class="alert listed-reason">"The reason that you typed with {title}: “{typed.text}”"</p>
    }
  }
}

// Erases the reasons whose drafts have been saved, canceled or discarded. This goes in the layout.
pub view ReasonSweeper() {
  live reasons = typed_reasons()
  live draft_ids = drafts.all.map(it => it.id)

  fn is_stray(key: Str) -> Bool {
    @reasons.by_key.get(key) is some(typed) and not @draft_ids.has(typed.draft_id)
  }

  task sweep {
    restart on @draft_ids

    // A reason takes a moment to follow a draft that's continued in another tab.
    strays = @reasons.by_key.keys().filter(key => is_stray(key))
    await sleep(10s)
    for key in strays {
      if is_stray(key) { @reasons.erase(key) }
    }
  }
}

// Earlier releases kept one reason for each assignment, and one for each term's new work. Nothing
// says which draft it was for, so it's only shown.
pub view OldReason(id: Str) {
  live stored = storage.slot<Text?>("reason for {id}", none)

  if @stored.value is some(text) {
    <div class="alert reason-note">
      <p>"You once typed this reason here: “{text}”"</p>
      <button type="button" class="small" on.click={@stored.set(none)}>"Erase it"</button>
    </div>
  }
}
