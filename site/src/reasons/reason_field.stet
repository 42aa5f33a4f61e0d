// The field in which a teacher gives their reason for going over the limit.
import drafts
import editing { Draft }
import page
import ./typed_reasons { Typed, is_in_form, typed_reasons }

// `saved` is the reason that was last sent, if any.
pub view ReasonField(edit reason_key: Draft<Text>, saved: Str, is_needed: Bool) {
  live reasons = typed_reasons()
  live typed = @reasons.by_key.get(@reason_key.text())
  live text = @typed?.text else saved
  live draft_id = drafts.all.first_where(is_in_form)?.id

  fn keep(typed: Typed) { @reasons.put(@reason_key.text(), typed) }

  fn enter(entered: Str) {
    if entered == saved { return use_saved() }
    over = copy (@typed?.over else saved)
    if @typed is none { @reason_key.set(page.uuid()) }
    keep(Typed { text: entered, over, draft_id: @draft_id else "" })
  }

  fn use_saved() {
    @reasons.erase(@reason_key.text())
    @reason_key.set("")
  }

  task follow_draft {
    restart on @draft_id, @reason_key

    // If a sign-out has erased the reason, its key isn't left to pass for an edit.
    own = @typed else return @reason_key.set("")
    if @draft_id is some(draft_id) { keep(Typed { ..own, draft_id }) }
  }

  <label>
    "Or tell the coordinator why it can't move"
    <textarea
      value={@text}
      on.input={enter(value)}
      data-never-store=""
      required={is_needed}
    ></textarea>
  </label>
  if @typed is some(own) and not saved.is_empty() and own.over != saved and own.text != saved {
    <div class="alert warning reason-note" role="alert">
      <p>"This changed to “{saved}” while you were editing."</p>
      <button type="button" class="small" on.click={keep(Typed { ..own, over: saved })}>
        "Keep mine"
      </button>
      <button type="button" class="small" on.click={use_saved()}>"Use theirs"</button>
    </div>
  }

  // Without these fields no reason is sent, so the server refuses an overload that the teacher
  // hasn't seen.
  if is_needed {
    <input type="hidden" name="reason" value={@text}/>
    <input type="hidden" name="seen_reason" value={@typed?.over else saved}/>
  }
}
