// Stet lists the drafts that it can't put back, but not their reasons, so these follow its list.
import drafts
import ./typed_reasons { is_in_form, typed_reasons }

// `has_form` says whether that's a form's own list, or the layout's.
pub view ListedReasons(has_form: Bool) {
  live reasons = typed_reasons()
  live listed = drafts.all.filter(it => {
    it.has_form == has_form
      and not it.can_continue
      and not is_in_form(it)
      and not drafts.on_other_screens().any(other => other.id == it.id)
  })

  for draft in @listed key draft.id {
    if @reasons.by_key.values().first_where(it => it.draft_id == draft.id) is some(typed) {
      title = draft.unshown.first_where(it => it.label == "Title")?.text else "it"
      <p class="alert listed-reason">"The reason that you typed with {title}: “{typed.text}”"</p>
    }
  }
}
