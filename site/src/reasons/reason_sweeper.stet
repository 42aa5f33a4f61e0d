// Erases the reasons whose drafts have been saved, canceled or discarded.
import drafts
import ./typed_reasons { typed_reasons }

// This goes in the layout.
pub view ReasonSweeper() {
  live reasons = typed_reasons()
  live draft_ids = drafts.all.map(it => it.id)

  fn is_stray(key: Str) -> Bool {
    @reasons.by_key.get(key) is some(typed) and not @draft_ids.has(typed.draft_id)
  }

  task sweep {
    restart on @draft_ids

    // A reason takes a moment to follow a draft that's continued in another tab.
    strays = @reasons.by_key.keys().filter(key => is_stray(key))
    await sleep(10s)
    for key in strays {
      if is_stray(key) { @reasons.erase(key) }
    }
  }
}
