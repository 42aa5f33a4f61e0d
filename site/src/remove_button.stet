import icons { Icon }
import widgets/dialog

// A row's button, which asks before it calls `on.remove`.
pub view RemoveButton(name: Str, on.remove) {
  <button
    class="ghost icon"
    aria-label="Remove {name}"
    data-tip="Remove"
    on.click={
      if await dialog.confirm("Remove {name}?", accept: "Remove", is_destructive: true) {
        await on.remove()
      }
    }
  >
    <Icon name={icons.trash_2}/>
  </button>
}
