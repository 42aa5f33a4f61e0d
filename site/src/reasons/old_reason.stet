// Earlier releases kept one reason for each assignment, and one for each term's new work. Nothing
// says which draft it was for, so it's only shown.
import storage

pub view OldReason(id: Str) {
  live stored = storage.slot<Text?>("reason for {id}", none)

  if @stored.value is some(text) {
    <div class="alert reason-note">
      <p>"You once typed this reason here: “{text}”"</p>
      <button type="button" class="small" on.click={@stored.set(none)}>"Erase it"</button>
    </div>
  }
}
