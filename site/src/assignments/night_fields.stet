// An assignment's nights, each with its minutes and a field that sets them.
import editing { Draft }
import time { Date }
import ../../../share/planner { Planner }
import ../../../share/words
import ../../../share/work { SetNight, Work }

// `start` is the one that the editor shows. `work` is what would be saved, unless that has a
// problem.
pub view NightFields(edit draft: Draft<Work>, start: Date?, planner: Planner, work: Work?) {
  live shares = work?.night_by_night(planner.room.nights) else []

  (some(first), some(due)) = (start, @draft.due.value()) else return

  // A setting whose night the term has taken away is shown too, so that it can be cleared.
  nights = planner.term.days().filter(day => {
    first <= day < due
      and (planner.room.nights.has(day)
        or (day >= planner.today and row_of(@draft, day) is not none))
  })

  if nights.is_empty() { return }
  <section id="nights" class="card stack">
    <hgroup>
      <h2>"Night by night"</h2>
      <p>"Set any night's minutes, and the rest is spread over the nights that you leave blank."</p>
    </hgroup>
    <div class="night-list">
      for night in nights key "{night}" {
        <div>
          <span>{words.day(night)}</span>
          <b>
            if @shares.first_where(it => it.night == night) is some(share) {
              "{share.minutes} min"
            } else if planner.room.nights.has(night) {
              "–"
            } else {
              "No homework"
            }
          </b>
          if night < planner.today {
            <small class="muted">"Gone"</small>
          } else {
            <input
              type="number"
              aria-label="Minutes on {words.day(night)}"
              placeholder="Not set"
              value={typed_for(@draft, night)}
              on.input={enter_minutes(edit @draft, night, value)}
            />
            // The field stays as its row comes and goes, so the span takes the row's messages. Its
            // label and its text are also how a draft that isn't put back lists the setting.
            if row_of(@draft, night) is some(i) {
              <small class="primary" aria-hidden="true">"Set"</small>
              <span
                class="sr-only"
                aria-label={words.day(night)}
                tabindex="-1"
                form-part={edit @draft.set_nights[i].minutes}
              >
                "Set to {typed_for(@draft, night)} min"
              </span>
            }
          }
        </div>
      }
    </div>
  </section>
}

fn row_of(draft: Draft<Work>, night: Date) -> Size? {
  draft.set_nights.find_where(row => row.night.value() == night)
}

fn typed_for(draft: Draft<Work>, night: Date) -> Text {
  if row_of(draft, night) is some(i) { draft.set_nights[i].minutes.text() } else { "" }
}

// Blank text clears the night.
fn enter_minutes(edit draft: Draft<Work>, night: Date, text: Str) {
  if text.is_blank() {
    draft.set_nights.retain(row => row.night.value() != night)
    return
  }

  if row_of(draft, night) is none { draft.set_nights.add().night.set(night) }
  editing.enter(edit draft.set_nights[row_of(draft, night) else never].minutes, text)
}

// Drops the settings that are outside the dates, or for nights that have gone. The server gives
// begun work's gone nights the minutes that they have on the calendar.
pub fn drop_stray_settings(edit draft: Draft<Work>, today: Date) {
  (some(start), some(due)) = (draft.start.value(), draft.due.value()) else return
  draft.set_nights.retain(
    row => row.night.value() is some(night) and max(start, today) <= night < due
  )
}
