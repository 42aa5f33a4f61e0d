// An assignment's minutes night by night, for anyone who has to tell students.
import time { Date }
import widgets/dialog { Dialog }
import ../../../share/plan { Assignment }
import ../../../share/words
import ../../../share/work { Work }

pub view NightsDialog(assignment: Assignment, nights: List<Date>, on.close) {
  live work = assignment.details.work

  <Dialog aria-label="Night by night" on.close={on.close()}>
    <div class="stack">
      <hgroup>
        <h2>{assignment.details.title}</h2>
        <p>"{assignment.teacher} · {@work.minutes} min, due {words.day(@work.due)}"</p>
      </hgroup>
      <NightList work={@work} nights={nights}/>
      <button on.click={on.close()}>"Close"</button>
    </div>
  </Dialog>
}

pub view NightList(work: Work, nights: List<Date>) {
  <div class="night-list">
    for share in work.night_by_night(nights) {
      <div><span>{words.day(share.night)}</span><b>"{share.minutes} min"</b></div>
    }
  </div>
}
