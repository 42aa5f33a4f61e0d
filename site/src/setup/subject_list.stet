import calls
import editing { Draft }
import icons { Icon }
import ../../../share/grade { Subject }
import ../../../src/subjects
import ../remove_button { RemoveButton }
import ../subject_tag { SubjectTag }

pub view SubjectList(all_subjects: List<Subject>) {
  <section id="subjects" class="card stack">
    <h2>"Subjects"</h2>
    <form
      class="row"
      on.submit={
        _ = await Server.subjects.add(form)
        form.reset()
      }
    >
      <div><input name="name" aria-label="New subject" placeholder="New subject" required/></div>
      <button aria-label="Add subject">"Add"</button>
    </form>
    if all_subjects.is_empty() { <p class="empty">"No subjects yet."</p> }
    <ul class="list">
      for subject in all_subjects { <SubjectRow subject={subject}/> }
    </ul>
  </section>
}

view SubjectRow(subject: Subject) {
  live decision = calls.deciding_on(subject)
  var is_editing = false

  <li>
    if @is_editing {
      <RenameForm subject={subject} on.close={@is_editing = false}/>
    } else {
      <div><SubjectTag subject={subject}/></div>
      <button
        class="ghost icon"
        aria-label="Rename {subject.name}"
        data-tip="Rename"
        on.click={@is_editing = true}
      >
        <Icon name={icons.pencil}/>
      </button>
      <RemoveButton name={subject.name} on.remove={await Server.subjects.remove(@decision.seen)}/>
    }
  </li>
}

view RenameForm(subject: Subject, on.close) {
  var draft = Draft.of(subject.name)

  <form
    class="row"
    edits={edit @draft}
    key={subject.id}
    on.submit={
      await Server.subjects.rename(subject.id, form)
      on.close()
    }
  >
    <div><input aria-label="Subject's name" value={edit @draft} required autofocus/></div>
    <button class="primary">"Save"</button>
    <button type="button" class="ghost" on.click={on.close()}>"Cancel"</button>
  </form>
}
