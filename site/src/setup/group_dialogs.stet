// The forms that add a group and change one.
import drafts
import editing { Draft }
import text_search
import widgets/combobox { MultiSelect, Option }
import widgets/dialog { Dialog }
import ../../../share/grade { Group, Subject, SubjectIds }
import ../../../share/outlook { Outlook }
import ../../../share/plan { ListedGroup }
import ../../../share/words
import ../../../src/groups
import ../layout { Field }

pub view NewGroupDialog(subjects: List<Subject>, on.close) {
  var draft = Draft<Group>.blank()

  <Dialog aria-label="New group" on.close={on.close()}>
    <form
      edits={edit @draft}
      key="new"
      on.submit={
        await Server.groups.add(form)
        on.close()
      }
    >
      <h2>"New group"</h2>
      <drafts.Autosave name="new group"/>
      <GroupFields draft={edit @draft} subjects={subjects} on.cancel={on.close()}/>
    </form>
  </Dialog>
}

pub view EditGroupDialog(listed: ListedGroup, subjects: List<Subject>, on.close) {
  var draft = Draft.of(listed.group)

  <Dialog aria-label="Edit group" on.close={on.close()}>
    <form
      edits={edit @draft}
      key={listed.id}
      on.submit={
        await Server.groups.update(listed.id, form)
        on.close()
      }
    >
      <h2>"Edit group"</h2>
      <drafts.Autosave name="group {listed.id}"/>
      <GroupFields
        draft={edit @draft}
        subjects={subjects}
        saved={copy listed.group}
        on.cancel={on.close()}
      />
    </form>
  </Dialog>
}

view GroupFields(
  edit draft: Draft<Group>,
  subjects: List<Subject>,
  saved: Group? = none,
  on.cancel,
) {
  var search = ""
  live outlooks = Server.groups.outlooks()
  live options = subjects.map(subject => Option { value: subject.id, label: subject.name })
  live chosen = @draft.subject_ids.map(id => {
    @options.first_where(option => option.value == id.text())
      else Option { value: id.text(), label: "Removed subject" }
  })

  <div class="fields">
    <Field label="Name" value={edit @draft.name} placeholder="Sciences with French" required/>
    <Field label="Students" type="number" value={edit @draft.students} required/>
  </div>
  <div class="labeled" form-part={edit @draft.subject_ids}>
    <label for="group-subjects">"Their subjects"</label>
    <MultiSelect
      id="group-subjects"
      chosen={@chosen}
      options={@options.filter(option => text_search.contains(option.label, @search))}
      on.search={@search = value}
      on.change={
        @draft.subject_ids.clear()
        for option in value { @draft.subject_ids.add().set(option.value) }
      }
    />
  </div>
  <div id="verdict" role="status">
    if @outlooks is some(outlooks) {
      if @draft.subject_ids.value() is some(subject_ids) {
        for outlook in outlooks {
          <OverloadWarning outlook={outlook} saved={saved} subject_ids={subject_ids}/>
        }
      }
    } else if @outlooks.failure is not none {
      <p class="alert warning">"This couldn't be checked against the nightly limit."</p>
    }
  </div>
  <footer>
    // On a slow connection, the group could otherwise be saved before its warning came.
    <button class="primary" disabled={@outlooks is none and @outlooks.failure is none}>
      "Save group"
    </button>
    <button
      type="button"
      class="ghost"
      on.click={
        form.reset()
        on.cancel()
      }
    >
      "Cancel"
    </button>
  </footer>
}

view OverloadWarning(outlook: Outlook, saved: Group?, subject_ids: SubjectIds) {
  // Only the subjects matter, so this doesn't wait for the other fields.
  live heavy = outlook.heavy_nights(saved, Group { name: "Unsaved", students: 1, subject_ids })

  if @heavy.is_empty() { return }
  <div class="verdict too-much">
    <strong>
      "In {outlook.term.name}, this would take {@heavy.size.with_noun("night", "nights")} "
      "over the limit of {outlook.term.nightly_limit} min."
    </strong>
    <ul class="overloads nights">
      for it in @heavy { <li>"{words.day(it.night)}: {it.minutes} min"</li> }
    </ul>
    <p>"You can still save it."</p>
  </div>
}
