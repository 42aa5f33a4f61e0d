// The forms that add a group and change one.
import drafts
import editing { Draft }
import text_search
import widgets/combobox { MultiSelect, Option }
import widgets/dialog { Dialog }
import ../../../share/grade { Group, Subject }
import ../../../share/plan { ListedGroup }
import ../../../src/groups
import ../layout { Field }

pub view NewGroupDialog(subjects: List<Subject>, on.close) {
  var draft = Draft<Group>.blank()

  <Dialog aria-label="New group" on.close={on.close()}>
    <form
      edits={edit @draft}
      key="new"
      on.submit={
        await Server.groups.add(form)
        on.close()
      }
    >
      <h2>"New group"</h2>
      <drafts.Autosave name="new group"/>
      <GroupFields draft={edit @draft} subjects={subjects} on.cancel={on.close()}/>
    </form>
  </Dialog>
}

pub view EditGroupDialog(listed: ListedGroup, subjects: List<Subject>, on.close) {
  var draft = Draft.of(listed.group)

  <Dialog aria-label="Edit group" on.close={on.close()}>
    <form
      edits={edit @draft}
      key={listed.id}
      on.submit={
        await Server.groups.update(listed.id, form)
        on.close()
      }
    >
      <h2>"Edit group"</h2>
      <drafts.Autosave name="group {listed.id}"/>
      <GroupFields draft={edit @draft} subjects={subjects} on.cancel={on.close()}/>
    </form>
  </Dialog>
}

view GroupFields(edit draft: Draft<Group>, subjects: List<Subject>, on.cancel) {
  var search = ""
  live options = subjects.map(subject => Option { value: subject.id, label: subject.name })
  live chosen = @draft.subject_ids.map(id => {
    @options.first_where(option => option.value == id.text())
      else Option { value: id.text(), label: "Removed subject" }
  })

  <div class="fields">
    <Field label="Name" value={edit @draft.name} placeholder="Sciences with French" required/>
    <Field label="Students" type="number" value={edit @draft.students} required/>
  </div>
  <div class="labeled" form-part={edit @draft.subject_ids}>
    <label for="group-subjects">"Their subjects"</label>
    <MultiSelect
      id="group-subjects"
      chosen={@chosen}
      options={@options.filter(option => text_search.contains(option.label, @search))}
      on.search={@search = value}
      on.change={
        @draft.subject_ids.clear()
        for option in value { @draft.subject_ids.add().set(option.value) }
      }
    />
  </div>
  <footer>
    <button class="primary">"Save group"</button>
    <button
      type="button"
      class="ghost"
      on.click={
        form.reset()
        on.cancel()
      }
    >
      "Cancel"
    </button>
  </footer>
}
