import calls
import icons { Icon }
import ../../../share/grade { Subject }
import ../../../share/plan { ListedGroup }
import ../../../src/groups
import ../remove_button { RemoveButton }
import ../subject_tag { SubjectTags }
import ./group_dialogs { EditGroupDialog, NewGroupDialog }

pub view GroupList(all_groups: List<ListedGroup>, subjects: List<Subject>) {
  var is_adding = false

  <section id="groups" class="card stack wide">
    <header class="row">
      <h2>"Groups"</h2>
      <button class="end" disabled={subjects.is_empty()} on.click={@is_adding = true}>
        <Icon name={icons.plus}/>
        "Add a group"
      </button>
    </header>
    if all_groups.is_empty() {
      <p class="empty">
        "Once you have subjects, add a group for each combination that students take."
      </p>
    }
    <ul class="list">
      for listed in all_groups { <GroupRow listed={listed} subjects={subjects}/> }
    </ul>
    if @is_adding {
      <NewGroupDialog subjects={subjects} on.close={@is_adding = false}/>
    }
  </section>
}

view GroupRow(listed: ListedGroup, subjects: List<Subject>) {
  live group = listed.group
  live decision = calls.deciding_on(listed)
  var is_editing = false

  <li>
    <div>
      <strong>{@group.name}</strong>
      <span class="muted">" · {@group.students.with_noun("student", "students")}"</span>
      <SubjectTags group={@group} subjects={subjects}/>
    </div>
    <button
      class="ghost icon"
      aria-label="Edit {@group.name}"
      data-tip="Edit"
      on.click={@is_editing = true}
    >
      <Icon name={icons.pencil}/>
    </button>
    <RemoveButton name={@group.name} on.remove={await Server.groups.remove(@decision.seen)}/>
    if @is_editing {
      <EditGroupDialog listed={listed} subjects={subjects} on.close={@is_editing = false}/>
    }
  </li>
}
