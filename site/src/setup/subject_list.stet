import ../../../share/grade { Subject }
import ../../../src/subjects
import ../subject_tag { SubjectTag }

pub view SubjectList(all_subjects: List<Subject>) {
  <section id="subjects" class="card stack">
    <h2>"Subjects"</h2>
    <form
      class="row"
      on.submit={
        _ = await Server.subjects.add(form)
        form.reset()
      }
    >
      <div><input name="name" aria-label="New subject" placeholder="New subject" required/></div>
      <button aria-label="Add subject">"Add"</button>
    </form>
    if all_subjects.is_empty() { <p class="empty">"No subjects yet."</p> }
    <ul class="list">
      for subject in all_subjects { <li><SubjectTag subject={subject}/></li> }
    </ul>
  </section>
}
