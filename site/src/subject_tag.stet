import ../../share/grade { Group, Subject }

// A subject's name, beside the color that it has in the charts.
pub view SubjectTag(subject: Subject) {
  <span class="subject color-{subject.color}">{subject.name}</span>
}

// The subjects that a group takes.
pub view SubjectTags(group: Group, subjects: List<Subject>) {
  <div class="subjects">
    for subject in subjects if group.takes(subject.id) { <SubjectTag subject={subject}/> }
  </div>
}
