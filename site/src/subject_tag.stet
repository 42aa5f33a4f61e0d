import ../../share/grade { Subject }

// A subject's name, beside the color that it has in the charts.
pub view SubjectTag(subject: Subject) {
  <span class="subject color-{subject.color}">{subject.name}</span>
}
