// What a grade's students study.

// A form shows the message that follows each `where`.
pub type Name = Text
  where not it.is_blank() and it.char_count() <= 40, "Enter a name of up to 40 characters."

// site/style.css has this many colors for subjects.
pub const color_count = 12
pub type Color = Int where 0 <= it < color_count

pub data Subject { key id: Text, name: Name, color: Color }

pub type SubjectIds = List<Text> where 1 <= it.size <= 40, "Choose from 1 to 40 subjects."
pub type Headcount = Int where 1 <= it <= 9999, "Enter from 1 to 9,999 students."

// The students who take one combination of subjects.
pub data Group { name: Name, students: Headcount, subject_ids: SubjectIds }

pub fn Group.takes(self, subject_id: Str) -> Bool { @subject_ids.has(subject_id) }
