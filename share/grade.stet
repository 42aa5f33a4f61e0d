// What a grade's students study.

// A form shows the message that follows each `where`.
pub type Name = Text
  where not it.is_blank() and it.char_count() <= 40, "Enter a name of up to 40 characters."

// site/style.css has this many colors for subjects.
pub const color_count = 12
pub type Color = Int where 0 <= it < color_count

pub data Subject { key id: Text, name: Name, color: Color }
