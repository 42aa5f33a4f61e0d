// Which names people may have. People only see names, so work under a colleague's name would pass
// for theirs.
import unicode
import ./state { State }

// Why this user can't be given `name`, if they can't. It's for new names, and so isn't a `where`
// on UserName, which would stop one that's already saved from opening.
pub fn objection(db: State, user_id: Str, name: Str) -> Text? {
  if name.chars.any(is_control) {
    "A name can't have control characters, or ones that change the direction of its text."
  } else if name.replace(braille_blank, " ").is_blank() {
    "Enter a name of up to 100 characters."
  } else if is_taken(db, user_id, name) {
    "Someone else has that name. Add an initial, to tell them apart."
  } else {
    none
  }
}

// Whether anyone but this user has a name that reads as `name` does.
pub fn is_taken(db: State, user_id: Str, name: Str) -> Bool {
  wanted = as_read(name)
  db.names.all().to_list().any(((id, other)) => id != user_id and as_read(other) == wanted)
}

// Unicode calls this a symbol, but it's drawn as a space.
const braille_blank = "\u{2800}"

// The two ranges can make the letters after them run the other way.
fn is_control(c: Char) -> Bool {
  unicode.category(c) is :control or c is '\u{202a}'..='\u{202e}' | '\u{2066}'..='\u{2069}'
}

// Leaves out what a reader wouldn't notice: case, spaces and invisible characters.
fn as_read(name: Str) -> Text {
  spaced = name.replace(braille_blank, " ")
  parts = unicode.split_where(
    spaced,
    c => c.is_space() or is_control(c) or unicode.is_default_ignorable(c),
  )
  unicode.name_key(parts.join(""))
}
