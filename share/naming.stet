// Telling names apart as a reader would. Different letters count as different, even if a font draws
// them alike.
import unicode

// Names have the same key if they differ only in case or in blanks. It's empty for a name that has
// nothing else.
pub fn key(name: Str) -> Text {
  var shown = ""
  for char in name.chars {
    if not is_blank(char) { shown.push_char(char) }
  }

  unicode.name_key(shown)
}

// Unicode calls the last three symbols, but they're drawn empty. They're the blank Braille pattern,
// the stand-in for an object, and the null notehead.
fn is_blank(char: Char) -> Bool {
  char.is_space()
    or char.is_unsafe_to_print()
    or unicode.is_default_ignorable(char)
    or unicode.category(char) is :format
    or char is '\u{2800}' | '\u{fffc}' | '\u{1d159}'
}

// Whether a name shows, stays on one line, and leaves the direction of the text alone.
pub fn is_readable(name: Str) -> Bool {
  for char in name.chars {
    if char.is_unsafe_to_print() { return false }
  }

  not key(name).is_empty()
}
