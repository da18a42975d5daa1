// Telling names apart as a reader would. Different letters count as different, even if a font draws
// them alike.
import unicode

// Names have the same key if they differ only in case, in spacing or in what doesn't show. It's
// empty for a name that doesn't show at all.
pub fn key(name: Str) -> Text {
  var shown = ""
  for char in name.chars {
    is_hidden = unicode.is_default_ignorable(char) or char.is_unsafe_to_print()
    if char.is_space() or not is_hidden { shown.push_char(char) }
  }

  unicode.name_key(unicode.words(shown).join(" "))
}

// Whether a name shows, stays on one line, and leaves the direction of the text alone.
pub fn is_readable(name: Str) -> Bool {
  for char in name.chars {
    if char.is_unsafe_to_print() { return false }
  }

  not key(name).is_empty()
}
