// The names that people type, and when two of them are the same.
import unicode

pub type Name = Text where not it.is_blank(), "can't be blank"

// Two names give the same text if they differ only in spacing, in invisible characters, or in how
// an accent is stored. Unlike `unicode.name_key`, this keeps 12a and 12A apart.
pub fn as_seen(name: Str) -> Text {
  var visible = ""
  for char in name.chars {
    if not unicode.is_default_ignorable(char) { visible.push_char(char) }
  }

  unicode.words(unicode.nfc(visible)).join(" ")
}
