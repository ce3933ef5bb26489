// Compares job titles as they read on a screen.
import unicode

pub fn read_alike(first: Str, second: Str) -> Bool { as_read(first) == as_read(second) }

// Leaves out a title's case, its spacing and any characters that aren't drawn.
pub fn as_read(title: Str) -> Text {
  var drawn = ""
  for c in title.chars {
    if not unicode.is_default_ignorable(c) {
      drawn.push_char(if c.is_space() { ' ' } else { c })
    }
  }

  unicode.name_key(drawn.words().list().join(" "))
}
