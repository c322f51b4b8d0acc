// When two names count as the same, whether they're items', crossings' or people's.
import unicode

// Names read the same if they differ only in their case, their spaces or marks that can't be seen.
pub fn name_key(name: Str) -> Text {
  var visible = ""
  for c in name.chars {
    if not unicode.is_default_ignorable(c) { visible.push_char(c) }
  }

  unicode.name_key(unicode.words(visible).join(" "))
}
