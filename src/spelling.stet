// How a name is spelled and compared, whether it's an item's, a crossing's or a person's.
import calls
import unicode

// Names read the same if they differ only in their case, extra spaces or marks that can't be seen.
pub fn name_key(name: Str) -> Text {
  var visible = ""
  for c in name.chars {
    if not unicode.is_default_ignorable(c) { visible.push_char(c) }
  }

  unicode.name_key(unicode.words(visible).join(" "))
}

pub fn can_be_seen(name: Str) -> Bool {
  for c in name.chars {
    // Unicode counts some fillers as letters, and two blank hieroglyphs.
    is_blank = unicode.is_default_ignorable(c) or c is '\u{13441}' | '\u{13442}'
    if (unicode.is_letter(c) or unicode.is_digit(c)) and not is_blank { return true }
  }

  false
}

pub fn check_can_be_seen(name: Str) {
  if not can_be_seen(name) {
    fail calls.invalid("A name needs a letter or digit that can be seen.", field: "name")
  }
}
