// Telling whether two markets, products or blocks have the same name.
import unicode

// Names have the same key if they differ only in capitals, or in what a screen doesn't show: the
// number and kind of their spaces, and invisible characters. Pasted text often has those.
pub fn key(name: Str) -> Text {
  var visible = ""
  for c in name.chars {
    if not unicode.is_default_ignorable(c) { visible.push_char(c) }
  }

  unicode.name_key(unicode.words(visible).join(" "))
}
