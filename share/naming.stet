// How names are compared, on the server and on the page.
import unicode

// Names that read the same have the same key, whatever their capitals, spacing or hidden
// characters.
pub fn name_key(name: Str) -> Text {
  var visible = ""
  for c in name.chars {
    if not unicode.is_default_ignorable(c) { visible.push_char(c) }
  }

  unicode.name_key(unicode.words(visible).join(" "))
}
