// How names are compared, on the server and on the page, and which are refused as invisible.
import calls
import json { Json }
import unicode

// Names that read the same have the same key, whatever their capitals, spacing or hidden
// characters.
pub fn name_key(name: Str) -> Text {
  var visible = ""
  for c in name.chars {
    if not unicode.is_default_ignorable(c) { visible.push_char(c) }
  }

  unicode.name_key(unicode.words(visible).join(" "))
}

// This isn't in the names' types, since one that was saved earlier still has to be read.
pub fn is_invisible(name: Str) -> Bool { name_key(name).is_empty() }

// Call this for a name that's new or changed, with its type. An invisible name looks blank, so it's
// refused in the words that the type has for a blank one.
pub fn check_visible<Name: Json + Owned>(name: Str, field: Str?) {
  claim succeeds == not is_invisible(name)

  if is_invisible(name) { fail calls.invalid(message_for_blank<Name>(), field) }
}

// Only a reader gives out the message that follows a `where`.
fn message_for_blank<Name: Json + Owned>() -> Text {
  _ = json.decode<Name>(`""`) catch refusal { return "{refusal.reason}" }
  panic("each type of name refuses a blank one")
}
