// A saved web that couldn't be read, which the class can still download.
import storage
import ./classroom

// When the page first saves over text that it couldn't read, Stet moves that text to this key.
live set_aside =
  storage.slot("{classroom.storage_key}.unread", "", from_text: as_found, area: :unsent)

// A slot would otherwise read its text as JSON, which this may not be. This slot never writes.
fn as_found(text: Str) -> Text? { text }

pub live has_text = classroom.is_unreadable or @set_aside.found is not none

pub fn text() -> Text {
  if not classroom.is_unreadable { return @set_aside.value }
  Storage.get(:unsent, classroom.storage_key) else ""
}
