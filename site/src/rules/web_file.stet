// The web as a file, to keep safe or to carry to another computer.
import json
import ./food_web { FoodWeb, Subject }

pub const name = "who-eats-whom.json"

pub fn to_text(web: FoodWeb) -> Text {
  // Every name and source in the file reads back just as it was.
  claim from_text(result) == web

  // `==` ignores a Map's order, which is what makes a name the newest.
  claim from_text(result) is some(opened) and opened.names.entry_list() == web.names.entry_list()
  claim from_text(result) is some(opened)
    and opened.links.entry_list() == web.links.entry_list()
    and opened.species.entry_list() == web.species.entry_list()
  claim from_text(result) is some(opened)
    and every subject: Subject { opened.newest_name(subject) == web.newest_name(subject) }

  json.encode(web)
}

// It's none for anything but a whole web that keeps FoodWeb's rules.
pub fn from_text(text: Str) -> FoodWeb? { json.try_decode<FoodWeb>(text) }

expect from_text(`{}`) is none and from_text(`{"name": "some other file"}`) is none
expect from_text(to_text(FoodWeb.empty())) == FoodWeb.empty()
