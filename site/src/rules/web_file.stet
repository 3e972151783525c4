// The web as a file, to keep safe or to carry to another computer.
import json
import ./food_web { FoodWeb }

pub const name = "who-eats-whom.json"

pub fn to_text(web: FoodWeb) -> Text {
  // A copy reads back the same in every way. That includes its order, which `==` would ignore, and
  // which is what makes a name the newest.
  claim from_text(result) is some(opened) and opened.is_identical(web)

  json.encode(web)
}

// It's none for anything but a whole web that keeps FoodWeb's rules.
pub fn from_text(text: Str) -> FoodWeb? { json.try_decode<FoodWeb>(text) }

expect from_text(`{}`) is none and from_text(`{"name": "some other file"}`) is none
expect from_text(to_text(FoodWeb.empty())) == FoodWeb.empty()
