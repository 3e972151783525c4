import json
import ./species { Species, Spot, Words }

fn animal(name: Words) -> Species {
  Species { name, picture: :tracks, habitat: :sea, spot: Spot { x: 500, y: 500 } }
}

fn small_web() -> FoodWeb {
  var web = FoodWeb.empty()
  for id in ["cod", "seal", "bear"] { web.put_species(id, animal(id)) }
  web.put_link("1", Link { eater: "seal", food: "cod", seasons: [:winter], source: "Lesson" })
  web.put_link("2", Link { eater: "bear", food: "seal", seasons: [:spring], source: "Ataata" })
  web.put_name("3", LocalName { subject: :species("cod"), text: "uugaq", source: "Anaana" })
  web.put_name("4", LocalName { subject: :species("bear"), text: "nanuq", source: "Anaana" })
  web
}

test "a link only counts in its own seasons and its own direction" {
  web = small_web()
  expect web.eats("seal", "cod", :winter)
  expect not web.eats("seal", "cod", :spring) and not web.eats("cod", "seal", :winter)
}

test "removing a living thing takes its links and names, and no others" {
  var web = small_web()
  web.remove_species("cod")
  expect web.species.keys() == ["seal", "bear"]
  expect web.links.keys() == ["2"] and web.names.keys() == ["4"]
}

test "a link or a name for something that isn't there is refused" {
  var web = small_web()
  link = Link { eater: "orca", food: "seal", seasons: [:summer], source: "Lesson" }
  expect web.put_link("5", link) fails UnknownSpecies {}
  name = LocalName { subject: :species("orca"), text: "aarluk", source: "Anaana" }
  expect web.put_name("6", name) fails UnknownSpecies {}
}

test "the newest local name is the one to show" {
  var web = small_web()
  web.put_name("5", LocalName { subject: :species("cod"), text: "ᐆᒐᖅ", source: "Ataata" })
  expect web.newest_name(:species("cod")) == "ᐆᒐᖅ"
  expect web.newest_name(:species("seal")) is none
}

test "a name is taken by another living thing, whatever its capitals and outer spaces" {
  web = small_web()
  expect web.namesake("new", " COD ") == animal("cod")
  expect web.namesake("cod", " COD ") is none and web.namesake("new", "c od") is none
}

test "any name and source read back from JSON as they were typed" (typed: Text, teller: Text) {
  var web = small_web()
  name = LocalName { subject: :season(:winter), text: " ᐅ{typed} ", source: "{teller}ł " }
  web.put_name("5", name)
  expect json.decode<FoodWeb>(json.encode(web)).names.get("5") == name
}

test "JSON with a link to nothing, a link with no season or a blank source isn't read" {
  saved = json.encode(small_web())
  expect json.try_decode<FoodWeb>(saved) == small_web()
  expect json.try_decode<FoodWeb>(saved.replace(`"food":"cod"`, `"food":"krill"`)) is none
  expect json.try_decode<FoodWeb>(saved.replace(`["winter"]`, `[]`)) is none
  expect json.try_decode<FoodWeb>(saved.replace(`"Ataata"`, `" "`)) is none
}
