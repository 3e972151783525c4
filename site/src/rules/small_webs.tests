// Small food webs for tests of the rules.
import ./food_web { FoodWeb, Link, LocalName }
import ./roster { SavedCopy }
import ./seasons { Season }
import ./species { Species, Spot }
import ./starter

// A web with these links and the living things at their ends, whose ids are also their names. Each
// row is an eater, its food, and the one season of that link.
pub fn web_of_links(rows: [(Str, Str, Season)]) -> FoodWeb {
  var web = FoodWeb.empty()
  for index, (eater, food, season) in rows {
    for name in [eater, food] {
      spot = Spot { x: 500, y: 500 }
      web.put_species(name, Species { name, picture: :tracks, habitat: :sea, spot })
    }

    web.put_link("{index}", Link { eater, food, seasons: [season], source: "Lesson" })
  }

  web
}

// A web with these living things and no links. Each row is a living thing's id and its name.
pub fn web_of_species(rows: [(Str, Str)]) -> FoodWeb {
  var web = FoodWeb.empty()
  for (id, name) in rows { add_living_thing(edit web, id, name) }
  web
}

// Whatever it's called, it's drawn as a raven, in the air.
pub fn add_living_thing(edit web: FoodWeb, id: Str, name: Str) {
  web.put_species(id, Species {
    name,
    picture: :raven,
    habitat: :sky,
    spot: Spot { x: 500, y: 90 },
  })
}

pub fn in_winter(eater: Str, food: Str, source: Str) -> Link {
  Link { eater, food, seasons: [:winter], source }
}

pub fn name_for(id: Str, text: Str, source: Str) -> LocalName {
  LocalName { subject: :species(id), text, source }
}

// The starter, after a class has worked on it.
pub fn starter_after<E>(work: fn(edit FoodWeb) fails E) -> FoodWeb fails E {
  var web = starter.web()
  work(edit web)
  web
}

pub fn correct_name(edit web: FoodWeb, id: Str, text: Str) {
  was = web.names[id]
  web.put_name(id, LocalName { ..was, text, source: "Anaana" }, seen: was)
}

// The starter, with its name for the seals corrected.
pub fn with_seals_called(text: Str) -> FoodWeb {
  starter_after(it => correct_name(edit it, "seal", text))
}

// Their files are a.json, b.json and so on.
pub fn as_copies(webs: [FoodWeb]) -> List<SavedCopy> {
  List.filled_by(webs.size, i => SavedCopy { file: "{"abcdef"[i..i + 1]}.json", web: webs[i] })
}
