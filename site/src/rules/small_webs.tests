// Small food webs for tests of the rules.
import ./food_web { FoodWeb, Link }
import ./seasons { Season }
import ./species { Species, Spot }

// Each row is an eater, its food, and the one season of that link. Each living thing's id is also
// its name.
pub fn web_of(rows: [(Str, Str, Season)]) -> FoodWeb {
  var web = FoodWeb.empty()
  for index, (eater, food, season) in rows {
    for name in [eater, food] {
      spot = Spot { x: 500, y: 500 }
      web.put_species(name, Species { name, picture: :tracks, habitat: :sea, spot })
    }

    web.put_link("{index}", Link { eater, food, seasons: [season], source: "Lesson" })
  }

  web
}

// A web with no links. Each row is a living thing's id and its name.
pub fn web_with(rows: [(Str, Str)]) -> FoodWeb {
  var web = FoodWeb.empty()
  for (id, name) in rows { add_bird(edit web, id, name) }
  web
}

pub fn add_bird(edit web: FoodWeb, id: Str, name: Str) {
  web.put_species(id, Species { name, picture: :raven, habitat: :sky, spot: Spot { x: 500, y: 90 } })
}
