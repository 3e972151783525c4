// Small food webs for tests of the rules. Each living thing's id is also its name.
import ./food_web { FoodWeb, Link }
import ./seasons { Season }
import ./species { Species, Spot }

// Each row is an eater, its food, and the one season of that link.
pub fn web_of(rows: [(Str, Str, Season)]) -> FoodWeb {
  var web = FoodWeb.empty()
  for index, (eater, food, season) in rows {
    for name in [eater, food] {
      spot = Spot { x: 500, y: 500 }
      web.put_species(name, Species { name, picture: :tracks, habitat: :sea, spot })
    }

    web.put_link("{index}", Link { eater, food, seasons: [season], source: "Lesson" })
  }

  web
}
