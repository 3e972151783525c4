// Who eats whom in one season.
import ./food_web { FoodWeb, Id }
import ./seasons { Season }

pub data Feeding { eater: Id, food: Id }

// Each pair comes once, however many people have told of it.
pub fn in_season(web: FoodWeb, season: Season) -> Set<Feeding> {
  claim every pair: Feeding { result.has(pair) == web.eats(pair.eater, pair.food, season) }

  var pairs = Set<Feeding>()
  for _, link in web.links {
    if link.seasons.has(season) { pairs.add(Feeding { eater: link.eater, food: link.food }) }
  }

  pairs
}

pub fn Feeding.involves(self, id: Str) -> Bool { @eater == id or @food == id }
