// Who eats whom in one season.
import ./food_web { FoodWeb, Id, Link }
import ./seasons { Season }

pub data Feeding { eater: Id, food: Id }

// Each pair comes once, however many people have told of it.
pub fn in_season(web: FoodWeb, season: Season) -> Set<Feeding> {
  claim every pair: Feeding { result.has(pair) == web.eats(pair.eater, pair.food, season) }

  var pairs = Set<Feeding>()
  for _, link in web.links {
    invariant every key, done in web.links {
      _rest.has(key)
        or not done.seasons.has(season)
        or pairs.has(Feeding { eater: done.eater, food: done.food })
    }

    if link.seasons.has(season) { pairs.add(Feeding { eater: link.eater, food: link.food }) }
  }

  pairs
}

pub fn Feeding.involves(self, id: Str) -> Bool { @eater == id or @food == id }

// A living thing's neighbors are on two sides of it.
pub type Side = food | eaters

// The pair that `id` would make with a neighbor on this side.
pub fn pair_with(id: Id, neighbor: Id, side: Side) -> Feeding {
  match side {
    :food => Feeding { eater: id, food: neighbor }
    :eaters => Feeding { eater: neighbor, food: id }
  }
}

// What `id` eats in this season, or who eats it.
pub fn neighbors(web: FoodWeb, season: Season, id: Id, side: Side) -> List<Id> {
  claim every other: Id {
    result.has(other) == match side {
      :food => web.eats(id, other, season)
      :eaters => web.eats(other, id, season)
    }
  }

  web.species.keys().filter(other => {
    pair = pair_with(id, other, side)
    web.eats(pair.eater, pair.food, season)
  })
}

// The neighbors that it only has at other times of the year.
pub fn neighbors_out_of_season(web: FoodWeb, season: Season, id: Id, side: Side) -> List<Id> {
  claim every other: Id {
    result.has(other)
      == (not neighbors(web, season, id, side).has(other)
        and any sometime: Season { neighbors(web, sometime, id, side).has(other) })
  }

  now = neighbors(web, season, id, side)
  ever = Set.of(Season.all.flat_map(other => neighbors(web, other, id, side)))
  ever.keys().filter(other => not now.has(other))
}

// All that has been told about one pair, whatever the season.
pub fn links_of(web: FoodWeb, pair: Feeding) -> Map<Id, Link> {
  claim every id, link in result { web.links.get(id) == link }
  claim every id, link in web.links {
    result.has(id) == (link.eater == pair.eater and link.food == pair.food)
  }

  var links = web.links
  links.retain((_, link) => link.eater == pair.eater and link.food == pair.food)
  links
}

// Who has told of this pair for this season. Nobody is credited with a season that they didn't
// give.
pub fn told_by(web: FoodWeb, pair: Feeding, season: Season) -> Set<Text> {
  claim every source: Text {
    result.has(source) == any _, link in web.links {
      link.source == source
        and link.eater == pair.eater
        and link.food == pair.food
        and link.seasons.has(season)
    }
  }

  links = web.links.values().filter(
    link => link.eater == pair.eater and link.food == pair.food and link.seasons.has(season)
  )
  Set.of(links.map(link => link.source))
}
