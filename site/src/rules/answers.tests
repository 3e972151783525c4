import ./small_webs { web_of_links }

fn ask(web: FoodWeb, shift: Shift, species: Id, season: Season) -> Map<Id, Answer> {
  answer(web, Question { change: Change { species, shift }, season })
}

fn sea() -> FoodWeb {
  web_of_links([
    ("seal", "cod", :summer),
    ("seal", "amphipod", :summer),
    ("cod", "amphipod", :summer),
    ("bear", "seal", :summer),
    ("seal", "cod", :winter),
    ("cod", "amphipod", :winter),
  ])
}

test "eaters follow their food, and food goes against its eaters" {
  fewer = ask(sea(), :fewer, "cod", :winter)
  expect fewer["seal"].verdict() == :fall and fewer["amphipod"].verdict() == :rise
  more = ask(sea(), :more, "cod", :winter)
  expect more["seal"].verdict() == :rise and more["amphipod"].verdict() == :fall
  expect more["bear"].verdict() == :no_route and more["cod"].verdict() == :no_route
}

test "routes that disagree make the answer uncertain, and both are kept" {
  seal = ask(sea(), :fewer, "cod", :summer)["seal"]
  expect seal.verdict() == :uncertain
  expect seal.falling.map(route => route.map(step => step.to)) == [["seal"]]
  expect seal.rising.map(route => route.map(step => step.to)) == [["amphipod", "seal"]]
}

test "two routes don't outvote one" {
  web = web_of_links([
    ("fox", "goose", :summer),
    ("fox", "lemming", :summer),
    ("goose", "plant", :summer),
    ("lemming", "plant", :summer),
    ("hare", "plant", :summer),
    ("hare", "berry", :summer),
    ("fox", "berry", :summer),
  ])

  fox = ask(web, :fewer, "plant", :summer)["fox"]
  expect (fox.falling.size, fox.rising.size, fox.verdict()) == (2, 1, :uncertain)
}

test "routes can clash before they reach the end" {
  bear = ask(sea(), :fewer, "cod", :summer)["bear"]
  expect disagreement(:fewer, bear.rising[0], bear.falling[0])
    == Disagreement { parts_at: "cod", clashes_at: "seal" }
  expect disagreement(:fewer, bear.rising[0], bear.rising[0]) is none
}

test "routes can run together before they part" {
  amphipod = ask(sea(), :fewer, "bear", :summer)["amphipod"]
  expect disagreement(:fewer, amphipod.rising[0], amphipod.falling[0])
    == Disagreement { parts_at: "seal", clashes_at: "amphipod" }
}

type Small = Int where 0 <= it <= 4

test "opposite routes always have a disagreement to show" (pairs: List<(Small, Small)>) {
  names = ["a", "b", "c", "d", "e"]
  links = pairs.filter(((eater, food)) => eater != food)
  web = web_of_links(links.map(((eater, food)) => (names[eater], names[food], Season.summer)))
  for _, found in ask(web, :fewer, "a", :summer) {
    expect Set.of(found.rising + found.falling).size == found.rising.size + found.falling.size
    rising = found.rising.first() else continue
    expect found.falling.all(falling => disagreement(:fewer, rising, falling) is not none)
  }
}
