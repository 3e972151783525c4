import ../rules/starter

test "a newcomer to the starter web has room in its own habitat" {
  habitat = each(Habitat.sky, Habitat.land, Habitat.ice, Habitat.sea)
  spot = free_spot(starter.web(), habitat)
  (left, top, right, bottom) = region(habitat)
  expect left <= spot.x <= right and top <= spot.y <= bottom
  expect room_at(starter.web().species.map((_, it) => it.spot), spot) > 110.0
}

test "newcomers that arrive together each get a spot of their own, in their own habitat" {
  (web, count) = (each(starter.web(), FoodWeb.empty()), each(8, 600))
  newcomers = Map.of(List.filled_by(count, i => i), i => {
    spot = Spot { x: 85, y: 310 }
    ("{i}", Species { name: "{i}", picture: :hare, habitat: Habitat.all[i % 4], spot })
  })

  var taken = Set.of(web.species.map((_, it) => it.spot))
  for id, species in placed(web, newcomers) {
    (left, top, right, bottom) = region(species.habitat)
    expect species == Species { ..newcomers[id], spot: species.spot }
    expect left <= species.spot.x <= right and top <= species.spot.y <= bottom
    taken.add(species.spot)
  }

  expect taken.size == web.species.size + count
}
