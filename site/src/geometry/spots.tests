import ../rules/starter

test "a newcomer to the starter web has room in its own habitat" {
  habitat = each(Habitat.sky, Habitat.land, Habitat.ice, Habitat.sea)
  spot = free_spot(starter.web(), habitat)
  (left, top, right, bottom) = region(habitat)
  expect left <= spot.x <= right and top <= spot.y <= bottom
  expect room_at(starter.web(), spot) > 110.0
}
