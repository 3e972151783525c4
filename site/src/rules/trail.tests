import ./small_webs { web_of_links }

const fewer_cod = Change { species: "cod", shift: :fewer }

fn walked() -> Trail {
  var trail = Trail.asking(fewer_cod)
  for stop in ["seal", "bear", "fox"] { trail.visit(stop) }
  trail
}

test "a trail carries its question forward and back" {
  var trail = walked()
  expect trail.change() == fewer_cod and trail.target() == "fox"
  trail.visit("seal")
  expect trail.stops == ["cod", "seal"] and trail.target() == "seal"
  trail.visit("cod")
  expect trail.change() == fewer_cod and trail.target() is none
}

test "a removed stop is skipped, but a removed start ends the trail" {
  var web = web_of_links([("seal", "cod", :winter), ("fox", "seal", :winter)])
  expect walked().within(web).stops == ["cod", "seal", "fox"]
  expect walked().within(web).change() == fewer_cod
  web.remove_species("cod")
  expect walked().within(web) == Trail.empty()
}
