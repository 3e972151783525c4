import ./small_webs { web_of_links }

// Writes each route as the places it reaches, with ">" before an eater and "<" before a food.
fn written(routes: [Route]) -> List<Text> {
  routes.map(route => {
    route.map(step => if step.way == :to_eater { ">{step.to}" } else { "<{step.to}" }).join("")
  })
}

test "routes go up to eaters and down to food, shortest first, as far as three links" {
  web = web_of_links([
    ("seal", "cod", :winter),
    ("bear", "seal", :winter),
    ("cod", "copepod", :winter),
    ("bear", "walrus", :winter),
    ("walrus", "clam", :winter),
  ])

  expect written(routes_from(web, :winter, "cod"))
    == [">seal", "<copepod", ">seal>bear", ">seal>bear<walrus"]
}

test "a route stops at a link that's out of season" {
  web = web_of_links([("seal", "cod", :winter), ("bear", "seal", :spring)])
  expect written(routes_from(web, :winter, "cod")) == [">seal"]
  expect routes_from(web, :spring, "cod").is_empty()
}

test "a link that two people have told of is still one route" {
  web = web_of_links([("seal", "cod", :winter), ("seal", "cod", :winter)])
  expect written(routes_from(web, :winter, "cod")) == [">seal"]
}

test "two that eat each other have a route each way, and neither comes back" {
  web = web_of_links([("char", "cod", :summer), ("cod", "char", :summer)])
  expect written(routes_from(web, :summer, "cod")) == [">char", "<char"]
}
