import test_tabs { css, open_tab, wait }
import ./steps { add_name, ask, has_arrow, open_in, tokens, trail, verdict }

with test_tabs

test "the picture has an arrow for each link in the chosen season, and no others" {
  tab = open_in("Winter")
  expect tab.count(css(".token")) == 19 and tab.count(css(".arrow")) == 12
  expect has_arrow(tab, "seal", "bear") and not has_arrow(tab, "amphipod", "seal")
  expect tab.texts(css(".token.resting b"))
    == ["Arctic char", "Algae", "Murres", "Snowy owls", "Snow geese"]

  tab.click("Summer")
  expect tab.count(css(".arrow")) == 21
  expect has_arrow(tab, "amphipod", "seal") and not has_arrow(tab, "seal", "bear")
  expect tab.count(css(".token.resting")) == 0
}

test "the page opens in the season of the day, which for a test is March 1" {
  expect open_tab("/").texts(css(".seasons [aria-pressed=true] b")) == ["Early spring"]
}

test "the first question in README.md is answered as it shows" {
  tab = open_in("Winter")
  tab.click("What if?")
  tab.click("What might fewer Arctic cod mean for Ringed seals?")
  less_food = "Ringed seals eat Arctic cod, so they would have less food."
  expect verdict(tab) == ["Likely to fall", "The only short route leads to fewer Ringed seals."]
  expect tab.texts(css(".reason p")) == [less_food]

  tab.click("Summer")
  expect verdict(tab) == ["Uncertain", "2 routes lead to more Ringed seals, but 1 to fewer."]
  expect tab.texts(css(".reason p")) == [
    less_food,
    "Arctic cod eat Amphipods, so fewer Amphipods would get eaten.",
    "Ringed seals eat Amphipods, so they would have more food.",
  ]
}

test "the totals count this season's links" {
  tab = open_in("Winter")
  expect tab.texts(css(".totals")) == ["19 living things, and 12 feeding links this season"]
}

test "centering shows the food and the predators of the season, and nothing else" {
  tab = open_in("Winter")
  tab.click("Ringed seals")
  expect tokens(tab) == ["Polar bears", "Ringed seals", "Arctic cod", "Arctic foxes"]
  expect tab.texts(css("[data-side=food] .now b")) == ["Arctic cod"]
  expect tab.texts(css("[data-side=food] .later b")) == ["Amphipods"]
  expect tab.texts(css("[data-side=eaters] .now b")) == ["Polar bears", "Arctic foxes"]

  tab.click("Summer")
  expect tokens(tab) == ["Ringed seals", "Arctic cod", "Amphipods"]
  expect tab.count(css(".arrow")) == 2 and has_arrow(tab, "amphipod", "seal")
  expect tab.texts(css(".captions p"))
    == ["No predators recorded in summer", "What they eat in summer"]
  expect tab.texts(css("[data-side=food] .now .when")) == ["All year", "Summer, Early fall"]

  tab.click("Whole web")
  expect tokens(tab).size == 19
}

test "predators are drawn above the center, and food below" {
  tab = open_in("Winter")
  tab.click("Ringed seals")
  wait(1s)
  top = ["Polar bears", "Ringed seals", "Arctic cod"].map(name => tab.bounding_box(name).y)
  expect top[0] < top[1] < top[2]
}

test "the trail remembers the way, and goes back along it" {
  tab = open_in("Winter")
  for name in ["Arctic cod", "Center Ringed seals", "Polar bears"] { tab.click(name) }
  expect trail(tab) == ["Arctic cod", "Ringed seals", "Polar bears"]
  tab.click("Back to Ringed seals")
  expect trail(tab) == ["Arctic cod", "Ringed seals"]
  expect tab.texts(css(".species h2")) == ["Ringed seals"]
  tab.click("Clear the trail")
  expect trail(tab).is_empty() and tokens(tab).size == 19
}

test "each screen fits a phone, even with a very long name" {
  set_time_limit(120s)
  tab = open_in("Summer")
  tab.resize(360, 740)
  tab.click("Ringed seals")
  add_name(tab, "ᓇᑦᑎᖅ".repeat(15), "Anaanatsiaq".repeat(6))
  tab.click("Change Ringed seals")
  tab.type("Name", "Seals".repeat(12))
  tab.click("Save")
  expect not tab.overflows_horizontally(css("html"))
  ask(tab, "Arctic cod", "Seals".repeat(12))
  expect not tab.overflows_horizontally(css("html"))
    and not tab.overflows_horizontally(css("aside"))
  tab.click("Use local names")
  expect not tab.overflows_horizontally(css("html, aside, .route, .stop, .verdict"))
  tab.click("Notebook")
  expect not tab.overflows_horizontally(css("html"))
}

test "clicking and typing at random never breaks the page" {
  set_time_limit(120s)
  open_in(each("Winter", "Summer")).run_random_steps(60)
}
