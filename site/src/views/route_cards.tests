import test_tabs { BrowserTab, css }
import ../steps { add_link, ask, open_in, verdict }

with test_tabs

fn story(tab: BrowserTab, tone: Str) -> List<Text> {
  tab.texts(css(".route[data-tone={tone}] :is(.stop b, .reason p)"))
}

// Each lit arrow is written from its food to its eater.
fn is_lit(tab: BrowserTab, tone: Str, arrows: [(Str, Str)]) -> Bool {
  tab.count(css(".arrow .travel[data-tone={tone}]")) == arrows.size
    and arrows.all(((food, eater)) => {
      tab.count(css(".arrow[data-food={food}][data-eater={eater}] .travel[data-tone={tone}]")) == 1
    })
}

test "an uncertain answer shows both routes, explained and lit up in the picture" {
  tab = open_in("Summer")
  ask(tab, "Arctic cod", "Ringed seals")
  expect story(tab, "fall") == [
    "Fewer Arctic cod",
    "Ringed seals eat Arctic cod, so they would have less food.",
    "Fewer Ringed seals",
  ]
  expect story(tab, "rise") == [
    "Fewer Arctic cod",
    "Arctic cod eat Amphipods, so fewer Amphipods would get eaten.",
    "More Amphipods",
    "Ringed seals eat Amphipods, so they would have more food.",
    "More Ringed seals",
  ]
  expect tab.texts(css(".disagreement b")) == ["Arctic cod", "Ringed seals"]
  expect is_lit(tab, "fall", [("cod", "seal")])
  expect is_lit(tab, "rise", [("amphipod", "cod"), ("amphipod", "seal")])

  // Only the step down from the cod to their food travels against its arrow.
  expect tab.count(css("[data-way=to_food]")) == 1
  expect tab.count(css("[data-food=amphipod][data-eater=cod] [data-way=to_food]")) == 1
}

test "routes that clash on the way are marked where they do" {
  tab = open_in("Summer")
  ask(tab, "Snow geese", "Snowy owls")
  expect tab.count(css(".disagreement")) == 0 and story(tab, "fall").is_empty()
  ask(tab, "Arctic cod", "Algae")
  expect tab.texts(css(".disagreement b")) == ["Arctic cod", "Copepods"]
  expect tab.texts(css(".clash b")) == ["More Copepods", "Fewer Copepods"]
  expect story(tab, "fall")[3] == "Copepods eat Algae, so more Algae would get eaten."
}

test "another route can be chosen, and it goes when its season does" {
  tab = open_in("Summer")
  ask(tab, "Arctic cod", "Ringed seals")
  tab.click("Through Copepods, then Amphipods")
  expect is_lit(tab, "rise", [("copepod", "cod"), ("copepod", "amphipod"), ("amphipod", "seal")])
  expect story(tab, "rise")[2] == "More Copepods"
  tab.click("Winter")
  expect story(tab, "rise").is_empty() and is_lit(tab, "rise", [])
  expect is_lit(tab, "fall", [("cod", "seal")])
}

fn doubts(tab: BrowserTab) -> List<Text> { tab.texts(css(".route .doubt")) }

test "a route says which stops between its ends are uncertain, and its answer stands" {
  tab = open_in("Summer")
  ask(tab, "Arctic cod", "Clams")
  expect verdict(tab)[0] == "Likely to fall"
  expect doubts(tab) == ["Copepods are themselves uncertain.", "Algae are themselves uncertain."]

  // Algae are now the end of both routes, and Copepods are on both.
  tab.type("Who is affected", "Algae")
  expect verdict(tab)[0] == "Uncertain"
  expect doubts(tab).count(it => it.starts_with("Copepods")) == 2
  expect not doubts(tab).any(it => it.starts_with("Algae"))

  tab.click("Winter")
  for target in ["Ringed seals", "Polar bears"] {
    tab.type("Who is affected", target)
    expect verdict(tab)[0] == "Likely to fall" and doubts(tab).is_empty()
  }
}

fn route_lines(tab: BrowserTab) -> List<Text> { tab.texts(css(".species .route-line")) }

test "an uncertain answer on a card has the two routes that What if? shows" {
  tab = open_in("Summer")
  ask(tab, "Arctic cod", "Ringed seals")
  tab.click("Explore")
  tab.click("Ringed seals")
  expect verdict(tab)[0] == "Uncertain"
  expect route_lines(tab) == [
    "Fewer Arctic cod, Fewer Ringed seals",
    "Fewer Arctic cod, More Amphipods, More Ringed seals",
  ]

  tab.click("See why")
  tab.click("Through Copepods, then Amphipods")
  tab.click("Explore")
  expect route_lines(tab)[1] == "Fewer Arctic cod, More Copepods, More Amphipods, More Ringed seals"

  tab.click("Winter")
  expect verdict(tab)[0] == "Likely to fall" and route_lines(tab).is_empty()
  expect tab.is_visible("See why")
}

test "the answer is given for every season of the year" {
  tab = open_in("Summer")
  ask(tab, "Arctic cod", "Ringed seals")
  expect tab.texts(css(".seasons button:has([data-tone=fall]) b")) == ["Winter", "Freeze-up"]
  expect tab.count(css(".seasons [data-tone=uncertain]")) == 4

  // In spring the doubt comes by way of the bears, who eat belugas too.
  tab.click("Spring")
  expect tab.texts(css(".route[data-tone=rise] .stop b"))
    == ["Fewer Arctic cod", "Fewer Belugas", "Fewer Polar bears", "More Ringed seals"]
}

fn choices(tab: BrowserTab) -> List<Text> {
  tab.texts(css(".route[data-tone=rise] .alternatives button"))
}

fn ask_where_char_eat_and_are_eaten() -> BrowserTab {
  tab = open_in("Summer")
  add_link(tab, "Arctic cod", "Arctic char", ["Summer"], "Ataata")
  add_link(tab, "Arctic char", "Arctic cod", ["Summer"], "Ataata")
  add_link(tab, "Amphipods", "Arctic char", ["Summer"], "Ataata")
  ask(tab, "Arctic cod", "Amphipods")
  tab
}

test "two routes through the same animals aren't offered in the same words" {
  tab = ask_where_char_eat_and_are_eaten()
  expect choices(tab).filter(it => it.starts_with("Through Arctic char")) == [
    "Through Arctic char, where Arctic cod eat Arctic char and Amphipods eat Arctic char",
    "Through Arctic char, where Arctic char eat Arctic cod and Arctic char eat Amphipods",
  ]
  expect Set.of(choices(tab)).size == choices(tab).size
}

test "two routes through the same animals are told apart in local names too" {
  tab = ask_where_char_eat_and_are_eaten()
  tab.click("Use local names")
  expect choices(tab).size == 6
  expect choices(tab).filter(it => it.starts_with("Through ᐃᖃᓗᒃ iqaluk")) == [
    "Through ᐃᖃᓗᒃ iqaluk, where ᐆᒐᖅ uugaq eat ᐃᖃᓗᒃ iqaluk and ᑭᖑᒃ kinguk eat ᐃᖃᓗᒃ iqaluk",
    "Through ᐃᖃᓗᒃ iqaluk, where ᐃᖃᓗᒃ iqaluk eat ᐆᒐᖅ uugaq and ᐃᖃᓗᒃ iqaluk eat ᑭᖑᒃ kinguk",
  ]
}

test "a list of routes that has to scroll still gives each button room for its words" {
  set_time_limit(120s)
  tab = ask_where_char_eat_and_are_eaten()
  heights =
    tab.bounding_boxes(css(".route[data-tone=rise] .alternatives button")).map(it => it.height)

  // "Directly" takes one line, and the fourth route takes at least three.
  expect heights[3] > 2.0 * heights[0]
}

// Each stop has two words, so it takes a third line if one is broken.
test "no word of a route's stops is broken, on a phone or beside the picture" {
  set_time_limit(120s)
  (width, name) = each((390, "Copepods"), (320, "Copepods"), (1366, "Phytoplanktivores"))
  tab = open_in("Summer")
  tab.click("Copepods")
  tab.click("Change Copepods")
  tab.type("Name", name)
  tab.click("Save")
  tab.resize(width, 800)
  ask(tab, "Arctic cod", name)
  stops = tab.bounding_boxes(css(".stop b", showing: name))
  line_height = 0.85 * 1.15 * 16.0
  expect stops.size == 2 and stops.all(stop => stop.height < 2.5 * line_height)
}
