import test_tabs { BrowserTab, css }
import ../steps { ask, open_in, trail, verdict }

with test_tabs

fn group(tab: BrowserTab, tone: Str) -> List<Text> { tab.texts(css("section[data-tone={tone}] b")) }

fn marked(tab: BrowserTab, tone: Str) -> List<Text> {
  tab.texts(css(".token:has(.mark[data-tone={tone}]) b"))
}

test "fewer cod is a likely fall for seals in winter, and uncertain in summer" {
  tab = open_in("Winter")
  tab.click("What might fewer Arctic cod mean for Ringed seals?")
  expect verdict(tab) == ["Likely to fall", "The only short route leads to fewer Ringed seals."]
  tab.click("Summer")
  expect verdict(tab) == ["Uncertain", "2 routes lead to more Ringed seals, but 1 to fewer."]
  expect not tab.has_text(css(".what-if"), "link")
  tab.click("Winter")
  tab.type("Fewer or more", "more")
  expect verdict(tab) == ["Likely to rise", "The only short route leads to more Ringed seals."]
}

test "everyone that a change reaches is listed and marked in the picture" {
  tab = open_in("Winter")
  ask(tab, "Arctic cod", "everyone")
  falling: List<Text> = ["Polar bears", "Ringed seals", "Belugas", "Arctic foxes"]
  expect group(tab, "fall") == falling and marked(tab, "fall") == falling
  expect group(tab, "rise") == ["Amphipods", "Lemmings"]
    and marked(tab, "rise") == group(tab, "rise")
  expect group(tab, "uncertain") == ["Copepods"] and marked(tab, "uncertain") == ["Copepods"]
}

test "a change that has no links in the season says so" {
  tab = open_in("Winter")
  ask(tab, "Murres", "everyone")
  expect tab.is_visible(
    "They have no links in this season, so the change goes nowhere. Try another."
  )
  tab.type("Who is affected", "Arctic cod")
  expect verdict(tab)[0] == "No short route"
}

test "the trail carries the question from one center to the next" {
  tab = open_in("Winter")
  tab.click("Arctic cod")
  tab.click("What if fewer?")
  tab.click("Explore")
  for name in ["Ringed seals", "Arctic foxes", "Lemmings"] { tab.click(name) }
  expect trail(tab) == ["Fewer Arctic cod", "Ringed seals", "Arctic foxes", "Lemmings"]
  expect tab.texts(css(".trail li:has([data-tone=fall]) b")) == ["Ringed seals", "Arctic foxes"]
  expect tab.texts(css(".trail li:has([data-tone=rise]) b")) == ["Lemmings"]
  expect verdict(tab)[0] == "Likely to rise"
  tab.click("Back to Arctic foxes")
  tab.click("See why")
  expect tab.value("Who is affected") == "fox" and verdict(tab)[0] == "Likely to fall"
}

test "changing where the question starts keeps whom it's about, unless that's the same" {
  tab = open_in("Winter")
  ask(tab, "Arctic cod", "Ringed seals")
  tab.type("What changes", "Polar bears")
  expect trail(tab) == ["Fewer Polar bears", "Ringed seals"] and verdict(tab)[0] == "Likely to rise"
  tab.type("What changes", "Ringed seals")
  expect trail(tab) == ["Fewer Ringed seals"] and tab.value("Who is affected") == ""
}

test "a question can be asked by choosing in the picture" {
  tab = open_in("Winter")
  tab.click("What if?")
  tab.type("Fewer or more", "more")
  tab.click("Wolves")
  tab.click("Caribou")
  expect trail(tab) == ["More Wolves", "Caribou"] and verdict(tab)[0] == "Likely to fall"
}

test "a card can ask about more, too" {
  tab = open_in("Winter")
  tab.click("Wolves")
  tab.click("What if more?")
  expect trail(tab) == ["More Wolves"] and group(tab, "fall") == ["Caribou"]
}
