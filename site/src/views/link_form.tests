import test_tabs { BrowserTab, css }
import ../steps { add_link, ask, has_arrow, open_in, problem, remove_species, verdict }

with test_tabs

test "a family's link changes the answer, in its own season only" {
  tab = open_in("Winter")
  ask(tab, "Arctic cod", "Ringed seals")
  add_link(tab, "Ringed seals", "Amphipods", ["Winter"], "Ataatatsiaq")
  expect verdict(tab)[0] == "Uncertain" and has_arrow(tab, "amphipod", "seal")

  // The starter tells of the same pair, but not for winter.
  expect tab.texts(css(".route[data-tone=rise] .source")) == ["Starter lesson", "Ataatatsiaq"]
  tab.click("Freeze-up")
  expect verdict(tab)[0] == "Likely to fall" and not has_arrow(tab, "amphipod", "seal")
}

test "a second telling of a link adds a source, and not a route or an arrow" {
  tab = open_in("Winter")
  ask(tab, "Arctic cod", "Ringed seals")
  add_link(tab, "Ringed seals", "Arctic cod", ["All year"], "Anaana")
  expect verdict(tab)[1] == "The only short route leads to fewer Ringed seals."
  expect tab.texts(css(".route .source")) == ["Starter lesson", "Anaana"]
  expect tab.count(css(".arrow")) == 12
}

test "a half-filled link says what's missing, and keeps the rest" {
  tab = open_in("Winter")
  tab.click("Wolves")
  tab.click("Add what they eat")
  tab.click("Save")
  expect problem(tab) == ["Choose who eats, and what they eat."]
  tab.type("What they eat", "Wolves")
  tab.click("Save")
  expect problem(tab) == ["A link joins two different living things."]
  tab.type("What they eat", "Lemmings")
  tab.click("Save")
  expect problem(tab) == ["Choose at least one season."]
  tab.click(css("dialog label", text: "Summer"))
  tab.click("Save")
  expect problem(tab) == ["Say who told you, or which lesson it's from."]
  tab.type("Who told us", "Ataata")
  tab.click("Save")
  expect tab.is_visible("Saved: Wolves eat Lemmings. To see it, choose one of its seasons: Summer.")
  expect tab.texts(css("[data-side=food] .later b")) == ["Lemmings"]
}

test "a link's seasons can be changed, and it can be removed" {
  tab = open_in("Winter")
  tab.click("Wolves")
  tab.click("Change Wolves eat Caribou, from Starter lesson")
  tab.click(css("dialog label", text: "Winter"))
  tab.click("Save")
  expect tab.texts(css(".later .when")) == ["Early spring, Spring, Summer, Early fall, Freeze-up"]
  tab.click("Change Wolves eat Caribou, from Starter lesson")
  tab.click("Remove")
  expect tab.count(css(".when")) == 0
}

test "a link to something that another tab has just removed is refused" {
  (tab, other) = (open_in("Winter"), open_in("Winter"))
  tab.click("Wolves")
  tab.click("Change Wolves eat Caribou, from Starter lesson")
  other.click("Caribou")
  remove_species(other, "Caribou")
  tab.click("Save")
  expect problem(tab) == ["One of them has just been removed from the web."]
}

test "a link's source and note are kept exactly as typed" {
  tab = open_in("Winter")
  add_link(tab, "Wolves", "Lemmings", ["Winter"], " ᐊᑖᑕ  ataata ")
  tab.reload()
  tab.click("Wolves")
  tab.click(css("li:has(img[src$='lemming.svg']) .entry button"))
  tab.type("What they said (optional)", " In a lean  year. ")
  tab.click("Save")
  tab.click(css("li:has(img[src$='lemming.svg']) .entry button"))
  expect tab.value("Who told us") == " ᐊᑖᑕ  ataata "
  expect tab.value("What they said (optional)") == " In a lean  year. "
}

test "a form that was left open doesn't erase what another tab has added to its link" {
  (tab, other) = (open_in("Winter"), open_in("Winter"))
  for both in [tab, other] {
    both.click("Wolves")
    both.click("Change Wolves eat Caribou, from Starter lesson")
  }

  other.type("What they said (optional)", "They follow the herd.")
  other.type("Who told us", "Ataata")
  other.click("Save")
  tab.click(css("dialog label", text: "Summer"))
  tab.click("Save")
  expect other.texts(css(".now :is(.note, .source)")) == ["They follow the herd.", "Ataata"]
}

// Each row is whose link it is, its season and its note.
fn add_wolves_eat_lemmings(tab: BrowserTab, rows: [(Str, Str, Str)]) {
  for (source, season, note) in rows {
    tab.click("Add a link")
    tab.type("Who eats", "Wolves")
    tab.type("What they eat", "Lemmings")
    tab.click(css("dialog label", text: season))
    tab.type("What they said (optional)", note)
    tab.type("Who told us", source)
    tab.click("Save")
  }
}

fn seasons_drawn(tab: BrowserTab) -> List<Str> {
  var drawn = List<Str>()
  for season in ["Winter", "Spring", "Summer"] {
    tab.click(season)
    if has_arrow(tab, "lemming", "wolf") { drawn.push(season) }
  }

  drawn
}

fn in_notebook(tab: BrowserTab) -> List<Text> {
  tab.click("Notebook")
  tab.texts(css(".links tbody tr"))
    .filter_map(row => row.strip_prefix("Wolves Lemmings ").map(it => Text(it)))
}

test "removing one family's link leaves another's for the same pair" {
  tab = open_in("Winter")
  add_wolves_eat_lemmings(tab, [("Anaana", "Winter", ""), ("Ataata", "Summer", "")])
  tab.click("Wolves")
  tab.click("Change Wolves eat Lemmings, from Anaana")
  tab.click("Remove")
  expect seasons_drawn(tab) == ["Summer"]
  expect in_notebook(tab) == ["Summer Ataata"]
}

test "a second link from one person for the same pair replaces nothing" {
  tab = open_in("Winter")
  add_wolves_eat_lemmings(tab, [
    ("Anaana", "Winter", "when caribou are far"),
    ("Anaana", "Summer", "near the den"),
  ])
  expect seasons_drawn(tab) == ["Winter", "Summer"]
  expect in_notebook(tab) == ["Winter Anaana when caribou are far", "Summer Anaana near the den"]
}
