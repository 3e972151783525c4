// Reads answers back with "Use local names" ticked, across all the views.
import test_tabs { BrowserTab, css }
import ./steps { add_link, add_name, add_species, ask, open_in, tokens, trail, verdict }

with test_tabs

const tick_box = "Use local names"

fn ask_ticked(season: Str, start: Str, target: Str) -> BrowserTab {
  tab = open_in(season)
  ask(tab, start, target)
  tab.click(tick_box)
  tab
}

fn stops(tab: BrowserTab) -> List<Text> { tab.texts(css(".stop b")) }

fn reasons(tab: BrowserTab) -> List<Text> { tab.texts(css(".reason p")) }

test "ticking the box gives an answer its local names, and unticking takes them away" {
  tab = ask_ticked("Winter", "Arctic cod", "Ringed seals")
  expect verdict(tab) == ["Likely to fall", "The only short route leads to fewer ᓇᑦᑎᖅ nattiq."]
  expect stops(tab) == ["Fewer ᐆᒐᖅ uugaq", "Fewer ᓇᑦᑎᖅ nattiq"]
  expect reasons(tab) == ["ᓇᑦᑎᖅ nattiq eat ᐆᒐᖅ uugaq, so they would have less food."]
  expect tab.texts(css(".reason .source")) == ["Starter lesson"]
  expect trail(tab) == ["Fewer Arctic cod", "Ringed seals"]
  expect tab.is_disabled("Undo") and tab.stored_keys(:unsent).is_empty()

  tab.click(tick_box)
  expect verdict(tab) == ["Likely to fall", "The only short route leads to fewer Ringed seals."]
  expect stops(tab) == ["Fewer Arctic cod", "Fewer Ringed seals"]
  expect reasons(tab) == ["Ringed seals eat Arctic cod, so they would have less food."]
}

test "the choices have local names, and the one that's chosen outlasts them" {
  tab = ask_ticked("Summer", "Arctic cod", "Copepods")
  expect verdict(tab) == ["Uncertain", "1 route leads to more Copepods, but 2 to fewer."]
  expect tab.texts(css(".disagreement b")) == ["ᐆᒐᖅ uugaq", "Copepods"]
  expect tab.texts(css("[data-tone=fall] .alternatives button"))
    == ["Through ᑭᖑᒃ kinguk", "Through ᓇᑦᑎᖅ nattiq, then ᑭᖑᒃ kinguk"]
  expect tab.texts(css(".doubt")) == ["ᑭᖑᒃ kinguk are themselves uncertain."]

  tab.click("Through ᓇᑦᑎᖅ nattiq, then ᑭᖑᒃ kinguk")
  tab.click(tick_box)
  expect tab.texts(css(".alternatives [aria-pressed=true]"))
    == ["Through Ringed seals, then Amphipods"]
  expect stops(tab)[..4]
    == ["Fewer Arctic cod", "Fewer Ringed seals", "More Amphipods", "Fewer Copepods"]
}

test "a card's answer has local names, until a reload" {
  tab = ask_ticked("Summer", "Arctic cod", "Ringed seals")
  tab.click("Explore")
  expect tab.texts(css(".species hgroup h2")) == ["Ringed seals"]
  expect tab.is_visible("With fewer Arctic cod")
  expect verdict(tab) == ["Uncertain", "2 routes lead to more ᓇᑦᑎᖅ nattiq, but 1 to fewer."]
  expect tab.texts(css(".route-line"))
    == ["Fewer ᐆᒐᖅ uugaq, Fewer ᓇᑦᑎᖅ nattiq", "Fewer ᐆᒐᖅ uugaq, More ᑭᖑᒃ kinguk, More ᓇᑦᑎᖅ nattiq"]

  tab.reload()
  tab.click("What if?")
  expect not tab.is_checked(tick_box)
}

test "the box stays ticked through any season, screen or question" {
  tab = open_in("Winter")
  tab.click("What if?")
  expect not tab.is_checked(tick_box)
  tab.click(tick_box)
  tab.click("What might more Wolves mean for Lichens?")
  for button in ["Summer", "Clear the trail", "Notebook", "Explore"] { tab.click(button) }
  ask(tab, "Wolves", "Caribou")
  expect tab.is_checked(tick_box) and stops(tab) == ["Fewer ᐊᒪᕈᖅ amaruq", "More ᑐᒃᑐ tuktu"]
}

test "the question, the list for everyone, the trail, the picture and the notebook don't change" {
  tab = open_in("Summer")
  ask(tab, "Arctic cod", "everyone")
  var seen = List<List<Text>>()
  for _ in 0..2 {
    asked = tab.texts(css(".picture, .what-if"))
    tab.click("Notebook")
    seen.push(asked + tab.texts(css("main")))
    tab.click("What if?")
    tab.click(tick_box)
  }

  expect seen[0].size == 3 and seen[0] == seen[1]
}

test "adding, correcting or removing a local name shows at once" {
  tab = ask_ticked("Winter", "Arctic cod", "Ringed seals")
  rest = "eat ᐆᒐᖅ uugaq, so they would have less food."
  tab.click("Explore")
  add_name(tab, "Natsiq", "Anaana")
  expect verdict(tab)[1] == "The only short route leads to fewer Natsiq."
  tab.click("See why")
  expect reasons(tab) == ["Natsiq {rest}"]
  tab.click("Undo")
  expect reasons(tab) == ["ᓇᑦᑎᖅ nattiq {rest}"]

  tab.click("Explore")
  tab.click("Change the name ᓇᑦᑎᖅ nattiq")
  tab.type("Local name", "ᓇᑦᑎᖅ")
  tab.click("Save")
  expect verdict(tab)[1] == "The only short route leads to fewer ᓇᑦᑎᖅ."
  tab.click("Change the name ᓇᑦᑎᖅ")
  tab.click("Remove")
  tab.click("See why")
  expect reasons(tab) == ["Ringed seals {rest}"]
}

fn give_name(tab: BrowserTab, species: Str, name: Str) {
  tab.click(species)
  add_name(tab, name, "Anaana")
  tab.click("Whole web")
}

test "two that share a local name are told apart by their own" {
  tab = open_in("Summer")
  for fish in ["Arctic cod", "Arctic char"] { give_name(tab, fish, "Iqaluk") }
  ask(tab, "Arctic cod", "Arctic char")
  tab.click(tick_box)
  expect verdict(tab)[1] == "All 4 short routes lead to more Iqaluk (Arctic char)."
  expect stops(tab)[0] == "Fewer Iqaluk (Arctic cod)"

  // The char have no part in this answer, but they're still in the web.
  tab.click("Winter")
  tab.type("Who is affected", "Ringed seals")
  expect stops(tab) == ["Fewer Iqaluk (Arctic cod)", "Fewer ᓇᑦᑎᖅ nattiq"]
}

test "a local name is told apart from a name that only differs by a capital" {
  tab = open_in("Summer")
  give_name(tab, "Arctic cod", "Uugaq")
  add_species(tab, "uugaq")
  add_link(tab, "uugaq", "Arctic cod", ["Summer"], "Anaana")
  ask(tab, "Arctic cod", "uugaq")
  tab.click(tick_box)
  expect stops(tab) == ["Fewer Uugaq (Arctic cod)", "Fewer uugaq"]
  expect reasons(tab) == ["Uugaq eat Uugaq (Arctic cod), so they would have less food."]
}

test "local names that only differ by a capital and a last space get brackets, and stay as typed" {
  tab = open_in("Summer")
  give_name(tab, "Arctic cod", "Iqaluk")
  give_name(tab, "Arctic char", "iqaluk ")
  ask(tab, "Arctic cod", "Arctic char")
  tab.click(tick_box)
  expect stops(tab)[0] == "Fewer Iqaluk (Arctic cod)"
  expect tab.count(css(".stop b"), showing: "More iqaluk  (Arctic char)") == 1
  expect tab.count(css(".token[aria-label='Arctic cod'] small"), showing: "Iqaluk") == 1
  expect tab.count(css(".token[aria-label='Arctic char'] small"), showing: "iqaluk ") == 1
  expect not tab.has_text(css(".picture"), "(")

  tab.click("Explore")
  tab.click(css(".names .entry:last-child button"))
  tab.type("Local name", "Iqalukpik")
  tab.click("Save")
  tab.click("See why")
  expect stops(tab)[0] == "Fewer Iqaluk" and stops(tab).last() == "More Iqalukpik"
}

test "routes through two that share a local name aren't offered in the same words" {
  (name, expected) = each(
    ("Uumajut", ["Directly", "Through Uumajut (Ringed seals)", "Through Uumajut (Copepods)"]),
    ("Uumajut ", ["Directly", "Through Uumajut (Ringed seals)", "Through Uumajut (Copepods)"]),
    ("Uuma jut", ["1. Directly", "2. Through Uumajut", "3. Through Uuma jut"]),
  )
  tab = open_in("Summer")
  give_name(tab, "Ringed seals", "Uumajut")
  give_name(tab, "Copepods", name)
  ask(tab, "Arctic cod", "Amphipods")
  tab.click(tick_box)
  expect tab.texts(css("[data-tone=rise] .alternatives button")) == expected.map(it => Text(it))
}

test "a living thing's own name gets a capital to begin a sentence, and nowhere else" {
  tab = open_in("Winter")
  add_species(tab, "ravens")
  add_link(tab, "ravens", "Lemmings", ["Winter"], "Anaana")
  ask(tab, "Lemmings", "ravens")
  for food in ["Lemmings", "ᐊᕕᙵᖅ avinngaq"] {
    expect reasons(tab) == ["Ravens eat {food}, so they would have less food."]
    expect stops(tab) == ["Fewer {food}", "Fewer ravens"] and tokens(tab).has("ravens")
    tab.click(tick_box)
  }

  tab.click("Notebook")
  expect tab.has_text(css("main"), "ravens") and not tab.has_text(css("main"), "Ravens")
}

test "a local name keeps its small letter, and its sentences begin another way" {
  tab = open_in("Summer")
  give_name(tab, "Amphipods", "kinguk")
  ask(tab, "Arctic cod", "Copepods")
  tab.click(tick_box)
  expect reasons(tab)[..2] == [
    "ᐆᒐᖅ uugaq eat kinguk, so fewer kinguk would get eaten.",
    "Here, kinguk eat Copepods, so more Copepods would get eaten.",
  ]
  expect tab.texts(css(".doubt")) == ["Here, kinguk are themselves uncertain."]
}
