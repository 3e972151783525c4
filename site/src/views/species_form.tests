import test_tabs { css }
import ../steps { add_species, ask, open_in, problem, remove_species, stored_web, tokens, trail }

with test_tabs

test "a new living thing is centered, and is still there after a reload" {
  tab = open_in("Winter")
  tab.click("Add a living thing")
  tab.type("Name", "Ravens")
  tab.type("Where it's drawn", "In the air")
  tab.click("raven")
  tab.click("Save")
  expect tokens(tab) == ["Ravens"] and tab.texts(css(".species hgroup p")) == ["In the air"]
  tab.reload()
  expect tokens(tab).size == 20
  expect tab.attribute(css(".token[aria-label=Ravens] img"), "src") == "./pictures/raven.svg"
}

test "a blank name or one that's taken is refused, and Cancel adds nothing" {
  tab = open_in("Winter")
  add_species(tab, "  ")
  expect problem(tab) == ["Give it a name."]
  tab.type("Name", " arctic COD")
  tab.click("Save")
  expect problem(tab) == ["“Arctic cod” is already in the web."]
  tab.click("Cancel")
  expect tokens(tab).size == 19 and tab.is_disabled("Undo")
  tab.click("Add a living thing")
  expect tab.value("Name") == "" and problem(tab).is_empty()
}

test "renaming keeps a living thing's links, names and place" {
  tab = open_in("Winter")
  place = tab.attribute("Arctic cod", "style")
  tab.click("Arctic cod")
  tab.click("Change Arctic cod")
  tab.type("Name", "Polar cod")
  tab.click("Save")
  expect tab.count(css(".arrow")) == 4 and tab.texts(css(".names .name")) == ["ᐆᒐᖅ uugaq"]
  tab.click("Whole web")
  expect tab.attribute("Polar cod", "style") == place
}

test "a new habitat moves a living thing to a free place there, as one step for Undo" {
  tab = open_in("Winter")
  tab.click("Wolves")
  tab.click("Change Wolves")
  tab.type("Where it's drawn", "On the ice")
  tab.click("Save")
  moved = stored_web(tab).species["wolf"]
  expect moved.habitat == :ice and (moved.spot.x, moved.spot.y) == (800, 250)
  tab.click("Undo")
  back = stored_web(tab).species["wolf"]
  expect back.habitat == :land and (back.spot.x, back.spot.y) == (85, 310)
  expect tab.is_disabled("Undo")
}

test "removing asks first, says what goes too, and can be undone and redone" {
  tab = open_in("Winter")
  tab.click("Arctic cod")
  tab.click("Change Arctic cod")
  tab.click("Remove")
  expect tab.is_visible("Their 5 links and 1 local name will go too.")
  tab.press("escape")
  tab.click("Cancel")
  expect tab.is_disabled("Undo")

  remove_species(tab, "Arctic cod")
  expect (tokens(tab).size, tab.count(css(".arrow"))) == (18, 8)
  tab.click("Undo")
  expect (tokens(tab).size, tab.count(css(".arrow"))) == (19, 12)
  tab.click("Redo")
  expect tokens(tab).size == 18
}

test "when another tab removes the start of a question, the question goes, and so does Undo" {
  (tab, other) = (open_in("Winter"), open_in("Winter"))
  add_species(tab, "Ravens")
  ask(tab, "Arctic cod", "Ringed seals")
  other.click("Arctic cod")
  remove_species(other, "Arctic cod")
  expect trail(tab).is_empty() and tab.count(css(".verdict")) == 0 and tab.is_disabled("Undo")
  expect tokens(tab).has("Ravens") and tokens(other) == tokens(tab)
}
