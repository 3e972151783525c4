import test_tabs { css }
import ../rules/starter
import ../rules/web_file
import ../steps { add_name, choose, open_copy, open_in, problem, remove_species, stored_text }

with test_tabs

test "a name and its source are kept exactly as typed, through a reload and a second save" {
  // These have outer and double spaces, odd capitals, markup, and an accent as its own character.
  typed = each("  ᓇᑦᑎᖅ  NaTTiq ", "nat'łiq <b>&amp;\"", "natse\u{301}q\u{a0}")
  tab = open_in("Winter")
  tab.click("Clams")
  add_name(tab, typed, "{typed} anaanatsiaq ")
  tab.reload()
  tab.click("Clams")
  tab.click(css(".names .entry button"))
  tab.click("Save")
  tab.click(css(".names .entry button"))
  expect tab.value("Local name") == typed and tab.value("Who told us") == "{typed} anaanatsiaq "
  tab.click("Cancel")
  expect tab.count(css(".names .entry")) == 1 and tab.count(css(".name b")) == 0
}

test "the spaces in a name and in its source show on the page" {
  tab = open_in("Winter")
  tab.click("Clams")
  add_name(tab, "a b", "c d")
  narrow = tab.bounding_box(css(".token[aria-label=Clams] .label")).width
  add_name(tab, "a{" ".repeat(20)}b", "c{" ".repeat(20)}d")
  expect tab.bounding_box(css(".token[aria-label=Clams] .label")).width > narrow + 10.0
  sources = tab.bounding_boxes(css(".names .source"))
  expect sources[1].width > sources[0].width + 10.0 and tab.count(css(".name.typed")) == 2
}

test "every name is listed with its source, and the picture has the newest" {
  tab = open_in("Winter")
  tab.click("Ringed seals")
  add_name(tab, "natsiq", "Ataata")
  expect tab.texts(css(".names .name")) == ["ᓇᑦᑎᖅ nattiq", "natsiq"]
  expect tab.texts(css(".names .source"))
    == ["Starter word list, to check with a speaker", "Ataata"]
  expect tab.texts(css(".token[aria-label='Ringed seals'] small")) == ["natsiq"]
  tab.click("Change the name natsiq")
  tab.click("Remove")
  expect tab.texts(css(".token[aria-label='Ringed seals'] small")) == ["ᓇᑦᑎᖅ nattiq"]
}

test "removing one person's name leaves the same name from another" {
  tab = open_in("Winter")
  tab.click("Ringed seals")
  for source in ["Anaana", "Ataata"] { add_name(tab, "natsiq", source) }
  tab.click(css(".names .entry:last-child button"))
  tab.click("Remove")
  expect tab.texts(css(".names :is(.name, .source)"))[2..] == ["natsiq", "Anaana"]
  expect tab.texts(css(".token[aria-label='Ringed seals'] small")) == ["natsiq"]
}

test "a season can be given the community's own name" {
  tab = open_in("Summer")
  add_name(tab, "auyaq", "Ataata")
  expect tab.texts(css("[data-season=summer] small")) == ["auyaq"]
  expect tab.texts(css("[data-season=winter] small")) == ["ᐅᑭᐅᖅ ukiuq"]
}

test "a name needs its text and its source" {
  tab = open_in("Summer")
  add_name(tab, " ", "Ataata")
  expect problem(tab) == ["Type the name."]
  tab.type("Local name", "auyaq")
  tab.type("Who told us", "")
  tab.click("Save")
  expect problem(tab) == ["Say who told you this name."]
}

test "a name for a living thing that another tab has removed is refused, and stays in its form" {
  (tab, other) = (open_in("Winter"), open_in("Winter"))
  tab.click("Wolves")
  tab.click("Add a local name")
  tab.type("Local name", "amaruk")
  tab.type("Who told us", "Ataata")
  other.click("Wolves")
  remove_species(other, "Wolves")
  tab.click("Save")
  expect problem(tab) == ["They have just been removed from the web."]
  expect tab.value("Local name") == "amaruk" and tab.value("Who told us") == "Ataata"
  expect not stored_text(tab).contains("amaruk")
}

test "a zero-width space is refused as a name or a source, and is kept inside one" {
  tab = open_in("Summer")
  add_name(tab, "\u{200b}", "Anaana")
  expect problem(tab) == ["Type the name."]
  tab.type("Local name", "natsiq")
  tab.type("Who told us", "\u{200b}")
  tab.click("Save")
  expect problem(tab) == ["Say who told you this name."]
  tab.type("Local name", "nat\u{200b}siq")
  tab.type("Who told us", "Anaana")
  tab.click("Save")
  tab.reload()
  tab.click("Summer")
  tab.click("Change the name nat\u{200b}siq")
  expect tab.value("Local name") == "nat\u{200b}siq" and tab.value("Local name").char_count() == 7
}

test "a saved web whose name and source are only a zero-width space opens, with both unchanged" {
  saved = web_file.to_text(starter.web())
    .replace("ᐊᐅᔭᖅ aujaq", "\u{200b}")
    .replace("Starter lesson", "\u{200b}")
  tab = open_in("Summer")
  open_copy(tab, saved)
  tab.reload()
  choose(tab, "Save a copy")
  expect tab.downloads()[0].text() == saved
}

test "an earlier source is offered, but never replaces what was typed" {
  tab = open_in("Summer")
  add_name(tab, "auyaq", "Ataata Joanasie")
  tab.click("Add a local name")
  tab.type("Local name", "aujaq")
  tab.type("Who told us", "ataata")
  expect tab.texts(css("[role=listbox] [role=option]")) == ["Ataata Joanasie"]
  tab.press("enter")
  expect tab.texts(css(".names .source"))[1..] == ["Ataata Joanasie", "ataata"]
}
