import random
import test_tabs { BrowserTab, css }
import ../rules/web_file
import ../steps {
  add_link, add_name, open_copy, open_in, store_text, store_web, stored_text, stored_web,
}

with test_tabs

fn winter_name(tab: BrowserTab) -> List<Text> { tab.texts(css("[data-season=winter] small")) }

fn winter_names(tab: BrowserTab) -> List<Text> { tab.texts(css(".names .name"))[1..].list() }

// The starter, with more names for winter. Each name is its own id.
fn text_with_winter_names(names: [Str]) -> Text {
  var named = starter.web()
  for text in names {
    named.put_name(text, LocalName { subject: :season(:winter), text, source: "Ataata" })
  }

  web_file.to_text(named)
}

test "the newest name stays the newest through a correction, a removal, Undo and a reload" {
  tab = open_in("Winter")
  for name in ["first", "second", "third"] { add_name(tab, name, "Ataata") }
  tab.click("Change the name first")
  tab.type("Local name", "First")
  tab.click("Save")
  tab.click("Change the name second")
  tab.click("Remove")
  expect winter_names(tab) == ["First", "third"] and winter_name(tab) == ["third"]
  tab.click("Undo")
  expect winter_names(tab) == ["First", "second", "third"]
  tab.click("Polar bears")
  steps.remove_species(tab, "Polar bears")
  tab.reload()
  tab.click("Winter")
  expect winter_names(tab) == ["First", "second", "third"] and winter_name(tab) == ["third"]
}

// A JavaScript object would put keys like these in numerical order.
test "a copy's names keep their order, whatever their ids" {
  tab = open_in("Winter")
  open_copy(tab, text_with_winter_names(["9", "10", "2"]))
  tab.reload()
  tab.click("Winter")
  expect winter_names(tab) == ["9", "10", "2"] and winter_name(tab) == ["2"]
}

test "a copy that differs only in which name is newest is opened, and can be undone" {
  tab = open_in("Winter")
  open_copy(tab, text_with_winter_names(["ukiuk", "ukiuq"]))
  open_copy(tab, text_with_winter_names(["ukiuq", "ukiuk"]))
  expect winter_name(tab) == ["ukiuk"]
  tab.click("Undo")
  expect winter_name(tab) == ["ukiuq"]
  tab.click("Redo")
  expect winter_name(tab) == ["ukiuk"]
}

test "saving a name unchanged leaves nothing to undo" {
  tab = open_in("Winter")
  tab.click("Change the name ᐅᑭᐅᖅ ukiuq")
  tab.click("Save")
  expect tab.is_disabled("Undo")
}

test "tabs that are filling in forms at once all keep what they typed" {
  (first, second, third) = (open_in("Winter"), open_in("Winter"), open_in("Winter"))
  for (tab, name) in [(first, "ukiuk"), (second, "ukiuq")] {
    tab.click("Add a local name")
    tab.type("Local name", name)
    tab.type("Who told us", "Ataata")
  }

  add_link(third, "Wolves", "Lemmings", ["Winter"], "Anaana")
  second.click("Save")
  first.click("Save")
  for tab in [first, second, third] {
    expect winter_names(tab) == ["ukiuq", "ukiuk"] and tab.count(css(".arrow")) == 13
  }
}

test "a tab that missed another's save keeps that name when it adds one, or undoes its own" {
  tab = open_in("Winter")
  add_name(tab, "mine", "Ataata")
  store_text(tab, text_with_winter_names(["mine", "theirs"]), is_heard: false)
  if each(true, false) { add_name(tab, "later", "Ataata") }
  while tab.is_enabled("Undo") { tab.click("Undo") }
  tab.reload()
  tab.click("Winter")
  expect winter_names(tab) == ["mine", "theirs"]
}

test "Redo doesn't erase a save that the tab missed" {
  tab = open_in("Winter")
  add_name(tab, "mine", "Ataata")
  tab.click("Undo")
  store_text(tab, text_with_winter_names(["theirs"]), is_heard: false)
  tab.click("Redo")
  expect winter_names(tab) == ["theirs"] and tab.is_disabled("Redo")
}

test "Undo and Redo go a step at a time while the browser can't save" {
  tab = open_in("Winter")
  add_name(tab, "saved", "Ataata")
  tab.set_storage_full(true)
  for name in ["first", "second"] { add_name(tab, name, "Ataata") }
  tab.click("Undo")
  expect winter_names(tab) == ["saved", "first"]
  tab.click("Redo")
  expect winter_names(tab) == ["saved", "first", "second"]
}

test "Undo and Redo in a tab that couldn't save don't erase what another has saved since" {
  (tab, button) = (open_in("Winter"), each("Undo", "Redo"))
  tab.set_storage_full(true)
  add_name(tab, "mine", "Ataata")
  if button == "Redo" { tab.click("Undo") }
  tab.set_storage_full(false)
  store_text(tab, text_with_winter_names(["theirs"]))
  tab.click(button)
  expect stored_text(tab) == text_with_winter_names(["theirs"])
  expect tab.is_visible("Save a copy now")
}

// Another tab adds a name to whatever is saved.
fn add_elsewhere(tab: BrowserTab, text: Str, is_heard: Bool) {
  var saved = stored_web(tab)
  saved.put_name(text, LocalName { subject: :season(:summer), text, source: "Anaana" })
  store_web(tab, saved, is_heard: is_heard)
}

type Event = move | undo | redo | storage_fills | their_save | their_missed_save

test "no run of changes, Undo, Redo and full storage erases a name that another tab saved" {
  set_time_limit(120s)
  var rng = random.new(u64(each(0..8))), theirs = List<Text>()
  tab = open_in("Winter")
  for turn in 0..30 {
    event = Event.all[rng.below(Event.all.size)]
    tab.set_storage_full(event == :storage_fills)
    match event {
      :move | :storage_fills => tab.press_in("Wolves", "down")
      :undo => if tab.is_enabled("Undo") { tab.click("Undo") }
      :redo => if tab.is_enabled("Redo") { tab.click("Redo") }
      :their_save | :their_missed_save => {
        theirs.push("name {turn}")
        add_elsewhere(tab, "name {turn}", event == :their_save)
      }
    }

    expect stored_web(tab).names.keys()[starter.web().names.size..] == theirs
  }
}

test "each form warns before it replaces another tab's correction, and keeps what was typed" {
  (button, field, saved_field) = each(
    ("Change Wolves", "Name", `"name":"Wolves"`),
    ("Change the name ᐊᒪᕈᖅ amaruq", "Local name", `"text":"ᐊᒪᕈᖅ amaruq"`),
    ("Change Wolves eat Caribou, from Starter lesson", "Who told us", `"source":"Starter lesson"`),
  )
  theirs = text_with_winter_names([]).replace(saved_field, saved_field.cut(':').0 + `:"theirs"`)
  tab = open_in("Winter")
  tab.click("Wolves")
  tab.click(button)
  tab.type(field, "mine")
  store_text(tab, theirs, is_heard: each(true, false))
  tab.click("Save")
  expect tab.has_text(css("dialog [role=alert]"), "Another tab has changed this")
  expect stored_text(tab) == theirs and tab.value(field) == "mine"
  tab.click("Save")
  expect stored_text(tab).contains(`"mine"`)
  tab.click("Undo")
  expect stored_text(tab) == theirs
}

test "any number of arrow presses on one living thing are one step, so Undo reaches what's before" {
  set_time_limit(120s)
  tab = open_in("Winter")
  tab.click("Wolves")
  steps.remove_species(tab, "Wolves")
  without_wolves = stored_web(tab)
  tab.focus("Belugas")
  for _ in 0..105 {
    for key in ["up", "down"] { tab.press(key) }
  }

  tab.press("up")
  expect stored_web(tab).species["beluga"].spot == Spot { x: 810, y: 395 }
  tab.click("Undo")
  expect stored_web(tab).species["beluga"].spot == Spot { x: 810, y: 415 }
  expect stored_web(tab) == without_wolves
  tab.click("Undo")
  expect stored_web(tab) == starter.web() and steps.has_arrow(tab, "caribou", "wolf")
}

test "arrow presses on two living things are two steps" {
  tab = open_in("Winter")
  for name in ["Belugas", "Belugas", "Murres", "Murres"] { tab.press_in(name, "down") }
  tab.click("Undo")
  expect ["beluga", "murre"].map(id => stored_web(tab).species[id].spot.y) == [455, 90]
  tab.click("Undo")
  expect stored_web(tab) == starter.web() and tab.is_disabled("Undo")
}

test "Undo has the last 200 steps" {
  set_time_limit(120s)
  tab = open_in("Winter")
  for turn in 0..201 {
    tab.press_in(["Belugas", "Arctic char"][turn % 2], ["down", "down", "up", "up"][turn % 4])
  }

  for _ in 0..200 { tab.click("Undo") }
  expect tab.is_disabled("Undo") and stored_web(tab).species["beluga"].spot.y == 435
}

// A plain model of Undo. `stops` has each web that it should stop at, and `at` is the one in use.
data Stops { stops: List<FoodWeb>, at: Int = 0, pressed_on: Text? = none }

// Takes in the web after something was done, which may have been a press on a living thing.
fn Stops.note(edit self, now: FoodWeb, pressed_on: Text?) {
  if now == @stops[@at] { return }
  if pressed_on is none or pressed_on != @pressed_on { @at += 1 }
  (@stops, @pressed_on) = (@stops[..@at].list() + [now], pressed_on)
}

fn Stops.go(edit self, tab: BrowserTab, button: Str, to: Int) {
  expect tab.is_enabled(button) == (0 <= to < @stops.size)
  if tab.is_disabled(button) { return }
  tab.click(button)
  (@at, @pressed_on) = (to, none)
  expect stored_web(tab) == @stops[to]
}

// Murres stand near the top, so most presses of "up" on them change nothing.
const presses = [("Belugas", "down"), ("Murres", "up"), ("Murres", "left")]

test "Undo and Redo stop after each run of arrow presses or other change, and nowhere else" {
  set_time_limit(120s)
  var rng = random.new(u64(each(0..6))), model = Stops { stops: [starter.web()] }
  tab = open_in("Winter")
  for turn in 0..50 {
    match rng.below(12) {
      0 | 1 => model.go(tab, "Undo", model.at - 1)
      2 => model.go(tab, "Redo", model.at + 1)
      3 => {
        add_name(tab, "name {turn}", "Ataata")
        model.note(stored_web(tab), none)
      }
      4 => {
        add_elsewhere(tab, "name {turn}", true)
        model = Stops { stops: [stored_web(tab)] }
      }
      else => {
        (name, key) = presses[rng.below(presses.size)]
        tab.press_in(name, key)
        model.note(stored_web(tab), name)
      }
    }

    expect tab.is_enabled("Undo") == (model.at > 0)
  }
}

// Two names or links that are the same in every way are still two.
test "adding or removing a name or a link leaves its twins, and all else, as they were" {
  set_time_limit(120s)
  (is_link, removed) = (each(true, false), each(1, 2, 3))
  tab = open_in("Winter")
  tab.click("Clams")
  for _ in 0..3 {
    before = stored_web(tab)
    if is_link {
      add_link(tab, "Clams", "Copepods", ["Winter"], "Anaana")
    } else {
      add_name(tab, "ammuumajuq", "Anaana")
    }

    expect is_one_more(stored_web(tab), before, is_link, 0)
  }

  before = stored_web(tab)
  entries = if is_link { "[data-side=food] .now" } else { ".names" }
  tab.click(css("{entries} .entry:nth-child({removed + 1}) button"))
  tab.click("Remove")
  expect is_one_more(before, stored_web(tab), is_link, 3 - removed)
}

// Whether `more` is just `fewer` and one link or name, which has `later` others after it.
fn is_one_more(more: FoodWeb, fewer: FoodWeb, is_link: Bool, later: Int) -> Bool {
  var links = more.links.entry_list(), names = more.names.entry_list()
  if is_link {
    _ = links.remove(links.size - 1 - later)
  } else {
    _ = names.remove(names.size - 1 - later)
  }

  links == fewer.links.entry_list()
    and names == fewer.names.entry_list()
    and more.species == fewer.species
}
