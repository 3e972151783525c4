import random
import test_tabs { BrowserTab, css }
import ../rules/food_web { Link, LocalName }
import ../rules/small_webs { add_living_thing, starter_after }
import ../steps {
  add_link, add_name, add_species, choose, has_arrow, kept_key, open_copy, open_file, open_in,
  store_text, stored_text, tokens,
}

with test_tabs

const bring_back = "Bring back the web that was replaced"
const no_room = "This browser has no room to keep your web"

fn replace_by(tab: BrowserTab, item: Str) {
  choose(tab, item)
  tab.click("Replace")
}

fn is_offered(tab: BrowserTab) -> Bool {
  tab.click("File")
  offered = tab.is_visible(bring_back)
  tab.press("escape")
  offered
}

// The living things that the class has added to the starter.
fn added(tab: BrowserTab) -> List<Text> {
  if tab.is_visible("Whole web") { tab.click("Whole web") }
  tokens(tab)[starter.web().species.size..].list()
}

// Keeps a web that has Ravens, and goes on with one that has Hares.
fn open_with_ravens_kept() -> BrowserTab {
  tab = open_in("Winter")
  add_species(tab, "Ravens")
  replace_by(tab, "Go back to the starter")
  add_species(tab, "Hares")
  tab
}

test "a web comes back after the starter, an empty web and a reload, as one step for Undo" {
  tab = open_in("Winter")
  expect not is_offered(tab)
  tab.click("Ringed seals")
  add_name(tab, " natsiQ ", "Anaana")
  replace_by(tab, "Go back to the starter")
  replace_by(tab, "Start an empty web")
  tab.reload()
  expect is_offered(tab)
  replace_by(tab, bring_back)
  expect tab.count(css(".token[aria-label='Ringed seals'] small"), showing: " natsiQ ") == 1
  tab.click("Ringed seals")
  expect tab.texts(css(".names :is(.name, .source)"))
    == ["ᓇᑦᑎᖅ nattiq", "Starter word list, to check with a speaker", "natsiQ", "Anaana"]
  tab.click("Undo")
  expect tokens(tab).is_empty() and tab.is_disabled("Undo")
}

test "an empty web and the untouched starter aren't kept, but a little work on either is" {
  (is_empty, is_touched) = (each(true, false), each(true, false))
  tab = open_in("Winter")
  if is_empty { replace_by(tab, "Start an empty web") }
  if is_touched {
    if is_empty { add_name(tab, "ukiuq", "Ataata") } else { tab.press_in("Wolves", "down") }
  }

  replace_by(tab, "Go back to the starter")
  expect is_offered(tab) == is_touched
}

test "bringing a web back asks first, and keeps the one that it replaces" {
  tab = open_with_ravens_kept()
  choose(tab, bring_back)
  tab.click("Cancel")
  expect added(tab) == ["Hares"]
  for expected in ["Ravens", "Hares", "Ravens"] {
    replace_by(tab, bring_back)
    expect added(tab) == [expected]
  }
}

test "Undo and Redo of bringing a web back leave the other one kept" {
  (presses, in_use, kept) =
    each((1, "Hares", "Ravens"), (2, "Ravens", "Hares"), (3, "Hares", "Ravens"))
  tab = open_with_ravens_kept()
  replace_by(tab, bring_back)
  for button in ["Undo", "Redo", "Undo"][..presses] { tab.click(button) }
  tab.reload()
  expect added(tab) == [in_use]
  replace_by(tab, bring_back)
  expect added(tab) == [kept]
}

test "Undo and Redo trade the two webs only at the step that brought one back" {
  tab = open_with_ravens_kept()
  (hares, ravens) = (stored_text(tab), tab.stored(:unsent, kept_key))
  replace_by(tab, bring_back)
  add_species(tab, "Eiders")
  for (button, kept) in [
    ("Undo", some(hares)),
    ("Undo", ravens),
    ("Undo", ravens),
    ("Redo", ravens),
    ("Redo", some(hares)),
    ("Redo", some(hares)),
  ] {
    tab.click(button)
    expect tab.stored(:unsent, kept_key) == kept
  }

  expect added(tab) == ["Ravens", "Eiders"]
}

test "no other Undo takes the kept web away" {
  tab = open_with_ravens_kept()
  tab.click("Undo")
  open_copy(tab, text_with_entries(["theirs"]))
  tab.click("Undo")
  replace_by(tab, bring_back)
  add_species(tab, "Eiders")
  tab.click("Undo")
  tab.reload()
  replace_by(tab, bring_back)
  expect added(tab) == ["Ravens"]
}

test "a tab that was already open is offered the web that another replaced" {
  (tab, other) = (open_in("Winter"), open_in("Winter"))
  add_species(other, "Ravens")
  choose(tab, "Start an empty web")
  add_species(other, "Hares")
  tab.click("Replace")
  replace_by(other, bring_back)
  expect added(other) == ["Ravens", "Hares"] and added(tab) == ["Ravens", "Hares"]
}

// The starter, with an oddly typed link and name under each of these ids. A JavaScript object would
// put ids such as "10" and "9" in another order.
fn text_with_entries(ids: [Str]) -> Text {
  var web = starter.web()
  for id in ids {
    source: Text = " ᐊᑖᑕ  e\u{301} \"{id}\" "
    web.put_name(id, LocalName { subject: :species("seal"), text: " naTsiq {id}", source })
    web.put_link(id, Link {
      eater: "wolf",
      food: "fox",
      seasons: [:summer, :winter],
      source,
      note: id,
    })
  }

  web_file.to_text(web)
}

test "a web that a copy replaced comes back letter for letter, and in the same order" {
  (ours, theirs) = (text_with_entries(["9", "10", "2"]), text_with_entries(["2", "9", "10"]))
  tab = open_in("Winter")
  store_text(tab, ours)
  open_copy(tab, theirs)
  expect stored_text(tab) == theirs
  tab.reload()
  replace_by(tab, bring_back)
  expect stored_text(tab) == ours
}

test "a tab that missed another's saves keeps, and brings back, the newest webs" {
  tab = open_with_ravens_kept()
  store_text(tab, text_with_entries(["in use"]), is_heard: false)
  tab.store(:unsent, kept_key, text_with_entries(["kept"]), is_heard: false)
  replace_by(tab, bring_back)
  expect stored_text(tab) == text_with_entries(["kept"])
  expect tab.stored(:unsent, kept_key) == text_with_entries(["in use"])
}

test "with no room to keep a web, the class is told first, and can go on or cancel" {
  answer = each("Replace anyway", "Cancel")
  tab = open_with_ravens_kept()
  tab.set_storage_full(true)
  replace_by(tab, "Go back to the starter")
  expect tab.is_visible(no_room) and tokens(tab) == ["Hares"]
  tab.click(answer)
  expect added(tab) == if answer == "Cancel" { ["Hares"] } else { [] }

  // The web that was kept before still is.
  tab.set_storage_full(false)
  replace_by(tab, bring_back)
  expect added(tab) == ["Ravens"]
}

test "a web that there was no room for isn't offered, and the starter needs no room" {
  tab = open_in("Winter")
  tab.set_storage_full(true)
  replace_by(tab, "Start an empty web")
  expect tab.count(css("dialog")) == 0 and tokens(tab).is_empty()
  add_species(tab, "Ravens")
  replace_by(tab, "Go back to the starter")
  tab.click("Replace anyway")
  expect not is_offered(tab)
}

test "opening the same copy again leaves the kept web alone, unless ours has changed in between" {
  is_changed = each(false, true)
  pupils = web_file.to_text(starter_after(it => add_living_thing(edit it, "1", "Ravens")))
  tab = open_in("Winter")
  tab.click("Ringed seals")
  add_name(tab, "natsiq", "Anaana")
  open_copy(tab, pupils)
  tab.reload()
  if is_changed { add_link(tab, "Wolves", "Lemmings", ["Winter"], "Ataata") }
  open_copy(tab, pupils)
  tab.reload()
  replace_by(tab, bring_back)
  tab.click("Winter")
  expect added(tab) == if is_changed { ["Ravens"] } else { [] }
  expect has_arrow(tab, "lemming", "wolf") == is_changed
  expect tab.texts(css(".token[aria-label='Ringed seals'] small"))
    == [if is_changed { "ᓇᑦᑎᖅ nattiq" } else { "natsiq" }]
}

// All the ways back to an earlier web.
fn ways_back(tab: BrowserTab) -> (Text?, Bool, Bool) {
  (tab.stored(:unsent, kept_key), tab.is_enabled("Undo"), tab.is_enabled("Redo"))
}

test "any replacement keeps the work that it takes away, and loses nothing if it changes nothing" {
  set_time_limit(120s)
  var rng = random.new(u64(each(0..4))), met = Set<Bool>()
  (copies, blanks) = (
    [text_with_entries(["1", "2"]), text_with_entries(["2", "1"])],
    [web_file.to_text(starter.web()), web_file.to_text(FoodWeb.empty())],
  )
  tab = open_in("Winter")
  for _ in 0..30 {
    match rng.below(8) {
      0 => tab.reload()
      1 => if tab.is_enabled("Undo") { tab.click("Undo") }
      2 => if tokens(tab).has("Wolves") { tab.press_in("Wolves", "down") }
      else => {}
    }

    (was, ways) = (stored_text(tab), ways_back(tab))
    match rng.below(8) {
      0 => choose(tab, "Go back to the starter")
      1 => choose(tab, "Start an empty web")
      2 | 3 if ways.0 is not none => choose(tab, bring_back)
      4 => open_file(tab, was.bytes)
      else => open_file(tab, copies[rng.below(2)].bytes)
    }

    tab.click("Replace")
    met.add(stored_text(tab) == was)
    if stored_text(tab) == was {
      expect ways_back(tab) == ways
    } else {
      expect ways_back(tab) == (if blanks.has(was) { ways.0 } else { was }, true, false)
    }
  }

  expect met.size == 2
}

test "a replacement that changes nothing needs no room" {
  tab = open_with_ravens_kept()
  (was, ways) = (stored_text(tab), ways_back(tab))
  tab.set_storage_full(true)
  open_copy(tab, was)
  expect tab.count(css("dialog, [role=alert]")) == 0
  expect stored_text(tab) == was and ways_back(tab) == ways
}

test "opening a copy of work that couldn't be saved saves it, and leaves the kept web alone" {
  tab = open_with_ravens_kept()
  tab.set_storage_full(true)
  add_species(tab, "Eiders")
  tab.click("Save a copy now")
  tab.set_storage_full(false)
  open_copy(tab, tab.downloads()[0].body)
  tab.reload()
  expect added(tab) == ["Hares", "Eiders"]
  replace_by(tab, bring_back)
  expect added(tab) == ["Ravens"]
}
