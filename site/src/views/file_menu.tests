import test_tabs { BrowserTab, css, open_tab, role }
import ../steps {
  add_link, add_name, add_species, ask, choose, open_copy, open_file, open_in, store_text, tokens,
  trail,
}

with test_tabs

test "a copy opens on another computer, with its names as they were typed" {
  tab = open_in("Winter")
  add_species(tab, "Ravens")
  add_name(tab, " ᑐᓗᒐᖅ  Tulugaq", "anaanatsiaq ")
  choose(tab, "Save a copy")

  other = open_tab("/", browser: "library")
  open_copy(other, tab.downloads()[0].body)
  other.click("Ravens")
  other.click(css(".names .entry button"))
  expect other.value("Local name") == " ᑐᓗᒐᖅ  Tulugaq"
    and other.value("Who told us") == "anaanatsiaq "
}

test "a file that isn't a web changes nothing" {
  tab = open_in("Winter")
  open_file(tab, each("", "hello", `{}`, `{"species":{}}`).bytes)
  expect tab.is_visible("That file isn't a web that this page can open. Yours hasn't changed.")
  expect tokens(tab).size == 19 and tab.is_disabled("Undo")
}

test "starting again asks first, says how to begin, and can be undone" {
  tab = open_in("Winter")
  choose(tab, "Start an empty web")
  tab.click("Cancel")
  expect tokens(tab).size == 19

  choose(tab, "Start an empty web")
  tab.click("Replace")
  expect tokens(tab).is_empty() and tab.count(css(".examples button")) == 0
  expect tab.is_visible("Add the first living thing")
  tab.click("Notebook")
  expect tab.is_visible("There are no links yet.")
  tab.click("What if?")
  tab.click("Undo")
  expect tokens(tab).size == 19
}

test "a replacement that changes nothing clears the trail, but only after a yes" {
  tab = open_in("Winter")
  ask(tab, "Arctic cod", "Ringed seals")
  choose(tab, "Go back to the starter")
  tab.click("Cancel")
  expect trail(tab) == ["Fewer Arctic cod", "Ringed seals"]

  choose(tab, "Go back to the starter")
  tab.click("Replace")
  expect trail(tab).is_empty() and tab.is_disabled("Undo")
  expect tab.texts(css(".seasons [aria-pressed=true] b")) == ["Winter"]
}

test "when the browser can't save, the page says so, and a copy has the change" {
  tab = open_in("Winter")
  tab.set_storage_full(true)
  add_species(tab, "Ravens")
  add_species(tab, "Hares")
  tab.click("Save a copy now")
  expect tab.downloads()[0].body.contains("Ravens") and tab.downloads()[0].body.contains("Hares")
}

test "saved text that can't be read is reported, and can be rescued" {
  tab = open_in("Winter")
  expect tab.count(role(:alert)) == 0
  store_text(tab, `{"species": "nanuq`)
  tab.reload()
  tab.click("Download what was saved")
  expect tab.downloads()[0].body == `{"species": "nanuq`.bytes
}

test "a link that the browser couldn't save isn't called saved, or left without a question" {
  tab = open_in("Winter")
  tab.set_storage_full(true)
  add_link(tab, "Wolves", "Lemmings", ["Winter"], "Ataata")
  is_called_saved = tab.screen().contains("Saved: Wolves eat Lemmings.")
  tab.reload()
  expect (is_called_saved, tab.browser_messages()) == (false, ["Leave site?"])
}

type Work = name | link | living_thing | move | removal | new_web | undo

fn work_on(tab: BrowserTab, work: Work) {
  match work {
    :name => add_name(tab, "tulugaq", "Ataata")
    :link => add_link(tab, "Wolves", "Lemmings", ["Winter"], "Ataata")
    :living_thing => add_species(tab, "Ravens")
    :move => tab.press_in("Wolves", "down")
    :removal => {
      tab.click("Wolves")
      steps.remove_species(tab, "Wolves")
    }
    :new_web => {
      choose(tab, "Start an empty web")
      tab.click("Replace")
      if tab.is_visible("Replace anyway") { tab.click("Replace anyway") }
    }
    :undo => tab.click("Undo")
  }
}

test "the browser asks before leaving exactly when some work hasn't been saved" {
  set_time_limit(120s)
  (work, is_full) = (Work.all[each(0..Work.all.size)], each(true, false))
  tab = open_in("Winter")
  work_on(tab, :move)
  tab.set_storage_full(is_full)
  work_on(tab, work)
  expect tab.screen().contains("Saved") == (work == :link and not is_full)
  tab.reload()
  expect tab.browser_messages().has("Leave site?") == is_full
}

const damaged = `{"species": "nanuq`

fn open_damaged() -> BrowserTab {
  tab = open_in("Winter")
  store_text(tab, damaged)
  tab.reload()
  tab
}

fn rescue(tab: BrowserTab) -> Text {
  choose(tab, "Download the web that couldn't be read")
  tab.downloads()[0].text()
}

test "a web that can't be read can still be rescued after a pupil has moved an animal" {
  tab = open_damaged()
  work_on(tab, :move)
  expect rescue(tab) == damaged
}

test "no work, and no reload, takes away the way to rescue a web that couldn't be read" {
  set_time_limit(120s)
  tab = open_damaged()
  work = Work.all[each(0..Work.all.size)]
  if work == :undo { work_on(tab, :move) }
  work_on(tab, work)
  if each(true, false) { tab.reload() }
  expect rescue(tab) == damaged
}

test "no rescue is offered if the web could always be read" {
  tab = open_in("Winter")
  work_on(tab, :move)
  tab.click("File")
  expect tab.is_visible("Save a copy")
    and not tab.is_visible("Download the web that couldn't be read")
}

test "the menu has room for its longest choices" {
  set_time_limit(120s)
  tab = open_damaged()
  tab.resize(each(360, 1280), 800)
  for work in [Work.move, :new_web] { work_on(tab, work) }
  tab.click("File")
  expect tab.is_visible("Bring back the web that was replaced")
  expect tab.is_visible("Download the web that couldn't be read")
  expect not tab.overflows_horizontally(css(".choices, .choices button"))
}
