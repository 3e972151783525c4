import test_tabs { BrowserTab, css }
import ../rules/food_web { FoodWeb, LocalName }
import ../rules/seasons { Season }
import ../rules/small_webs {
  add_living_thing, in_winter, name_for, starter_after, with_seals_called,
}
import ../rules/species { Species, Spot }
import ../rules/starter
import ../rules/web_file
import ../steps {
  add_link, add_name, add_species, ask, choose, kept_key, open_in, problem, store_web, stored_web,
  tokens, trail, verdict,
}

with test_tabs

fn with_ravens() -> FoodWeb {
  starter_after(it => {
    add_living_thing(edit it, "a1", "Ravens")
    it.put_name("a2", name_for("a1", " tulugaQ ", "Anaana"))
    it.put_link("a3", in_winter("a1", "lemming", "Anaana"))
  })
}

fn list_file(tab: BrowserTab, bytes: [u8]) {
  tab.add_file("a.json", "application/json", bytes)
  tab.click("File")
  tab.type(css("input[type=file][multiple]"), "a.json")
}

fn list(tab: BrowserTab, web: FoodWeb) { list_file(tab, web_file.to_text(web).bytes) }

// A test can only choose one file at a time, so it drops several on the button.
fn list_all(tab: BrowserTab, files: [(Text, Text)]) {
  for (name, text) in files { tab.add_file(name, "application/json", text.bytes) }
  tab.click("File")
  tab.drop_files("Add from copies", files.map(file => file.0[..]))
}

fn ticked(tab: BrowserTab) -> List<Text> { tab.texts(css("label:has(:checked) .title")) }

fn unticked(tab: BrowserTab) -> List<Text> { tab.texts(css("label:not(:has(:checked)) .title")) }

fn press(tab: BrowserTab, title: Str) { tab.click(css("label .title", text: title)) }

fn counted(tab: BrowserTab) -> Text { tab.texts(css(".counts"))[0] }

fn sizes(tab: BrowserTab) -> (Int, Int, Int) {
  web = stored_web(tab)
  (web.species.size, web.links.size, web.names.size)
}

fn is_labeled(tab: BrowserTab, species: Str, name: Str) -> Bool {
  label = css(".token[aria-label='{species}'] small")
  tab.count(label, showing: name) == 1 and tab.texts(label) == [name.trim()]
}

fn names_on_card(tab: BrowserTab, species: Str) -> List<Text> {
  tab.click(css(".token[aria-label='{species}']"))
  tab.texts(css(".names .name"))
}

test "a copy's work is listed whole, can be canceled, and is added as one step for Undo" {
  tab = open_in("Winter")
  add_link(tab, "Wolves", "Lemmings", ["Winter"], "Ataata")
  list(tab, with_ravens())
  expect tab.texts(css("dialog li:has(:checked)")) == [
    "Ravens In the air In a.json",
    "Ravens eat Lemmings Winter Who told us: Anaana In a.json",
    "tulugaQ for Ravens Who told us: Anaana In a.json",
  ]
  expect unticked(tab).is_empty() and counted(tab) == "Ticked: 1 living thing, 1 link and 1 name"
  tab.click("Cancel")
  expect sizes(tab) == (19, 26, 20)

  list(tab, with_ravens())
  tab.click("Add")
  expect sizes(tab) == (20, 27, 21) and is_labeled(tab, "Ravens", " tulugaQ ")
  expect stored_web(tab).names.values().last() == name_for("a1", " tulugaQ ", "Anaana")

  list(tab, with_ravens())
  expect tab.is_visible("There's nothing new to add.") and tab.is_disabled("Add")
  tab.click("Cancel")
  tab.click("Undo")
  tab.click("File")
  expect sizes(tab) == (19, 26, 20) and not tab.is_visible("Bring back the web that was replaced")
}

test "copies are taken in the order of their names, and one that can't be opened is named" {
  second = starter_after(it => {
    add_living_thing(edit it, "b1", "Ptarmigan")
    add_living_thing(edit it, "b2", " ravens")
    it.put_name("b3", name_for("b2", "tulugaq", "Ataata"))
    it.put_link("b4", in_winter("b2", "lemming", "Anaana"))
    it.put_link("b5", in_winter("b2", "lemming", "anaana"))
  })

  tab = open_in("Winter")
  list_all(tab, [
    ("b.json", web_file.to_text(second)),
    ("a.json", web_file.to_text(with_ravens())),
    ("c.json", `{}`),
  ])
  expect problem(tab) == ["c.json isn't a web that this page can open."]
  expect counted(tab) == "Ticked: 2 living things, 2 links and 2 names" and unticked(tab).is_empty()
  expect tab.texts(css("[data-kind=other-names] p"))
    == ["ravens in b.json are the Ravens in a.json."]
  tab.click("Add")
  expect sizes(tab) == (21, 27, 22) and tokens(tab)[19..] == ["Ravens", "Ptarmigan"]
  expect (stored_web(tab).species["a1"].spot.x - stored_web(tab).species["b1"].spot.x).abs() > 100
  expect is_labeled(tab, "Ravens", "tulugaq")
  expect names_on_card(tab, "Ravens") == ["tulugaQ", "tulugaq"]
}

test "file names are in the order that a folder shows them in" {
  tab = open_in("Winter")
  list_all(tab, [("B.json", ""), ("a 10.json", ""), ("a 9.json", "")])
  expect problem(tab).map(it => "{it.cut('.').0}") == ["a 9", "a 10", "B"]
}

test "the question that's being asked uses an added link at once" {
  tab = open_in("Winter")
  ask(tab, "Arctic cod", "Ringed seals")
  expect verdict(tab)[0] == "Likely to fall"
  list(tab, starter_after(it => it.put_link("1", in_winter("seal", "amphipod", "Ataata"))))
  tab.click("Add")
  expect verdict(tab)[0] == "Uncertain" and trail(tab) == ["Fewer Arctic cod", "Ringed seals"]
  expect tab.count(css(".route")) == 2
  expect tab.texts(css(".route[data-tone=rise] :is(.stop b, .source)"))
    == ["Fewer Arctic cod", "Starter lesson", "More Amphipods", "Ataata", "More Ringed seals"]
  tab.click("Freeze-up")
  expect verdict(tab)[0] == "Likely to fall"
}

fn correct(tab: BrowserTab, name: Str, corrected: Str) {
  tab.click("Change the name {name}")
  tab.type("Local name", corrected)
  tab.type("Who told us", "Anaana")
  tab.click("Save")
}

test "an old copy doesn't bring back what we removed or corrected, unless a new link needs it" {
  tab = open_in("Winter")
  tab.click("Wolves")
  steps.remove_species(tab, "Wolves")
  tab.click("Ringed seals")
  correct(tab, "ᓇᑦᑎᖅ nattiq", "natsiq")
  tab.click("Whole web")
  list(tab, with_ravens())
  expect ticked(tab) == ["Ravens", "Ravens eat Lemmings", "tulugaQ for Ravens"]
  expect unticked(tab)
    == ["Wolves", "Wolves eat Caribou", "ᓇᑦᑎᖅ nattiq for Ringed seals", "ᐊᒪᕈᖅ amaruq for Wolves"]
  tab.click("Add")
  expect is_labeled(tab, "Ringed seals", "natsiq") and not tokens(tab).has("Wolves")
  expect sizes(tab) == (19, 25, 20)

  list(tab, starter_after(it => it.put_link("1", in_winter("wolf", "lemming", "Ataata"))))
  expect ticked(tab) == ["Wolves", "Wolves eat Lemmings"]
  expect counted(tab) == "Ticked: 1 living thing, 1 link and 0 names"
  press(tab, "Wolves")
  expect ticked(tab).is_empty() and tab.is_disabled("Add")
  press(tab, "ᐊᒪᕈᖅ amaruq for Wolves")
  expect ticked(tab) == ["Wolves", "ᐊᒪᕈᖅ amaruq for Wolves"]
}

test "a living thing that was removed from the trail isn't back on it when it's added again" {
  tab = open_in("Winter")
  for name in ["Caribou", "Wolves"] { tab.click(name) }
  steps.remove_species(tab, "Wolves")
  list(tab, starter.web())
  press(tab, "Wolves")
  tab.click("Add")
  expect tokens(tab).has("Wolves") and trail(tab) == ["Caribou"]
}

test "another version of a name is shown beside ours, and adding it keeps both" {
  tab = open_in("Winter")
  tab.click("Caribou")
  add_name(tab, "tuktuu", "Anaana")
  choose(tab, "Save a copy")
  correct(tab, "tuktuu", "tuktu")
  list_file(tab, tab.downloads()[0].body)
  expect ticked(tab).is_empty() and unticked(tab) == ["tuktuu for Caribou"]
  expect tab.texts(css("li .ours"))
    == ["Our version, which stays tuktu for Caribou Who told us: Anaana"]
  press(tab, "tuktuu for Caribou")
  tab.click("Add")
  expect names_on_card(tab, "Caribou") == ["ᑐᒃᑐ tuktu", "tuktu", "tuktuu"]

  tab.click("Whole web")
  list(tab, with_seals_called("natsiq"))
  expect ticked(tab) == ["natsiq for Ringed seals"]
  expect tab.texts(css(".ours .title")) == ["ᓇᑦᑎᖅ nattiq for Ringed seals"]
  tab.click("Add")
  expect is_labeled(tab, "Ringed seals", "natsiq")
  expect names_on_card(tab, "Ringed seals") == ["ᓇᑦᑎᖅ nattiq", "natsiq"]
}

test "another version of a link is shown beside ours, and arrives just as it was typed" {
  theirs = Link {
    ..in_winter("wolf", "fox", " ᐊᑖᑕ  a"),
    seasons: [:summer, :winter],
    note: "Two  pups",
  }

  tab = open_in("Winter")
  ours = starter_after(it => it.put_link("1", in_winter("wolf", "lemming", "Ataata")))
  store_web(tab, ours)
  list(tab, starter_after(it => it.put_link("1", theirs)))
  expect tab.texts(css("dialog li:not(:has(:checked)) > *")) == [
    "Wolves eat Arctic foxes Winter, Summer Two pups Who told us: ᐊᑖᑕ a In a.json",
    "Our version, which stays Wolves eat Lemmings Winter Who told us: Ataata",
  ]
  expect tab.count(css("label .typed"), showing: " ᐊᑖᑕ  a") == 1
  press(tab, "Wolves eat Arctic foxes")
  tab.click("Add")
  expect stored_web(tab).links.values() == ours.links.values() + [theirs]
}

fn remove_seals_starter_name(tab: BrowserTab) {
  tab.click("Ringed seals")
  tab.click("Change the name ᓇᑦᑎᖅ nattiq")
  tab.click("Remove")
  tab.click("Whole web")
}

test "an old copy doesn't undo a correction that was added from a newer one" {
  (week1, week2) = (with_seals_called("natsik"), with_seals_called("natsiq"))
  tab = open_in("Winter")
  list(tab, week2)
  expect ticked(tab) == ["natsiq for Ringed seals"]
  tab.click("Add")
  tab.reload()
  list(tab, week1)
  expect ticked(tab).is_empty() and unticked(tab) == ["natsik for Ringed seals"]
  expect tab.texts(css(".ours .title"))
    == ["ᓇᑦᑎᖅ nattiq for Ringed seals", "natsiq for Ringed seals"]
  tab.click("Cancel")

  remove_seals_starter_name(tab)
  list(tab, week1)
  expect ticked(tab).is_empty() and tab.texts(css(".ours .title")) == ["natsiq for Ringed seals"]
  press(tab, "natsik for Ringed seals")
  tab.click("Add")
  expect names_on_card(tab, "Ringed seals") == ["natsiq", "natsik"]
}

fn with_no_caribou_eaten_in(dropped: [Season]) -> FoodWeb {
  starter_after(it => {
    was = it.links["wolf-caribou"]
    seasons = was.seasons.filter(season => not dropped.has(season))
    it.put_link("wolf-caribou", Link { ..was, seasons, source: "Ataata" }, seen: was)
  })
}

test "an old copy doesn't put back a season that a newer one took off a link" {
  tab = open_in("Winter")
  list(tab, with_no_caribou_eaten_in([:summer, :winter]))
  tab.click("Add")
  tab.click("Wolves")
  tab.click("Change Wolves eat Caribou, from Starter lesson")
  tab.click("Remove")
  ask(tab, "Wolves", "Caribou")
  list(tab, with_no_caribou_eaten_in([:summer]))
  expect tab.texts(css("dialog li:not(:has(:checked)) > *")) == [
    "Wolves eat Caribou Winter, Early spring, Spring, Early fall, Freeze-up Who told us: Ataata In a.json",
    "Our version, which stays Wolves eat Caribou Early spring, Spring, Early fall, Freeze-up Who told us: Ataata",
  ]
  expect tab.is_disabled("Add")
  tab.click("Cancel")
  expect verdict(tab)[0] == "No short route"
}

fn laptops_copy(seals: Str, seasons: List<Season>) -> Text {
  web_file.to_text(starter_after(it => {
    it.put_name("1", name_for("seal", seals, "Anaana"))
    it.put_name("2", name_for("caribou", "tuktuu", "Anaana"))
    it.put_link("3", Link { eater: "wolf", food: "lemming", seasons, source: "Ataata" })
  }))
}

fn list_mistakes_and_corrections(tab: BrowserTab) {
  list_all(tab, [
    ("who-eats-whom.json", laptops_copy("natsik", [:winter, :summer])),
    ("who-eats-whom (1).json", laptops_copy("natsiq", [:summer])),
  ])
}

test "two versions from one laptop start unticked, each beside the other, for the class to choose" {
  tab = open_in("Winter")
  list_mistakes_and_corrections(tab)
  expect ticked(tab) == ["tuktuu for Caribou"] and tab.count(css("li:has(:checked) > *")) == 1
  versions = [
    "Wolves eat Lemmings Summer Who told us: Ataata In who-eats-whom (1).json",
    "Wolves eat Lemmings Winter, Summer Who told us: Ataata In who-eats-whom.json",
    "natsiq for Ringed seals Who told us: Anaana In who-eats-whom (1).json",
    "natsik for Ringed seals Who told us: Anaana In who-eats-whom.json",
  ]
  expect tab.texts(css("dialog li:not(:has(:checked))"))
    == [(0, 1), (1, 0), (2, 3), (3, 2)].map(((own, other)) => {
      "{versions[own]} Another version in this list {versions[other]}"
    })

  press(tab, "natsiq for Ringed seals")
  tab.click(css("[data-kind=links] li:first-child input"))
  tab.click("Add")
  expect sizes(tab) == (19, 26, 22) and is_labeled(tab, "Ringed seals", "natsiq")
  ask(tab, "Wolves", "Lemmings")
  expect verdict(tab)[0] == "No short route"
}

test "ticking several versions keeps them all, in their files' order" {
  tab = open_in("Winter")
  list_mistakes_and_corrections(tab)
  for name in ["natsik", "natsiq"] { press(tab, "{name} for Ringed seals") }
  tab.click("Add")
  expect names_on_card(tab, "Ringed seals") == ["ᓇᑦᑎᖅ nattiq", "natsiq", "natsik"]
}

test "names that were typed separately aren't two versions, and nor is the starter's one of two" {
  tab = open_in("Winter")
  list_all(tab, ["natsik", "natsiq"].map(text => {
    web = starter_after(it => it.put_name(text, name_for("seal", text, "Anaana")))
    ("{text}.json", web_file.to_text(web))
  }))

  expect ticked(tab) == ["natsik for Ringed seals", "natsiq for Ringed seals"]
  expect tab.count(css("dialog li > *")) == 2
  tab.click("Cancel")

  remove_seals_starter_name(tab)
  list_all(tab, [
    ("starter.json", web_file.to_text(starter.web())),
    ("week2.json", web_file.to_text(with_seals_called("natsiq"))),
  ])
  expect unticked(tab) == ["ᓇᑦᑎᖅ nattiq for Ringed seals"]
  expect ticked(tab) == ["natsiq for Ringed seals"] and tab.count(css("dialog li > *")) == 2
}

test "a version that can't be added is still one of two" {
  files = [("a.json", "lemming"), ("b.json", "1")].map(((file, food)) => {
    (
      Text(file),
      web_file.to_text(starter_after(it => {
        add_living_thing(edit it, "1", "WOLVES")
        it.put_link("2", in_winter("wolf", food, "Ataata"))
      })),
    )
  })

  tab = open_in("Winter")
  list_all(tab, files)
  expect unticked(tab) == ["Wolves eat Lemmings", "Wolves eat WOLVES"]
  expect tab.texts(css(".other .title")) == ["Wolves eat WOLVES", "Wolves eat Lemmings"]
}

const why_not =
  "This can't be added: both ends are Wolves here, and a link joins two different living things."

test "the list says who a renamed living thing is, and why a link to itself can't be added" {
  theirs = starter_after(it => {
    wolves = it.species["wolf"]
    it.put_species("wolf", Species { ..wolves, name: "Grey wolves" }, seen: wolves)
    it.move_species("wolf", Spot { x: 300, y: 700 })
    add_living_thing(edit it, "1", "Wolves")
    it.put_link("2", in_winter("wolf", "lemming", "Ataata"))
    it.put_link("3", in_winter("1", "wolf", "Ataata"))
  })

  tab = open_in("Winter")
  list(tab, theirs)
  expect tab.texts(css("[data-kind=other-names] p")) == ["Grey wolves in a.json are our Wolves."]
  expect ticked(tab) == ["Wolves eat Lemmings"]
  expect tab.texts(css("li:has(:disabled) :is(.title, .why)"))
    == ["Wolves eat Grey wolves", why_not]
  tab.click("Add")
  expect sizes(tab) == (19, 26, 20) and stored_web(tab).species == starter.web().species
  expect steps.has_arrow(tab, "lemming", "wolf")
}

// Its WOLVES have this id, and turn out to be our Wolves.
fn with_wolves_eating_wolves(id: Str, source: Str) -> FoodWeb {
  starter_after(it => {
    add_living_thing(edit it, id, "WOLVES")
    it.put_link(id, Link { eater: id, food: "wolf", seasons: [:winter, :summer], source })
  })
}

test "a link that can't be added is listed once for each way that it was told" {
  tab = open_in("Winter")
  list_all(tab, [("a", "Ataata"), ("b", "Ataata"), ("c", "Anaana")].map(((id, source)) => {
    ("{id}.json", web_file.to_text(with_wolves_eating_wolves(id, source)))
  }))

  expect tab.texts(css("dialog li")) == [
    "WOLVES eat Wolves Winter, Summer Who told us: Ataata In a.json {why_not}",
    "WOLVES eat Wolves Winter, Summer Who told us: Anaana In c.json {why_not}",
  ]
  expect tab.is_visible("There's nothing new to add.") and tab.is_disabled("Add")
}

test "a link that can't be added comes after those that can, without our version beside it" {
  tab = open_in("Winter")
  store_web(tab, starter_after(it => it.put_link("1", in_winter("wolf", "fox", "Ataata"))))
  var theirs = with_wolves_eating_wolves("1", "Ataata")
  theirs.put_link("2", in_winter("wolf", "lemming", "Ataata"))
  list(tab, theirs)
  expect tab.texts(css("dialog li .title")) == ["Wolves eat Lemmings", "WOLVES eat Wolves"]
  expect tab.count(css("dialog li :disabled")) == 1 and tab.count(css("dialog li .why")) == 1
}

test "a link that couldn't be added is ticked once another tab has told its ends apart" {
  tab = open_in("Winter")
  list(tab, with_wolves_eating_wolves("1", "Ataata"))
  expect unticked(tab) == ["WOLVES eat Wolves"]
  store_web(tab, starter_after(it => add_living_thing(edit it, "1", "Sea wolves")))
  expect ticked(tab) == ["Sea wolves eat Wolves"] and tab.count(css("dialog li .why")) == 0
}

test "new names for a living thing and a season are listed as typed, and added" {
  tab = open_in("Winter")
  list(tab, starter_after(it => {
    it.put_name("1", name_for("seal", " natsiq ", "Anaana"))
    it.put_name("2", LocalName { subject: :season(:winter), text: "ukiuk", source: "Ataata" })
  }))

  expect ticked(tab) == ["natsiq for Ringed seals", "ukiuk for Winter"]
  expect tab.count(css("label .title"), showing: " natsiq  for Ringed seals") == 1
  tab.click("Add")
  expect tab.texts(css(".seasons [data-season=winter] .typed")) == ["ukiuk"]
}

test "adding leaves the kept web alone, and isn't called done if it couldn't be saved" {
  is_full = each(true, false)
  tab = open_in("Winter")
  kept = web_file.to_text(starter_after(it => it.remove_species("wolf")))
  tab.store(:unsent, kept_key, kept)
  list(tab, with_ravens())
  tab.set_storage_full(is_full)
  tab.click("Add")
  expect tab.screen().contains("Added 1 living thing, 1 link and 1 name.") == (not is_full)
  expect tab.is_visible("Save a copy now") == is_full and tab.stored(:unsent, kept_key) == kept
}

const updated = "Another tab has saved, so this list has been brought up to date."

test "another tab's work is kept, and the open list is brought up to date" {
  (tab, other) = (open_in("Winter"), open_in("Winter"))
  list(tab, with_ravens())
  expect problem(tab).is_empty()
  add_name(other, "ukiuq", "Ataata")
  add_species(other, "RAVENS")
  expect ticked(tab) == ["RAVENS eat Lemmings", "tulugaQ for RAVENS"] and problem(tab) == [updated]
  tab.click("Add")
  for either in [tab, other] {
    expect sizes(either) == (20, 26, 22) and is_labeled(either, "RAVENS", " tulugaQ ")
    expect either.texts(css(".seasons [data-season=winter] .typed")) == ["ukiuq"]
    expect names_on_card(either, "RAVENS") == ["tulugaQ"]
    expect either.texts(css("[data-side=food] .now b")) == ["Lemmings"]
  }

  tab.click("Undo")
  expect sizes(other) == (20, 25, 21) and tab.is_disabled("Undo")
}

test "after a save that this tab hadn't heard of, Add first updates the list, and keeps its ticks" {
  tab = open_in("Winter")
  list(tab, with_ravens())
  press(tab, "Ravens eat Lemmings")
  theirs = starter_after(it => add_living_thing(edit it, "1", "RAVENS"))
  store_web(tab, theirs, is_heard: false)
  tab.click("Add")
  expect stored_web(tab) == theirs and problem(tab) == ["{updated} Nothing has been added yet."]
  expect ticked(tab) == ["tulugaQ for RAVENS"] and unticked(tab) == ["RAVENS eat Lemmings"]
  tab.click("Add")
  expect sizes(tab) == (20, 25, 21)
}

test "two tabs that are adding the same copy add it once" {
  (tab, other) = (open_in("Winter"), open_in("Winter"))
  for either in [tab, other] { list(either, with_ravens()) }
  other.click("Add")
  expect tab.is_visible("There's nothing new to add.") and tab.is_disabled("Add")
  expect sizes(tab) == (20, 26, 21)
}

test "a living thing that another tab removes is listed, and ticked if a ticked link needs it" {
  (tab, other) = (open_in("Winter"), open_in("Winter"))
  list(tab, with_ravens())
  other.click("Lemmings")
  steps.remove_species(other, "Lemmings")
  expect ticked(tab) == ["Lemmings", "Ravens", "Ravens eat Lemmings", "tulugaQ for Ravens"]
  tab.click("Add")
  expect sizes(tab) == (20, 23, 20)
}

fn pupils_copy(pupil: Int) -> FoodWeb {
  source = "Anaanatsiaq".repeat(6)
  starter_after(it => {
    for bird in ["{pupil}a", "{pupil}b"] { add_living_thing(edit it, bird, "Birds {bird}") }
    for index, food in starter.web().species.keys()[..9] {
      it.put_link("{pupil} {index}", in_winter("{pupil}a", food, source))
      it.put_name("{pupil} {index}", name_for(food, "ᓇᑦᑎᖅ {pupil}", source))
    }
  })
}

test "with thirty copies listed, Add and Cancel are in reach on a laptop and a phone" {
  set_time_limit(120s)
  (width, height) = each((1366, 768), (390, 800), (740, 360))
  tab = open_in("Winter")
  list_all(tab, List.filled_by(30, i => ("{i}.json", web_file.to_text(pupils_copy(i)))))
  tab.resize(width, height)
  expect counted(tab) == "Ticked: 60 living things, 270 links and 270 names"
  expect tab.count(css("dialog li")) == 600
  expect not tab.overflows_horizontally(css("dialog, .scroller"))
  for distance in [0.0, 100_000.0] {
    tab.scroll_by(css(".scroller"), 0.0, distance)
    expect ["Add", "Cancel"].all(button => steps.is_on_screen(tab, button, width, height))
  }

  expect steps.is_on_screen(tab, css("[data-kind=names] li:last-child"), width, height)
  tab.click("Add")
  expect sizes(tab) == (79, 295, 290)
}
