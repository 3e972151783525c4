import test_tabs { BoundingBox, BrowserTab, css }
import ../rules/food_web { Link }
import ../rules/seasons { Season }
import ../rules/small_webs { web_of_species }
import ../steps { add_link, add_name, open_in, store_web }

with test_tabs

test "each source is thanked as it was typed, with what it told" {
  tab = open_in("Winter")
  add_link(tab, "Wolves", "Lemmings", ["Summer"], "Ataata")
  add_link(tab, "Wolves", "Snow geese", ["Spring"], "Ataata")
  add_name(tab, "ukiuq", "Ataata")
  add_name(tab, "ukiuk", "ataata")
  tab.click("Notebook")
  expect tab.texts(css(".thanks b"))
    == ["Starter word list, to check with a speaker", "Ataata", "ataata", "Starter lesson"]
  expect tab.texts(css(".thanks small"))
    == ["0 links, 20 names", "2 links, 1 name", "0 links, 1 name", "25 links, 0 names"]
}

test "the notebook lists links from every season, and they can be found and changed there" {
  tab = open_in("Winter")
  tab.click("Notebook")
  tab.type(css(".links input[type=search]"), "whiskers")
  expect tab.texts(css(".links td .typed")) == [
    "Walruses",
    "Clams",
    "All year",
    "Starter lesson",
    "They feel for clams with their whiskers.",
  ]
  tab.type(css(".links input[type=search]"), "owls")
  tab.click("Change Snowy owls eat Lemmings, from Starter lesson")
  tab.click("All year")
  tab.click("Save")
  expect tab.texts(css(".links td .typed"))[..3] == ["Snowy owls", "Lemmings", "All year"]
}

test "a name can be found by its syllabics" {
  tab = open_in("Winter")
  tab.click("Notebook")
  tab.type(css(".local-names input[type=search]"), "ᑐᒃᑐ")
  expect tab.texts(css(".local-names td .typed"))
    == ["Caribou", "ᑐᒃᑐ tuktu", "Starter word list, to check with a speaker"]
}

fn lines_in(box: BoundingBox) -> Int { (box.height / 22.0).round().to_int_clamped(0, 99) }

test "the printed notebook doesn't break a name into pieces" {
  tab = open_in("Winter")
  tab.click("Notebook")
  tab.resize(720, 1000)
  tab.set_printing(true)
  expect tab.bounding_boxes(css(".links td b", text: "Amphipods")).all(box => lines_in(box) == 1)
}

test "at any width, on a screen or on paper, no name in the notebook has more lines than words" {
  set_time_limit(120s)
  tab = open_in("Winter")
  add_name(tab, "ukiuk", "Ataata, who had it from his mother at their winter camp. ".repeat(4))
  tab.click("Notebook")
  is_printing = each(false, true)
  tab.set_printing(is_printing)
  for width in [360, 660, 700, 820, 1000, 1280] {
    tab.resize(width, 3000)
    names = css(".links td b, .local-names td:nth-child(-n+2) .typed")
    boxes = tab.bounding_boxes(names)
    for index, name in tab.texts(names) {
      expect (width, name, lines_in(boxes[index]) <= name.words().list().size)
        == (width, name, true)
    }

    // A screen can scroll a table sideways, but paper can't. An A4 sheet has about 700 pixels.
    if is_printing and width >= 700 { expect not tab.overflows_horizontally(css("html, .rows")) }
  }
}

// Each link that's found, as its eater, its food and its seasons.
fn search_links(tab: BrowserTab, words: Str) -> List<Text> {
  tab.type(css(".links input[type=search]"), words)
  cells = tab.texts(css(".links td:nth-child(-n+3) .typed"))
  cells.chunks(3).map(link => link.join(" / "))
}

test "a link that's all year is found by each season, and still reads 'All year'" {
  (words, count) = each(("summer", 21), ("Winter", 12), ("cod summer", 5), ("all year", 10))
  tab = open_in("Winter")
  tab.click("Notebook")
  found = search_links(tab, words)
  expect found.size == count and found.has("Ringed seals / Arctic cod / All year")
}

test "whichever seasons a link has, it's found by their words, and by no other season's" {
  set_time_limit(120s)
  tab = open_in("Winter")
  tab.click("Notebook")

  // Each number's six bits are a choice of seasons. The table only draws so many rows at once.
  for numbers in List.filled_by(63, i => i + 1).chunks(16) {
    var web = web_of_species([("1", "Ravens"), ("2", "Mice")])
    for number in numbers {
      chosen = Season.all.filter(season => (number >> Int(season)) & 1 == 1)
      web.put_link("{number}", Link { eater: "1", food: "2", seasons: chosen, source: "{number}" })
    }

    store_web(tab, web)
    for season in Season.all {
      tab.type(css(".links input[type=search]"), season.label)
      expected = web.links.values().filter(link => {
        written = link.seasons.map(it => it.label).join(" ").lower_ascii()
        season.label.lower_ascii().words().list().all(word => written.contains(word))
      })

      expect tab.texts(css(".links td:nth-child(4) .typed"))
        == expected.map(link => Text(link.source))
    }
  }
}
