// Follows a local name and a source from the keyboard to every place that shows them.
import test_tabs { BrowserTab, css }
import ./steps { add_link, add_name, ask, open_in }

with test_tabs

// Each has outer and double spaces, odd capitals, markup, and an accent as its own character.
const name = "  ᓇᑦᑎᖅ  NaTTiq <b>&amp; e\u{301}ł "
const source = " ᐊᑖᑕ   ataaTa, \"J.\" <i>e\u{301}  "

// `texts` tidies spaces, and so can't see a slip. `showing` reads the text as it's drawn, so it
// misses one that has been trimmed, or whose style has let its spaces run together.
fn places(tab: BrowserTab, selector: Str, typed: Str) -> Int {
  tab.count(css(selector), showing: typed)
}

test "a living thing's local name is as typed in the picture, on its card and in the notebook" {
  tab = open_in("Winter")
  tab.click("Clams")
  add_name(tab, name, source)
  tab.reload()
  expect places(tab, ".token[aria-label=Clams] small", name) == 1
  tab.click("Clams")
  expect places(tab, ".token[aria-label=Clams] small", name) == 1
  expect places(tab, ".names .name", name) == 1 and places(tab, ".names .source", source) == 1
  tab.click("Notebook")
  expect places(tab, ".local-names td", name) == 1 and places(tab, ".local-names td", source) == 1
  expect places(tab, ".thanks b", source) == 1
}

test "a local name is as typed in every part of an answer" {
  tab = open_in("Summer")
  tab.click("Copepods")
  add_name(tab, name, source)
  ask(tab, "Arctic cod", "Algae")
  tab.click("Use local names")
  expect places(tab, ".disagreement b", name) == 1 and places(tab, ".stop b", name) == 2
  expect places(tab, ".reason p", name) == 4 and places(tab, ".doubt", name) == 2
  tab.type("Who is affected", "Copepods")
  expect places(tab, ".verdict p", name) == 1
  tab.type("Who is affected", "Ringed seals")
  tab.click(css(".alternatives button", showing: name))
  tab.click("Explore")
  expect places(tab, ".route-line", name) == 1
}

test "a season's local name is as typed on its button, in the side panel and in the notebook" {
  tab = open_in("Winter")
  add_name(tab, name, source)
  expect places(tab, ".seasons [data-season=winter] small", name) == 1
  expect places(tab, ".names .name", name) == 1 and places(tab, ".names .source", source) == 1
  tab.click("Notebook")
  expect places(tab, ".local-names td", name) == 1 and places(tab, ".local-names td", source) == 1
}

test "a link's source is as typed on both cards, on a route and in the notebook" {
  tab = open_in("Winter")
  add_link(tab, "Wolves", "Lemmings", ["Winter"], source)
  tab.click("Wolves")
  expect places(tab, "[data-side=food] .now .source", source) == 1
  tab.click("Lemmings")
  expect places(tab, "[data-side=eaters] .now .source", source) == 1
  tab.click("Summer")
  expect places(tab, "[data-side=eaters] .later .source", source) == 1
  tab.click("Winter")
  ask(tab, "Lemmings", "Wolves")
  expect places(tab, ".route .source", source) == 1
  tab.click("Notebook")
  expect places(tab, ".links td", source) == 1 and places(tab, ".thanks b", source) == 1
}

test "an earlier source is offered as typed, and choosing it copies it exactly" {
  tab = open_in("Winter")
  add_name(tab, name, source)
  tab.click("Add a local name")
  tab.type("Who told us", "ataata")
  expect places(tab, "[role=listbox] [role=option]", source) == 1
  tab.click(css("[role=listbox] [role=option]"))
  expect tab.value("Who told us") == source
}

test "the notebook's filters tell apart two sources that differ only in their spaces" {
  set_time_limit(120s)
  table = each(".links", ".local-names")
  tab = open_in("Winter")
  for teller in [source, source.trim()] {
    add_name(tab, "ukiuq", teller)
    add_link(tab, "Wolves", "Lemmings", ["Winter"], teller)
  }

  tab.click("Notebook")
  tab.click(css("{table} [aria-label='Filter by Who told us']"))
  expect places(tab, "{table} label", source) == 1
  tab.click(css("{table} label", showing: source))
  expect tab.count(css("{table} td button")) == 1 and places(tab, "{table} td", source) == 1
}

test "a long name and its source are whole in the side panel and the notebook" {
  set_time_limit(120s)
  (long_name, long_source) = ("ᓇᑦᑎᖅ".repeat(25), "Anaanatsiaq".repeat(9))
  tab = open_in("Winter")
  tab.resize(each(360, 1280), 800)
  tab.click("Amphipods")
  add_name(tab, long_name, long_source)
  expect places(tab, ".names .name", long_name) == 1
  expect places(tab, ".names .source", long_source) == 1
  expect not tab.overflows_horizontally(css("aside, .names .entry > div, .names .name"))
  tab.click("Notebook")
  for typed in [long_name, long_source] {
    expect not tab.overflows_horizontally(css(".local-names td", showing: typed))
  }
}

// No test has a phone's keyboard, so this reads what the field asks of one.
fn keyboard_help(tab: BrowserTab, field: Str) -> List<Text?> {
  ["autocapitalize", "autocorrect", "spellcheck", "autocomplete"].map(
    it => tab.attribute(field, it)
  )
}

test "no field for a name or a source lets a keyboard capitalize or correct it" {
  (form, field) = each(
    ("Add a local name", "Local name"),
    ("Add a local name", "Who told us"),
    ("Add a link", "Who told us"),
    ("Add a living thing", "Name"),
  )
  tab = open_in("Winter")
  tab.click(form)
  expect keyboard_help(tab, field) == [some("off"), some("off"), some("false"), some("off")]
}

const page_styles: [u8] = embed "../style.css"
const app_styles: [u8] = embed "app.css"
const view_files = embed "views/"

// A page test reads text before its style has changed any capitals, so this reads the styles.
test "no style sheet changes capitals" {
  sheets = view_files.filter(((file, _)) => file.ends_with(".css")).map(((_, sheet)) => sheet)
  expect not sheets.is_empty()
  for sheet in sheets + [page_styles, app_styles] {
    expect not sheet.contains("text-transform") and not sheet.contains("small-caps")
  }
}
