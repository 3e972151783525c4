// What the page tests share.
import test_tabs { BrowserTab, css, open_tab }

pub fn open_in(season: Str) -> BrowserTab {
  tab = open_tab("/")
  tab.click(season)
  tab
}

pub fn has_arrow(tab: BrowserTab, food: Str, eater: Str) -> Bool {
  tab.count(css(".arrow[data-food={food}][data-eater={eater}]")) == 1
}

pub fn tokens(tab: BrowserTab) -> List<Text> { tab.texts(css(".token b")) }

pub fn trail(tab: BrowserTab) -> List<Text> { tab.texts(css(".trail li b")) }

pub fn ask(tab: BrowserTab, start: Str, target: Str) {
  tab.click("What if?")
  tab.type("What changes", start)
  tab.type("Who is affected", target)
}

pub fn verdict(tab: BrowserTab) -> List<Text> { tab.texts(css(".verdict h2, .verdict p")) }

pub fn add_species(tab: BrowserTab, name: Str) {
  tab.click("Add a living thing")
  tab.type("Name", name)
  tab.click("Save")
}

pub fn remove_species(tab: BrowserTab, name: Str) {
  tab.click("Change {name}")
  tab.click("Remove")
  tab.click("Yes, remove")
}

pub fn problem(tab: BrowserTab) -> List<Text> { tab.texts(css("dialog [role=alert]")) }

pub fn add_link(tab: BrowserTab, eater: Str, food: Str, seasons: [Str], source: Str) {
  tab.click("Add a link")
  tab.type("Who eats", eater)
  tab.type("What they eat", food)
  for season in seasons { tab.click(css("dialog :is(label, button)", text: season)) }
  tab.type("Who told us", source)
  tab.click("Save")
}

pub fn add_name(tab: BrowserTab, name: Str, source: Str) {
  tab.click("Add a local name")
  tab.type("Local name", name)
  tab.type("Who told us", source)
  tab.click("Save")
}
