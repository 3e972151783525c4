// What the page tests share.
import test_tabs { BrowserTab, css, open_tab }
import ./rules/answers { Verdict }
import ./rules/food_web { FoodWeb }
import ./rules/starter
import ./rules/web_file

pub fn open_in(season: Str) -> BrowserTab {
  tab = open_tab("/")
  tab.click(season)
  tab
}

pub fn has_arrow(tab: BrowserTab, food: Str, eater: Str) -> Bool {
  tab.count(css(".arrow[data-food={food}][data-eater={eater}]")) == 1
}

pub fn tokens(tab: BrowserTab) -> List<Text> { tab.texts(css(".token b")) }

pub fn trail(tab: BrowserTab) -> List<Text> { tab.texts(css(".trail li b")) }

pub fn ask(tab: BrowserTab, start: Str, target: Str) {
  tab.click("What if?")
  tab.type("What changes", start)
  tab.type("Who is affected", target)
}

pub fn verdict(tab: BrowserTab) -> List<Text> { tab.texts(css(".verdict h2, .verdict p")) }

pub fn add_species(tab: BrowserTab, name: Str) {
  tab.click("Add a living thing")
  tab.type("Name", name)
  tab.click("Save")
}

pub fn remove_species(tab: BrowserTab, name: Str) {
  tab.click("Change {name}")
  tab.click("Remove")
  tab.click("Yes, remove")
}

pub fn problem(tab: BrowserTab) -> List<Text> { tab.texts(css("dialog [role=alert]")) }

pub fn add_link(tab: BrowserTab, eater: Str, food: Str, seasons: [Str], source: Str) {
  tab.click("Add a link")
  tab.type("Who eats", eater)
  tab.type("What they eat", food)
  for season in seasons { tab.click(css("dialog :is(label, button)", text: season)) }
  tab.type("Who told us", source)
  tab.click("Save")
}

pub fn add_name(tab: BrowserTab, name: Str, source: Str) {
  tab.click("Add a local name")
  tab.type("Local name", name)
  tab.type("Who told us", source)
  tab.click("Save")
}

// What a mark says, draws and is colored by. Each drawing is its icon's path.
table look(verdict: Verdict) -> (Str, Str, Str) {
  :rise      => ("Likely to rise", "M5 12l7-7 7 7M12 19V5", "rise")
  :fall      => ("Likely to fall", "M12 5v14M19 12l-7 7-7-7", "fall")
  :uncertain => ("Uncertain", "M21 16l-4 4-4-4M17 20V4M3 8l4-4 4 4M7 4v16", "uncertain")
  :no_route  => ("No short route", "M5 12h14", "no_route")
}

// Reads the one mark inside `place`, if there is one. Its words, shape and color have to agree.
pub fn mark_in(tab: BrowserTab, place: Str) -> Verdict? {
  if tab.count(css("{place} .mark")) == 0 { return none }
  drawn = tab.attribute(css("{place} .mark path"), "d")
  shown = Verdict.all.first_where(it => drawn == look(it).1) else panic("an unknown mark: {place}")
  (words, _, tone) = look(shown)
  mark = css("{place} .mark")
  expect tab.attribute(mark, "data-tone") == tone
  expect tab.attribute(mark, "aria-label") == words or tab.attribute(mark, "aria-hidden") == "true"
  shown
}

pub fn open_file(tab: BrowserTab, bytes: [u8]) {
  tab.add_file("ours.json", "application/json", bytes)
  tab.click("File")
  tab.type(css("input[type=file]:not([multiple])"), "ours.json")
}

// Opens a file, and says yes to replacing the web with it.
pub fn open_copy(tab: BrowserTab, bytes: [u8]) {
  open_file(tab, bytes)
  tab.click("Replace")
}

pub fn choose(tab: BrowserTab, item: Str) {
  tab.click("File")
  tab.click(item)
}

// Whether all of it is inside a window of this size.
pub fn is_on_screen(tab: BrowserTab, target: Str, width: Int, height: Int) -> Bool {
  box = tab.bounding_box(target)
  box.x >= 0.0
    and box.y >= 0.0
    and box.x + box.width <= F64(width)
    and box.y + box.height <= F64(height)
}

// Classes' webs are stored under these keys. They're spelled out here, and not taken from the page,
// so that the tests fail if the page changes one.
const web_key = "food-web"
pub const kept_key = "kept-web"

// The text of the web that a reload would show, which is the starter until something is saved.
pub fn stored_text(tab: BrowserTab) -> Text {
  tab.stored(:unsent, web_key) else web_file.to_text(starter.web())
}

pub fn stored_web(tab: BrowserTab) -> FoodWeb {
  web_file.from_text(stored_text(tab)) else panic("what was saved can't be read")
}

// Saves as another tab would. A tab that the browser has put to sleep doesn't hear of it.
pub fn store_text(tab: BrowserTab, text: Str, is_heard: Bool = true) {
  tab.store(:unsent, web_key, text, is_heard: is_heard)
}

pub fn store_web(tab: BrowserTab, web: FoodWeb, is_heard: Bool = true) {
  store_text(tab, web_file.to_text(web), is_heard: is_heard)
}
