// What a mouse can find out by pointing, a keyboard can by moving the focus.
import test_tabs { BrowserTab, css, role, wait }
import ./steps { ask, open_in }

with test_tabs

fn tip_after(tab: BrowserTab, target: Str, key: Str) -> List<Text> {
  tab.press_in(target, key)
  wait(1s)
  tab.texts(role(:tooltip))
}

test "a season's months and a picture's name show when the keyboard comes to them" {
  tab = open_in("Winter")
  expect tip_after(tab, "Spring", "tab") == ["About July and August"]
  tab.click("Add a living thing")
  expect tip_after(tab, "Where it's drawn", "tab") == ["tracks"]
  expect tip_after(tab, "tracks", "right") == ["bear"]
}

const token_styles: [u8] = embed "views/species_token.css"

// A page test can't read a color, and the look's own outline is lost against the sea.
test "an animal that has the keyboard's focus stands out as one under the pointer does" {
  rules = token_styles.utf8_lossy().lines().filter(line => line.contains(":hover"))
  expect not rules.is_empty() and rules.all(line => line.contains(":focus-visible"))
}

// A browser shows a `title` only under the pointer, while a `data-tip` follows the focus too. The
// data table's sort buttons have one, which only repeats what they show.
const titled = "body [title]:not(.table-sort)"

test "no screen or form keeps words in a title" {
  set_time_limit(120s)
  tab = open_in("Summer")
  ask(tab, "Arctic cod", "Ringed seals")
  for button in ["What if?", "Explore", "Whole web", "Notebook"] {
    tab.click(button)
    expect (button, tab.count(css(titled))) == (button, 0)
  }

  tab.click("Explore")
  for button in ["Add a living thing", "Add a link", "Add a local name"] {
    tab.click(button)
    expect (button, tab.count(css(titled))) == (button, 0)
    tab.click("Cancel")
  }
}
