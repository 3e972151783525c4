// What a mouse can find out by pointing, a keyboard can by moving the focus.
import random
import test_tabs { BoundingBox, BrowserTab, css, role, wait }
import ./steps { ask, open_in, tokens }

with test_tabs

fn tip_after(tab: BrowserTab, target: Str, key: Str) -> List<Text> {
  tab.press_in(target, key)
  wait(1s)
  tab.texts(role(:tooltip))
}

test "a season's months and a picture's name show when the keyboard comes to them" {
  tab = open_in("Winter")
  expect tip_after(tab, "Spring", "tab") == ["About July and August"]
  tab.click("Add a living thing")
  expect tip_after(tab, "Where it's drawn", "tab") == ["tracks"]
  expect tip_after(tab, "tracks", "right") == ["bear"]
}

const token_styles: [u8] = embed "views/species_token.css"

// A page test can't read a color, and the look's own outline is lost against the sea.
test "an animal that has the keyboard's focus stands out as one under the pointer does" {
  rules = token_styles.utf8_lossy().lines().filter(line => line.contains(":hover"))
  expect not rules.is_empty() and rules.all(line => line.contains(":focus-visible"))
}

// A browser shows a `title` only under the pointer, while a `data-tip` follows the focus too. The
// data table's sort buttons have one, which only repeats what they show.
const titled = "body [title]:not(.table-sort)"

test "no screen or form keeps words in a title" {
  set_time_limit(120s)
  tab = open_in("Summer")
  ask(tab, "Arctic cod", "Ringed seals")
  for button in ["What if?", "Explore", "Whole web", "Notebook"] {
    tab.click(button)
    expect (button, tab.count(css(titled))) == (button, 0)
  }

  tab.click("Explore")
  for button in ["Add a living thing", "Add a link", "Add a local name"] {
    tab.click(button)
    expect (button, tab.count(css(titled))) == (button, 0)
    tab.click("Cancel")
  }
}

fn zoom_all_the_way_in(tab: BrowserTab) {
  for _ in 0..2 { tab.click("Zoom in") }
  wait(1s)
}

// How many times wider than its window the picture is drawn.
fn zoom(tab: BrowserTab) -> F64 {
  (tab.bounding_box(css(".stage")).width / tab.bounding_box(css(".window")).width).round()
}

fn is_inside(inner: BoundingBox, outer: BoundingBox) -> Bool {
  outer.x <= inner.x
    and inner.x + inner.width <= outer.x + outer.width
    and outer.y <= inner.y
    and inner.y + inner.height <= outer.y + outer.height
}

fn is_focus_in_view(tab: BrowserTab) -> Bool {
  wait(1s)
  is_inside(tab.bounding_box(css(".token:focus")), tab.bounding_box(css(".window")))
}

test "zoomed in, each living thing comes into view as Tab reaches it, and the zoom stays" {
  set_time_limit(120s)
  (width, height) = each((1280, 800), (900, 500))
  tab = open_in("Winter")
  tab.set_frame_rate(10)
  tab.resize(width, height)
  zoom_all_the_way_in(tab)
  tab.focus(css(".window [tabindex='0']"))
  for name in tokens(tab) {
    tab.press("tab")
    expect tab.is_focused(name)
    expect (name, is_focus_in_view(tab), zoom(tab)) == (name, true, 4.0)

    // The smaller screen is shorter than the picture's window, so the page has to scroll too.
    box = tab.bounding_box(name)
    expect (name, box.y.round() >= 0.0 and (box.y + box.height).round() <= F64(height))
      == (name, true)
  }
}

const keys = ["tab", "tab", "shift+tab", "left", "right", "up", "down", "+", "-"]

test "no keys leave the living thing that has the focus out of sight, on a laptop or a phone" {
  set_time_limit(120s)
  (width, height, is_centered) = each((1280, 800, false), (1280, 800, true), (360, 640, false))
  screen = BoundingBox { x: 0.0, y: 0.0, width: F64(width), height: F64(height) }
  var rng = random.new(u64(width))
  tab = open_in("Summer")
  tab.set_frame_rate(10)
  tab.resize(width, height)
  if is_centered { tab.click("Arctic cod") }
  zoom_all_the_way_in(tab)
  for _ in 0..25 {
    if tab.count(css(".token:focus")) == 0 { tab.press_in(css(".window [tabindex='0']"), "tab") }
    key = keys[rng.below(keys.size)]
    for _ in 0..=rng.below(8) { tab.press(key) }
    if tab.count(css(".token:focus")) == 0 { continue }
    expect (key, is_focus_in_view(tab)) == (key, true)
    expect (key, tab.bounding_box(css(".token:focus")).overlaps(screen)) == (key, true)
  }
}

test "zoomed in, the picture stays still for a press on a living thing at the window's edge" {
  set_time_limit(120s)
  tab = open_in("Winter")
  tab.click("What if?")
  zoom_all_the_way_in(tab)
  (stage, cod) = (tab.bounding_box(css(".stage")), tab.bounding_box("Arctic cod"))
  expect not is_inside(cod, tab.bounding_box(css(".window")))
  tab.point_at("Arctic cod", 20.0, cod.height / 2.0)
  tab.pointer_down()
  wait(1s)
  tab.pointer_up()
  expect tab.bounding_box(css(".stage")) == stage and tab.value("What changes") == "cod"
}
