import test_tabs { BoundingBox, BrowserTab, css, wait }
import ../steps { ask, open_in }

with test_tabs

fn middle(tab: BrowserTab, selector: Str) -> (F64, F64) {
  BoundingBox { x, y, width, height } = tab.bounding_box(css(selector))
  (x + width / 2.0, y + height / 2.0)
}

fn point_to(tab: BrowserTab, spot: (F64, F64)) {
  window = tab.bounding_box(css(".window"))
  tab.point_at(css(".window"), spot.0 - window.x, spot.1 - window.y)
}

// Drags a token until the middle of its `part` is over the middle of `covered`.
fn drag_over(tab: BrowserTab, token: Str, part: Str, covered: Str) {
  (from, to) = (middle(tab, "{token} {part}"), middle(tab, covered))
  (x, y) = middle(tab, token)
  point_to(tab, (x, y))
  tab.pointer_down()
  point_to(tab, (x + to.0 - from.0, y + to.1 - from.1))
  tab.pointer_up()
  wait(1s)
  expect tab.bounding_box(css("{token} {part}")).overlaps(tab.bounding_box(css(covered)))
}

// Whatever is in front gets the pointer. That comes from outside, since pointing raises a token.
fn is_in_front(tab: BrowserTab, selector: Str) -> Bool {
  tab.hover("Winter")
  point_to(tab, middle(tab, selector))
  tab.count(css("{selector}:hover")) == 1
}

fn ask_about_seals() -> BrowserTab {
  tab = open_in("Winter")
  tab.resize(1366, 768)
  tab.set_reduced_motion(true)
  ask(tab, "Arctic cod", "Ringed seals")
  tab
}

test "an animal on a lit route is in front of a gray label" {
  set_time_limit(120s)
  covered = each("#token-seal .portrait", "#token-seal .label", "#token-seal .mark", ".supposed")
  tab = ask_about_seals()
  drag_over(tab, "#token-owl", ".label", covered)
  expect is_in_front(tab, covered)
}

test "an animal that's off the route comes to the front for the pointer or the keyboard" {
  set_time_limit(120s)
  tab = ask_about_seals()
  drag_over(tab, "#token-owl", ".label", "#token-seal .portrait")
  expect not is_in_front(tab, "#token-owl .label")
  point_to(tab, middle(tab, "#token-owl"))
  point_to(tab, middle(tab, "#token-owl .label"))
  expect tab.count(css("#token-owl .label:hover")) == 1
  tab.press_in("Murres", "tab")
  expect tab.is_focused("Snowy owls") and is_in_front(tab, "#token-owl .label")
}

test "an animal on a lit route stays behind the zoom buttons" {
  set_time_limit(120s)
  tab = ask_about_seals()
  drag_over(tab, "#token-seal", ".portrait", "[aria-label='Zoom in']")
  expect is_in_front(tab, "[aria-label='Zoom in']")
}
