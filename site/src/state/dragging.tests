import test_tabs { BrowserTab, css, wait }
import ../steps { open_in, tokens }

with test_tabs

fn place(tab: BrowserTab) -> (F64, F64) {
  wait(1s)
  (box, stage) = (tab.bounding_box("Wolves"), tab.bounding_box(css(".stage")))
  ((box.x + box.width / 2.0 - stage.x).round(), (box.y + box.height / 2.0 - stage.y).round())
}

fn start_dragging(tab: BrowserTab, x: F64, y: F64) {
  tab.hover("Wolves")
  tab.pointer_down()
  tab.point_at(css(".stage"), x, y)
}

test "a dragged animal stays where it's put, isn't centered, and is one step for Undo" {
  tab = open_in("Winter")
  before = place(tab)
  start_dragging(tab, 200.0, 100.0)
  tab.point_at(css(".stage"), 400.0, 60.0)
  tab.pointer_up()
  (x, y) = place(tab)
  expect (x - 400.0).abs() <= 2.0 and (y - 60.0).abs() <= 2.0 and tokens(tab).size == 19
  tab.click("Undo")
  expect place(tab) == before and tab.is_disabled("Undo")
  tab.click("Wolves")
  expect tokens(tab) == ["Wolves", "Caribou"]
}

test "a drag is a step of its own between arrow presses" {
  set_time_limit(120s)
  tab = open_in("Winter")
  tab.press_in("Wolves", "down")
  pressed = place(tab)
  start_dragging(tab, 400.0, 60.0)
  tab.pointer_up()
  dragged = place(tab)
  tab.press_in("Wolves", "down")
  for expected in [dragged, pressed] {
    tab.click("Undo")
    expect place(tab) == expected
  }
}

test "Escape or an interrupted touch puts it back" {
  tab = open_in("Winter")
  before = place(tab)
  start_dragging(tab, 400.0, 60.0)
  expect place(tab) != before
  tab.press("escape")
  tab.pointer_up()
  expect place(tab) == before and tokens(tab).size == 19

  tab.finger_down("Wolves", 20.0, 20.0)
  tab.finger_move(css(".stage"), 400.0, 60.0)
  expect place(tab) != before
  tab.cancel_touch()
  expect place(tab) == before and tab.is_disabled("Undo")
  tab.tap("Wolves")
  expect tokens(tab).size == 2
}

test "the arrow keys move it, as far as the edge" {
  tab = open_in("Winter")
  (x, y) = place(tab)
  for _ in 0..6 { tab.press_in("Wolves", "left") }
  (moved_x, moved_y) = place(tab)
  expect 30.0 < moved_x < x and moved_y == y
}
