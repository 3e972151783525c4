import test_tabs { css }
import ../steps { ask, is_on_screen, open_in, tokens, trail }

with test_tabs

test "with twelve stops, the trail's ends are on a laptop's screen, and the others can be reached" {
  set_time_limit(120s)
  tab = open_in("Winter")
  tab.resize(1366, 768)
  names = tokens(tab)[..12].list()
  ask(tab, names[0], names[1])
  for name in names[2..] { tab.click(css(".token[aria-label='{name}']")) }
  expect trail(tab) == ["Fewer {names[0]}"] + names[1..].list()
  for target in [css("h1"), "Back to {names[0]}", "Back to {names[11]}", "Clear the trail"] {
    expect is_on_screen(tab, target, 1366, 768)
  }

  expect not tab.overflows_horizontally(css("html, .trail"))
  (first, last) = (tab.bounding_box("Back to {names[0]}"), tab.bounding_box("Back to {names[11]}"))
  tab.focus("Back to {names[0]}")
  for name in names[1..11] {
    tab.press("tab")
    expect tab.is_focused("Back to {name}")
    stop = tab.bounding_box("Back to {name}")
    expect first.x + first.width <= stop.x and stop.x + stop.width <= last.x
  }

  tab.click("Back to {names[2]}")
  expect trail(tab).size == 3
}
