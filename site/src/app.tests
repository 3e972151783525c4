import test_tabs { BrowserTab, css, open_tab }

with test_tabs

fn has_arrow(tab: BrowserTab, food: Str, eater: Str) -> Bool {
  tab.count(css(".arrow[data-food={food}][data-eater={eater}]")) == 1
}

test "the picture has an arrow for each link in the chosen season, and no others" {
  tab = open_tab("/")
  tab.click("Winter")
  expect tab.count(css(".token")) == 19 and tab.count(css(".arrow")) == 12
  expect has_arrow(tab, "seal", "bear") and not has_arrow(tab, "amphipod", "seal")
  expect tab.texts(css(".token.resting b"))
    == ["Arctic char", "Algae", "Murres", "Snowy owls", "Snow geese"]

  tab.click("Summer")
  expect tab.count(css(".arrow")) == 21
  expect has_arrow(tab, "amphipod", "seal") and not has_arrow(tab, "seal", "bear")
  expect tab.count(css(".token.resting")) == 0
}
