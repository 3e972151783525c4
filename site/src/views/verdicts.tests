import test_tabs { BrowserTab, css }
import ../steps { ask, mark_in, open_in }

with test_tabs

fn marks_in(tab: BrowserTab, places: [Text]) -> List<Verdict?> {
  places.map(place => mark_in(tab, place))
}

fn season_marks(tab: BrowserTab) -> List<Verdict?> {
  marks_in(tab, List.filled_by(6, i => ".seasons button:nth-of-type({i + 1})"))
}

test "each kind of answer has its own mark, which is the same wherever it's shown" {
  (target, expected) = each(
    ("Amphipods", Verdict.rise),
    ("Belugas", Verdict.fall),
    ("Copepods", Verdict.uncertain),
    ("Wolves", Verdict.no_route),
  )
  tab = open_in("Winter")
  ask(tab, "Arctic cod", target)
  for screen in ["What if?", "Explore"] {
    tab.click(screen)
    if screen == "Explore" { tab.click("Back to {target}") }
    for place in [".verdict", ".trail li:last-child", ".seasons [data-season=winter]"] {
      expect (place, mark_in(tab, place)) == (place, some(expected))
    }

    // The picture leaves unmarked whatever the change doesn't reach.
    in_picture = mark_in(tab, ".token[aria-label={target}]")
    expect in_picture == if expected == :no_route { none } else { some(expected) }
  }
}

test "the lists of everyone that a change reaches are headed by their marks" {
  tab = open_in("Winter")
  ask(tab, "Arctic cod", "everyone")
  expect marks_in(tab, ["Amphipods", "Belugas", "Copepods"].map(name => {
    "section:has(> .choices [aria-label='Why {name}?']) > h3"
  })) == [some(:rise), some(:fall), some(:uncertain)]
}

test "each stop on a trail has its own answer, and the start has none" {
  tab = open_in("Winter")
  ask(tab, "Arctic cod", "Copepods")
  for stop in ["Amphipods", "Wolves", "Belugas"] { tab.type("Who is affected", stop) }
  expect marks_in(tab, List.filled_by(5, i => ".trail li:nth-child({i + 1})"))
    == [none, some(:uncertain), some(:rise), some(:no_route), some(:fall)]
}

test "the marks on the seasons compare routes of up to three links" {
  tab = open_in("Winter")
  ask(tab, "Arctic cod", "Ringed seals")
  (fall, doubt) = (some(Verdict.fall), some(Verdict.uncertain))

  // The doubt in spring is three links long, by belugas and bears. In summer it's two, by
  // amphipods.
  expect season_marks(tab) == [fall, doubt, doubt, doubt, doubt, fall]
  tab.type("Fewer or more", "more")
  expect season_marks(tab) == [some(:rise), doubt, doubt, doubt, doubt, some(:rise)]
  tab.type("Who is affected", "everyone")
  expect season_marks(tab).all(mark => mark is none)
}

test "the arrow at each stop of a route points the way that its words say" {
  tab = open_in("Summer")
  ask(tab, "Arctic cod", "Algae")
  expect tab.texts(css(".route[data-tone=fall] .stop b"))
    == ["Fewer Arctic cod", "More Copepods", "Fewer Algae"]
  expect marks_in(tab, List.filled_by(3, i => ".route[data-tone=fall] li:nth-child({i + 1})"))
    == [some(:fall), some(:rise), some(:fall)]
}
