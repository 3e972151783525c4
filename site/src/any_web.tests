// Opens the page on generated webs, and compares what it draws with a plain search that shares
// nothing with the rules' code. The proofs stop at the answer, so this covers the way to the
// screen.
import random
import test_tabs { BrowserTab, css, open_tab }
import ./rules/answers { Shift, Verdict }
import ./rules/seasons { Season }
import ./rules/small_webs { name_for, web_of_links }
import ./steps { mark_in, store_web, stored_text }

with test_tabs

// With so few animals and seasons, routes often meet and disagree.
type Animal = a | b | c | d | e
data Told { eater: Animal, food: Animal, is_in_summer: Bool } where eater != food

// The webs come from seeds, and not from a test's parameters, so that one page load serves them
// all.
fn tellings_from(seed: Int) -> List<Told> {
  var rng = random.new(u64(seed)), tellings = List<Told>()
  for _ in 0..4 + rng.below(16) {
    (eater, food) = (Animal.all[rng.below(5)], Animal.all[rng.below(5)])
    if eater != food {
      tellings.push(Told { eater, food, is_in_summer: rng.below(2) == 0 })
    }
  }

  tellings
}

// Everyone eats moss in spring, which puts all five in the web and shouldn't show in other seasons.
fn save_from_another_tab(tab: BrowserTab, tellings: [Told], names: [(Animal, Text)] = []) {
  told = tellings.map(it => {
    (it.eater.name, it.food.name, if it.is_in_summer { Season.summer } else { Season.winter })
  })

  var web = web_of_links(Animal.all.map(it => (it.name, "moss", Season.spring)) + told)
  for index, (animal, text) in names {
    web.put_name("{index}", name_for(animal.name, text, "Anaana"))
  }

  store_web(tab, web)
}

// One way for the change to travel. `stops` begins at the start, and has each stop's shift.
data Walk { stops: List<(Animal, Shift)>, crossed: List<Told> }

fn Walk.end(self) -> (Animal, Shift) { @stops[@stops.size - 1] }

fn Walk.words(self) -> List<Text> {
  @stops.map(((animal, shift)) => "{if shift == :more { "More" } else { "Fewer" }} {animal.name}")
}

// Every walk that goes on from this one by at most `reach` links.
fn onward(walk: Walk, links: [Told], reach: Int) -> List<Walk> {
  if reach == 0 { return [] }
  (here, shift) = walk.end()
  opposite = if shift == :more { Shift.fewer } else { Shift.more }
  var found = List<Walk>()
  for link in links {
    if link.food != here and link.eater != here { continue }
    next = if link.food == here { (link.eater, shift) } else { (link.food, opposite) }
    if walk.stops.any(stop => stop.0 == next.0) { continue }
    longer = Walk { stops: walk.stops + [next], crossed: walk.crossed + [link] }
    found += [longer] + onward(longer, links, reach - 1)
  }

  found
}

fn verdict_of(walks: [Walk], animal: Animal) -> Verdict {
  rises = walks.any(walk => walk.end() == (animal, :more))
  falls = walks.any(walk => walk.end() == (animal, :fewer))
  if rises and falls { return :uncertain }
  if rises { :rise } else if falls { :fall } else { :no_route }
}

fn arrow(link: Told) -> Text {
  ".arrow[data-food={link.food.name}][data-eater={link.eater.name}]"
}

// `uncertain` has everyone whose own answer is uncertain.
fn expect_route(tab: BrowserTab, tone: Str, walks: [Walk], uncertain: [Animal]) {
  shown = tab.texts(css(".route[data-tone={tone}] .stop b"))
  lit = ".travel[data-tone={tone}]"
  expect shown.is_empty() == walks.is_empty()
  expect tab.count(css(lit)) == max(shown.size - 1, 0)
  choices = tab.texts(css(".route[data-tone={tone}] .alternatives button"))
  expect choices.size == if walks.size > 1 { walks.size } else { 0 }
  expect Set.of(choices).size == choices.size
  if walks.is_empty() { return }
  expect walks.any(walk => {
    walk.words() == shown and walk.crossed.all(link => tab.count(css("{arrow(link)} {lit}")) == 1)
  })

  between = shown[1..shown.size - 1].filter_map(stop => Animal.from_name(stop.cut(' ').1 else ""))
  doubted = between.filter(it => uncertain.has(it))
  expect tab.texts(css(".route[data-tone={tone}] .doubt"))
    == doubted.map(it => "{it.name.upper_ascii()} are themselves uncertain.")
}

fn expect_answer(tab: BrowserTab, season: Season, walks: [Walk], target: Animal) {
  expected = verdict_of(walks, target)
  for place in [".verdict", ".trail li:last-child", ".seasons [data-season={season.name}]"] {
    expect (place, mark_in(tab, place)) == (place, some(expected))
  }

  expect (mark_in(tab, ".token[aria-label={target.name}]") else :no_route) == expected
  expect (tab.count(css(".disagreement")) == 1) == (expected == :uncertain)
  uncertain = Animal.all.filter(it => verdict_of(walks, it) == :uncertain)
  expect_route(tab, "rise", walks.filter(walk => walk.end() == (target, :more)), uncertain)
  expect_route(tab, "fall", walks.filter(walk => walk.end() == (target, :fewer)), uncertain)
}

// The card on Explore has the routes that What if? is showing, if they disagree.
fn expect_card(tab: BrowserTab, expected: Verdict) {
  shown =
    ["fall", "rise"].map(tone => tab.texts(css(".route[data-tone={tone}] .stop b")).join(", "))
  tab.click("Explore")
  expect tab.texts(css(".species .route-line")) == if expected == :uncertain { shown } else { [] }
  tab.click("See why")
}

fn expect_arrows(tab: BrowserTab, links: [Told]) {
  expect tab.count(css(".arrow")) == links.size
  expect links.all(link => tab.count(css(arrow(link))) == 1)
}

test "the arrows, marks and routes are those of the chosen season and shift" {
  set_time_limit(120s)
  (shift, batch) = (each(Shift.fewer, Shift.more), each(1, 2, 3))
  tab = open_tab("/")
  tab.click("What if?")
  tab.type("Fewer or more", shift.name)
  var met = Set<Verdict>()
  for round in 0..8 {
    tellings = tellings_from(100 * batch + 10 * Int(shift) + round)
    save_from_another_tab(tab, tellings)
    tab.type("What changes", "a")
    for season in [Season.summer, :winter] {
      tab.click(season.label)
      links = Set.of(tellings.filter(it => it.is_in_summer == (season == :summer))).keys()
      expect_arrows(tab, links)
      walks = onward(Walk { stops: [(:a, shift)], crossed: [] }, links, 3)
      for target in [Animal.b, :c, :d, :e] {
        tab.type("Who is affected", target.name)
        expect_answer(tab, season, walks, target)
        met.add(verdict_of(walks, target))
      }

      expect_card(tab, verdict_of(walks, :e))
    }
  }

  expect met == Set.of(Verdict.all)
}

// So few names are often shared, and two of them are living things' own.
const local_names: List<Text> = ["ᐃᖃᓗᒃ", "Iqaluk", "iqaluk", "b", "moss"]

fn names_from(seed: Int) -> List<(Animal, Text)> {
  var rng = random.new(u64(seed)), names = List<(Animal, Text)>()
  for _ in 0..2 + rng.below(6) {
    names.push((Animal.all[rng.below(5)], local_names[rng.below(5)]))
  }

  names
}

fn newest(names: [(Animal, Text)], animal: Animal) -> Text? {
  names.last_where(it => it.0 == animal)?.1
}

fn local_call(names: [(Animal, Text)], animal: Animal) -> Text {
  local = newest(names, animal) else return animal.name
  others = Animal.all.filter(it => it != animal).map(it => newest(names, it) else Text(it.name))
  is_shared = others.any(other => other.equals_no_case_ascii(local))
  if local == "moss" or is_shared { "{local} ({animal.name})" } else { local }
}

// Puts the local names into one line of an unticked answer, in which each name is one letter.
fn in_local_names(line: Str, names: [(Animal, Text)]) -> Text {
  if line.cut_text(" There may be a link") is (named, some(rest)) {
    return "{in_local_names(named, names)} There may be a link{rest}"
  }

  words = line.split(' ').list().map(word => {
    letter = word.replace(",", "").replace(".", "")
    animal = Animal.from_name(letter.lower_ascii()) else return Text(word)
    if newest(names, animal) is none { return Text(word) }
    local_call(names, animal) + word[1..]
  })

  said = words.join(" ")
  if said[0] is 'a'..='z' { "Here, {said}" } else { said }
}

const worded = ".verdict p, .stop b, .reason p, .doubt, .alternatives button"

// All that the tick box has to leave alone.
fn apart_from_words(tab: BrowserTab) -> (List<Text>, List<Int>, Text) {
  marked = Verdict.all.map(it => ".mark[data-tone={it.name}]")
  lit = Animal.all.flat_map(it => [
    "[data-food={it.name}] .travel",
    "[data-eater={it.name}] .travel",
  ])
  (
    tab.texts(css(".picture, .question, .verdict h2, .route h3, .source")),
    (marked + lit + [".clash"]).map(it => tab.count(css(it))),
    stored_text(tab),
  )
}

test "ticking 'Use local names' changes each name in an answer, and nothing else" {
  set_time_limit(120s)
  batch = each(1, 2)
  tab = open_tab("/")
  tab.click("Summer")
  tab.click("What if?")
  for round in 0..8 {
    names = names_from(10 * batch + round)
    save_from_another_tab(tab, tellings_from(100 * batch + round), names: names)
    tab.type("What changes", "a")
    for target in [Animal.b, :c, :d, :e] {
      tab.type("Who is affected", target.name)
      (rest, lines) = (apart_from_words(tab), tab.texts(css(worded)))
      parting = tab.texts(css(".disagreement b")).filter_map(it => Animal.from_name(it))
      tab.click("Use local names")
      expect apart_from_words(tab) == rest
      expect tab.texts(css(worded)) == lines.map(line => in_local_names(line, names))
      expect tab.texts(css(".disagreement b")) == parting.map(it => local_call(names, it))
      tab.click("Use local names")
    }
  }
}

test "a center has the food and the predators of the chosen season" {
  set_time_limit(120s)
  tab = open_tab("/")
  tab.click("Summer")
  save_from_another_tab(tab, [])
  tab.click("a")
  for seed in 0..40 {
    tellings = tellings_from(seed)
    save_from_another_tab(tab, tellings)
    links =
      Set.of(tellings.filter(it => it.is_in_summer and (it.eater == :a or it.food == :a))).keys()
    food = links.filter(it => it.eater == :a).map(it => Text(it.food.name))
    eaters = links.filter(it => it.food == :a).map(it => Text(it.eater.name))
    expect tab.texts(css("[data-side=food] .now b")).sorted() == food.sorted()
    expect tab.texts(css("[data-side=eaters] .now b")).sorted() == eaters.sorted()
    expect Set.of(tab.texts(css(".token b"))) == Set.of(food + eaters + ["a"])
    expect_arrows(tab, links)
  }
}
