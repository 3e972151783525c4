// A few computers type, correct, remove, save, open and add at random. The model notes what each
// link and name began as when it's typed, and so never has to read an id.
import random
import ./adding
import ./entries { Entry, entries_of }
import ./food_web { FoodWeb, Id, Link }
import ./offer { Offer }
import ./seasons { Season }
import ./small_webs { as_copies, name_for, starter_after }
import ./ticks { Ticks }

// Each first typing has a number. An entry has several if it came from several copies at once.
type Typings = Set<Int>

data Computer { web: FoodWeb, began: Map<(Bool, Id), Typings> }

// Each entry, with the typings that it came from.
fn Computer.history(self) -> List<(Entry, Typings)> {
  entries_of(@web).map(((id, entry)) => (entry, @began[(entry is :link(_), id)]))
}

// It has the starter's link for Wolves, and its names for Wolves and Caribou.
fn new_computer() -> Computer {
  web = starter_after(it => {
    for id in it.species.keys() {
      if id != "wolf" and id != "caribou" { it.remove_species(id) }
    }

    for season in Season.all { it.remove_name(season.name) }
  })

  var began = Map<(Bool, Id), Typings>()
  for index, (id, entry) in entries_of(web) {
    began[(entry is :link(_), id)] = Set.of([-1 - index])
  }

  Computer { web, began }
}

// There are so few words that two computers often type the same thing.
fn Computer.type_in(edit self, is_link: Bool, id: Id, choice: Int) {
  words = ["a", "b", "c", "d", "e"][choice]
  if is_link {
    link = Link { eater: "wolf", food: "caribou", seasons: [:winter], source: words }
    @web.put_link(id, link, seen: @web.links.get(id))
  } else {
    @web.put_name(id, name_for("wolf", words, "Anaana"), seen: @web.names.get(id))
  }
}

fn typings_of(entry: Entry, history: [(Entry, Typings)]) -> Typings {
  Set.of(history.filter(it => it.0 == entry).flat_map(it => it.1.keys()))
}

fn overlap(a: Typings, b: Typings) -> Bool { a.any(it => b.has(it)) }

// Checks the list against README.md's rules on versions, and then adds about half of it.
fn Computer.add_from(edit self, copies: [Computer], seed: u64) {
  starters = entries_of(new_computer().web).map(it => it.1)
  theirs = copies.flat_map(it => it.history())
  offer = Offer(@web, as_copies(copies.map(it => it.web)))
  var ticks = Ticks(offer), rng = random.new(seed)
  at_first = ticks.applied_to(offer).rows
  for row in offer.rows {
    typings = typings_of(row.entry, theirs)

    // What a copy has is ours too if it's already here.
    ours = @history()
      .filter(
        ((entry, own)) => overlap(typings, own) or overlap(typings, typings_of(entry, theirs))
      )
      .map(it => it.0)
    expect row.ours == Set.of(ours)
    listed = offer.rows.map(it => it.entry).filter(it => overlap(typings, typings_of(it, theirs)))
    changed = (ours + listed).filter(it => not starters.has(it))
    expect at_first.has(row) == (changed == [row.entry])
    others = offer.rows.filter(it => it != row and changed.has(it.entry))
    expect offer.other_versions(row) == if starters.has(row.entry) { [] } else { others }
    ticks.set_row(offer, row, rng.below(2) == 0)
  }

  before = entries_of(@web)
  adding.add(edit @web, ticks.applied_to(offer))
  for (id, entry) in entries_of(@web) {
    if not before.has((id, entry)) { @began[(entry is :link(_), id)] = typings_of(entry, theirs) }
  }
}

test "however a version came, it's shown beside the others and keeps them unticked" (seed: u32) {
  var rng = random.new(u64(seed))
  var computers = List.filled(3, new_computer()), saved = [new_computer()].list()
  for turn in 0..60 {
    edit computer = computers[rng.below(3)]
    held = entries_of(computer.web).map(((id, entry)) => (entry is :link(_), id))
    match rng.below(12) {
      0 | 1 => {
        // A link and a name can have one id, and that doesn't make them versions of each other.
        for is_link in [true, false] {
          computer.type_in(is_link, "{turn}", rng.below(5))
          computer.began[(is_link, "{turn}")] = Set.of([2 * turn + if is_link { 1 } else { 0 }])
        }
      }
      2..=5 if not held.is_empty() => {
        (is_link, id) = held[rng.below(held.size)]
        computer.type_in(is_link, id, rng.below(5))
      }
      6 if not held.is_empty() => {
        (is_link, id) = held[rng.below(held.size)]
        if is_link { computer.web.remove_link(id) } else { computer.web.remove_name(id) }
      }
      7 => computer = copy saved[rng.below(saved.size)]
      else => {
        copies = List.filled_by(1 + rng.below(3), _ => saved[rng.below(saved.size)])
        computer.add_from(copies, u64(seed) + u64(turn))
      }
    }

    saved.push(computer)
  }
}
