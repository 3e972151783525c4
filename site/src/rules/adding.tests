import random
import unicode
import ./entries
import ./food_web { Id, Link, LocalName }
import ./offer { Offer }
import ./seasons { Season }
import ./small_webs {
  as_copies, correct_name, name_for, starter_after, web_of_species, with_seals_called,
}
import ./ticks { Ticks }
import ./starter

// Adds what starts ticked, or everything.
fn after_adding(take ours: FoodWeb, webs: [FoodWeb], ticks_all: Bool = false) -> FoodWeb {
  offer = Offer(ours, as_copies(webs))
  var ticks = Ticks(offer)
  if ticks_all {
    for row in offer.rows { ticks.set_row(offer, row, true) }
  }

  add(edit ours, ticks.applied_to(offer))
  ours
}

fn seal_names(web: FoodWeb) -> List<Text> {
  web.names_for(:species("seal")).map((_, name) => name.text)
}

test "two families' corrections of a starter name are both kept, together or one at a time" {
  (first, second) = (with_seals_called("natsiq"), with_seals_called("nattik"))
  expect after_adding(starter.web(), [first, second]).is_identical(starter.web())
  together = after_adding(starter.web(), [first, second], ticks_all: true)
  expect seal_names(together) == ["ᓇᑦᑎᖅ nattiq", "natsiq", "nattik"]
  ours = after_adding(starter.web(), [first])
  expect after_adding(ours, [second]).is_identical(ours)
  expect after_adding(ours, [second], ticks_all: true).is_identical(together)
}

test "a copy doesn't undo our correction of a version that was added from it" {
  theirs = with_seals_called("natsiq")
  var ours = after_adding(starter.web(), [theirs])
  correct_name(edit ours, ours.names.keys()[20], "natsiQ")
  expect after_adding(ours, [theirs]).is_identical(ours)
  expect seal_names(after_adding(ours, [theirs], ticks_all: true))
    == ["ᓇᑦᑎᖅ nattiq", "natsiQ", "natsiq"]
}

// The starter, with a name for the seals that was typed under this id.
fn with_name_typed(id: Str, text: Str) -> FoodWeb {
  starter_after(it => it.put_name(id, name_for("seal", text, "Anaana")))
}

test "a version that an earlier release of the page added counts as ours" {
  ours = with_name_typed(each("seal~3405691582", "seal~3405691582~"), "natsiq")
  expect after_adding(ours, [with_seals_called("natsik")]).is_identical(ours)
}

test "a correction counts as ours even if another computer typed the same thing first" {
  (first, mistaken, corrected) =
    (with_name_typed("1", "natsiq"), with_name_typed("2", "natsik"), with_name_typed("2", "natsiq"))
  expect after_adding(first, [mistaken, corrected]).is_identical(first)
  ours = after_adding(starter.web(), [first, corrected])
  expect seal_names(after_adding(ours, [mistaken])) == ["ᓇᑦᑎᖅ nattiq", "natsiq"]
}

test "an added name's id has each of its origins, and is set apart if that id is taken" {
  copies = ["1", "2"].map(id => with_name_typed(id, "natsiq"))
  expect after_adding(starter.web(), copies).names.keys().last() == "1+2"
  once = after_adding(starter.web(), [with_seals_called("natsiq")])
  expect once.names.keys().last() == "seal~1534659293"
  ours = with_name_typed("seal~1534659293", "natsik")
  twice = after_adding(ours, [with_seals_called("natsiq")], ticks_all: true)
  expect twice.names.keys().last() == "seal~1534659293~"
}

// There are so few ids and words that random webs often share and clash.
fn random_web(seed: u64) -> FoodWeb {
  var rng = random.new(seed)
  names = ["Ravens", " ravens", "Hares", "HARES", "Eiders", "Loons", "Gulls"]
  times: List<List<Season>> = [[:winter], [:winter, :summer], [:summer, :winter]]
  words = ["a", "A"]
  var rows = List<(Str, Str)>()
  for id in ["1", "2", "3", "4", "5"] {
    if rng.below(2) == 0 { rows.push((id, names[rng.below(7)])) }
  }

  var web = web_of_species(rows)
  for _ in 0..rows.size * 2 {
    (id, source) = ("{rng.below(6)}", words[rng.below(2)])
    (eater, food) = (rows[rng.below(rows.size)].0, rows[rng.below(rows.size)].0)
    web.put_name(id, name_for(eater, words[rng.below(2)], source), seen: web.names.get(id))
    if eater == food { continue }
    link = Link { eater, food, seasons: times[rng.below(3)], source }
    web.put_link(id, link, seen: web.links.get(id))
  }

  web
}

// The living things, links and names that adding everything should leave. It follows the rules in
// README.md's "Adding from copies", as plain searches that share no code with the page's.
fn plain_model(ours: FoodWeb, webs: [FoodWeb]) -> (List<(Id, Text)>, List<Link>, List<LocalName>) {
  var things: List<(Id, Text)> = ours.species.map((id, it) => (id, it.name))
  var links = ours.links.values(), names = ours.names.values()
  for web in webs {
    for id, species in web.species {
      if who(things, webs, web, id) is none { things.push((id, species.name)) }
    }
  }

  for web in webs {
    for _, link in web.links {
      (some(eater), some(food)) =
        (who(things, webs, web, link.eater), who(things, webs, web, link.food)) else panic("nobody")
      is_here = links.any(it => {
        (it.eater, it.food, it.source, it.note) == (eater, food, link.source, link.note)
          and Set.of(it.seasons) == Set.of(link.seasons)
      })

      if eater != food and not is_here { links.push(Link { ..link, eater, food }) }
    }

    for _, name in web.names {
      :species(id) = name.subject else panic("a season's name")
      carried = name_for(who(things, webs, web, id) else panic("nobody"), name.text, name.source)
      if not names.has(carried) { names.push(carried) }
    }
  }

  (things, links, names)
}

// Goes by its id, then by its name in `web`, and then by its name in the first copy to have it.
fn who(things: [(Id, Text)], webs: [FoodWeb], web: FoodWeb, id: Id) -> Id? {
  if things.any(thing => thing.0 == id) { return id }
  for holder in [web, try webs.first_where(it => it.species.has(id))] {
    key = unicode.name_key(holder.species[id].name)
    if things.first_where(it => unicode.name_key(it.1) == key) is some(thing) { return thing.0 }
  }

  none
}

test "adding all of any copies agrees with a plain model, and leaves nothing new in them" (
  seed: u32,
) {
  webs = List.filled_by(4, i => random_web(u64(seed) * 4 + u64(i)))
  (ours, copies) = (webs[0], webs[1..])
  web = after_adding(ours, copies, ticks_all: true)
  (things, links, names) = plain_model(ours, copies)
  expect web.species.map((id, it) => (id, "{it.name}")) == things
  expect web.links.values() == links and web.names.values() == names
  expect Offer(web, as_copies(copies)).has_nothing_new()
}

test "whichever boxes are pressed, each does as it's told, and just what's ticked arrives" (
  seed: u32,
  presses: List<(u8, Bool)>,
) {
  webs = List.filled_by(4, i => random_web(u64(seed) * 4 + u64(i)))
  offer = Offer(webs[0], as_copies(webs[1..]))
  (newcomers, rows) = (offer.roster.newcomers.keys(), offer.rows.filter(row => row.can_be_added()))
  var ticks = Ticks(offer)
  for (number, is_ticked) in presses {
    if offer.has_nothing_new() { break }
    box = Int(number) % (newcomers.size + rows.size)
    if newcomers.get(box) is some(id) {
      ticks.set_species(offer, id, is_ticked)
      expect ticks.applied_to(offer).species.has(id) == is_ticked
    } else {
      row = rows[box - newcomers.size]
      ticks.set_row(offer, row, is_ticked)
      expect ticks.applied_to(offer).rows.has(row) == is_ticked
    }
  }

  ticked = ticks.applied_to(offer)
  var web = copy webs[0]
  add(edit web, ticked)
  expect web.species.entry_list() == webs[0].species.entry_list() + ticked.species.entry_list()
  (before, after) = (entries.entries_of(webs[0]), entries.entries_of(web))
  expect after.size == before.size + ticked.rows.size and before.all(it => after.has(it))
  expect ticked.rows.all(row => after.any(it => it.1 == row.entry))
}
