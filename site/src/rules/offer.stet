// What some saved copies have that our web doesn't.
import ./entries { Entry, Origin, are_related, entries_of, gists_of }
import ./food_web { FoodWeb, Id, Link, LocalName }
import ./roster { Newcomer, Roster, SavedCopy }
import ./starter
import ./versions { Versions }

// A link or a name as one copy has it. `from` is that copy's position.
data Found { from: Int, id: Id, entry: Entry }

// Both ends of a link turn out to be the living thing `id`. `eater` and `food` are what its copy
// calls them.
pub data Loop { id: Id, eater: Text, food: Text }

// A link or a name that isn't here.
pub data Row {
  // It counts through all that the copies have, so it doesn't change when our web does.
  key number: Int,
  // It's put on our living things or on newcomers, except that a loop stays as its copy has it.
  entry: Entry,
  file: Text,
  looped: Loop? = none,
  // What it began as, in each copy that has it.
  origins: Set<Origin> = Set(),
  is_in_starter: Bool = false,
  // Our own versions of it, which would stay if it were added. A loop has none.
  ours: Set<Entry> = Set(),
}

pub fn Row.can_be_added(self) -> Bool { @looped is none }

// Two rows say the same thing if their gists are equal. Each copy may have its own ids for a loop's
// ends, so those give way to the one living thing that they are.
fn Row.gist(self) -> (Entry, Id?) {
  if @looped is some(looped) and @entry is :link(link) {
    return (Entry.link(Link { ..link, eater: "one end", food: "the other" }).gist(), looped.id)
  }

  (@entry.gist(), none)
}

// The living thing that a copy calls `name` goes by another name here.
pub data OtherName { file: Text, name: Text, id: Id }

pub type Offer {
  pub readonly roster: Roster,
  // They're in the copies' order, with the loops last.
  pub readonly rows: List<Row>,
  pub readonly other_names: List<OtherName>,
  // Where each version is in `rows`. What's still as the starter has it doesn't count as a version.
  positions: Versions<Int>,
}
  claim every position in 0..@rows.size {
    if not @rows[position].is_in_starter {
      every origin in @rows[position].origins { @positions.has(origin, position) }
    }
  }

pub fn Offer.new(ours: FoodWeb, copies: [SavedCopy]) -> Offer {
  roster = Roster(ours, copies)
  rows = new_rows(ours, copies, roster).sorted_by(row => not row.can_be_added())
  var positions = Versions<Int>.empty()
  for position, row in rows {
    if not row.is_in_starter { positions.add(position, row.origins) }
  }

  Offer { rows, other_names: other_names(copies, roster), positions, roster }
}

// The list's other versions of it.
pub fn Offer.other_versions(self, row: Row) -> List<Row> {
  claim if not row.is_in_starter {
    every other in @rows {
      if other != row and not other.is_in_starter and are_related(other.origins, row.origins) {
        result.has(other)
      }
    }
  }

  if row.is_in_starter { return [] }
  positions = @positions.of(row.origins).keys().sorted()
  prove every position in 0..@rows.size {
    if not @rows[position].is_in_starter and are_related(@rows[position].origins, row.origins) {
      positions.has(position)
    }
  }

  versions = positions.map(position => @rows[position])
  versions.filter(version => version != row)
}

pub fn Offer.has_nothing_new(self) -> Bool {
  @roster.newcomers.is_empty() and not @rows.any(row => row.can_be_added())
}

fn all_found(copies: [SavedCopy]) -> List<Found> {
  List
    .filled_by(copies.size, from => from)
    .flat_map(from => entries_of(copies[from].web).map(((id, entry)) => Found { from, id, entry }))
}

// One of a copy's entries, on the living things that its own turn out to be. It's none for a loop.
fn carried_over(entry: Entry, theirs: FoodWeb, roster: Roster) -> Entry? {
  // Not a letter of it changes on the way, and nor do its seasons.
  claim if entry is :link(link) {
    if result is some(:link(carried)) {
      (carried.seasons, carried.source, carried.note) == (link.seasons, link.source, link.note)
        and carried.eater == roster.identify(theirs, link.eater)
        and carried.food == roster.identify(theirs, link.food)
    } else {
      result is none and roster.identify(theirs, link.eater) == roster.identify(theirs, link.food)
    }
  }

  claim if entry is :name(name) {
    result is some(:name(carried))
      and (carried.text, carried.source) == (name.text, name.source)
      and carried.subject
        == if name.subject is :species(id) {
          :species(roster.identify(theirs, id))
        } else {
          name.subject
        }
  }

  match entry {
    :link(link) => {
      (eater, food) = (roster.identify(theirs, link.eater), roster.identify(theirs, link.food))
      if eater == food { none } else { Entry.link(Link { ..link, eater, food }) }
    }
    :name(name) => {
      :species(id) = name.subject else return entry
      Entry.name(LocalName { ..name, subject: :species(roster.identify(theirs, id)) })
    }
  }
}

fn versions_in(web: FoodWeb) -> Versions<Entry> {
  claim every (id, entry) in entries_of(web) {
    if entry.origins(id) returns origins {
      every origin in origins { result.has(origin, entry.gist()) }
    }
  }

  var versions = Versions<Entry>.empty()
  entries = entries_of(web)
  for done, (id, entry) in entries {
    invariant every (earlier_id, earlier) in entries[..done] {
      if earlier.origins(earlier_id) returns origins {
        every origin in origins { versions.has(origin, earlier.gist()) }
      }
    }

    versions.add(entry.gist(), entry.origins(id))
  }

  versions
}

// What to say of a link that can't be carried over.
fn loop_of(entry: Entry, theirs: FoodWeb, roster: Roster) -> Loop {
  :link(link) = entry else panic("a name is always carried over")
  (eater, food) = (theirs.species[link.eater].name, theirs.species[link.food].name)
  Loop { id: roster.identify(theirs, link.eater), eater, food }
}

fn new_rows(ours: FoodWeb, copies: [SavedCopy], roster: Roster) -> List<Row> {
  // Nothing that's already here can be added, and nothing can be added twice.
  claim every row in result {
    if row.can_be_added() {
      (every _, link in ours.links { row.entry.gist() != Entry.link(link).gist() })
        and (every _, name in ours.names { row.entry != :name(name) })
    }
  }

  claim every later in 0..result.size {
    every earlier in 0..later {
      if result[earlier].can_be_added() and result[later].can_be_added() {
        result[earlier].entry.gist() != result[later].entry.gist()
      }
    }
  }

  // Each row that can be added has every version of it that's in our web.
  claim every row in result {
    every (id, entry) in entries_of(ours) {
      if row.can_be_added() and entry.origins(id) returns origins {
        if are_related(origins, row.origins) { row.ours.has(entry.gist()) }
      }
    }
  }

  here = gists_of(ours)
  var our_versions = versions_in(ours)
  spec at_first = our_versions
  var rows = Map<(Entry, Id?), Row>()
  for number, found in all_found(copies) {
    invariant every key, row in rows {
      if row.can_be_added() { key == (row.entry.gist(), none) and not here.has(key.0) }
    }

    invariant our_versions.has_all_of(at_first)

    saved = copies[found.from]
    carried = carried_over(found.entry, saved.web, roster)
    origins = found.entry.origins(found.id)
    if carried?.gist() is some(gist) and here.has(gist) {
      // We have this version, even if ours was typed separately.
      our_versions.add(gist, origins)
      continue
    }

    looped = if carried is none { loop_of(found.entry, saved.web, roster) } else { none }
    fresh = Row { number, entry: carried else found.entry, file: saved.file, looped }
    edit row = rows.get_or_insert(fresh.gist(), fresh)
    row.origins.extend(origins.keys())

    // Carrying an entry over can hide that it's the starter's, so each copy's own counts too. A
    // loop only goes by its first copy.
    if starter.has_entry(row.entry) or (row.can_be_added() and starter.has_entry(found.entry)) {
      row.is_in_starter = true
    }
  }

  rows.values().map(row => {
    if row.can_be_added() { Row { ..row, ours: our_versions.of(row.origins) } } else { row }
  })
}

fn other_names(copies: [SavedCopy], roster: Roster) -> List<OtherName> {
  var found = Map<(Id, Text), OtherName>()
  for saved in copies {
    for their_id, species in saved.web.species {
      (id, name) = (roster.identify(saved.web, their_id), species.name)
      if name == roster.everyone[id].name or found.has((id, name)) { continue }
      found[(id, name)] = OtherName { file: saved.file, name, id }
    }
  }

  found.values()
}
