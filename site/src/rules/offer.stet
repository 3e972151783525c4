// What some saved copies have that our web doesn't.
import ./entries { Entry, Origin, are_related, entries_of, gists_of }
import ./food_web { FoodWeb, Id, Link, LocalName }
import ./roster { Newcomer, Roster, SavedCopy }
import ./seasons { in_year_order }
import ./starter
import ./versions { Versions }

// A link or a name as one copy has it. `from` is that copy's position.
data Found { from: Int, id: Id, entry: Entry }

// A link or a name that isn't here, put on our living things or on newcomers.
pub data Row {
  // It counts through all that the copies have, so it doesn't change when our web does.
  key number: Int,
  entry: Entry,
  file: Text,
  // What it began as, in each copy that has it.
  origins: Set<Origin> = Set(),
  is_in_starter: Bool = false,
  // Our own versions of it.
  ours: Set<Entry> = Set(),
}

// The living thing that a copy calls `name` goes by another name here.
pub data OtherName { file: Text, name: Text, id: Id }

// A link that can't be added, since both of its ends are the living thing `id`. `eater` and `food`
// are what its copy calls them.
pub data Loop { file: Text, eater: Text, food: Text, link: Link, id: Id, origins: Set<Origin> }

// A link or a name in the list.
pub type Listed = row(Row) | looped(Loop)

fn Listed.origins(self) -> Set<Origin> {
  match self {
    :row(row) => row.origins
    :looped(looped) => looped.origins
  }
}

fn Listed.is_in_starter(self) -> Bool {
  match self {
    :row(row) => row.is_in_starter
    :looped(looped) => starter.has_entry(:link(looped.link))
  }
}

pub type Offer {
  pub readonly roster: Roster,
  pub readonly rows: List<Row>,
  pub readonly other_names: List<OtherName>,
  pub readonly loops: List<Loop>,
  // The rows and loops that count as versions, and their positions in that list.
  changed: List<Listed>,
  positions: Versions<Int>,
}
  claim every row in @rows {
    row.is_in_starter or any version in @changed { identical(version, :row(row)) }
  }
  claim every position in 0..@changed.size {
    if @changed[position] is :row(row) {
      every origin in row.origins { @positions.has(origin, position) }
    }
  }

pub fn Offer.new(ours: FoodWeb, copies: [SavedCopy]) -> Offer {
  roster = Roster(ours, copies)
  (rows, loops) = (new_rows(ours, copies, roster), loops_in(copies, roster))
  listed = rows.map(it => Listed.row(it)) + loops.map(it => Listed.looped(it))
  changed = listed.filter(it => not it.is_in_starter())
  var positions = Versions<Int>.empty()
  for position, version in changed { positions.add(position, version.origins()) }

  Offer { rows, other_names: other_names(copies, roster), loops, changed, positions, roster }
}

// The list's other versions of it. What's still as the starter has it doesn't count as a version.
pub fn Offer.other_versions(self, listed: Listed) -> List<Listed> {
  claim if listed is :row(row) and not row.is_in_starter {
    every other in @rows {
      if other != row and not other.is_in_starter and are_related(other.origins, row.origins) {
        result.has(:row(other))
      }
    }
  }

  if listed.is_in_starter() { return [] }
  positions = @positions.of(listed.origins()).keys().sorted()
  prove every position in 0..@changed.size {
    if @changed[position] is :row(other) and are_related(other.origins, listed.origins()) {
      positions.has(position)
    }
  }

  versions = positions.map(position => @changed[position])
  versions.filter(version => version != listed)
}

pub fn Offer.has_nothing_new(self) -> Bool { @roster.newcomers.is_empty() and @rows.is_empty() }

fn all_found(copies: [SavedCopy]) -> List<Found> {
  List
    .filled_by(copies.size, from => from)
    .flat_map(from => entries_of(copies[from].web).map(((id, entry)) => Found { from, id, entry }))
}

// One of a copy's entries, on the living things that its own turn out to be. It's none for a loop.
fn carried_over(entry: Entry, theirs: FoodWeb, roster: Roster) -> Entry? {
  // Not a letter of it changes on the way, and nor do its seasons.
  claim if entry is :link(link) {
    if result is some(:link(carried)) {
      (carried.seasons, carried.source, carried.note) == (link.seasons, link.source, link.note)
        and carried.eater == roster.identify(theirs, link.eater)
        and carried.food == roster.identify(theirs, link.food)
    } else {
      result is none and roster.identify(theirs, link.eater) == roster.identify(theirs, link.food)
    }
  }

  claim if entry is :name(name) {
    result is some(:name(carried))
      and (carried.text, carried.source) == (name.text, name.source)
      and carried.subject
        == if name.subject is :species(id) {
          :species(roster.identify(theirs, id))
        } else {
          name.subject
        }
  }

  match entry {
    :link(link) => {
      (eater, food) = (roster.identify(theirs, link.eater), roster.identify(theirs, link.food))
      if eater == food { none } else { Entry.link(Link { ..link, eater, food }) }
    }
    :name(name) => {
      :species(id) = name.subject else return entry
      Entry.name(LocalName { ..name, subject: :species(roster.identify(theirs, id)) })
    }
  }
}

fn versions_in(web: FoodWeb) -> Versions<Entry> {
  claim every (id, entry) in entries_of(web) {
    if entry.origins(id) returns origins {
      every origin in origins { result.has(origin, entry.gist()) }
    }
  }

  var versions = Versions<Entry>.empty()
  entries = entries_of(web)
  for done, (id, entry) in entries {
    invariant every (earlier_id, earlier) in entries[..done] {
      if earlier.origins(earlier_id) returns origins {
        every origin in origins { versions.has(origin, earlier.gist()) }
      }
    }

    versions.add(entry.gist(), entry.origins(id))
  }

  versions
}

fn new_rows(ours: FoodWeb, copies: [SavedCopy], roster: Roster) -> List<Row> {
  // Nothing that's already here is offered, and nothing is offered twice.
  claim every row in result {
    (every _, link in ours.links { row.entry.gist() != Entry.link(link).gist() })
      and (every _, name in ours.names { row.entry != :name(name) })
  }

  claim every later in 0..result.size {
    every earlier in 0..later { result[earlier].entry.gist() != result[later].entry.gist() }
  }

  // Each row has every version of it that's in our web.
  claim every row in result {
    every (id, entry) in entries_of(ours) {
      if entry.origins(id) returns origins {
        if are_related(origins, row.origins) { row.ours.has(entry.gist()) }
      }
    }
  }

  here = gists_of(ours)
  var our_versions = versions_in(ours)
  spec at_first = our_versions
  var rows = Map<Entry, Row>()
  for number, found in all_found(copies) {
    invariant every key, listed in rows { key == listed.entry.gist() and not here.has(key) }
    invariant our_versions.has_all_of(at_first)

    saved = copies[found.from]
    entry = carried_over(found.entry, saved.web, roster) else continue
    (gist, origins) = (entry.gist(), found.entry.origins(found.id))
    if here.has(gist) {
      // We have this version, even if ours was typed separately.
      our_versions.add(gist, origins)
      continue
    }

    edit row = rows.get_or_insert(gist, Row { number, entry, file: saved.file })
    row.origins.extend(origins.keys())
    if starter.has_entry(entry) or starter.has_entry(found.entry) { row.is_in_starter = true }
  }

  rows.values().map(row => Row { ..row, ours: our_versions.of(row.origins) })
}

fn other_names(copies: [SavedCopy], roster: Roster) -> List<OtherName> {
  var found = Map<(Id, Text), OtherName>()
  for saved in copies {
    for their_id, species in saved.web.species {
      (id, name) = (roster.identify(saved.web, their_id), species.name)
      if name == roster.everyone[id].name or found.has((id, name)) { continue }
      found[(id, name)] = OtherName { file: saved.file, name, id }
    }
  }

  found.values()
}

fn loops_in(copies: [SavedCopy], roster: Roster) -> List<Loop> {
  var found = List<Loop>()
  for saved in copies {
    for link_id, link in saved.web.links {
      id = roster.identify(saved.web, link.eater)
      if id != roster.identify(saved.web, link.food) { continue }
      origins = Entry.link(link).origins(link_id)
      if found.find_where(it => it.id == id and is_told_alike(it.link, link)) is some(earlier) {
        found[earlier].origins.extend(origins.keys())
        continue
      }

      (eater, food) = (saved.web.species[link.eater].name, saved.web.species[link.food].name)
      found.push(Loop { file: saved.file, eater, food, link, id, origins })
    }
  }

  found
}

fn is_told_alike(a: Link, b: Link) -> Bool {
  in_year_order(a.seasons) == in_year_order(b.seasons) and a.source == b.source and a.note == b.note
}
