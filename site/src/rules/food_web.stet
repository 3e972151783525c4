// Everything that the class has recorded, and the only ways to change it.
import json { Json }
import ./seasons { Season }
import ./species { Species, Spot, Words, name_key }

// A link's or a name's id also says what it began as. entry_ids.stet sets out its form.
pub type Id = Text

// One person's or one lesson's word that `eater` eats `food`. A pair can have several links, since
// two families may know of different seasons.
pub data Link { eater: Id, food: Id, seasons: List<Season>, source: Words, note: Text = "" }
  where eater != food and not seasons.is_empty()

pub type Subject = species(Id) | season(Season)
pub data LocalName { subject: Subject, text: Words, source: Words }

// A link or a name was about a living thing that isn't in the web.
pub data UnknownSpecies {}

// Someone else has changed the same thing since this change to it was begun.
pub data ChangedMeanwhile {}

// The fields have no defaults, or any JSON file at all would open as an empty web.
pub type FoodWeb {
  pub readonly species: Map<Id, Species>,
  pub readonly links: Map<Id, Link>,
  pub readonly names: Map<Id, LocalName>,
}
  claim every _, link in @links { @species.has(link.eater) and @species.has(link.food) }
  claim every _, name in @names {
    if name.subject is :species(id) { @species.has(id) }
  }
  // Only the class's own words get in. No other change, even one that's written later, can add a
  // name or a link, or alter a letter of one.
  claim every method except [put_name] {
    every id, name in @names { (old @names).get(id) == name }
  }
  claim every method except [put_link] {
    every id, link in @links { (old @links).get(id) == link }
  }

pub FoodWeb is Json { is_saved = true }

pub fn FoodWeb.empty() -> FoodWeb { FoodWeb { species: Map(), links: Map(), names: Map() } }

// Unlike `==`, this minds the order, which says for one thing which name is the newest.
pub fn FoodWeb.is_identical(self, other: FoodWeb) -> Bool {
  claim result == identical(self, other)

  proof maps_go_by_entries()
  @species.entry_list() == other.species.entry_list()
    and @links.entry_list() == other.links.entry_list()
    and @names.entry_list() == other.names.entry_list()
}

pub fn Link.involves(self, id: Str) -> Bool { @eater == id or @food == id }

pub fn LocalName.is_for(self, id: Str) -> Bool { @subject is :species(named) and named == id }

// What the page calls it. A living thing that isn't among these has no name.
pub fn Subject.label(self, living_things: Map<Id, Species>) -> Text {
  match self {
    :species(id) => living_things.get(id)?.name else ""
    :season(season) => season.label
  }
}

// Whether saving `wanted` over `saved` would erase something that the person hasn't seen.
fn is_unseen<T: Equal>(saved: T?, seen: T?, wanted: T) -> Bool {
  saved is some(it) and seen != it and wanted != it
}

// Adds a living thing, or replaces the one with this id. Here and for links and names, `seen` is
// what the person was looking at when they began their change.
pub fn FoodWeb.put_species(edit self, id: Id, species: Species, seen: Species? = none) {
  // Nothing is lost but what they saw.
  claim every key, kept in old @species { @species.get(key) == kept or seen == kept }
  claim fails == not [none, seen, species].has(old @species.get(id))
  claim if fails { identical(self, old self) } else { @species.get(id) == species }
  claim every other: Id {
    other == id or @species.get(other) == (old @species).get(other)
  }

  claim identical(@links, old @links) and identical(@names, old @names)

  if is_unseen(@species.get(id), seen, species) { fail ChangedMeanwhile {} }
  @species[id] = species
}

pub fn FoodWeb.move_species(edit self, id: Id, spot: Spot) {
  claim every other, kept in old @species {
    @species.get(other) == if other == id { Species { ..kept, spot } } else { kept }
  }

  claim every other, _ in @species { (old @species).has(other) }
  claim identical(@links, old @links) and identical(@names, old @names)

  if edit @species.get(id) is some(moved) { moved.spot = spot }
}

// Its links and its local names go with it, and nobody else's do.
pub fn FoodWeb.remove_species(edit self, id: Id) {
  claim not @species.has(id)
  claim every other: Id {
    other == id or @species.get(other) == (old @species).get(other)
  }

  claim every key, link in old @links {
    link.eater == id or link.food == id or @links.get(key) == link
  }

  claim every key, name in old @names { name.subject == :species(id) or @names.get(key) == name }

  // The other names keep their order, so everyone else's newest is still the newest.
  claim @names.entry_list()
    == (old @names).entry_list().filter(entry => entry.value.subject != :species(id))
  claim every subject: Subject {
    if subject != :species(id) { @newest_name(subject) == (old self).newest_name(subject) }
  } by {
    newest_outlasts((old @names).entry_list(), :species(id), subject)
  }

  @links.retain((_, link) => not link.involves(id))
  @names.retain((_, name) => not name.is_for(id))
  @species.retain((other, _) => other != id)
}

// Adds a link exactly as it's given, or replaces the one with this id.
pub fn FoodWeb.put_link(edit self, id: Id, link: Link, seen: Link? = none) {
  claim every key, kept in old @links { @links.get(key) == kept or seen == kept }
  claim succeeds
    == (old @species.has(link.eater)
      and old @species.has(link.food)
      and [none, seen, link].has(old @links.get(id)))
  claim if fails { identical(self, old self) } else { @links.get(id) == link }
  claim every other: Id { other == id or @links.get(other) == (old @links).get(other) }
  claim identical(@species, old @species) and identical(@names, old @names)

  if not @species.has(link.eater) or not @species.has(link.food) { fail UnknownSpecies {} }
  if is_unseen(@links.get(id), seen, link) { fail ChangedMeanwhile {} }
  @links[id] = link
}

pub fn FoodWeb.remove_link(edit self, id: Id) {
  claim not @links.has(id)
  claim every other, kept in old @links { other == id or @links.get(other) == kept }
  claim identical(@species, old @species) and identical(@names, old @names)

  @links.retain((other, _) => other != id)
}

// Adds a local name exactly as it's given, or replaces the one with this id.
pub fn FoodWeb.put_name(edit self, id: Id, name: LocalName, seen: LocalName? = none) {
  claim every key, kept in old @names { @names.get(key) == kept or seen == kept }
  claim fails
    == ((name.subject is :species(named) and not old @species.has(named))
      or not [none, seen, name].has(old @names.get(id)))
  claim if fails { identical(self, old self) } else { @names.get(id) == name }
  claim every other: Id { other == id or @names.get(other) == (old @names).get(other) }
  claim identical(@species, old @species) and identical(@links, old @links)

  // A new name is the newest. One that's corrected keeps its place.
  claim if succeeds {
    @names.keys() == (old @names).keys() + if (old @names).has(id) { [] } else { [id] }
  }

  claim if succeeds and not (old @names).has(id) { @newest_name(name.subject) == name.text }

  if name.subject is :species(named) and not @species.has(named) { fail UnknownSpecies {} }
  if is_unseen(@names.get(id), seen, name) { fail ChangedMeanwhile {} }
  @names[id] = name
}

pub fn FoodWeb.remove_name(edit self, id: Id) {
  claim not @names.has(id)
  claim every other, kept in old @names { other == id or @names.get(other) == kept }
  claim identical(@species, old @species) and identical(@links, old @links)

  // The other names keep their order, so the newest that's left is the one to show.
  claim @names.entry_list() == (old @names).entry_list().filter(entry => entry.key != id)

  @names.retain((other, _) => other != id)
}

// The first living thing, other than the one with this id, that has taken this name.
pub fn FoodWeb.namesake(self, id: Id, name: Str) -> Species? {
  key = name_key(name)
  for other, species in @species {
    if other != id and name_key(species.name) == key { return species }
  }

  none
}

// Whether anyone has said that `eater` eats `food` in this season.
pub fn FoodWeb.eats(self, eater: Str, food: Str, season: Season) -> Bool {
  @links.any((_, link) => link.eater == eater and link.food == food and link.seasons.has(season))
}

// The text of the last of these names that's for `subject`.
spec fn newest_in(names: [MapEntry<Id, LocalName>], subject: Subject) -> Text? {
  if names.is_empty() { return none }
  last = names[names.size - 1].value
  if last.subject == subject { last.text } else { newest_in(names[..names.size - 1], subject) }
}

proof fn newest_outlasts(names: [MapEntry<Id, LocalName>], removed: Subject, subject: Subject) {
  require subject != removed
  claim newest_in(names.filter(entry => entry.value.subject != removed), subject)
    == newest_in(names, subject)
}

// The name to show where there's only room for one. It's the newest, so that a name from the class
// takes the place of one that came with the page.
pub fn FoodWeb.newest_name(self, subject: Subject) -> Text? {
  claim result == newest_in(@names.entry_list(), subject)

  @names.values().last_where(name => name.subject == subject)?.text
}

pub fn FoodWeb.names_for(self, subject: Subject) -> Map<Id, LocalName> {
  claim result.entry_list() == @names.entry_list().filter(entry => entry.value.subject == subject)

  var found = @names
  found.retain((_, name) => name.subject == subject)
  found
}

// Everyone who has told the class something. Two spellings are two sources, since neither is ours
// to correct.
pub fn FoodWeb.sources(self) -> List<Text> {
  claim every source: Text {
    result.has(source)
      == (@names.any((_, name) => name.source == source)
        or @links.any((_, link) => link.source == source))
  }

  Set.of(@names.values().map(name => name.source) + @links.values().map(link => link.source)).keys()
}
