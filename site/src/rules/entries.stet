// Links and local names, which travel from one web to another by the same rules.
import fnv
import json { Json }
import ./entry_ids
import ./food_web { FoodWeb, Id, Link, LocalName }
import ./seasons { Season, in_year_order }

pub type Entry = link(Link) | name(LocalName)

Entry is Json

// Its links and then its names, each in their order.
pub fn entries_of(web: FoodWeb) -> List<(Id, Entry)> {
  web.links.map((id, link) => (id, Entry.link(link)))
    + web.names.map((id, name) => (id, Entry.name(name)))
}

// The living things that it's about.
pub fn Entry.needs(self) -> List<Id> {
  match self {
    :link(link) => [link.eater, link.food]
    :name(name) => if name.subject is :species(id) { [id] } else { [] }
  }
}

// Two entries say the same thing if their gists are equal. A gist is never saved.
pub fn Entry.gist(self) -> Entry {
  :link(link) = self else return self
  :link(Link { ..link, seasons: in_year_order(link.seasons) })
}

pub fn gists_of(web: FoodWeb) -> Set<Entry> {
  claim every _, link in web.links { result.has(Entry.link(link).gist()) }
  claim every _, name in web.names { result.has(:name(name)) }

  Set.of(entries_of(web).map(it => it.1.gist()))
}

// What it means for two entries to say the same thing.
pub spec fn says_the_same(a: Entry, b: Entry) -> Bool {
  (:link(first), :link(second)) = (a, b) else return a == b
  first.eater == second.eater
    and first.food == second.food
    and first.source == second.source
    and first.note == second.note
    and every season: Season { first.seasons.has(season) == second.seasons.has(season) }
}

pub proof fn gists_tell_entries_apart(a: Entry, b: Entry) {
  claim (a.gist() == b.gist()) == says_the_same(a, b)
}

// The entry of the same kind that has this id in `web`.
fn Entry.counterpart(self, web: FoodWeb, id: Id) -> Entry? {
  match self {
    :link(_) => Entry.link(try web.links.get(id))
    :name(_) => Entry.name(try web.names.get(id))
  }
}

// The link or the name that an entry began as, by the id that it had when it was first typed.
// Entries that share an origin are versions of each other.
pub data Origin { is_link: Bool, id: Id }

pub spec fn are_related(a: Set<Origin>, b: Set<Origin>) -> Bool {
  any origin in a { b.has(origin) }
}

// What the entry with this id began as.
pub fn Entry.origins(self, id: Id) -> Set<Origin> {
  is_link = self is :link(_)
  Set.of(entry_ids.origins_in(id).map(origin => Origin { is_link, id: origin }))
}

// The id to add it to `web` under, from which its origins can be read back.
pub fn Entry.free_id(self, web: FoodWeb, origins: Set<Origin>) -> Id {
  claim if self is :link(_) { not web.links.has(result) } else { not web.names.has(result) }

  id = entry_ids.joining(origins.keys().map(it => it.id))
  if @counterpart(web, id) is none { return id }
  hash = fnv.hash_32(json.encode(@gist()).bytes)
  var free = entry_ids.set_apart(id, "{hash}")
  while @counterpart(web, free) is not none { free = entry_ids.set_apart(free, "") }
  free
}
