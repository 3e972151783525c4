// Links and local names, which travel from one web to another by the same rules.
import fnv
import json { Json }
import ./food_web { FoodWeb, Id, Link, LocalName }
import ./seasons { Season }

pub type Entry = link(Link) | name(LocalName)

Entry is Json

// Its links and then its names, each in their order.
pub fn entries_of(web: FoodWeb) -> List<(Id, Entry)> {
  web.links.map((id, link) => (id, Entry.link(link)))
    + web.names.map((id, name) => (id, Entry.name(name)))
}

// The living things that it's about.
pub fn Entry.needs(self) -> List<Id> {
  match self {
    :link(link) => [link.eater, link.food]
    :name(name) => if name.subject is :species(id) { [id] } else { [] }
  }
}

// Two entries say the same thing if their gists are equal. A gist is only compared, and never kept.
pub fn Entry.gist(self) -> Entry {
  :link(link) = self else return self
  :link(Link { ..link, seasons: in_year_order(link.seasons) })
}

// What it means for two entries to say the same thing.
pub spec fn says_the_same(a: Entry, b: Entry) -> Bool {
  (:link(first), :link(second)) = (a, b) else return a == b
  first.eater == second.eater
    and first.food == second.food
    and first.source == second.source
    and first.note == second.note
    and every season: Season { first.seasons.has(season) == second.seasons.has(season) }
}

pub proof fn gists_tell_entries_apart(a: Entry, b: Entry) {
  claim (a.gist() == b.gist()) == says_the_same(a, b)
}

pub fn in_year_order(chosen: [Season]) -> List<Season> {
  Season.all.filter(season => chosen.has(season))
}

// The entry of the same kind that has this id in `web`.
fn Entry.counterpart(self, web: FoodWeb, id: Id) -> Entry? {
  match self {
    :link(_) => Entry.link(try web.links.get(id))
    :name(_) => Entry.name(try web.names.get(id))
  }
}

// A correction keeps an entry's id, so a version that's added beside another needs an id of its
// own. That's made from the first id and what it says, so it's still known once it's been
// corrected.
fn Entry.version_id(self, id: Id) -> Id {
  "{first_id(id)}~{fnv.hash_32(json.encode(@gist()).bytes)}"
}

fn first_id(id: Id) -> Id { id.cut('~').0 }

// What `web` has that began as the same entry as this one, whose id in its own web is `id`.
pub fn Entry.versions_in(self, web: FoodWeb, id: Id) -> List<Entry> {
  [first_id(id), id, @version_id(id)].filter_map(related => @counterpart(web, related))
}

// The id to add it to `web` under, which is its own if that's free.
pub fn Entry.free_id(self, web: FoodWeb, id: Id) -> Id {
  claim if self is :link(_) { not web.links.has(result) } else { not web.names.has(result) }

  if @counterpart(web, id) is none { return id }
  var free = @version_id(id)
  while @counterpart(web, free) is not none { free.add("~") }
  free
}
