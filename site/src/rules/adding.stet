// Puts what's ticked into our web.
import ./food_web { FoodWeb, Link, LocalName }
import ./offer { Row }
import ./ticks { Ticked }

spec fn links_in(rows: [Row]) -> [Link] {
  rows.flat_map(row => if row.entry is :link(link) { [link] } else { [] })
}

spec fn names_in(rows: [Row]) -> [LocalName] {
  rows.flat_map(row => if row.entry is :name(name) { [name] } else { [] })
}

// It can fail if what's ticked was offered to some other web.
pub fn add(edit web: FoodWeb, ticked: Ticked) {
  // Nothing that's already in our web is changed or removed.
  claim every id, kept in old web.species { web.species.get(id) == kept }
  claim every id, kept in old web.links { web.links.get(id) == kept }
  claim every id, kept in old web.names { web.names.get(id) == kept }

  // Just what's ticked arrives, exactly as it is. Links and names come after ours, in their order.
  claim if succeeds {
    every id, species in ticked.species { web.species.get(id) == species }
  }

  claim every id, _ in web.species { (old web.species).has(id) or ticked.species.has(id) }
  claim if succeeds {
    web.links.values() == (old web.links).values() + links_in(ticked.rows)
  }

  claim if succeeds {
    web.names.values() == (old web.names).values() + names_in(ticked.rows)
  }

  for id, species in ticked.species { web.put_species(id, species) }
  for done, row in ticked.rows {
    invariant web.links.values() == (old web.links).values() + links_in(ticked.rows[..done])

    // The prover can find this one by itself, but a reader would miss it.
    invariant web.names.values() == (old web.names).values() + names_in(ticked.rows[..done])

    id = row.entry.free_id(web, row.origins)
    match row.entry {
      :link(link) => web.put_link(id, link)
      :name(name) => web.put_name(id, name)
    }
  }
}
