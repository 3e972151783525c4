// Puts what's ticked into our web.
import ./food_web { FoodWeb }
import ./ticks { Ticked }

// It fails if what's ticked was offered to some other web.
pub fn add(edit web: FoodWeb, ticked: Ticked) {
  for id, species in ticked.species { web.put_species(id, species) }
  for row in ticked.rows {
    id = row.entry.free_id(web, row.id)
    match row.entry {
      :link(link) => web.put_link(id, link)
      :name(name) => web.put_name(id, name)
    }
  }
}
