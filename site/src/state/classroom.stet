// The class's web, which is saved in the browser. Other files change it only through this one.
import storage
import ../geometry/spots
import ../rules/adding
import ../rules/food_web { ChangedMeanwhile, FoodWeb, Id, Link, LocalName }
import ../rules/species { Species, Spot }
import ../rules/starter
import ../rules/ticks { Ticked }
import ./history { Cause, Restored }
import ./kept_web

pub const storage_key = "food-web"

// The unsent area outlasts a browser that's killed, as a classroom laptop's may be. The history
// goes when another tab saves, since Undo would erase that tab's work.
live store = storage.slot(
  storage_key,
  starter.web(),
  area: :unsent,
  shows_notice: false,
  on.outside_change: history.forget(),
)

pub live web = @store.value
pub live has_save_failed = @store.has_failed
pub live is_unreadable = @store.is_unreadable

pub fn name_of(id: Id) -> Text { @web.species.get(id)?.name else "" }

pub fn put_species(id: Id, species: Species, seen: Species?) {
  change(it => it.put_species(id, species, seen))
}

pub fn move_species(id: Id, spot: Spot) { change(it => it.move_species(id, spot)) }

pub fn nudge_species(id: Id, spot: Spot) {
  change(it => it.move_species(id, spot), cause: :nudge(id))
}

pub fn remove_species(id: Id) { change(it => it.remove_species(id)) }

// Every link and name is as it was, apart from the link or the name whose id is given.
spec fn touches_only(was: FoodWeb, now: FoodWeb, link: Id?, name: Id?) -> Bool {
  every id: Id {
    (link == id or now.links.get(id) == was.links.get(id))
      and (name == id or now.names.get(id) == was.names.get(id))
  }
}

pub fn put_link(id: Id, link: Link, seen: Link?) {
  change(it => {
    claim touches_only(old it, it, id, none)

    it.put_link(id, link, seen)
  })
}

pub fn remove_link(id: Id) {
  change(it => {
    claim touches_only(old it, it, id, none)

    it.remove_link(id)
  })
}

pub fn put_name(id: Id, name: LocalName, seen: LocalName?) {
  change(it => {
    claim touches_only(old it, it, none, id)

    it.put_name(id, name, seen)
  })
}

pub fn remove_name(id: Id) {
  change(it => {
    claim touches_only(old it, it, none, id)

    it.remove_name(id)
  })
}

// `seen` is the web that the list was made for. If another tab has saved since, nothing is added.
pub fn add_from_copies(ticked: Ticked, seen: FoodWeb) {
  change(it => {
    claim if succeeds { identical(old it, seen) }
    claim every id, kept in old it.species { it.species.get(id) == kept }
    claim every id, kept in old it.links { it.links.get(id) == kept }
    claim every id, kept in old it.names { it.names.get(id) == kept }

    if not it.is_identical(seen) { fail ChangedMeanwhile {} }
    adding.add(edit it, Ticked { ..ticked, species: spots.placed(it, ticked.species) })
  })
}

// If the web in use should be kept but there's no room, and it `must_keep` that, it changes nothing
// and returns false.
pub fn replace_web(replacement: FoodWeb, must_keep: Bool) -> Bool {
  @store.read_again()
  cause = kept_web.before_replacing(@web, replacement, must_keep) else return false

  // Even the same web is saved, since the one in use may be one that couldn't be.
  change(it => it = copy replacement, cause: cause)
  true
}

// Saves a change, and tells the history of it unless it left the web as it was.
fn change<E>(make_change: pure fn(edit FoodWeb) fails E, cause: Cause = :ordinary) fails E {
  before = @store.change(saved => {
    was = copy saved
    make_change(edit saved)
    was
  })

  if not before.is_identical(@web) { history.record(before, cause) }
}

// These two replace whatever is saved, so they first look for a save that this tab hasn't heard of.
pub fn undo() {
  @store.read_again()
  if history.step_back(@web) is some(restored) { put_back(restored) }
}

pub fn redo() {
  @store.read_again()
  if history.step_forward(@web) is some(restored) { put_back(restored) }
}

fn put_back(restored: Restored) {
  kept_web.before_restoring(@web, restored)

  // Unlike `set`, a slot's `change` won't write over a save that it has been unable to take in.
  @store.change(saved => saved = copy restored.web)
}
