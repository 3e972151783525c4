// The class's web, which is saved in the browser. Other files change it only through this one.
import storage
import extra/undo
import ../geometry/spots
import ../rules/adding
import ../rules/food_web { ChangedMeanwhile, FoodWeb, Id, Link, LocalName }
import ../rules/species { Species, Spot }
import ../rules/starter
import ../rules/ticks { Ticked }
import ./kept_web

pub const storage_key = "food-web"

// The unsent area outlasts a browser that's killed, as a classroom laptop's may be. The history
// goes when another tab saves, since Undo would erase that tab's work.
live store = storage.slot(
  storage_key,
  starter.web(),
  area: :unsent,
  shows_notice: false,
  on.outside_change: forget_history(),
)

// Bringing back the kept web trades it for the one in use. Counting the trades shows when Undo or
// Redo goes across one.
data Version { web: FoodWeb, trades: Int }

var trades = 0
var history = undo.History<Version>.new(200)

// The living thing that the last step moved by the arrow keys, while more presses can join that
// step.
var nudged: Id? = none

fn forget_history() {
  @history.clear()
  @nudged = none
}

pub live web = @store.value
pub live can_undo = @history.can_undo()
pub live can_redo = @history.can_redo()
pub live has_save_failed = @store.has_failed
pub live is_unreadable = @store.is_unreadable

pub fn name_of(id: Id) -> Text { @web.species.get(id)?.name else "" }

pub fn put_species(id: Id, species: Species, seen: Species?) {
  change(it => it.put_species(id, species, seen))
}

pub fn move_species(id: Id, spot: Spot) { change(it => it.move_species(id, spot)) }

pub fn nudge_species(id: Id, spot: Spot) { change(it => it.move_species(id, spot), nudging: id) }

pub fn remove_species(id: Id) { change(it => it.remove_species(id)) }

// Every link and name is as it was, apart from the link or the name whose id is given.
spec fn touches_only(was: FoodWeb, now: FoodWeb, link: Id?, name: Id?) -> Bool {
  every id: Id {
    (link == id or now.links.get(id) == was.links.get(id))
      and (name == id or now.names.get(id) == was.names.get(id))
  }
}

pub fn put_link(id: Id, link: Link, seen: Link?) {
  change(it => {
    claim touches_only(old it, it, id, none)

    it.put_link(id, link, seen)
  })
}

pub fn remove_link(id: Id) {
  change(it => {
    claim touches_only(old it, it, id, none)

    it.remove_link(id)
  })
}

pub fn put_name(id: Id, name: LocalName, seen: LocalName?) {
  change(it => {
    claim touches_only(old it, it, none, id)

    it.put_name(id, name, seen)
  })
}

pub fn remove_name(id: Id) {
  change(it => {
    claim touches_only(old it, it, none, id)

    it.remove_name(id)
  })
}

// `seen` is the web that the list was made for. If another tab has saved since, nothing is added.
pub fn add_from_copies(ticked: Ticked, seen: FoodWeb) {
  change(it => {
    claim if succeeds { identical(old it, seen) }
    claim every id, kept in old it.species { it.species.get(id) == kept }
    claim every id, kept in old it.links { it.links.get(id) == kept }
    claim every id, kept in old it.names { it.names.get(id) == kept }

    if not it.is_identical(seen) { fail ChangedMeanwhile {} }
    adding.add(edit it, Ticked { ..ticked, species: spots.placed(it, ticked.species) })
  })
}

// Keeps the web that it replaces, unless that's the same one. If there's no room to, and it
// `must_keep` that, it changes nothing and returns false.
pub fn replace_web(replacement: FoodWeb, must_keep: Bool) -> Bool {
  @store.read_again()
  is_different = not replacement.is_identical(@web)
  is_trade = is_different and kept_web.holds(replacement)
  if is_different and not kept_web.keep(@web) and must_keep { return false }

  // Even the same web is saved, since the one in use may be one that couldn't be.
  change(it => it = copy replacement)
  if is_trade { @trades += 1 }
  true
}

// Saves a change, as one step for Undo. Nudges of one living thing in a row share a step.
fn change<E>(make_change: pure fn(edit FoodWeb) fails E, nudging: Id? = none) fails E {
  before = @store.change(saved => {
    was = copy saved
    make_change(edit saved)
    was
  })

  if before.is_identical(@web) { return }
  if nudging is none or nudging != @nudged {
    @history.record(Version { web: before, trades: @trades })
  }

  @nudged = nudging
}

// These two replace whatever is saved, so they first look for a save that this tab hasn't heard of.
pub fn undo() {
  @store.read_again()
  var restored = Version { web: @web, trades: @trades }
  if @history.undo(edit restored) { put_back(restored) }
}

pub fn redo() {
  @store.read_again()
  var restored = Version { web: @web, trades: @trades }
  if @history.redo(edit restored) { put_back(restored) }
}

fn put_back(restored: Version) {
  // A trade is undone on both sides, or the web that was brought back would be kept nowhere. With
  // no room for it, it can still be had by Redo.
  if restored.trades != @trades and kept_web.holds(restored.web) { _ = kept_web.keep(@web) }
  (@trades, @nudged) = (restored.trades, none)

  // Unlike `set`, a slot's `change` won't write over a save that it has been unable to take in.
  @store.change(saved => saved = copy restored.web)
}
