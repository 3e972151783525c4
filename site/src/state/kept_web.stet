// The last web that was replaced, which the browser keeps so that the class can bring it back. All
// the rules on when a web is kept are here.
import storage
import ../rules/food_web { FoodWeb }
import ../rules/starter
import ../rules/web_file
import ./history { Cause, Restored }

const storage_key = "kept-web"

// This slot only reads. After a save of its own had failed, it would hold a web that isn't kept.
live store =
  storage.slot(storage_key, FoodWeb.empty(), from_text: web_file.from_text, area: :unsent)

pub live exists = @store.found is not none

// It first looks for one that was kept while this tab was asleep.
pub fn latest() -> FoodWeb? {
  @store.read_again()
  @store.found
}

// A replacement keeps the web in use, unless it changes nothing. This gives what kind of step the
// replacement is, or none if it can't go ahead: there's no room, and it `must_keep` that web.
pub fn before_replacing(in_use: FoodWeb, replacement: FoodWeb, must_keep: Bool) -> Cause? {
  if replacement.is_identical(in_use) { return Cause.ordinary }
  cause = if holds(replacement) { Cause.trade } else { Cause.ordinary }
  if keep(in_use) or not must_keep { cause } else { none }
}

// Undo and Redo only keep a web when they cross a trade. Then the two webs trade again, or the one
// in use would be kept nowhere. With no room for it, it's still in the history.
pub fn before_restoring(in_use: FoodWeb, restored: Restored) {
  if restored.crosses_trade and holds(restored.web) { _ = keep(in_use) }
}

fn holds(web: FoodWeb) -> Bool { latest() is some(kept) and kept.is_identical(web) }

// Returns false if there's no room. Then, or if `web` has none of the class's work, the one that
// was kept before stays.
fn keep(web: FoodWeb) -> Bool {
  if web.is_identical(FoodWeb.empty()) or web.is_identical(starter.web()) { return true }
  Storage.set(:unsent, storage_key, web_file.to_text(web))
}
