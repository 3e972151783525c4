// The last web that was replaced, which the browser keeps so that the class can bring it back.
import storage
import ../rules/food_web { FoodWeb }
import ../rules/starter
import ../rules/web_file

const storage_key = "kept-web"

// This slot only reads. After a save of its own had failed, it would hold a web that isn't kept.
live store =
  storage.slot(storage_key, FoodWeb.empty(), from_text: web_file.from_text, area: :unsent)

pub live exists = @store.found is not none

// It first looks for one that was kept while this tab was asleep.
pub fn latest() -> FoodWeb? {
  @store.read_again()
  @store.found
}

pub fn holds(web: FoodWeb) -> Bool { latest() is some(kept) and kept.is_identical(web) }

// Returns false if there's no room. Then, or if `web` has none of the class's work, the one that
// was kept before stays.
pub fn keep(web: FoodWeb) -> Bool {
  if web.is_identical(FoodWeb.empty()) or web.is_identical(starter.web()) { return true }
  Storage.set(:unsent, storage_key, web_file.to_text(web))
}
