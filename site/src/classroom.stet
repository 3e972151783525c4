// The class's web, which is saved in the browser. Other files change it only through this one.
import storage
import ./food_web { Id }
import ./starter

// The unsent area outlasts a browser that's killed, as a classroom laptop's may be.
live store = storage.slot("food-web", starter.web(), area: :unsent)

pub live web = @store.value

pub fn name_of(id: Id) -> Text { @web.species.get(id)?.name else "" }
