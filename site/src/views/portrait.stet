import ../rules/food_web { Id }
import ../rules/species { Habitat, Picture }
import ../state/classroom

// A name is always written beside it, so it has no text of its own.
pub view Portrait(picture: Picture, habitat: Habitat) {
  <img
    class="portrait"
    src="./pictures/{picture.name}.svg"
    alt=""
    draggable="false"
    data-habitat={habitat.name}
  />
}

// These two draw nothing for a living thing that has just been removed.
pub view PortraitOf(id: Id) {
  if classroom.web.species.get(id) is some(species) {
    <Portrait picture={species.picture} habitat={species.habitat}/>
  }
}

pub view NameOf(id: Id) {
  <b class="typed">{classroom.name_of(id)}</b>
}
