import ./species { Habitat, Picture }

// A name is always written beside it, so it has no text of its own.
pub view Portrait(picture: Picture, habitat: Habitat) {
  <img
    class="portrait"
    src="./pictures/{picture.name}.svg"
    alt=""
    draggable="false"
    data-habitat={habitat.name}
  />
}
