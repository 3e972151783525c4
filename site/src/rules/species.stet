// What the class records about one kind of living thing.
import unicode

// Text that has something in it. It's only ever tested, and never trimmed or tidied.
pub type Words = Text where not unicode.trim(it).is_empty(), "can't be blank"

// Spaces and zero-width characters can't be seen.
pub fn is_visible(c: Char) -> Bool { not c.is_space() and not unicode.is_default_ignorable(c) }

pub fn can_be_seen(text: Str) -> Bool { text.chars.list().any(c => is_visible(c)) }

// What a form takes as a name or a source. Words itself allows more, since a web that has been
// saved with a name that can't be seen still has to open.
pub fn typed_words(text: Str) -> Words? {
  claim if result is some(words) { words == text and can_be_seen(words) }

  if can_be_seen(text) { Words.of(text) } else { none }
}

// Two names are the same if their keys are equal. Capitals and spaces at either end don't count,
// nor whether an accented letter was typed as one character or two. The form for a living thing,
// adding from copies and the brackets in an answer all go by this.
pub fn name_key(name: Str) -> Text { unicode.name_key(name) }

pub table Habitat | label: Str {
  sky             | "In the air"
  land            | "On the land"
  ice             | "On the ice"
  sea             | "In the sea"
}

// Each has a drawing of the same name in site/public/pictures.
pub type Picture =
  | tracks
  | bear
  | seal
  | walrus
  | beluga
  | narwhal
  | bowhead
  | cod
  | char
  | amphipod
  | copepod
  | clam
  | algae
  | caribou
  | wolf
  | fox
  | hare
  | lemming
  | owl
  | goose
  | murre
  | raven
  | plant
  | berries
  | lichen
  | person

// A place on the landscape, in thousandths of its width and height, so that it suits any screen.
pub type Thousandths = Int where 0 <= it <= 1000
pub data Spot { x: Thousandths, y: Thousandths }

pub data Species { name: Words, picture: Picture, habitat: Habitat, spot: Spot }
