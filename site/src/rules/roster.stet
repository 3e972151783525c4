// Works out which of our living things each one in a saved copy is, and which ones are new.
import unicode
import ./food_web { FoodWeb, Id }
import ./species { Species }

pub data SavedCopy { file: Text, web: FoodWeb }

// A living thing that isn't here, as the first copy to have it has it.
pub data Newcomer { species: Species, file: Text }

pub type Roster {
  // Ours, and then those that are arriving.
  pub readonly everyone: Map<Id, Species> = Map(),
  pub readonly newcomers: Map<Id, Newcomer> = Map(),
  // The first of everyone to have each name, by the key that the form compares names by.
  holders: Map<Text, Id> = Map(),
  // The copies' other living things, each with the one whose name it had in its first copy.
  namesakes: Map<Id, Id> = Map(),
}

pub fn Roster.new(ours: FoodWeb, copies: [SavedCopy]) -> Roster {
  var roster = Roster {}
  for id, species in ours.species { roster.enroll(id, species) }
  for saved in copies {
    for id, species in saved.web.species { roster.meet(id, species, saved.file) }
  }

  roster
}

fn Roster.enroll(edit self, id: Id, species: Species) {
  @everyone[id] = species
  key = unicode.name_key(species.name)
  if not @holders.has(key) { @holders[key] = id }
}

fn Roster.meet(edit self, id: Id, species: Species, file: Str) {
  if @everyone.has(id) or @namesakes.has(id) { return }
  if @holders.get(unicode.name_key(species.name)) is some(holder) {
    @namesakes[id] = holder
  } else {
    @enroll(id, species)
    @newcomers[id] = Newcomer { species, file }
  }
}

// Who a living thing in one of the copies is. An id never changes, so two with one id began as the
// same one.
pub fn Roster.identify(self, theirs: FoodWeb, id: Id) -> Id {
  if @everyone.has(id) { return id }
  @holders.get(unicode.name_key(theirs.species[id].name)) else @namesakes[id]
}
