// Works out which of our living things each one in a saved copy is, and which ones are new.
import unicode
import ./food_web { FoodWeb, Id }
import ./species { Species, name_key }

pub data SavedCopy { file: Text, web: FoodWeb }

// A living thing that isn't here, as the first copy to have it has it.
pub data Newcomer { species: Species, file: Text }

pub type Roster {
  // Ours, and then those that are arriving.
  pub readonly everyone: Map<Id, Species> = Map(),
  pub readonly newcomers: Map<Id, Newcomer> = Map(),
  // The first of everyone to have each name, by its name_key.
  holders: Map<Text, Id> = Map(),
  // The copies' other living things, each with the one whose name it had in its first copy.
  namesakes: Map<Id, Id> = Map(),
}

pub fn Roster.new(ours: FoodWeb, copies: [SavedCopy]) -> Roster {
  // None of our living things arrives again, whether by how it began or by its name. The claim
  // names Unicode's key, and not our name_key, so that it would catch a slip there too.
  claim every id, newcomer in result.newcomers {
    every our_id, species in ours.species {
      id != our_id and unicode.name_key(newcomer.species.name) != unicode.name_key(species.name)
    }
  }

  var roster = Roster {}
  for id, species in ours.species {
    invariant roster.newcomers.is_empty()
    invariant every done, enrolled in ours.species {
      _rest.has(done)
        or (roster.everyone.has(done) and roster.holders.has(unicode.name_key(enrolled.name)))
    }

    roster.enroll(id, species)
  }

  for saved in copies {
    invariant roster.tells_from_newcomers(ours)

    for id, species in saved.web.species {
      invariant roster.tells_from_newcomers(ours)

      roster.meet(id, species, saved.file)
    }
  }

  roster
}

spec fn Roster.tells_from_newcomers(self, ours: FoodWeb) -> Bool {
  every id, species in ours.species {
    key = unicode.name_key(species.name)
    @everyone.has(id)
      and @holders.has(key)
      and not @newcomers.has(id)
      and every _, newcomer in @newcomers { unicode.name_key(newcomer.species.name) != key }
  }
}

fn Roster.enroll(edit self, id: Id, species: Species) {
  @everyone[id] = species
  key = name_key(species.name)
  if not @holders.has(key) { @holders[key] = id }
}

fn Roster.meet(edit self, id: Id, species: Species, file: Str) {
  if @everyone.has(id) or @namesakes.has(id) { return }
  if @holders.get(name_key(species.name)) is some(holder) {
    @namesakes[id] = holder
  } else {
    @enroll(id, species)
    @newcomers[id] = Newcomer { species, file }
  }
}

// Who a living thing in one of the copies is. An id never changes, so two with one id began as the
// same one.
pub fn Roster.identify(self, theirs: FoodWeb, id: Id) -> Id {
  if @everyone.has(id) { return id }
  @holders.get(name_key(theirs.species[id].name)) else @namesakes[id]
}
