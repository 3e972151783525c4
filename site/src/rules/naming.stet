// What an answer calls each living thing.
import ./food_web { FoodWeb, Id }

// `is_local` says that the text begins with a local name, of which no letter may be changed.
pub data Called { text: Text, is_local: Bool }

pub type Names = Map<Id, Called>

pub fn own_names(web: FoodWeb) -> Names {
  Map.of(web.species.keys(), id => (id, Called { text: web.species[id].name, is_local: false }))
}

// Each has the local name that the picture has for it, or else its own. A local name that another
// would be called too is followed by its own, in brackets.
pub fn local_names(web: FoodWeb) -> Names {
  plain = Map.of(web.species.keys(), id => (id, plain_name(web, id)))
  var names = copy plain

  // A name with its brackets can in turn be the same as somebody's local name.
  loop {
    clashing = names.keys().filter(id => {
      plain[id].is_local and names[id] == plain[id] and is_shared(names, id)
    })

    if clashing.is_empty() { return names }
    for id in clashing {
      names[id] = Called { text: "{plain[id].text} ({web.species[id].name})", is_local: true }
    }
  }
}

fn plain_name(web: FoodWeb, id: Id) -> Called {
  local = web.newest_name(:species(id))
  Called { text: local else web.species[id].name, is_local: local is not none }
}

fn is_shared(names: Names, id: Id) -> Bool {
  text = names[id].text
  names.any((other, called) => called.text == text and other != id)
}
