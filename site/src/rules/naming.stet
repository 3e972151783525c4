// What an answer calls each living thing.
import ./food_web { FoodWeb, Id }
import ./species { name_key }

// `is_local` says that the text begins with a local name, of which no letter may be changed.
pub data Called { text: Text, is_local: Bool }

pub type Names = Map<Id, Called>

pub fn own_names(web: FoodWeb) -> Names {
  claim every id, species in web.species {
    result.get(id) == Called { text: species.name, is_local: false }
  }

  Map.of(web.species.keys(), id => (id, Called { text: web.species[id].name, is_local: false }))
}

// Whether these are the same name.
spec fn are_alike(a: Str, b: Str) -> Bool {
  opaque
  key_of(a) == key_of(b)
}

// This is just name_key, and it's never none when the page runs. A proof knows nothing about a call
// that might run out of memory, as building a key might, unless its result is optional. So the
// claims and the code here both get their keys this way (`stet doc PROVE-MORE.grows`).
fn key_of(name: Str) -> Text? { name_key(name) }

// Each has the local name that the picture has for it, or else its own. A local name that another
// would be called too, apart from capitals and spaces at either end, is followed by its own, in
// brackets.
pub fn local_names(web: FoodWeb) -> Names {
  claim every id, species in web.species {
    result.get(id) is some(called) and match web.newest_name(:species(id)) {
      some(local) =>
        called.is_local and (called.text == local or called.text == "{local} ({species.name})")
      none => not called.is_local and called.text == species.name
    }
  }

  // A local name that stands alone can't be taken for anybody else.
  claim every id, called in result {
    if web.newest_name(:species(id)) == called.text {
      every other, theirs in result { other == id or not are_alike(theirs.text, called.text) }
    }
  }

  // Brackets only come where another has that name, before or after its own brackets.
  claim every id, called in result {
    if web.newest_name(:species(id)) is some(local) and called.text != local {
      any other, species in web.species {
        other != id
          and (are_alike(web.newest_name(:species(other)) else species.name, local)
            or are_alike(result[other].text, local))
      }
    }
  }

  plain = Map.of(web.species.keys(), id => (id, plain_name(web, id)))
  var names = copy plain

  // A name with its brackets can in turn be the same as somebody's local name.
  loop {
    invariant names.keys() == plain.keys()
    invariant every id, called in names { called == plain[id] or has_namesake(plain, names, id) }

    clashing = shared(names).filter(id => plain[id].is_local and names[id] == plain[id])

    // Whoever clashes still has their plain name, so that's the one that another has too.
    prove every id in clashing {
      any other, theirs in names { other != id and are_alike(theirs.text, plain[id].text) }
    }

    prove every id in clashing { has_namesake(plain, names, id) }
    prove every id, called in names {
      if web.newest_name(:species(id)) == called.text { plain[id].is_local and called == plain[id] }
    }

    if clashing.is_empty() { return names }
    spec before = names
    for id in clashing {
      invariant names.keys() == plain.keys()
      invariant every other, called in before { clashing.has(other) or names.get(other) == called }

      names[id] = Called { text: "{plain[id].text} ({web.species[id].name})", is_local: true }
    }

    prove every id, called in before { called == plain[id] or names.get(id) == called }
    prove every id, called in names { called == plain[id] or has_namesake(plain, before, id) }
  }
}

spec fn has_namesake(plain: Names, names: Names, id: Id) -> Bool {
  any other, called in plain {
    other != id
      and (are_alike(called.text, plain[id].text)
        or (names.get(other) is some(now) and are_alike(now.text, plain[id].text)))
  }
}

fn plain_name(web: FoodWeb, id: Id) -> Called {
  local = web.newest_name(:species(id))
  Called { text: local else web.species[id].name, is_local: local is not none }
}

// Those who are called the same as another.
fn shared(names: Names) -> List<Id> {
  claim every id in result { names.has(id) }
  claim every id, called in names {
    result.has(id)
      == any other, theirs in names { other != id and are_alike(theirs.text, called.text) }
  }

  keys = Map.of(names.keys(), id => (id, key_of(names[id].text)))
  names.keys().filter(id => is_shared(keys, id))
}

fn is_shared(keys: Map<Id, Text?>, id: Id) -> Bool {
  own = keys[id]
  keys.any((other, key) => key == own and other != id)
}
