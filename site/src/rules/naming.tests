import ./small_webs { name_for, web_of_species }

// Each row is a living thing's id and a local name for it, oldest first.
fn fish_named(rows: [(Str, Str)]) -> FoodWeb {
  var web = web_of_species([("cod", "Cod"), ("char", "Char"), ("trout", "Trout")])
  for index, (id, text) in rows { web.put_name("{index}", name_for(id, text, "Anaana")) }
  web
}

fn called(rows: [(Str, Str)]) -> List<Text> {
  local_names(fish_named(rows)).map((_, name) => name.text)
}

test "each is called by its newest local name, or else by its own" {
  web = fish_named([("cod", "ogac"), ("char", " iqaluk "), ("cod", "ᐆᒐᖅ uugaq")])
  expect local_names(web).values() == [
    Called { text: "ᐆᒐᖅ uugaq", is_local: true },
    Called { text: " iqaluk ", is_local: true },
    Called { text: "Trout", is_local: false },
  ]
  expect own_names(web).values()
    == ["Cod", "Char", "Trout"].map(text => Called { text, is_local: false })
  expect local_names(FoodWeb.empty()).is_empty()
}

test "a local name that another would be called is followed by its own" {
  expect called([("cod", "Iqaluk"), ("char", "Iqaluk")])
    == ["Iqaluk (Cod)", "Iqaluk (Char)", "Trout"]
  expect called([("char", "Trout")]) == ["Cod", "Trout (Char)", "Trout"]
}

test "names that the form would call taken by each other are the same, and stay as typed" {
  expect called([("cod", "Iqaluk"), ("char", "iqaluk"), ("trout", "Iqaluk ")])
    == ["Iqaluk (Cod)", "iqaluk (Char)", "Iqaluk  (Trout)"]
  expect called([("cod", "Élan"), ("char", "e\u{301}lan")])
    == ["Élan (Cod)", "e\u{301}lan (Char)", "Trout"]
  expect called([("cod", " iqaluk (char)"), ("char", "Iqaluk"), ("trout", "IQALUK")])
    == [" iqaluk (char) (Cod)", "Iqaluk (Char)", "IQALUK (Trout)"]
}

test "a name that nobody else would be called needs no brackets" {
  expect called([("cod", "Iqaluk"), ("char", "Iqáluk"), ("trout", "Iqa luk")])
    == ["Iqaluk", "Iqáluk", "Iqa luk"]
  expect called([("cod", "Iqaluk"), ("char", "Iqaluk"), ("cod", "Uugaq")])
    == ["Uugaq", "Iqaluk", "Trout"]
  expect called([("cod", "Char"), ("char", "Cod"), ("trout", "Trout")]) == ["Char", "Cod", "Trout"]
}

test "a local name that's the same as another with its brackets gets brackets too" {
  expect called([("cod", "Iqaluk (Char)"), ("char", "Iqaluk"), ("trout", "Iqaluk")])
    == ["Iqaluk (Char) (Cod)", "Iqaluk (Char)", "Iqaluk (Trout)"]
}

test "no two are called the same, whatever their local names" {
  texts = ["Cod", "Trout", "Iqaluk", "Iqaluk (Char)", "Trout (Cod)", "Trout (Cod) (Char)"]
  for cod in texts {
    for char in texts {
      expect Set.of(called([("cod", cod), ("char", char)])).size == 3
      for trout in texts {
        expect Set.of(called([("cod", cod), ("char", char), ("trout", trout)])).size == 3
      }
    }
  }
}
