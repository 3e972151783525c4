import ./small_webs { add_living_thing, as_copies, in_winter, name_for, starter_after }

fn offered(ours: FoodWeb, webs: [FoodWeb]) -> List<(Text, Entry)> {
  Offer(ours, as_copies(webs)).rows.map(row => (row.file, row.entry))
}

const told = Link { eater: "wolf", food: "fox", seasons: [:summer, :winter], source: "Anaana" }

test "a copy of our own web has nothing new" {
  offer = Offer(starter.web(), as_copies([starter.web(), FoodWeb.empty()]))
  expect offer.has_nothing_new() and offer.other_names.is_empty() and offer.rows.is_empty()
}

test "a link is here whatever its id and its seasons' order, but not if anything else differs" {
  (link, is_here) = each(
    (told, true),
    (Link { ..told, seasons: [:winter, :summer] }, true),
    (Link { ..told, seasons: [:summer] }, false),
    (Link { ..told, eater: "fox", food: "wolf" }, false),
    (Link { ..told, source: "anaana" }, false),
    (Link { ..told, note: " " }, false),
  )
  ours = starter_after(it => it.put_link("1", told))
  rows = offered(ours, [starter_after(it => it.put_link("2", link))])
  expect rows == if is_here { [] } else { [("a.json", :link(link))] }
}

test "a name is only here if it's for the same thing, from the same source, letter for letter" {
  (name, is_here) = each(
    (name_for("fox", "é", "Anaana"), true),
    (name_for("fox", "e\u{301}", "Anaana"), false),
    (name_for("fox", "é ", "Anaana"), false),
    (name_for("fox", "é", "Ataata"), false),
    (name_for("owl", "é", "Anaana"), false),
    (LocalName { subject: :season(:winter), text: "é", source: "Anaana" }, false),
  )
  ours = starter_after(it => it.put_name("1", name_for("fox", "é", "Anaana")))
  rows = offered(ours, [starter_after(it => it.put_name("2", name))])
  expect rows == if is_here { [] } else { [("a.json", :name(name))] }
}

test "what's repeated is offered once, even on living things that were added separately" {
  webs = [("1", "Ravens"), ("2", " ravens")].map(((id, name)) => starter_after(it => {
    add_living_thing(edit it, id, name)
    it.put_link(id, in_winter(id, "lemming", "Anaana"))
  }))

  expect offered(starter.web(), webs) == [("a.json", :link(in_winter("1", "lemming", "Anaana")))]
  expect Offer(starter.web(), as_copies(webs + webs)).other_names
    == [OtherName { file: "b.json", name: " ravens", id: "1" }]
}

test "a repeated name is known as a version of ours, whichever copy shows that" {
  ours = starter_after(it => it.put_name("1", name_for("caribou", "tuktu", "Anaana")))
  webs = each(["1", "2"], ["2", "1"]).map(id => {
    starter_after(it => it.put_name(id, name_for("caribou", "tuktuu", "Anaana")))
  })

  expect Offer(ours, as_copies(webs)).rows.map(row => row.ours.keys())
    == [[:name(name_for("caribou", "tuktu", "Anaana"))]]
}

test "the starter's entries are still the starter's on Wolves that we have added again" {
  ours = starter_after(it => {
    it.remove_species("wolf")
    add_living_thing(edit it, "1", "Wolves")
  })

  expect Offer(ours, as_copies([starter.web()])).rows
      .map(row => (row.entry.needs(), row.is_in_starter))
    == [(["1", "caribou"], true), (["1"], true)]
}

test "a link whose ends are one living thing is listed once, and can't be added" {
  link = in_winter("1", "wolf", "Ataata")
  theirs = starter_after(it => {
    add_living_thing(edit it, "1", "WOLVES")
    it.put_link("2", link)
  })

  offer = Offer(starter.web(), as_copies([theirs, theirs]))
  expect offer.has_nothing_new()
  origins = Set.of([Origin { is_link: true, id: "2" }])
  looped = Loop { id: "wolf", eater: "WOLVES", food: "Wolves" }
  expect offer.rows == [Row { number: 25, entry: :link(link), file: "a.json", looped, origins }]
}
