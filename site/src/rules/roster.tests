import ./small_webs { web_of_species }

// Gives the newcomers' ids, and who each living thing of each copy is.
fn sort_out(ours: FoodWeb, webs: [FoodWeb]) -> (List<Id>, List<Id>) {
  roster = Roster(ours, webs.map(web => SavedCopy { file: "a.json", web }))
  identities = webs.flat_map(web => web.species.keys().map(id => roster.identify(web, id)))
  (roster.newcomers.keys(), identities)
}

test "one that began as ours is ours, even under the name of another of ours" {
  ours = web_of_species([("wolf", "Wolves"), ("fox", "Foxes")])
  theirs = web_of_species([("wolf", "Foxes"), ("fox", "Red foxes"), ("1", "Wolves")])
  expect sort_out(ours, [theirs]) == ([], ["wolf", "fox", "wolf"])
}

test "a name is taken whatever its capitals and outer spaces, by the first to have it" {
  ours = web_of_species([("1", "Ravens"), ("2", "RAVENS")])
  first = web_of_species([("3", " ravens"), ("4", "Hares"), ("5", "hares "), ("6", "Hàres")])
  expect sort_out(ours, [first, web_of_species([("7", "HARES")])])
    == (["4", "6"], ["1", "4", "4", "6", "4"])
}

test "what a copy calls one of ours doesn't take that name" {
  webs = [web_of_species([("wolf", "Grey wolves")]), web_of_species([("1", "Grey wolves")])]
  expect sort_out(web_of_species([("wolf", "Wolves")]), webs) == (["1"], ["wolf", "1"])
}

test "one that two copies share is still one after a renaming" {
  webs = [web_of_species([("1", "Hares")]), web_of_species([("1", "Rabbits")])]
  expect sort_out(FoodWeb.empty(), webs) == (["1"], ["1", "1"])
  expect sort_out(web_of_species([("hare", "Hares")]), webs) == ([], ["hare", "hare"])
}

test "one that two copies share parts if both of its names are taken" {
  webs = [web_of_species([("1", "Hares")]), web_of_species([("1", "Rabbits")])]
  ours = web_of_species([("hare", "Hares"), ("rabbit", "Rabbits")])
  expect sort_out(ours, webs) == ([], ["hare", "rabbit"])
}
