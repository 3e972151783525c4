import ./food_web { FoodWeb }
import ./small_webs {
  as_copies, correct_name, in_winter, name_for, starter_after, with_seals_called,
}
import ./species { Spot }

// The ids of the ticked living things, and of the ticked links and names.
fn ids(ticks: Ticks, offer: Offer) -> (List<Id>, List<Id>) {
  ticked = ticks.applied_to(offer)
  (ticked.species.keys(), ticked.rows.flat_map(row => row.origins.keys().map(it => it.id)))
}

fn without_wolves() -> FoodWeb { starter_after(it => it.remove_species("wolf")) }

test "the starter's Wolves start unticked wherever they stand, but not once they've been changed" {
  wolves = starter.web().species["wolf"]
  (theirs, is_ticked) = each(
    (wolves, false),
    (Species { ..wolves, spot: Spot { x: 1, y: 1 } }, false),
    (Species { ..wolves, name: "wolves" }, true),
    (Species { ..wolves, picture: :fox }, true),
    (Species { ..wolves, habitat: :ice }, true),
  )
  web = starter_after(it => it.put_species("wolf", theirs, seen: wolves))
  offer = Offer(without_wolves(), as_copies([web]))
  expect offer.rows.size == 2
  expect ids(Ticks(offer), offer) == (if is_ticked { ["wolf"] } else { [] }, [])
}

test "another version of a name only starts ticked if ours is the starter's" {
  (ours, theirs, is_ticked) = each(("", "natsiq", true), ("natsiq", "", false), ("a", "b", false))
  webs = [ours, theirs].map(text => starter_after(it => {
    if not text.is_empty() { correct_name(edit it, "seal", text) }
  }))

  offer = Offer(webs[0], as_copies([webs[1]]))
  expect offer.rows.size == 1
  expect ids(Ticks(offer), offer).1 == if is_ticked { ["seal"] } else { [] }
}

test "a link ticks the living thing that it needs, and unticking that unticks the link" {
  theirs = starter_after(it => it.put_link("1", in_winter("wolf", "lemming", "Ataata")))
  offer = Offer(without_wolves(), as_copies([theirs]))
  var ticks = Ticks(offer)
  expect ids(ticks, offer) == (["wolf"], ["1"])
  ticks.set_species(offer, "wolf", false)
  expect ids(ticks, offer) == ([], [])
  ticks.set_row(offer, offer.rows[0], true)
  expect ids(ticks, offer) == (["wolf"], ["wolf-caribou"])
}

test "unticking a link changes no other box" {
  theirs = starter_after(it => it.put_link("1", in_winter("wolf", "lemming", "Ataata")))
  offer = Offer(without_wolves(), as_copies([theirs]))
  var ticks = Ticks(offer)
  ticks.set_row(offer, offer.rows[1], false)
  expect ids(ticks, offer) == (["wolf"], [])
}

test "an old version stays unticked if ours is removed while the list is open" {
  webs = ["tuktu", "tuktuu"].map(text => {
    starter_after(it => it.put_name("1", name_for("caribou", text, "Anaana")))
  })

  copies = as_copies([webs[1]])
  later = Offer(starter.web(), copies)
  expect ids(Ticks(Offer(webs[0], copies)), later).1 == [] and ids(Ticks(later), later).1 == ["1"]
}

test "a copy's correction is unticked if we make our own while the list is open" {
  copies = as_copies([with_seals_called("natsiq")])
  later = Offer(with_seals_called("nattik"), copies)
  expect ids(Ticks(Offer(starter.web(), copies)), later).1 == []
}

test "a link can be ticked after another tab has added the living thing that we had unticked" {
  copies = as_copies([starter_after(it => it.put_link("1", in_winter("wolf", "fox", "Ataata")))])
  (offer, later) = (Offer(without_wolves(), copies), Offer(starter.web(), copies))
  var ticks = Ticks(offer)
  ticks.set_species(offer, "wolf", false)
  expect ids(ticks, later) == ([], [])
  ticks.set_row(later, later.rows[0], true)
  expect ids(ticks, later) == ([], ["1"])
}
