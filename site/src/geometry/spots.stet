// Finds places on the landscape, for a new living thing or one that's moved.
import ../rules/food_web { FoodWeb, Id }
import ../rules/species { Habitat, Species, Spot }
import ./layout { Frame }

// The left, top, right and bottom of each habitat in scenery.stet, in thousandths.
table region(habitat: Habitat) -> (Int, Int, Int, Int) {
  :sky  => (80, 90, 920, 110)
  :land => (80, 270, 360, 880)
  :ice  => (480, 250, 920, 310)
  :sea  => (480, 440, 920, 880)
}

// The spot in this habitat that's farthest from everything else.
pub fn free_spot(web: FoodWeb, habitat: Habitat) -> Spot {
  free_spots(web.species.map((_, it) => it.spot), habitat, 1)[0]
}

// The newcomers, each on a free spot of its own.
pub fn placed(web: FoodWeb, take newcomers: Map<Id, Species>) -> Map<Id, Species> {
  var taken = web.species.map((_, it) => it.spot)
  for habitat in Habitat.all {
    ids = newcomers.filter((_, it) => it.habitat == habitat).keys()
    for index, spot in free_spots(taken, habitat, ids.size) {
      newcomers[ids[index]].spot = spot
      taken.push(spot)
    }
  }

  newcomers
}

// Each is the farthest from those that are taken and those before it.
fn free_spots(taken: [Spot], habitat: Habitat, count: Int) -> List<Spot> {
  var rooms = candidates(Set.of(taken), habitat, count).map(spot => (spot, room_at(taken, spot)))
  var chosen = List<Spot>()
  for _ in 0..count {
    (best, _) = rooms.max_by(((_, room)) => room) else panic("every habitat has a spot")
    chosen.push(best)
    rooms = rooms.map(((spot, room)) => (spot, min(room, room_at([best], spot))))
  }

  chosen
}

// The coarsest grid over the habitat that has `count` spots left, or else the finest.
fn candidates(taken: Set<Spot>, habitat: Habitat, count: Int) -> List<Spot> {
  (left, top, right, bottom) = region(habitat)
  var grid = List<Spot>()
  for step in [20, 10, 5, 1] {
    grid.clear()
    for y in top..=bottom by step {
      for x in left..=right by step { grid.push(Spot { x, y }) }
    }

    if grid.count(spot => not taken.has(spot)) >= count { break }
  }

  grid
}

fn room_at(taken: [Spot], spot: Spot) -> F64 {
  point = Frame.wide.point_at(spot)
  taken.map(it => Frame.wide.point_at(it).distance_to(point)).min() else F64.infinity()
}

// Moves a spot by a share of the picture's width and height, but not so far that its token would
// leave the picture.
pub fn shifted(spot: Spot, right: F64, down: F64) -> Spot {
  Spot {
    x: (F64(spot.x) + right * 1000.0).round().to_int_clamped(60, 940),
    y: (F64(spot.y) + down * 1000.0).round().to_int_clamped(80, 900),
  }
}
