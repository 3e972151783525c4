// Finds places on the landscape, for a new living thing or one that's moved.
import ../rules/food_web { FoodWeb }
import ../rules/species { Habitat, Spot }
import ./layout { Frame }

// The left, top, right and bottom of each habitat in scenery.stet, in thousandths.
table region(habitat: Habitat) -> (Int, Int, Int, Int) {
  :sky  => (80, 90, 920, 110)
  :land => (80, 270, 360, 880)
  :ice  => (480, 250, 920, 310)
  :sea  => (480, 440, 920, 880)
}

// The spot in this habitat that's farthest from everything else.
pub fn free_spot(web: FoodWeb, habitat: Habitat) -> Spot {
  (left, top, right, bottom) = region(habitat)
  var candidates = List<Spot>()
  for y in top..=bottom by 20 {
    for x in left..=right by 20 { candidates.push(Spot { x, y }) }
  }

  candidates.max_by(spot => room_at(web, spot)) else panic("every habitat has a spot")
}

fn room_at(web: FoodWeb, spot: Spot) -> F64 {
  point = Frame.wide.point_at(spot)
  web.species.values().map(it => Frame.wide.point_at(it.spot).distance_to(point)).min() else 0.0
}

// Moves a spot by a share of the picture's width and height, but not so far that its token would
// leave the picture.
pub fn shifted(spot: Spot, right: F64, down: F64) -> Spot {
  Spot {
    x: (F64(spot.x) + right * 1000.0).round().to_int_clamped(60, 940),
    y: (F64(spot.y) + down * 1000.0).round().to_int_clamped(80, 900),
  }
}
