// Where each living thing stands in the picture. Lengths are in the picture's own units, and the
// page scales it to fit.
import ./food_web { FoodWeb, Id }
import ./species { Spot }

pub data Point { x: F64, y: F64 }

pub fn Point.distance_to(self, other: Point) -> F64 { (@x - other.x).hypot(@y - other.y) }

pub fn Point.toward(self, other: Point, fraction: F64) -> Point {
  Point { x: @x + (other.x - @x) * fraction, y: @y + (other.y - @y) * fraction }
}

pub table Frame | width: F64 | height: F64 {
  wide          | 1200.0     | 760.0
  tall          | 640.0      | 1060.0
}

// A token is a round picture with a label under it. These sizes match stage.css.
const picture_radius = 35.0
const line_height = 18.0
const letter_width = 8.6
const widest_label = 190.0

// Tokens shrink once the web has more than this many.
const roomy_count = 24.0

pub data Token { center: Point, scale: F64, label_width: F64, label_lines: F64 }

// The label's width is a guess from its letters, which is near enough to keep arrows off it.
fn token(web: FoodWeb, id: Id, center: Point, scale: F64) -> Token {
  local_name = web.newest_name(:species(id)) else ""
  letters = max(web.species[id].name.char_count(), local_name.char_count())
  Token {
    center,
    scale,
    label_width: min(F64(letters + 2) * letter_width, widest_label),
    label_lines: if local_name.is_empty() { 1.0 } else { 2.0 },
  }
}

// Whether a point is on the picture or the label, or within `margin` of them.
pub fn Token.covers(self, point: Point, margin: F64) -> Bool {
  across = (point.x - @center.x).abs() / @scale
  down = (point.y - @center.y) / @scale
  label_bottom = picture_radius + @label_lines * line_height
  across.hypot(down) < picture_radius + margin
    or (across < @label_width / 2.0 + margin
      and picture_radius - margin < down < label_bottom + margin)
}

pub fn Frame.point_at(self, spot: Spot) -> Point {
  Point { x: F64(spot.x) * @width / 1000.0, y: F64(spot.y) * @height / 1000.0 }
}

// Everything stands where the class has put it.
pub fn whole_web(web: FoodWeb, frame: Frame) -> Map<Id, Token> {
  scale = (roomy_count / max(F64(web.species.size), roomy_count)).sqrt()
  Map.of(
    web.species.keys(),
    id => (id, token(web, id, frame.point_at(web.species[id].spot), scale)),
  )
}
