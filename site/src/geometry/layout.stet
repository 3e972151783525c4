// Where each living thing stands in the picture. Lengths are in the picture's own units, and the
// page scales it to fit.
import ../rules/food_web { FoodWeb, Id }
import ../rules/species { Spot }

pub data Point { x: F64, y: F64 }

pub fn Point.distance_to(self, other: Point) -> F64 { (@x - other.x).hypot(@y - other.y) }

pub fn Point.toward(self, other: Point, fraction: F64) -> Point {
  Point { x: @x + (other.x - @x) * fraction, y: @y + (other.y - @y) * fraction }
}

pub table Frame | width: F64 | height: F64 | token_scale: F64 {
  wide          | 1200.0     | 760.0       | 1.0
  tall          | 640.0      | 1060.0      | 0.9
}

// A token is a round picture with a label under it. These sizes match species_token.css.
const picture_radius = 35.0
const focus_ring = 10.0
const line_height = 18.0
const letter_width = 8.6
const widest_label = 190.0

// Tokens shrink once the web has more than this many.
const roomy_count = 24.0

pub data Token { center: Point, scale: F64, label_width: F64, label_lines: F64 }

// The label's width is a guess from its letters, which is near enough to keep arrows off it.
fn token(web: FoodWeb, id: Id, center: Point, scale: F64) -> Token {
  local_name = web.newest_name(:species(id)) else ""
  letters = max(web.species[id].name.char_count(), local_name.char_count())
  Token {
    center,
    scale,
    label_width: min(F64(letters + 2) * letter_width, widest_label),
    label_lines: if local_name.is_empty() { 1.0 } else { 2.0 },
  }
}

// Whether a point is on the picture or the label, or within `margin` of them.
pub fn Token.covers(self, point: Point, margin: F64) -> Bool {
  across = (point.x - @center.x).abs() / @scale
  down = (point.y - @center.y) / @scale
  label_bottom = picture_radius + @label_lines * line_height
  (across * across + down * down).sqrt() < picture_radius + margin
    or (across < @label_width / 2.0 + margin
      and picture_radius - margin < down < label_bottom + margin)
}

// The top left and bottom right corners of a box round the picture, its ring and its label.
pub fn Token.corners(self) -> (Point, Point) {
  above = (picture_radius + focus_ring) * @scale
  across = max(above, @label_width / 2.0 * @scale)
  below = (picture_radius + @label_lines * line_height) * @scale
  (
    Point { x: @center.x - across, y: @center.y - above },
    Point { x: @center.x + across, y: @center.y + below },
  )
}

pub fn Frame.has(self, point: Point) -> Bool {
  0.0 <= point.x <= @width and 0.0 <= point.y <= @height
}

pub fn Frame.point_at(self, spot: Spot) -> Point {
  Point { x: F64(spot.x) * @width / 1000.0, y: F64(spot.y) * @height / 1000.0 }
}

// Everything stands where the class has put it, apart from what it's carrying to a new spot.
pub fn whole_web(web: FoodWeb, frame: Frame, carried: (Id, Spot)?) -> Map<Id, Token> {
  scale = frame.token_scale * (roomy_count / max(F64(web.species.size), roomy_count)).sqrt()
  Map.of(web.species.keys(), id => {
    spot = if carried is some((held, over)) and held == id { over } else { web.species[id].spot }
    (id, token(web, id, frame.point_at(spot), scale))
  })
}

// One living thing stands in the middle, with its eaters above and its food below. Something that
// is both stands with the eaters.
pub fn centered(web: FoodWeb, frame: Frame, id: Id, eaters: [Id], food: [Id]) -> Map<Id, Token> {
  middle = Point { x: frame.width / 2.0, y: frame.height * 0.47 }
  var tokens = Map.of([id], it => (it, token(web, it, middle, 1.5)))
  for (ids, top) in [(eaters.list(), 0.08), (food.filter(it => not eaters.has(it)), 0.66)] {
    for index, (center, scale) in rows(ids.size, frame, top * frame.height) {
      tokens[ids[index]] = token(web, ids[index], center, scale)
    }
  }

  // The page keeps the web's order, since a token that changed places would jump and not glide.
  Map.of(web.species.keys().filter(it => tokens.has(it)), it => (it, tokens[it]))
}

// Spreads tokens over a band of the picture, in as many rows as lets them be largest.
fn rows(count: Int, frame: Frame, top: F64) -> List<(Point, F64)> {
  height = frame.height * 0.28
  row_count =
    List.filled_by(count, i => i + 1).max_by(n => fit(count, n, frame.width, height)) else return []
  scale = fit(count, row_count, frame.width, height)
  per_row = count.ceil_div(row_count)
  spacing = min(frame.width / F64(per_row), 230.0)
  List.filled_by(count, index => {
    (row, column) = (index / per_row, index % per_row)
    in_row = min(per_row, count - row * per_row)
    x = frame.width / 2.0 + (F64(column) - F64(in_row - 1) / 2.0) * spacing
    y = top + (F64(row) + 0.5) * height / F64(row_count) - line_height * scale
    (Point { x, y }, scale)
  })
}

// The largest scale at which `count` tokens fit in this many rows.
fn fit(count: Int, row_count: Int, width: F64, height: F64) -> F64 {
  token_height = 2.0 * (picture_radius + line_height) + 8.0
  across = width / F64(count.ceil_div(row_count)) / (widest_label + 4.0)
  min(min(across, height / F64(row_count) / token_height), 1.15)
}
