// The curve of each arrow, which runs from food to its eater and bends around whatever is between.
import ../rules/feeding { Feeding }
import ../rules/food_web { Id }
import ./layout { Frame, Point, Token }

// A quadratic Bézier curve.
pub data Curve { start: Point, control: Point, end: Point }
pub data Arrow { key pair: Feeding, curve: Curve }

// How far a curve may bow to one side, as a share of its length. The gentlest are tried first.
const bows = [0.08, -0.08, 0.22, -0.22, 0.38, -0.38, 0.7, -0.7, 1.1, -1.1]
const samples = 48
const times = List.filled_by(samples + 1, i => F64(i) / F64(samples))
const gap = 7.0

// An arrow that's shorter than this is little more than its head.
const shortest = 28.0

// There's an arrow for each pair whose tokens are both in the picture.
pub fn between(tokens: Map<Id, Token>, pairs: Set<Feeding>, frame: Frame) -> List<Arrow> {
  pairs.keys().filter_map(pair => {
    (food, eater) = (try tokens.get(pair.food), try tokens.get(pair.eater))
    others = tokens.keys().filter(id => not pair.involves(id)).map(id => tokens[id])

    // Two that eat each other both bow to their own right, so that neither arrow hides the other.
    is_mutual = pairs.has(Feeding { eater: pair.food, food: pair.eater })
    choices = bows.filter(bow => bow > 0.1 or not is_mutual).map(bow => bowed(food, eater, bow))
    Arrow { pair, curve: clearest(choices, food, eater, others, frame) }
  })
}

// The first curve that's long enough to see, stays in the picture and has nothing in its way, or
// else the least hidden.
fn clearest(choices: [Curve], from: Token, to: Token, obstacles: [Token], frame: Frame) -> Curve {
  var best = choices[0], least_hidden = Int.max_value()
  for choice in choices {
    curve = choice.trimmed(from, to)
    is_stub = curve.start.distance_to(curve.end) < shortest
    strays = times.any(t => not frame.has(curve.at(t)))
    hidden = if is_stub or strays { samples } else { curve.collisions(obstacles) }
    if hidden == 0 { return curve }
    if hidden < least_hidden { (best, least_hidden) = (curve, hidden) }
  }

  best
}

fn bowed(from: Token, to: Token, bow: F64) -> Curve {
  (start, end) = (from.center, to.center)
  middle = start.toward(end, 0.5)
  control = Point { x: middle.x - (end.y - start.y) * bow, y: middle.y + (end.x - start.x) * bow }
  Curve { start, control, end }
}

// With t twice, this is the point at t. With the ends of a stretch, it's that stretch's control.
fn Curve.blend(self, t: F64, u: F64) -> Point {
  @start.toward(@control, t).toward(@control.toward(@end, t), u)
}

fn Curve.at(self, t: F64) -> Point { @blend(t, t) }

fn Curve.collisions(self, obstacles: [Token]) -> Int {
  middle = @at(0.5)
  nearby = obstacles.filter(it => it.center.distance_to(middle) < @start.distance_to(middle) + 80.0)
  times.map(t => @at(t)).count(point => nearby.any(token => token.covers(point, gap)))
}

// Cuts off what would be under the two tokens. If they touch, a stub is left between their centers.
fn Curve.trimmed(self, from: Token, to: Token) -> Curve {
  leaves = times.last_where(t => from.covers(@at(t), gap / 2.0)) else 0.0
  arrives = (times.first_where(t => to.covers(@at(t), gap)) else 1.0) - 1.0 / F64(samples)
  (first, last) = if leaves < arrives { (leaves, arrives) } else { (0.45, 0.55) }
  Curve { start: @at(first), control: @blend(first, last), end: @at(last) }
}

// The way that the arrowhead points, in degrees clockwise from the right.
pub fn Curve.heading(self) -> F64 {
  (@end.y - @control.y).atan2(@end.x - @control.x).to_degrees()
}

pub fn Curve.path(self) -> Text { "M{written(@start)} Q{written(@control)} {written(@end)}" }

fn written(point: Point) -> Text { "{point.x.to_fixed(1)} {point.y.to_fixed(1)}" }
