import ../rules/seasons { Season }
import ../rules/starter
import ./layout { Frame }

fn at(x: F64, y: F64) -> Token {
  Token { center: Point { x, y }, scale: 1.0, label_width: 80.0, label_lines: 1.0 }
}

fn row() -> Map<Id, Token> {
  Map.of([("cod", 100.0), ("seal", 400.0), ("bear", 700.0)], ((id, x)) => (id, at(x, 300.0)))
}

test "an arrow starts beside the food and points at the eater" {
  [arrow] =
    between(row(), Set.of([Feeding { eater: "seal", food: "cod" }]), :wide) else panic("one arrow")
  expect 130.0 < arrow.curve.start.x < 150.0 and 350.0 < arrow.curve.end.x < 365.0
  expect arrow.curve.heading().abs() < 15.0
}

test "an arrow goes around a token that's in its way" {
  curve = between(row(), Set.of([Feeding { eater: "bear", food: "cod" }]), :wide)[0].curve
  expect times.all(t => not row()["seal"].covers(curve.at(t), 0.0))
}

test "an arrow along the edge doesn't leave the picture to get around something" {
  places = [("cod", 100.0), ("seal", 400.0), ("bear", 700.0)]
  tokens = Map.of(places, ((id, x)) => (Text(id), at(x, 40.0)))
  pairs = Set.of([Feeding { eater: "bear", food: "cod" }])
  expect between(tokens, pairs, :wide)[0].curve.at(0.5).y > 40.0
}

test "two that eat each other get arrows on opposite sides" {
  pairs = Set.of([Feeding { eater: "seal", food: "cod" }, Feeding { eater: "cod", food: "seal" }])
  expect between(row(), pairs, :wide).map(arrow => arrow.curve.at(0.5).y > 300.0) == [true, false]
}

test "tokens in the same place still get an arrow that can be drawn" {
  tokens = Map.of(["cod", "seal"], id => (Text(id), at(50.0, 50.0)))
  curve = between(tokens, Set.of([Feeding { eater: "seal", food: "cod" }]), :wide)[0].curve
  expect curve.path() == "M50.0 50.0 Q50.0 50.0 50.0 50.0" and curve.heading() == 0.0
}

test "every arrow of the starter web can be seen, on a laptop and on a phone" {
  (frame, season) = (each(Frame.wide, Frame.tall), Season.all[each(0..6)])
  tokens = layout.whole_web(starter.web(), frame, none)
  for Arrow { pair, curve } in between(tokens, feeding.in_season(starter.web(), season), frame) {
    expect (pair, curve.start.distance_to(curve.end) >= 25.0) == (pair, true)
    expect (pair, tokens.any((_, token) => token.covers(curve.end, 0.0))) == (pair, false)
  }
}
