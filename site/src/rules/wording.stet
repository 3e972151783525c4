// The sentences that explain an answer. A name is only ever put in whole, as it was typed.
import ./answers { Answer, Shift, Verdict }
import ./routes { Way }

pub table shift_label(shift: Shift) -> Str {
  :fewer => "Fewer"
  :more  => "More"
}

pub table verdict_label(verdict: Verdict) -> Str {
  :rise      => "Likely to rise"
  :fall      => "Likely to fall"
  :uncertain => "Uncertain"
  :no_route  => "No short route"
}

// Says how the routes add up to the verdict.
pub fn summary(answer: Answer, target: Str) -> Text {
  (rising, falling) = (answer.rising.size, answer.falling.size)
  match answer.verdict() {
    :rise => "{agreeing(rising)} to more {target}."
    :fall => "{agreeing(falling)} to fewer {target}."
    :uncertain => "{leading(rising)} to more {target}, but {falling} to fewer."
    :no_route => "No short route reaches {target} in this season. There may be a link that nobody has added yet."
  }
}

fn agreeing(count: Int) -> Text {
  match count {
    1 => "The only short route leads"
    2 => "Both short routes lead"
    else => "All {count} short routes lead"
  }
}

fn leading(count: Int) -> Text { count.with_noun("route leads", "routes lead") }

// Explains why crossing one link leads to `shift` at its far end.
pub fn reason(way: Way, shift: Shift, eater: Str, food: Str) -> Text {
  effect = match (way, shift) {
    (:to_eater, :fewer) => "they would have less food"
    (:to_eater, :more) => "they would have more food"
    (:to_food, :fewer) => "more {food} would get eaten"
    (:to_food, :more) => "fewer {food} would get eaten"
  }

  "{eater} eat {food}, so {effect}."
}

// Names a route by the living things between its ends.
pub fn way_through(names: [Text]) -> Text {
  if names.is_empty() { "Directly" } else { "Through {names.join(", then ")}" }
}

// Says who eats whom at each step. Each meal is an eater and its food.
pub fn meals_on_the_way(meals: [(Text, Text)]) -> Text {
  meals.map(((eater, food)) => "{eater} eat {food}").join(" and ")
}
