// The sentences that explain an answer. A name is only ever put in whole, and as it was typed,
// except that a living thing's own name gets a capital to begin a sentence.
import unicode
import ./answers { Answer, Shift, Verdict }
import ./naming { Called }
import ./routes { Way }
import ./species { is_visible }

pub table shift_label(shift: Shift) -> Str {
  :fewer => "Fewer"
  :more  => "More"
}

pub table verdict_label(verdict: Verdict) -> Str {
  :rise      => "Likely to rise"
  :fall      => "Likely to fall"
  :uncertain => "Uncertain"
  :no_route  => "No short route"
}

// Says how the routes add up to the verdict.
pub fn summary(answer: Answer, target: Str) -> Text {
  (rising, falling) = (answer.rising.size, answer.falling.size)
  match answer.verdict() {
    :rise => "{agreeing(rising)} to more {target}."
    :fall => "{agreeing(falling)} to fewer {target}."
    :uncertain => "{leading(rising)} to more {target}, but {falling} to fewer."
    :no_route => "No short route reaches {target} in this season. There may be a link that nobody has added yet."
  }
}

fn agreeing(count: Int) -> Text {
  match count {
    1 => "The only short route leads"
    2 => "Both short routes lead"
    else => "All {count} short routes lead"
  }
}

fn leading(count: Int) -> Text { count.with_noun("route leads", "routes lead") }

// Explains why crossing one link leads to `shift` at its far end.
pub fn reason(way: Way, shift: Shift, eater: Called, food: Str) -> Text {
  effect = match (way, shift) {
    (:to_eater, :fewer) => "they would have less food"
    (:to_eater, :more) => "they would have more food"
    (:to_food, :fewer) => "more {food} would get eaten"
    (:to_food, :more) => "fewer {food} would get eaten"
  }

  sentence(eater, "eat {food}, so {effect}.")
}

pub fn doubt(stop: Called) -> Text { sentence(stop, "are themselves uncertain.") }

// A local name is kept as it was typed, so one that begins with a small letter has a word put
// before it. So does a name whose first letter has no capital, such as ĸ.
fn sentence(subject: Called, rest: Str) -> Text {
  claim not begins_small(result)
  claim not unicode.is_lower(result.chars.list()[0])
  claim if subject.is_local {
    result == "{subject.text} {rest}" or result == "Here, {subject.text} {rest}"
  }

  name = if subject.is_local { subject.text } else { capitalized(subject.text) }
  plain = "{name} {rest}"
  if begins_small(plain) { "Here, {plain}" } else { plain }
}

// Splits off any spaces or punctuation that come before the first letter or digit.
fn at_first_letter(text: Str) -> (Str, Str) {
  unicode.split_prefix_where(text, c => {
    not (unicode.is_letter(c) or unicode.is_lower(c) or unicode.is_digit(c))
  })
}

fn begins_small(text: Str) -> Bool {
  at_first_letter(text).1.chars.list().first() is some(first) and unicode.is_lower(first)
}

fn capitalized(name: Str) -> Text {
  (before, letters) = at_first_letter(name)
  first = letters.chars.list().first() else return name
  "{before}{unicode.title_char(first)}{letters["{first}".size..]}"
}

// Names a route by the living things between its ends.
pub fn way_through(names: [Text]) -> Text {
  if names.is_empty() { "Directly" } else { "Through {names.join(", then ")}" }
}

// Says who eats whom at each step. Each meal is an eater and its food.
pub fn meals_on_the_way(meals: [(Text, Text)]) -> Text {
  meals.map(((eater, food)) => "{eater} eat {food}").join(" and ")
}

// Numbers the choices between routes if any two read alike. Names can differ by just a space, hold
// words such as ", then", or be the same in a hand-edited file.
pub fn told_apart(choices: [Text]) -> List<Text> {
  claim result.size == choices.size and result.all_distinct(it => it)
  claim every i in 0..choices.size { result[i].ends_with(choices[i]) }

  if Set.of(choices.map(it => as_read(it))).size == choices.size { return choices }
  List.filled_by(choices.size, i => "{i + 1}. {choices[i]}")
}

// Leaves out what a reader can't see.
fn as_read(text: Str) -> Text {
  var seen = ""
  for c in text.chars {
    if is_visible(c) { seen.push_char(c) }
  }

  unicode.nfc(seen)
}
