// The sentences that explain an answer. A name is only ever put in whole, as it was typed.
import ./answers { Answer, Shift, Verdict }

pub table shift_label(shift: Shift) -> Str {
  :fewer => "Fewer"
  :more  => "More"
}

pub table verdict_label(verdict: Verdict) -> Str {
  :rise      => "Likely to rise"
  :fall      => "Likely to fall"
  :uncertain => "Uncertain"
  :no_route  => "No short route"
}

// Says how the routes add up to the verdict.
pub fn summary(answer: Answer, target: Str) -> Text {
  (rising, falling) = (answer.rising.size, answer.falling.size)
  match answer.verdict() {
    :rise => "{agreeing(rising)} to more {target}."
    :fall => "{agreeing(falling)} to fewer {target}."
    :uncertain => "{leading(rising)} to more {target}, but {falling} to fewer."
    :no_route => "No short route reaches {target} in this season. There may be a link that nobody has added yet."
  }
}

fn agreeing(count: Int) -> Text {
  match count {
    1 => "The only short route leads"
    2 => "Both short routes lead"
    else => "All {count} short routes lead"
  }
}

fn leading(count: Int) -> Text { count.with_noun("route leads", "routes lead") }
