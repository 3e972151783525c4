// The marks for an answer. Each has its own shape, so that none depends on color.
import icons { Icon }
import ../rules/answers { Shift, Verdict }
import ../rules/wording

pub view VerdictMark(verdict: Verdict) {
  <span
    class="mark"
    role="img"
    aria-label={wording.verdict_label(verdict)}
    data-tone={verdict.name}
  >
    match verdict {
      :rise => <Icon name={icons.arrow_up}/>
      :fall => <Icon name={icons.arrow_down}/>
      :uncertain => <Icon name={icons.arrow_up_down}/>
      :no_route => <Icon name={icons.minus}/>
    }
  </span>
}

pub view ShiftMark(shift: Shift) {
  <span class="mark" aria-hidden="true" data-tone={tone_of(shift)}>
    <Icon name={if shift == :more { icons.arrow_up } else { icons.arrow_down }}/>
  </span>
}

pub fn tone_of(shift: Shift) -> Str {
  if shift == :more { "rise" } else { "fall" }
}
