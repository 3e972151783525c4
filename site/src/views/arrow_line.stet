// One arrow in the picture, lit up if a route that's being compared crosses it.
import ../geometry/arrows { Arrow }
import ../state/comparing
import ./verdicts { tone_of }

pub view ArrowLine(arrow: Arrow) {
  live tip = arrow.curve.end
  live lit = comparing.lit_steps.filter(((step, _)) => {
    step.eater() == arrow.pair.eater and step.food() == arrow.pair.food
  })

  <g
    class="arrow"
    class.faint={@lit.is_empty() and not comparing.lit_steps.is_empty()}
    data-food={arrow.pair.food}
    data-eater={arrow.pair.eater}
  >
    <path class="edge" d={arrow.curve.path()}/>
    <path class="line" d={arrow.curve.path()}/>
    for (step, toward) in @lit key toward {
      <path
        class="travel"
        data-tone={tone_of(toward)}
        data-way={step.way.name}
        d={arrow.curve.path()}
      />
    }
    <path
      class="head"
      d="M4 0L-11 -7L-8 0L-11 7Z"
      transform="translate({@tip.x} {@tip.y}) rotate({arrow.curve.heading()})"
    />
  </g>
}
