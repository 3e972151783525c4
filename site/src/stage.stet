// The picture of the web: the scenery, an arrow for each link in season, and a token for each
// living thing.
import icons { Icon }
import extra/zoomable { Zoomable }
import ./arrows { Arrow }
import ./classroom
import ./comparing
import ./feeding
import ./food_web { Id }
import ./layout { Frame, Token }
import ./portrait { Portrait }
import ./scenery { Scenery }
import ./verdicts { VerdictMark, tone_of }
import ./viewing
import ./wording

var frame = frame_for_window()

live tokens = match viewing.center {
  some(id) =>
    layout.centered(classroom.web, @frame, id, neighbors(id, :eaters), neighbors(id, :food))
  none => layout.whole_web(classroom.web, @frame)
}

// Around a center, the links between its neighbors would only be in the way.
live drawn_pairs = Set.of(viewing.pairs.keys().filter(pair => {
  if viewing.center is some(id) { pair.involves(id) } else { true }
}))

live drawn_arrows = arrows.between(@tokens, @drawn_pairs)

fn neighbors(id: Id, side: feeding.Side) -> List<Id> {
  feeding.neighbors(classroom.web, viewing.season, id, side)
}

fn frame_for_window() -> Frame {
  if Window.matches_media("(max-width: 700px)") { :tall } else { :wide }
}

task follow_window {
  loop {
    await Window.wait_for(["resize"])
    @frame = frame_for_window()
  }
}

pub view Stage() {
  var zoom = zoomable.Zoom.new()

  // A new center could otherwise be outside the part that was zoomed in on.
  task zoom_out {
    restart on viewing.center

    @zoom = zoomable.Zoom.new()
  }

  <div class="window">
    <Zoomable label="The food web" most={4.0} zoom={edit @zoom}>
      <div class="stage" class.centered={viewing.center is not none} data-frame={@frame.name}>
        <Scenery season={viewing.season}/>
        if viewing.center is some(id) { <Captions id={id}/> }
        <svg
          key={viewing.center else ""}
          viewBox="0 0 {@frame.width} {@frame.height}"
          aria-hidden="true"
        >
          for arrow in @drawn_arrows { <ArrowLine arrow={arrow}/> }
        </svg>
        for id, token in @tokens { <SpeciesToken id={id} token={token}/> }
      </div>
    </Zoomable>
    if viewing.center is not none {
      <button class="back small" on.click={viewing.show_whole_web()}>
        <Icon name={icons.arrow_left}/>
        "Whole web"
      </button>
    }
  </div>
}

view Captions(id: Id) {
  <div class="captions">
    <p>
      if neighbors(id, :eaters).is_empty() { "No predators recorded" } else { "Who eats them" }
      " {viewing.season.during}"
    </p>
    <p>
      if neighbors(id, :food).is_empty() { "No food recorded" } else { "What they eat" }
      " {viewing.season.during}"
    </p>
  </div>
}

view ArrowLine(arrow: Arrow) {
  live tip = arrow.curve.end
  live lit = comparing.lit_steps.filter(((step, _)) => {
    step.eater() == arrow.pair.eater and step.food() == arrow.pair.food
  })

  <g
    class="arrow"
    class.faint={@lit.is_empty() and not comparing.lit_steps.is_empty()}
    data-food={arrow.pair.food}
    data-eater={arrow.pair.eater}
  >
    <path class="edge" d={arrow.curve.path()}/>
    <path class="line" d={arrow.curve.path()}/>
    for (step, toward) in @lit key toward {
      <path
        class="travel"
        data-tone={tone_of(toward)}
        data-way={step.way.name}
        d={arrow.curve.path()}
      />
    }
    <path
      class="head"
      d="M4 0L-11 -7L-8 0L-11 7Z"
      transform="translate({@tip.x} {@tip.y}) rotate({arrow.curve.heading()})"
    />
  </g>
}

view SpeciesToken(id: Id, token: Token) {
  live verdict = viewing.answers.get(id)?.verdict() else :no_route
  live is_off_route = not comparing.lit_steps.is_empty()
    and comparing.lit_steps.all(((step, _)) => step.from != id and step.to != id)

  species = classroom.web.species.get(id) else return

  <button
    class="plain token"
    class.resting={id != viewing.center and not viewing.pairs.keys().any(pair => pair.involves(id))}
    class.faint={@is_off_route}
    class.here={viewing.screen == :what_if and id == viewing.trail.target()}
    aria-label={species.name}
    aria-description={if @verdict == :no_route { none } else { wording.verdict_label(@verdict) }}
    style.left="{token.center.x / @frame.width * 100.0}%"
    style.top="{token.center.y / @frame.height * 100.0}%"
    style.scale={token.scale}
    on.click={viewing.visit(id)}
  >
    <Portrait picture={species.picture} habitat={species.habitat}/>
    <span class="label">
      <b class="typed">{species.name}</b>
      if classroom.web.newest_name(:species(id)) is some(name) {
        <small class="typed">{name}</small>
      }
    </span>
    if viewing.trail.change() is some(change) and change.species == id {
      <span class="supposed">{wording.shift_label(change.shift)}</span>
    } else if @verdict != :no_route {
      <VerdictMark verdict={@verdict}/>
    }
  </button>
}
