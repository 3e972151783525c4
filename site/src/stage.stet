// The picture of the web: the scenery, an arrow for each link in season, and a token for each
// living thing.
import extra/zoomable { Zoomable }
import ./arrows { Arrow }
import ./classroom
import ./food_web { Id }
import ./layout { Frame, Token }
import ./portrait { Portrait }
import ./scenery { Scenery }
import ./viewing

var frame = frame_for_window()

live tokens = layout.whole_web(classroom.web, @frame)
live drawn_arrows = arrows.between(@tokens, viewing.pairs)

fn frame_for_window() -> Frame {
  if Window.matches_media("(max-width: 700px)") { :tall } else { :wide }
}

task follow_window {
  loop {
    await Window.wait_for(["resize"])
    @frame = frame_for_window()
  }
}

pub view Stage() {
  <div class="window">
    <Zoomable label="The food web" most={4.0}>
      <div class="stage" data-frame={@frame.name}>
        <Scenery season={viewing.season}/>
        <svg viewBox="0 0 {@frame.width} {@frame.height}" aria-hidden="true">
          for arrow in @drawn_arrows { <ArrowLine arrow={arrow}/> }
        </svg>
        for id, token in @tokens { <SpeciesToken id={id} token={token}/> }
      </div>
    </Zoomable>
  </div>
}

view ArrowLine(arrow: Arrow) {
  live tip = arrow.curve.end

  <g class="arrow" data-food={arrow.pair.food} data-eater={arrow.pair.eater}>
    <path class="edge" d={arrow.curve.path()}/>
    <path class="line" d={arrow.curve.path()}/>
    <path
      class="head"
      d="M4 0L-11 -7L-8 0L-11 7Z"
      transform="translate({@tip.x} {@tip.y}) rotate({arrow.curve.heading()})"
    />
  </g>
}

view SpeciesToken(id: Id, token: Token) {
  species = classroom.web.species.get(id) else return

  <button
    class="plain token"
    class.resting={not viewing.pairs.keys().any(pair => pair.involves(id))}
    aria-label={species.name}
    style.left="{token.center.x / @frame.width * 100.0}%"
    style.top="{token.center.y / @frame.height * 100.0}%"
    style.scale={token.scale}
  >
    <Portrait picture={species.picture} habitat={species.habitat}/>
    <span class="label">
      <b class="typed">{species.name}</b>
      if classroom.web.newest_name(:species(id)) is some(name) {
        <small class="typed">{name}</small>
      }
    </span>
  </button>
}
