// The picture of the web: the scenery, an arrow for each link in season, and a token for each
// living thing.
import icons { Icon }
import page
import extra/zoomable { Zoomable }
import ../geometry/arrows
import ../geometry/layout { Frame }
import ../rules/feeding
import ../rules/food_web { Id }
import ../state/classroom
import ../state/dragging
import ../state/viewing
import ./arrow_line { ArrowLine }
import ./scenery { Scenery }
import ./species_token { SpeciesToken }

var frame = frame_for_window()

live tokens = match viewing.center {
  some(id) =>
    layout.centered(classroom.web, @frame, id, neighbors(id, :eaters), neighbors(id, :food))
  none => layout.whole_web(classroom.web, @frame, dragging.carried)
}

// Around a center, the links between its neighbors would only be in the way.
live drawn_pairs = Set.of(viewing.pairs.keys().filter(pair => {
  if viewing.center is some(id) { pair.involves(id) } else { true }
}))

live drawn_arrows = arrows.between(@tokens, @drawn_pairs, @frame)

fn neighbors(id: Id, side: feeding.Side) -> List<Id> {
  feeding.neighbors(classroom.web, viewing.season, id, side)
}

fn frame_for_window() -> Frame {
  if Window.matches_media("(max-width: 700px)") { :tall } else { :wide }
}

// Where the window's middle should be, to show from `start` to `end`. All are shares of the
// picture.
fn middle_showing(start: F64, end: F64, middle: F64, scale: F64) -> F64 {
  half = 0.5 / scale
  wanted = if middle - half <= start and end <= middle + half {
    middle
  } else {
    (start + end) / 2.0
  }

  wanted.clamp(half, 1.0 - half)
}

task follow_window {
  loop {
    await Window.wait_for(["resize"])
    @frame = frame_for_window()
  }
}

pub view Stage() {
  var zoom = zoomable.Zoom.new()

  // A new center could otherwise be outside the part that was zoomed in on.
  task zoom_out {
    restart on viewing.center

    @zoom = zoomable.Zoom.new()
  }

  // A press gives a token the focus too, and the picture mustn't slide from under the pointer.
  action follow_focus(id: Id) {
    restart if running

    await next_draw()
    if page.rect(".token:focus-visible") is none { return }
    token = @tokens.get(id) else return
    (first, last) = token.corners()
    @zoom = zoomable.Zoom.new(
      @zoom.scale,
      middle_showing(first.x / @frame.width, last.x / @frame.width, @zoom.x, @zoom.scale),
      middle_showing(first.y / @frame.height, last.y / @frame.height, @zoom.y, @zoom.scale),
    )

    // The browser has scrolled the page toward where the token was before the picture slid.
    Window.scroll_into_view("token-{id}")
  }

  <div class="window">
    <Zoomable label="The food web" most={4.0} zoom={edit @zoom}>
      <div class="stage" class.centered={viewing.center is not none} data-frame={@frame.name}>
        <Scenery season={viewing.season}/>
        if viewing.center is some(id) { <Captions id={id}/> }
        <svg
          key={viewing.center else ""}
          viewBox="0 0 {@frame.width} {@frame.height}"
          aria-hidden="true"
        >
          for arrow in @drawn_arrows { <ArrowLine arrow={arrow}/> }
        </svg>
        for id, token in @tokens {
          <SpeciesToken id={id} token={token} frame={@frame} on.reach={follow_focus(id)}/>
        }
      </div>
    </Zoomable>
    if viewing.center is not none {
      <button class="back small" on.click={viewing.show_whole_web()}>
        <Icon name={icons.arrow_left}/>
        "Whole web"
      </button>
    }
  </div>
}

view Captions(id: Id) {
  <div class="captions">
    <p>
      if neighbors(id, :eaters).is_empty() { "No predators recorded" } else { "Who eats them" }
      " {viewing.season.during}"
    </p>
    <p>
      if neighbors(id, :food).is_empty() { "No food recorded" } else { "What they eat" }
      " {viewing.season.during}"
    </p>
  </div>
}
