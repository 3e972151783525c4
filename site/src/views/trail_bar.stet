// The trail, as a row of its stops under the picture.
import icons { Icon }
import ../rules/food_web { Id }
import ../rules/wording
import ../state/classroom
import ../state/viewing
import ./portrait { NameOf, PortraitOf }
import ./verdicts { VerdictMark }

const far_right = 1_000_000

pub view TrailBar() {
  task show_latest_stops {
    restart on viewing.trail.stops

    await next_draw()
    Window.scroll("stops", far_right, 0)
  }

  <nav class="trail" aria-label="Trail">
    <span class="muted"><Icon name={icons.footprints}/>"Trail"</span>
    if viewing.trail.stops.is_empty() {
      <small class="muted">"Choose a living thing to start one."</small>
    } else {
      <ol id="stops">
        for stop in viewing.trail.stops { <li><Stop id={stop}/></li> }
      </ol>
      <button class="ghost small" on.click={viewing.clear_trail()}>"Clear the trail"</button>
    }
  </nav>
}

view Stop(id: Id) {
  <button
    class="plain pill"
    aria-label="Back to {classroom.name_of(id)}"
    aria-current={id == viewing.trail.here()}
    on.click={viewing.visit(id)}
  >
    <PortraitOf id={id}/>
    if viewing.trail.change() is some(change) and change.species == id {
      <b class="typed">"{wording.shift_label(change.shift)} {classroom.name_of(id)}"</b>
    } else {
      <NameOf id={id}/>
      if viewing.answers.get(id) is some(answer) { <VerdictMark verdict={answer.verdict()}/> }
    }
  </button>
}
