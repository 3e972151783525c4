// The trail, as a row of its stops under the picture.
import icons { Icon }
import ./classroom
import ./portrait { NameOf, PortraitOf }
import ./viewing

pub view TrailBar() {
  <nav class="trail" aria-label="Trail">
    <span class="muted"><Icon name={icons.footprints}/>"Trail"</span>
    if viewing.trail.stops.is_empty() {
      <small class="muted">"Choose a living thing to start one."</small>
    } else {
      <ol>
        for stop in viewing.trail.stops {
          <li>
            <button
              class="plain"
              aria-label="Back to {classroom.name_of(stop)}"
              aria-current={stop == viewing.trail.here()}
              on.click={viewing.visit(stop)}
            >
              <PortraitOf id={stop}/>
              <NameOf id={stop}/>
            </button>
          </li>
        }
      </ol>
      <button class="ghost small" on.click={viewing.clear_trail()}>"Clear the trail"</button>
    }
  </nav>
}
