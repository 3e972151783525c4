// One living thing in the picture, with its names and its answer.
import ../geometry/layout { Frame, Token }
import ../rules/food_web { Id }
import ../rules/wording
import ../state/classroom
import ../state/comparing
import ../state/dragging
import ../state/viewing
import ./portrait { Portrait }
import ./verdicts { VerdictMark }

const zoom_keys: List<Text> = ["+", "=", "-", "0"]

// `on.reach` hears of the focus coming to it, and of each key that may move it or the picture.
pub view SpeciesToken(id: Id, token: Token, frame: Frame, on.reach) {
  live verdict = viewing.answers.get(id)?.verdict() else :no_route
  live is_on_route = comparing.lit_steps.any(((step, _)) => step.from == id or step.to == id)
  live is_off_route = not comparing.lit_steps.is_empty() and not @is_on_route

  species = classroom.web.species.get(id) else return

  <button
    id="token-{id}"
    class="plain token"
    class.resting={id != viewing.center and not viewing.pairs.keys().any(pair => pair.involves(id))}
    class.lit={@is_on_route}
    class.faint={@is_off_route}
    class.carried={dragging.carried?.0 == id}
    class.here={viewing.screen == :what_if and id == viewing.trail.target()}
    aria-label={species.name}
    aria-description={if @verdict == :no_route { none } else { wording.verdict_label(@verdict) }}
    style.left="{token.center.x / frame.width * 100.0}%"
    style.top="{token.center.y / frame.height * 100.0}%"
    style.scale={token.scale}
    on.click={if not dragging.ends_a_drag(event) { viewing.visit(id) }}
    on.pointerdown={dragging.pick_up(id, event)}
    on.pointermove={dragging.follow(event)}
    on.pointerup={dragging.put_down(event)}
    on.pointercancel={dragging.cancel()}
    on.focus={on.reach()}
    on.keydown={
      dragging.move_by_key(id, event)
      if event.key.starts_with("Arrow") or zoom_keys.has(event.key) { on.reach() }
    }
  >
    <Portrait picture={species.picture} habitat={species.habitat}/>
    <span class="label">
      <b class="typed">{species.name}</b>
      if classroom.web.newest_name(:species(id)) is some(name) {
        <small class="typed">{name}</small>
      }
    </span>
    if viewing.trail.change() is some(change) and change.species == id {
      <span class="supposed">{wording.shift_label(change.shift)}</span>
    } else if @verdict != :no_route {
      <VerdictMark verdict={@verdict}/>
    }
  </button>
}
