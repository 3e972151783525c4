// Moves a living thing about the landscape. Nothing is saved until it's put down, so a drag is one
// step for Undo, and one that's interrupted leaves no trace.
import page
import ../geometry/spots
import ../rules/food_web { Id }
import ../rules/species { Spot }
import ./classroom
import ./viewing

// A press that moves fewer pixels than this is a click.
const click_slack = 6.0

data Press { id: Id, pointer: Int, x: F64, y: F64 }

var press: Press? = none
pub var carried: (Id, Spot)? = none

// The browser sends a click at the end of a drag, which mustn't center what was dragged.
var was_dragged = false

pub fn pick_up(id: Id, event: PointerEvent) {
  @was_dragged = false
  if viewing.center is not none or event.button != 0 { return }

  // A second finger takes over from the first.
  cancel()

  // Otherwise the zoomed picture would be dragged too.
  event.stop_propagation()
  @press = Press { id, pointer: event.id, x: event.client_x, y: event.client_y }
}

pub fn follow(event: PointerEvent) {
  start = @press else return
  (dx, dy) = (event.client_x - start.x, event.client_y - start.y)
  if event.id != start.pointer or (not @was_dragged and dx.hypot(dy) < click_slack) { return }
  stage = page.rect(".stage") else return
  species = classroom.web.species.get(start.id) else return
  @carried = (start.id, spots.shifted(species.spot, dx / stage.width, dy / stage.height))
  @was_dragged = true
}

pub fn put_down(event: PointerEvent) {
  if event.id != @press?.pointer { return }
  if @carried is some((id, spot)) { classroom.move_species(id, spot) }
  cancel()
}

pub fn cancel() { (@press, @carried) = (none, none) }

// A click that the keyboard made has no count, and never ends a drag.
pub fn ends_a_drag(click: PointerEvent) -> Bool { @was_dragged and click.click_count > 0 }

pub fn move_by_key(id: Id, event: KeyEvent) {
  (dx, dy) = match event.key {
    "ArrowLeft" => (-0.02, 0.0)
    "ArrowRight" => (0.02, 0.0)
    "ArrowUp" => (0.0, -0.02)
    "ArrowDown" => (0.0, 0.02)
    "Escape" => return cancel()
    else => return
  }

  if viewing.center is not none { return }
  species = classroom.web.species.get(id) else return
  event.prevent_default()
  event.stop_propagation()
  classroom.nudge_species(id, spots.shifted(species.spot, dx, dy))
}
