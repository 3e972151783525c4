// Which routes are being compared: one that leads to more, and one that leads to fewer.
import ../rules/answers { Shift }
import ../rules/routes { Route, Step }
import ./viewing

// A choice only counts while it's one of the answer's routes, so a route can't outlast its season.
var chosen = Map<Shift, Route>()

// The question's routes to its target, shortest first.
pub fn routes_toward(shift: Shift) -> List<Route> {
  target = viewing.trail.target() else return []
  answer = viewing.answers.get(target) else return []
  if shift == :more { answer.rising } else { answer.falling }
}

pub fn shown_toward(shift: Shift) -> Route? {
  offered = routes_toward(shift)
  offered.first_where(route => route == @chosen.get(shift)) else try offered.first()
}

pub fn choose(shift: Shift, route: Route) { @chosen[shift] = route }

// The steps to light up in the picture, each with the way that its route ends.
pub live lit_steps: List<(Step, Shift)> = if viewing.screen == :what_if {
  Shift.all.flat_map(toward => (shown_toward(toward) else []).map(step => (step, toward)))
} else {
  []
}
