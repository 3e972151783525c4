// Works out what a change in one living thing might mean for another.
import ./food_web { FoodWeb, Id }
import ./routes { Route, Step, is_route, routes_from }
import ./seasons { Season }

pub type Shift = fewer | more

// What the class supposes, such as fewer cod.
pub data Change { species: Id, shift: Shift }

pub type Verdict = rise | fall | uncertain | no_route

// An eater goes the same way as its food, and food goes the opposite way to its eater.
pub table across(way: routes.Way, shift: Shift) -> Shift {
  :to_eater | :fewer => :fewer
  :to_eater | :more  => :more
  :to_food  | :fewer => :more
  :to_food  | :more  => :fewer
}

// Which way the living thing at the end of a route is pushed.
pub fn push(shift: Shift, route: [Step]) -> Shift {
  // Each step from an eater down to its food turns the change around.
  claim (result == shift) == (route.count(step => step.way == :to_food) % 2 == 0)

  var carried = shift
  for step in route { carried = across(step.way, carried) }
  carried
}

// The routes that end at one living thing, by the way that they push it.
pub data Answer { rising: List<Route>, falling: List<Route> }

// Routes aren't weighed or counted against each other. One that disagrees is enough for doubt.
pub fn Answer.verdict(self) -> Verdict {
  match (@rising.is_empty(), @falling.is_empty()) {
    (false, false) => :uncertain
    (false, true) => :rise
    (true, false) => :fall
    (true, true) => :no_route
  }
}

pub data Question { change: Change, season: Season }

// Whether this is a route of up to three links, in season, that pushes `target` toward more or
// fewer.
spec fn pushes(web: FoodWeb, question: Question, route: Route, target: Id, toward: Shift) -> Bool {
  1 <= route.size <= 3
    and is_route(web, question.season, question.change.species, route)
    and route[route.size - 1].to == target
    and push(question.change.shift, route) == toward
}

spec fn is_pushed(web: FoodWeb, question: Question, target: Id, toward: Shift) -> Bool {
  any route: Route { pushes(web, question, route, target, toward) }
}

// Answers the question for every living thing in the web.
pub fn answer(web: FoodWeb, question: Question) -> Map<Id, Answer> {
  claim every target, _ in web.species { result.has(target) }

  // An answer has every route that it should, each on the right side, and no others.
  claim every target, found in result {
    every route: Route {
      found.rising.has(route) == pushes(web, question, route, target, :more)
        and found.falling.has(route) == pushes(web, question, route, target, :fewer)
    }
  }

  // No route is counted twice.
  claim every _, found in result {
    found.rising.all_distinct(it => it) and found.falling.all_distinct(it => it)
  }

  // When routes suggest opposite effects, the answer is uncertain, and only then.
  claim every target, found in result {
    (found.verdict() == :uncertain)
      == (is_pushed(web, question, target, :more) and is_pushed(web, question, target, :fewer))
  }

  // The class is never told one thing, or that nothing is known, while a route says otherwise.
  claim every target, found in result {
    (found.verdict() is :rise | :uncertain) == is_pushed(web, question, target, :more)
      and (found.verdict() is :fall | :uncertain) == is_pushed(web, question, target, :fewer)
  }

  // The class is never shown a meal that nobody has told of for this season.
  claim every _, found in result {
    every route: Route {
      if found.rising.has(route) or found.falling.has(route) {
        every step in route { web.eats(step.eater(), step.food(), question.season) }
      }
    }
  }

  Change { species, shift } = question.change
  found = routes_from(web, question.season, species)
  Map.of(web.species.keys(), target => (target, sort_routes(found, shift, target)))
}

fn sort_routes(found: [Route], shift: Shift, target: Id) -> Answer {
  claim if found.all_distinct(it => it) {
    result.rising.all_distinct(it => it) and result.falling.all_distinct(it => it)
  }

  arriving = found.filter(route => route.last() is some(step) and step.to == target)
  Answer {
    rising: arriving.filter(route => push(shift, route) == :more),
    falling: arriving.filter(route => push(shift, route) == :fewer),
  }
}

// Two routes run together as far as `parts_at`, and first push opposite ways at `clashes_at`.
pub data Disagreement { parts_at: Id, clashes_at: Id }

// Compares two routes from the same start. It's none if they never push anything opposite ways.
pub fn disagreement(shift: Shift, first: Route, second: Route) -> Disagreement? {
  // Both routes reach the clash, and push it opposite ways.
  claim if result is some(found) {
    any i in 0..first.size {
      any j in 0..second.size {
        first[i].to == found.clashes_at
          and second[j].to == found.clashes_at
          and push(shift, first[..i + 1]) != push(shift, second[..j + 1])
      }
    }
  }

  // The first route meets no clash before that one.
  claim if result is some(found) {
    every i in 0..first.size {
      if second.find_where(other => other.to == first[i].to) is some(j)
          and push(shift, first[..i + 1]) != push(shift, second[..j + 1]) {
        any earlier in 0..=i { first[earlier].to == found.clashes_at }
      }
    }
  }

  // They part where the first takes a step that the second never does.
  claim if result is some(found) {
    first.first_where(step => not second.has(step))?.from == found.parts_at
  }

  // Routes that part, and push their common end opposite ways, always have a disagreement.
  claim if first.any(step => not second.has(step))
      and second.size > 0
      and second.find_where(step => step.to == first[first.size - 1].to) == second.size - 1
      and push(shift, first) != push(shift, second) {
    result is not none
  }

  parting = try first.first_where(step => not second.has(step))
  for i, step in first {
    j = second.find_where(other => other.to == step.to) else continue
    if push(shift, first[..i + 1]) != push(shift, second[..j + 1]) {
      return Disagreement { parts_at: parting.from, clashes_at: step.to }
    }
  }

  none
}

// Any two routes on opposite sides of an answer have a disagreement to show. It's said to begin at
// the first step that they don't share.
pub proof fn opposite_routes_disagree(
  web: FoodWeb,
  question: Question,
  target: Id,
  first: Route,
  second: Route,
  toward: Shift,
  away: Shift,
) {
  require toward != away
  require pushes(web, question, first, target, toward)
    and pushes(web, question, second, target, away)
  claim disagreement(question.change.shift, first, second) is not none
  claim disagreement(question.change.shift, first, second) is some(found)
    and any shared in 0..min(first.size, second.size) {
      first[..shared] == second[..shared]
        and first[shared] != second[shared]
        and found.parts_at == first[shared].from
    }
}
