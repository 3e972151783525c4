// Finds the routes by which a change can travel through the web in one season.
import ./food_web { FoodWeb, Id }
import ./seasons { Season }

// How many links a route may have. Past three, nearly everything touches everything else.
const most_links = 3

// A change crosses a link in either direction: up to the eater, or down to its food.
pub type Way = to_eater | to_food
pub data Step { from: Id, to: Id, way: Way }
pub type Route = List<Step>

pub fn Step.eater(self) -> Str {
  if @way == :to_eater { @to } else { @from }
}

pub fn Step.food(self) -> Str {
  if @way == :to_eater { @from } else { @to }
}

// Someone has recorded this step's link, for this season.
pub spec fn is_in_season(web: FoodWeb, season: Season, step: Step) -> Bool {
  any _, link in web.links {
    link.seasons.has(season) and match step.way {
      :to_eater => link.food == step.from and link.eater == step.to
      :to_food => link.eater == step.from and link.food == step.to
    }
  }
}

// A route is a chain of steps from `start`, all in season, that meets nothing twice.
pub spec fn is_route(web: FoodWeb, season: Season, start: Id, route: Route) -> Bool {
  every i in 0..route.size {
    is_in_season(web, season, route[i])
      and route[i].from == (if i == 0 { start } else { route[i - 1].to })
      and route[i].to != start
      and every earlier in 0..i { route[earlier].to != route[i].to }
  }
}

// Each step comes once, however many people have told of its link.
fn steps_in(web: FoodWeb, season: Season) -> Set<Step> {
  claim every step: Step { result.has(step) == is_in_season(web, season, step) }

  var steps = Set<Step>()
  for _, link in web.links {
    if not link.seasons.has(season) { continue }
    steps.add(Step { from: link.food, to: link.eater, way: :to_eater })
    steps.add(Step { from: link.eater, to: link.food, way: :to_food })
  }

  steps
}

fn can_follow(start: Id, route: Route, step: Step) -> Bool {
  end = if route.is_empty() { start } else { route[route.size - 1].to }
  step.from == end and step.to != start and route.all(earlier => earlier.to != step.to)
}

// Every way to make one of these routes a step longer.
fn lengthen(start: Id, routes: [Route], steps: [Step]) -> List<Route> {
  claim every longer: Route {
    result.has(longer)
      == (longer.size > 0
        and routes.has(longer[..longer.size - 1])
        and steps.has(longer[longer.size - 1])
        and can_follow(start, longer[..longer.size - 1], longer[longer.size - 1]))
  }

  claim if routes.all_distinct(it => it) and steps.all_distinct(it => it) {
    result.all_distinct(it => it)
  }

  var found = List<Route>()
  for i, route in routes {
    for j, step in steps {
      invariant every done in found {
        done.size > 0
          and (routes[..i].has(done[..done.size - 1])
            or (done[..done.size - 1] == route and steps[..j].has(done[done.size - 1])))
      }

      if can_follow(start, route, step) { found.push(route + [step]) }
    }
  }

  found
}

// Returns all the short routes from `start`, and nothing else. The shortest are first.
pub fn routes_from(web: FoodWeb, season: Season, start: Id) -> List<Route> {
  claim every route: Route {
    result.has(route) == (1 <= route.size <= 3 and is_route(web, season, start, route))
  }

  claim result.all_distinct(it => it)

  steps = steps_in(web, season).keys()
  var found = List<Route>(), longest: List<Route> = [[]]
  for length in 0..most_links {
    invariant every route: Route {
      longest.has(route) == (route.size == length and is_route(web, season, start, route))
    }

    invariant every route: Route {
      found.has(route) == (1 <= route.size <= length and is_route(web, season, start, route))
    }

    invariant longest.all_distinct(it => it) and found.all_distinct(it => it)

    longest = lengthen(start, longest, steps)
    found.extend(longest)
  }

  found
}
