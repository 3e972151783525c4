// The routes behind an answer, side by side, each explained a step at a time.
import ../rules/answers { Shift }
import ../rules/feeding { Feeding }
import ../rules/food_web { Id }
import ../rules/routes { Route, Step }
import ../rules/wording
import ../state/classroom
import ../state/comparing
import ../state/viewing
import ./portrait { PortraitOf }
import ./verdicts { ShiftMark, tone_of }

pub view RouteCards() {
  live falling = comparing.shown_toward(:fewer)
  live rising = comparing.shown_toward(:more)
  live disagreement = if @falling is some(first) and @rising is some(second) {
    answers.disagreement(viewing.shift, first, second)
  } else {
    none
  }

  if @disagreement is some(found) {
    <p class="disagreement">
      "These two routes part at " <b class="typed">{viewing.called(found.parts_at).text}</b>
      " and first push opposite ways at "
      <b class="typed">{viewing.called(found.clashes_at).text}</b>
      ". The web can't say which is stronger. Who might have seen what happens?"
    </p>
  }
  <div class="routes">
    for toward in Shift.all {
      route = comparing.shown_toward(toward) else continue
      <section class="route" data-tone={tone_of(toward)}>
        <h3>"A route to {toward.name}"</h3>
        <Explanation route={route} clash={@disagreement?.clashes_at}/>
        <Alternatives toward={toward} shown={route}/>
      </section>
    }
  </div>
}

// The same routes, each as one line of its stops.
pub view RouteLines() {
  for toward in Shift.all {
    route = comparing.shown_toward(toward) else continue
    <p class="route-line typed" data-tone={tone_of(toward)}>{line_of_stops(route)}</p>
  }
}

fn line_of_stops(route: Route) -> Text {
  ids = [route[0].from] + route.map(step => step.to)
  List
    .filled_by(ids.size, i => stop_label(ids[i], answers.push(viewing.shift, route[..i])))
    .join(", ")
}

fn stop_label(id: Id, shift: Shift) -> Text {
  "{wording.shift_label(shift)} {viewing.called(id).text}"
}

view Explanation(route: Route, clash: Id?) {
  first = route.first() else return

  <ol>
    <li><Stop id={first.from} shift={viewing.shift} is_clash={false}/></li>
    for index, step in route key index {
      shift = answers.push(viewing.shift, route[..index + 1])
      <li>
        <Reason step={step} shift={shift}/>
        <Stop id={step.to} shift={shift} is_clash={step.to == clash}/>
        if index < route.size - 1 and viewing.is_uncertain(step.to) {
          <small class="doubt typed" data-tone="uncertain">
            {wording.doubt(viewing.called(step.to))}
          </small>
        }
      </li>
    }
  </ol>
}

view Stop(id: Id, shift: Shift, is_clash: Bool) {
  <div class="stop" class.clash={is_clash}>
    <PortraitOf id={id}/>
    <b class="typed">{stop_label(id, shift)}</b>
    <ShiftMark shift={shift}/>
  </div>
}

// `shift` is what the step leads to. Only those who told of its link for this season are named.
view Reason(step: Step, shift: Shift) {
  live pair = Feeding { eater: step.eater(), food: step.food() }
  live sources = feeding.told_by(classroom.web, @pair, viewing.season)

  <div class="reason">
    <p class="typed">
      {wording.reason(
        step.way,
        shift,
        viewing.called(@pair.eater),
        viewing.called(@pair.food).text,
      )}
    </p>
    for source in @sources {
      <small>"From " <span class="typed source">{source}</span></small>
    }
  </div>
}

view Alternatives(toward: Shift, shown: Route) {
  live offered = comparing.routes_toward(toward)
  live labels = wording.told_apart(@offered.map(route => label_among(@offered, route)))

  if @offered.size < 2 { return }
  <div class="alternatives" role="group" aria-label="Routes to {toward.name}">
    <small>"Choose from {@offered.size} routes:"</small>
    for index, route in @offered key index {
      <button
        class="plain typed"
        aria-pressed={route == shown}
        on.click={comparing.choose(toward, route)}
      >
        {@labels[index]}
      </button>
    }
  </div>
}

// Where living things eat each other, two routes can have the same stops, and differ in their
// meals.
fn label_among(offered: [Route], route: Route) -> Text {
  stops = route.map(step => step.from)
  through = wording.way_through(stops[1..].map(id => viewing.called(id).text))
  if offered.count(other => other.map(step => step.from) == stops) == 1 { return through }
  meals = route.map(step => (viewing.called(step.eater()).text, viewing.called(step.food()).text))
  "{through}, where {wording.meals_on_the_way(meals)}"
}
