// All that the class knows about the living thing in the center.
import ../rules/answers { Change, Shift }
import ../rules/feeding { Feeding, Side }
import ../rules/food_web { Id, Link }
import ../rules/seasons
import ../state/classroom
import ../state/editing
import ../state/viewing
import ./form_parts { AddButton, ChangeButton }
import ./link_form { ChangeLinkButton }
import ./local_names { LocalNames }
import ./portrait { NameOf, PortraitOf }
import ./question_panel { VerdictCard }
import ./route_cards { RouteLines }
import ./verdicts { ShiftMark }

pub view SpeciesCard(id: Id) {
  species = classroom.web.species.get(id) else return

  <article class="species">
    <header>
      <PortraitOf id={id}/>
      <hgroup><h2 class="typed">{species.name}</h2><p>{species.habitat.label}</p></hgroup>
      <ChangeButton what={species.name} on.click={editing.open(:species(id))}/>
    </header>
    if viewing.trail.target() == id { <CarriedQuestion id={id}/> }
    <div class="suppose">
      for shift in Shift.all {
        <button on.click={viewing.ask(Change { species: id, shift }, id)}>
          <ShiftMark shift={shift}/>
          "What if {shift.name}?"
        </button>
      }
    </div>
    <LocalNames subject={:species(id)} title="Local names"/>
    <Neighbors id={id} side={:food}/>
    <Neighbors id={id} side={:eaters}/>
  </article>
}

view CarriedQuestion(id: Id) {
  change = viewing.trail.change() else return

  <section>
    <header>
      <h3 class="typed">"With {change.shift.name} {classroom.name_of(change.species)}"</h3>
      <button class="small" on.click={viewing.show(:what_if)}>"See why"</button>
    </header>
    <VerdictCard target={id}/>
    if viewing.is_uncertain(id) { <RouteLines/> }
  </section>
}

view Neighbors(id: Id, side: Side) {
  live now = feeding.neighbors(classroom.web, viewing.season, id, side)
  live later = feeding.neighbors_out_of_season(classroom.web, viewing.season, id, side)
  live title = if side == :food { "What they eat" } else { "Who eats them" }

  <section data-side={side.name}>
    <header>
      <h3>"{@title} {viewing.season.during}"</h3>
      <AddButton
        what={@title.lower_ascii()}
        on.click={editing.add_link(feeding.pair_with(id, "", side))}
      />
    </header>
    if @now.is_empty() { <p class="muted">"Nothing is recorded for this season."</p> }
    <ul class="now">
      for other in @now {
        <Neighbor id={other} pair={feeding.pair_with(id, other, side)}/>
      }
    </ul>
    if not @later.is_empty() {
      <h4>"Only in other seasons"</h4>
      <ul class="later">
        for other in @later {
          <Neighbor id={other} pair={feeding.pair_with(id, other, side)}/>
        }
      </ul>
    }
  </section>
}

view Neighbor(id: Id, pair: Feeding) {
  <li>
    <PortraitOf id={id}/>
    <div>
      <button class="link" aria-label="Center {classroom.name_of(id)}" on.click={viewing.visit(id)}>
        <NameOf id={id}/>
      </button>
      for link_id, link in feeding.links_of(classroom.web, pair) {
        <Telling id={link_id} link={link}/>
      }
    </div>
  </li>
}

view Telling(id: Id, link: Link) {
  <div class="entry">
    <div>
      <small class="when">{seasons.describe(link.seasons)}</small>
      if not link.note.is_empty() { <p class="typed note">{link.note}</p> }
      <small>"Who told us: " <span class="typed source">{link.source}</span></small>
    </div>
    <ChangeLinkButton id={id} link={link}/>
  </div>
}
