// What's beside the whole web: the season, and how to begin.
import ../state/classroom
import ../state/editing
import ../state/viewing
import ./local_names { LocalNames }
import ./question_panel { Examples }

pub view Welcome() {
  live link_count = viewing.pairs.size.with_noun("feeding link", "feeding links")
  live species_count = classroom.web.species.size.with_noun("living thing", "living things")

  <article class="stack">
    <hgroup>
      <h2>"The web {viewing.season.during}"</h2>
      <p class="totals">"{@species_count}, and {@link_count} this season"</p>
    </hgroup>
    if classroom.web.species.is_empty() {
      <p>"Begin with an animal or a plant that everyone knows. Then add what it eats."</p>
      <button class="primary" on.click={editing.add_species()}>"Add the first living thing"</button>
    } else {
      <p>
        "Each arrow goes from food to whoever eats it. Anything gray has no link this season. "
        <b>"Choose an animal"</b>
        " to put it in the center, with its food and its predators, or drag it to tidy the picture."
      </p>
      <Examples/>
    }
    <LocalNames subject={:season(viewing.season)} title="Local names for this season"/>
  </article>
}
