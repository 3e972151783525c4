// Records who eats whom, when, and who told the class.
import widgets/toasts
import ../rules/feeding { Feeding }
import ../rules/food_web { Id, Link, UnknownSpecies }
import ../rules/seasons { Season }
import ../rules/species { typed_words }
import ../state/classroom
import ../state/editing
import ../state/viewing
import ./form_parts { ChangeButton, FormDialog, SourceField, SpeciesOptions }

// Either end of `pair` is "" if it's still to be chosen.
pub view LinkForm(id: Id, pair: Feeding) {
  live saved = classroom.web.links.get(id)
  var seen = @saved
  var eater = pair.eater
  var food = pair.food
  var ticked: List<Season> = @saved?.seasons else []
  var source: Text = @saved?.source else ""
  var note = @saved?.note else ""
  var problem: Text? = none

  fn save() {
    if @eater.is_empty() or @food.is_empty() {
      return refuse("Choose who eats, and what they eat.")
    }

    if @eater == @food { return refuse("A link joins two different living things.") }
    if @ticked.is_empty() { return refuse("Choose at least one season.") }
    teller = typed_words(@source) else return refuse("Say who told you, or which lesson it's from.")
    link = Link { eater: @eater, food: @food, seasons: @ticked, source: teller, note: @note }
    classroom.put_link(id, link, @seen) catch e {
      if e is UnknownSpecies(_) {
        return refuse("One of them has just been removed from the web.")
      }

      @seen = @saved
      return refuse(form_parts.changed_meanwhile)
    }

    if not classroom.has_save_failed { toasts.show(confirmation(link), kind: :success) }
    editing.close()
  }

  fn refuse(why: Str) { @problem = why }

  fn remove() {
    classroom.remove_link(id)
    toasts.show("The link is removed. Undo brings it back.")
    editing.close()
  }

  <FormDialog
    title={if @saved is none { "Add who eats whom" } else { "Change a link" }}
    problem={@problem}
    can_remove={@saved is not none}
    on.save={save()}
    on.remove={remove()}
  >
    <div class="pair">
      <SpeciesField label="Who eats" id={edit @eater}/>
      <SpeciesField label="What they eat" id={edit @food}/>
    </div>
    <SeasonBoxes ticked={edit @ticked}/>
    <SourceField source={edit @source}/>
    <label>"What they said (optional)" <textarea value={edit @note}></textarea></label>
  </FormDialog>
}

// A link that's out of season isn't drawn, which would look as if it hadn't been saved.
fn confirmation(link: Link) -> Text {
  sentence = "Saved: {classroom.name_of(link.eater)} eat {classroom.name_of(link.food)}."
  if link.seasons.has(viewing.season) { return sentence }
  "{sentence} To see it, choose one of its seasons: {seasons.describe(link.seasons)}."
}

// It goes back to its prompt if another tab removes the one that was chosen.
view SpeciesField(label: Str, edit id: Id) {
  live shown = if classroom.web.species.has(@id) { @id } else { "" }

  <label>{label} <select value={@shown} on.change={@id = value}><SpeciesOptions/></select></label>
}

view SeasonBoxes(edit ticked: List<Season>) {
  fn tick(season: Season, is_ticked: Bool) {
    @ticked = Season.all.filter(it => if it == season { is_ticked } else { @ticked.has(it) })
  }

  <fieldset>
    <legend>"In which seasons"</legend>
    <div class="boxes">
      for season in Season.all {
        <label>
          <input type="checkbox" checked={@ticked.has(season)} on.change={tick(season, checked)}/>
          {season.label}
        </label>
      }
      <button type="button" class="small" on.click={@ticked = Season.all}>"All year"</button>
    </div>
  </fieldset>
}

pub view ChangeLinkButton(id: Id, link: Link) {
  <ChangeButton
    what="{classroom.name_of(link.eater)} eat {classroom.name_of(link.food)}, from {link.source}"
    on.click={editing.open(:link(id, Feeding { eater: link.eater, food: link.food }))}
  />
}
