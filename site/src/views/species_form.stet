// Adds a living thing, or changes or removes one.
import widgets/dialog
import ../geometry/spots
import ../rules/food_web { ChangedMeanwhile, Id }
import ../rules/species { Habitat, Picture, Species, typed_words }
import ../state/classroom
import ../state/editing
import ../state/viewing
import ./form_parts { ExactInput, FormDialog }
import ./portrait { Portrait }

pub view SpeciesForm(id: Id) {
  live saved = classroom.web.species.get(id)
  var seen = @saved
  var name: Text = @saved?.name else ""
  var habitat = @saved?.habitat else :land
  var picture = @saved?.picture else :tracks
  var problem: Text? = none

  fn save() {
    typed = typed_words(@name) else {
      @problem = "Give it a name."
      return
    }

    if classroom.web.namesake(id, typed) is some(other) {
      @problem = "“{other.name}” is already in the web."
      return
    }

    spot = match @saved {
      some(before) if before.habitat == @habitat => before.spot
      else => spots.free_spot(classroom.web, @habitat)
    }

    species = Species { name: typed, picture: @picture, habitat: @habitat, spot }
    classroom.put_species(id, species, @seen) catch ChangedMeanwhile(_) {
      (@seen, @problem) = (@saved, form_parts.changed_meanwhile)
      return
    }

    viewing.show(:explore)
    viewing.visit(id)
    editing.close()
  }

  <FormDialog
    title={if @saved is none { "Add a living thing" } else { "Change a living thing" }}
    problem={@problem}
    can_remove={@saved is not none}
    on.save={save()}
    on.remove={remove(id)}
  >
    <label>
      "Name" <ExactInput text={edit @name} placeholder="Such as Ravens or Blueberries" autofocus/>
    </label>
    <label>
      "Where it's drawn"
      <select value={edit @habitat}>
        for choice in Habitat.all { <option value={choice.name}>{choice.label}</option> }
      </select>
    </label>
    <fieldset class="pictures">
      <legend>"Picture"</legend>
      for choice in Picture.all {
        <label>
          <input
            type="radio"
            name="picture"
            aria-label={choice.name}
            data-tip={choice.name}
            checked={choice == @picture}
            on.change={@picture = choice}
          />
          <Portrait picture={choice} habitat={@habitat}/>
        </label>
      }
    </fieldset>
  </FormDialog>
}

action remove(id: Id) {
  skip if running

  links = classroom.web.links.count((_, link) => link.involves(id)).with_noun("link", "links")
  names = classroom.web.names_for(:species(id)).size.with_noun("local name", "local names")
  title = "Remove {classroom.name_of(id)}?"
  detail = "Their {links} and {names} will go too."
  if not await dialog.confirm(title, detail, accept: "Yes, remove", is_destructive: true) { return }
  classroom.remove_species(id)
  viewing.show_whole_web()
  editing.close()
}
