// The local names of a living thing or a season, and the form for one.
import widgets/toasts
import ../rules/food_web { Id, LocalName, Subject, UnknownSpecies }
import ../rules/species { typed_words }
import ../state/classroom
import ../state/editing
import ./form_parts { AddButton, ChangeButton, ExactInput, FormDialog, SourceField }

pub view LocalNames(subject: Subject, title: Str) {
  live names = classroom.web.names_for(subject)

  <section class="names">
    <header>
      <h3>{title}</h3>
      <AddButton what="a local name" on.click={editing.add_name(subject)}/>
    </header>
    if @names.is_empty() { <p class="muted">"None yet. Who could you ask?"</p> }
    for id, name in @names {
      <div class="entry">
        <div>
          <p class="typed name">{name.text}</p>
          <small>"Who told us: " <span class="typed source">{name.source}</span></small>
        </div>
        <ChangeNameButton id={id} name={name}/>
      </div>
    }
  </section>
}

pub view ChangeNameButton(id: Id, name: LocalName) {
  <ChangeButton what="the name {name.text}" on.click={editing.open(:name(id, name.subject))}/>
}

pub view NameForm(id: Id, subject: Subject) {
  live saved = classroom.web.names.get(id)
  var seen = @saved
  var text: Text = @saved?.text else ""
  var source: Text = @saved?.source else ""
  var problem: Text? = none

  fn save() {
    typed = typed_words(@text) else return refuse("Type the name.")
    teller = typed_words(@source) else return refuse("Say who told you this name.")
    name = LocalName { subject, text: typed, source: teller }
    classroom.put_name(id, name, @seen) catch e {
      if e is UnknownSpecies(_) { return refuse("They have just been removed from the web.") }
      @seen = @saved
      return refuse(form_parts.changed_meanwhile)
    }

    editing.close()
  }

  fn refuse(why: Str) { @problem = why }

  fn remove() {
    classroom.remove_name(id)
    toasts.show("The name is removed. Undo brings it back.")
    editing.close()
  }

  <FormDialog
    title="A local name for {subject.label(classroom.web.species)}"
    problem={@problem}
    can_remove={@saved is not none}
    on.save={save()}
    on.remove={remove()}
  >
    <label>
      "Local name"
      <ExactInput text={edit @text} aria-label="Local name" aria-describedby="as-typed" autofocus/>
      <small id="as-typed">
        "Use syllabics, Roman letters or both. It's kept exactly as you type it."
      </small>
    </label>
    <SourceField source={edit @source}/>
  </FormDialog>
}
