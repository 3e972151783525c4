// What the forms have in common.
import icons { Icon }
import locale
import router
import text_search
import widgets/combobox
import widgets/dialog
import widgets/floating
import ../rules/food_web { Id }
import ../state/classroom
import ../state/editing

pub const changed_meanwhile = "Another tab has changed this since you opened it. Cancel to see that change, or save again to replace it with yours."

// A slip can't lose what has been typed: neither Escape nor a click outside closes it then, and the
// browser asks before a reload.
pub view FormDialog(
  title: Str,
  problem: Str?,
  can_remove: Bool,
  on.save,
  on.remove,
  children: view(),
) {
  var is_touched = false
  var was_held_open = false

  task guard_typing {
    run while @is_touched

    await router.ask_before_leaving("Leave without saving what you typed?")
  }

  fn escape() {
    if @is_touched { @was_held_open = true } else { editing.close() }
  }

  <dialog.AlertDialog class="form" aria-label={title} on.close={escape()}>
    <form on.input={@is_touched = true} on.submit={on.save()}>
      <h2 class="typed">{title}</h2>
      children()
      if problem is some(message) { <p class="alert danger typed" role="alert">{message}</p> }
      if @was_held_open {
        <p class="muted" role="status">"Save this, or choose Cancel to throw it away."</p>
      }
      <footer>
        if can_remove {
          <button type="button" class="ghost danger remove" on.click={on.remove()}>"Remove"</button>
        }
        <button type="button" on.click={editing.close()}>"Cancel"</button>
        <button class="primary">"Save"</button>
      </footer>
    </form>
  </dialog.AlertDialog>
}

// A phone's keyboard would otherwise "correct" any word that isn't English.
pub view ExactInput(edit text: Text, ...input) {
  <input
    value={edit @text}
    autocomplete="off"
    autocapitalize="off"
    autocorrect="off"
    spellcheck="false"
    ...
  />
}

pub view ChangeButton(what: Str, ...button) {
  <button class="ghost icon small" aria-label="Change {what}" data-tip="Change or remove" ...>
    <Icon name={icons.pencil}/>
  </button>
}

// Earlier sources are offered, so that one person needn't end up with several spellings. The list
// opens upward, where it can't take a click that was meant for Save.
pub view SourceField(edit source: Text) {
  live offered =
    classroom.web.sources().filter(it => it != @source and text_search.contains(it, @source))

  <label>
    "Who told us"
    <combobox.Combobox
      text={@source}
      options={@offered}
      no_options=""
      placement={floating.Placement { side: :top }}
      placeholder="A person, a book or a lesson"
      autocapitalize="off"
      autocorrect="off"
      spellcheck="false"
      on.input={@source = value}
      on.pick={@source = value}
    >
      view row(earlier) { <span class="typed">{earlier}</span> }
    </combobox.Combobox>
  </label>
}

// The options of a select. The first has the value "". Without `nobody`, it's only a prompt.
pub view SpeciesOptions(nobody: Str? = none, except: Str = "") {
  live ids = in_name_order(classroom.web.species.keys().filter(id => id != except))

  <option value="" disabled={nobody is none}>{nobody else "choose…"}</option>
  for id in @ids { <option value={id}>{classroom.name_of(id)}</option> }
}

fn in_name_order(take ids: List<Id>) -> List<Id> {
  locale.sort_by(edit ids, id => classroom.name_of(id))
  ids
}

pub view AddButton(what: Str, ...button) {
  <button class="ghost small" aria-label="Add {what}" ...><Icon name={icons.plus}/>"Add"</button>
}
