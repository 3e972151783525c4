// What the forms have in common.
import icons { Icon }
import widgets/dialog
import ./editing

// A click outside doesn't close it, so that a slip can't lose what has been typed.
pub view FormDialog(
  title: Str,
  problem: Str?,
  can_remove: Bool,
  on.save,
  on.remove,
  children: view(),
) {
  <dialog.AlertDialog class="form" aria-label={title} on.close={editing.close()}>
    <form on.submit={on.save()}>
      <h2 class="typed">{title}</h2>
      children()
      if problem is some(message) { <p class="alert danger typed" role="alert">{message}</p> }
      <footer>
        if can_remove {
          <button type="button" class="ghost danger remove" on.click={on.remove()}>"Remove"</button>
        }
        <button type="button" on.click={editing.close()}>"Cancel"</button>
        <button class="primary">"Save"</button>
      </footer>
    </form>
  </dialog.AlertDialog>
}

// A phone's keyboard would otherwise "correct" any word that isn't English.
pub view ExactInput(edit text: Text, ...input) {
  <input
    value={edit @text}
    autocomplete="off"
    autocapitalize="off"
    autocorrect="off"
    spellcheck="false"
    ...
  />
}

pub view ChangeButton(what: Str, ...button) {
  <button class="ghost icon small" aria-label="Change {what}" data-tip="Change or remove" ...>
    <Icon name={icons.pencil}/>
  </button>
}
