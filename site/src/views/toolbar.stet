// The buttons that change the web.
import icons { Icon }
import ../rules/feeding { Feeding }
import ../state/classroom
import ../state/editing
import ../state/history
import ./file_menu { FileMenu }

pub view Toolbar() {
  <div class="row end toolbar">
    <button
      class="ghost icon"
      aria-label="Undo"
      data-tip="Undo"
      disabled={not history.can_undo}
      on.click={classroom.undo()}
    >
      <Icon name={icons.undo_2}/>
    </button>
    <button
      class="ghost icon"
      aria-label="Redo"
      data-tip="Redo"
      disabled={not history.can_redo}
      on.click={classroom.redo()}
    >
      <Icon name={icons.redo_2}/>
    </button>
    <FileMenu/>
    <button aria-label="Add a living thing" on.click={editing.add_species()}>
      <Icon name={icons.plus}/>"Living thing"
    </button>
    <button
      class="primary"
      aria-label="Add a link"
      on.click={editing.add_link(Feeding { eater: "", food: "" })}
    >
      <Icon name={icons.plus}/>
      "Link"
    </button>
  </div>
}
