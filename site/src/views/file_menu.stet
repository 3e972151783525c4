// Saves the web to a file, opens one, adds from several, prints, or starts again.
import browser
import icons { Icon }
import router
import uploads
import widgets/dialog
import widgets/menus
import widgets/toasts
import ../rules/food_web { FoodWeb }
import ../rules/starter
import ../rules/web_file
import ../state/classroom
import ../state/gathering
import ../state/kept_web
import ../state/rescue
import ../state/viewing

pub const no_room = "This browser has no room to keep your web"

pub view FileMenu() {
  <menus.Popover aria-label="File" popup_label="File" class="ghost">
    view label() {
      <Icon name={icons.folder}/> <span class="wide-only">"File"</span>
    }
    <div class="choices">
      <small class="muted">
        "Your web is kept in this browser only. Save a copy to keep it safe, or to move it."
      </small>
      <button class="ghost" on.click={save_copy()}>
        <Icon name={icons.download}/>"Save a copy"
      </button>
      <uploads.FileButton
        class="ghost"
        accept=".json"
        multiple={false}
        on.files={for file in value { open(file) }}
      >
        <Icon name={icons.folder_open}/>
        "Open a copy"
      </uploads.FileButton>
      <uploads.DropZone class="copies" on.files={add_from(value)}>
        <uploads.FileButton class="ghost" accept=".json" on.files={add_from(value)}>
          <Icon name={icons.copy_plus}/>
          "Add from copies"
        </uploads.FileButton>
      </uploads.DropZone>
      <button class="ghost" on.click={print()}>
        <Icon name={icons.printer}/>"Print this screen"
      </button>
      <button class="ghost" on.click={offer(FoodWeb.empty(), "an empty web")}>
        <Icon name={icons.file}/>
        "Start an empty web"
      </button>
      <button class="ghost" on.click={offer(starter.web(), "the starter web")}>
        <Icon name={icons.rotate_ccw}/>
        "Go back to the starter"
      </button>
      if kept_web.exists {
        <button class="ghost" on.click={bring_back()}>
          <Icon name={icons.archive_restore}/>
          "Bring back the web that was replaced"
        </button>
      }
      if rescue.has_text {
        <button class="ghost" on.click={download_unreadable()}>
          <Icon name={icons.life_buoy}/>
          "Download the web that couldn't be read"
        </button>
      }
    </div>
  </menus.Popover>
}

// Says so when the class's work is at risk, and offers a way to rescue it.
pub view StorageWarnings() {
  task guard_unsaved_work {
    run while classroom.has_save_failed

    await router.ask_before_leaving("Leave, and lose what this browser couldn't save?")
  }

  if classroom.has_save_failed {
    <div class="alert danger" role="alert">
      <p>"This browser couldn't save your last change."</p>
      <button class="small" on.click={save_copy()}>"Save a copy now"</button>
    </div>
  }
  if classroom.is_unreadable {
    <div class="alert warning" role="alert">
      <p>
        "The web that was saved here can't be read, so this is the starter. Keep what was saved before you change anything."
      </p>
      <button class="small" on.click={download_unreadable()}>"Download what was saved"</button>
    </div>
  }
}

fn save_copy() {
  Files.download(File([web_file.to_text(classroom.web)], web_file.name))
  menus.close_popover()
}

fn download_unreadable() {
  Files.download(File([rescue.text()], "unreadable-web.txt"))
  menus.close_popover()
}

action print() {
  skip if running

  menus.close_popover()
  await next_draw()
  Window.print()
}

action open(file: File) {
  queue if running

  text = await Files.read_text(file) else ""
  web = web_file.from_text(text) else {
    toasts.show(
      "That file isn't a web that this page can open. Yours hasn't changed.",
      kind: :error,
    )
    return
  }

  offer(web, "the one in {Files.name(file)}")
}

fn add_from(files: List<File>) {
  menus.close_popover()
  gathering.open(files)
}

fn bring_back() {
  if kept_web.latest() is some(web) { offer(web, "the one that was replaced") }
}

action offer(web: FoodWeb, description: Text) {
  skip if running

  menus.close_popover()
  title = "Replace your web with {description}?"
  detail = "Only the last web that was replaced is kept. To keep yours for good, save a copy first."
  if not await dialog.confirm(title, detail, accept: "Replace", is_destructive: true) { return }
  if not classroom.replace_web(web, must_keep: true) {
    warning =
      "If you go on, File won't be able to bring it back. To keep it, cancel and save a copy first."
    goes_on = await dialog.confirm(no_room, warning, accept: "Replace anyway", is_destructive: true)
    if not goes_on { return }
    _ = classroom.replace_web(web, must_keep: false)
  }

  viewing.clear_trail()
}
