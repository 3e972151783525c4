// The copies that the class is adding from, and what it has ticked in their list.
import locale
import ../rules/food_web { Id }
import ../rules/offer { Offer, Row }
import ../rules/roster { SavedCopy }
import ../rules/ticks { Ticks }
import ../rules/web_file
import ./classroom
import ./viewing

pub var is_open = false
var copies = List<SavedCopy>()

// The names of the files that couldn't be opened.
pub var unopened = List<Text>()
var boxes = Ticks.empty()

pub live listed = Offer(classroom.web, @copies)
pub live ticked = @boxes.applied_to(@listed)

pub action open(files: List<File>) {
  restart if running

  var named = files.map(file => (Files.name(file), file))
  locale.sort_by(edit named, ((name, _)) => name)
  var opened = List<SavedCopy>(), refused = List<Text>()
  for (name, file) in named {
    match web_file.from_text(await Files.read_text(file) else "") {
      some(web) => opened.push(SavedCopy { file: name, web })
      none => refused.push(name)
    }
  }

  (@copies, @unopened, @is_open) = (opened, refused, true)
  @boxes = Ticks(@listed)
}

pub fn close() { (@copies, @is_open) = ([], false) }

pub fn tick_species(id: Id, is_ticked: Bool) { @boxes.set_species(@listed, id, is_ticked) }

pub fn tick_row(row: Row, is_ticked: Bool) { @boxes.set_row(@listed, row, is_ticked) }

pub fn add() {
  viewing.forget_removed_stops()
  classroom.add_from_copies(@ticked)
  close()
}
