// The copies that the class is adding from, and what it has ticked in their list.
import locale
import ../rules/food_web { ChangedMeanwhile, FoodWeb, Id }
import ../rules/offer { Offer, Row }
import ../rules/roster { SavedCopy }
import ../rules/ticks { Ticks }
import ../rules/web_file
import ./classroom
import ./viewing

pub var is_open = false
var copies = List<SavedCopy>()

// The names of the files that couldn't be opened.
pub var unopened = List<Text>()
var boxes = Ticks.empty()
var web_at_first = FoodWeb.empty()

// Whether Add has met a save that this tab hadn't heard of, and so has added nothing.
pub var was_held_back = false

pub live is_updated = not classroom.web.is_identical(@web_at_first)
pub live offer = Offer(classroom.web, @copies)
pub live ticked = @boxes.applied_to(@offer)

pub action open(files: List<File>) {
  restart if running

  var named = files.map(file => (Files.name(file), file))
  locale.sort_by(edit named, ((name, _)) => name)
  var opened = List<SavedCopy>(), refused = List<Text>()
  for (name, file) in named {
    match web_file.from_text(await Files.read_text(file) else "") {
      some(web) => opened.push(SavedCopy { file: name, web })
      none => refused.push(name)
    }
  }

  (@copies, @unopened, @is_open) = (opened, refused, true)
  (@boxes, @web_at_first, @was_held_back) = (Ticks(@offer), classroom.web, false)
}

pub fn close() { (@copies, @is_open) = ([], false) }

pub fn tick_species(id: Id, is_ticked: Bool) { @boxes.set_species(@offer, id, is_ticked) }

pub fn tick_row(row: Row, is_ticked: Bool) { @boxes.set_row(@offer, row, is_ticked) }

// Returns false if the list had to be brought up to date first, and is still open.
pub fn add() -> Bool {
  viewing.forget_removed_stops()
  classroom.add_from_copies(@ticked, classroom.web) catch ChangedMeanwhile(_) {
    @was_held_back = true
    return false
  }

  close()
  true
}
