// What the class is looking at. None of it is saved.
import locale
import ../rules/answers { Answer, Change, Question, Shift, answer }
import ../rules/feeding
import ../rules/food_web { Id }
import ../rules/naming { Called }
import ../rules/seasons { Season }
import ../rules/trail { Trail }
import ./classroom

pub table Screen | label: Str {
  explore        | "Explore"
  what_if        | "What if?"
  notebook       | "Notebook"
}

pub var screen = Screen.explore
pub var season = season_today()
pub var uses_local_names = false
var walked = Trail.empty()
var is_centered = false

// The shift that the next question will have. The trail has the current one's.
var next_shift = Shift.fewer

// Undo, or another tab, can remove a living thing that's on the trail.
pub live trail = @walked.within(classroom.web)

pub live center: Id? = if @screen == :explore and @is_centered { @trail.here() } else { none }
pub live pairs = feeding.in_season(classroom.web, @season)
pub live shift = @trail.change()?.shift else @next_shift

pub live question = @trail.change().map(change => Question { change, season: @season })

pub live answers = @question.map(it => answer(classroom.web, it)) else Map<Id, Answer>()

// What an answer calls each living thing. The rest of the page has their own names.
pub live names = if @uses_local_names {
  naming.local_names(classroom.web)
} else {
  naming.own_names(classroom.web)
}

// A living thing that has just been removed has no name, as in classroom.name_of.
pub fn called(id: Id) -> Called { @names.get(id) else Called { text: "", is_local: false } }

pub fn is_uncertain(id: Id) -> Bool { @answers.get(id)?.verdict() == :uncertain }

fn season_today() -> Season {
  today = locale.local_date(Clock.now()) else return :winter
  seasons.in_month(today.month)
}

pub fn choose_season(chosen: Season) { @season = chosen }

pub fn use_local_names(is_ticked: Bool) { @uses_local_names = is_ticked }

pub fn show(chosen: Screen) { @screen = chosen }

// On the What if screen, the first living thing that's chosen starts a question.
pub fn visit(id: Id) {
  if @screen == :what_if and @question is none { return choose_start(id) }
  @walked = @trail
  @walked.visit(id)
  @is_centered = true
}

// Starts a new trail. If the target is the start, the question is about everyone.
pub fn ask(change: Change, target: Id) {
  @walked = Trail.asking(change)
  @walked.visit(target)
  @screen = :what_if
}

pub fn choose_start(id: Id) {
  ask(Change { species: id, shift: @shift }, @trail.target() else id)
}

pub fn choose_shift(chosen: Shift) {
  @next_shift = chosen
  @walked.turn_around(chosen)
}

pub fn show_whole_web() { @is_centered = false }

// Otherwise a living thing that had been removed would be back on the trail once it's added again.
pub fn forget_removed_stops() { @walked = @trail }

pub fn clear_trail() { @walked = Trail.empty() }
