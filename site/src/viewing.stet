// What the class is looking at. None of it is saved.
import locale
import ./classroom
import ./feeding
import ./food_web { Id }
import ./seasons { Season }
import ./trail { Trail }

pub var season = season_today()
var walked = Trail.empty()
var is_centered = false

// Undo, or another tab, can remove a living thing that's on the trail.
pub live trail = @walked.within(classroom.web)

pub live center: Id? = if @is_centered { @trail.here() } else { none }
pub live pairs = feeding.in_season(classroom.web, @season)

fn season_today() -> Season {
  today = locale.local_date(Clock.now()) else return :winter
  seasons.in_month(today.month)
}

pub fn choose_season(chosen: Season) { @season = chosen }

pub fn visit(id: Id) {
  @walked = @trail
  @walked.visit(id)
  @is_centered = true
}

pub fn show_whole_web() { @is_centered = false }

pub fn clear_trail() { @walked = Trail.empty() }
