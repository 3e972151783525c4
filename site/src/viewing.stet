// What the class is looking at. None of it is saved.
import locale
import ./feeding
import ./classroom
import ./seasons { Season }

pub var season = season_today()

pub live pairs = feeding.in_season(classroom.web, @season)

fn season_today() -> Season {
  today = locale.local_date(Clock.now()) else return :winter
  seasons.in_month(today.month)
}

pub fn choose_season(chosen: Season) { @season = chosen }
