import ./classroom
import ./seasons { Season }
import ./viewing

pub view SeasonBar() {
  <div class="seasons" role="group" aria-label="Season">
    for season in Season.all {
      <button
        class="plain"
        aria-label={season.label}
        aria-pressed={season == viewing.season}
        title="About {season.months}"
        data-season={season.name}
        on.click={viewing.choose_season(season)}
      >
        <b>{season.label}</b>
        if classroom.web.newest_name(:season(season)) is some(name) {
          <small class="typed">{name}</small>
        }
      </button>
    }
  </div>
}
