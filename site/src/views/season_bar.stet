// Chooses the season. While a question has a target, each season also shows its own answer.
import ../rules/answers { Question, Verdict }
import ../rules/seasons { Season }
import ../rules/wording
import ../state/classroom
import ../state/viewing
import ./verdicts { VerdictMark }

pub view SeasonBar() {
  <div class="seasons" role="group" aria-label="Season">
    for season in Season.all { <SeasonButton season={season}/> }
  </div>
}

view SeasonButton(season: Season) {
  live verdict = verdict_in(season)

  <button
    class="plain"
    aria-label={season.label}
    aria-description={@verdict.map(it => wording.verdict_label(it))}
    aria-pressed={season == viewing.season}
    data-tip="About {season.months}"
    data-season={season.name}
    on.click={viewing.choose_season(season)}
  >
    <b>{season.label}</b>
    if classroom.web.newest_name(:season(season)) is some(name) {
      <small class="typed">{name}</small>
    }
    if @verdict is some(verdict) { <VerdictMark verdict={verdict}/> }
  </button>
}

fn verdict_in(season: Season) -> Verdict? {
  target = try viewing.trail.target()
  question = Question { change: try viewing.trail.change(), season }
  answers.answer(classroom.web, question).get(target)?.verdict()
}
