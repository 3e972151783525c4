// The question, written as a sentence with blanks to fill, and its answer.
import ../rules/answers { Change, Shift, Verdict }
import ../rules/food_web { Id }
import ../rules/wording
import ../state/classroom
import ../state/viewing
import ./form_parts { SpeciesOptions }
import ./portrait { NameOf, PortraitOf }
import ./route_cards { RouteCards }
import ./verdicts { VerdictMark }

pub view QuestionPanel() {
  <article class="what-if">
    <QuestionForm/>
    <label class="use-local-names">
      <input
        type="checkbox"
        checked={viewing.uses_local_names}
        on.change={viewing.use_local_names(checked)}
      />
      "Use local names"
    </label>
    if viewing.trail.target() is some(target) {
      <VerdictCard target={target}/>
      <RouteCards/>
      <small class="muted">"The marks on the seasons show this answer through the year."</small>
    } else if viewing.question is not none {
      <Everyone/>
    } else {
      <p>"Choose a living thing in the picture, and see how far a change in it would spread."</p>
      <Examples/>
    }
  </article>
}

view QuestionForm() {
  live start = viewing.trail.change()?.species else ""
  live target = viewing.trail.target() else ""

  <div class="question">
    <span>"What might"</span>
    <div>
      <select
        aria-label="Fewer or more"
        value={viewing.shift}
        on.change={viewing.choose_shift(value)}
      >
        for shift in Shift.all { <option value={shift.name}>{shift.name}</option> }
      </select>
      <select aria-label="What changes" value={@start} on.change={viewing.choose_start(value)}>
        <SpeciesOptions/>
      </select>
    </div>
    <span>"mean for"</span>
    <div>
      <select
        aria-label="Who is affected"
        disabled={viewing.question is none}
        value={@target}
        on.change={viewing.visit(if value.is_empty() { @start } else { value })}
      >
        <SpeciesOptions nobody="everyone" except={@start}/>
      </select>
      <span>"{viewing.season.during}?"</span>
    </div>
  </div>
}

pub view VerdictCard(target: Id) {
  answer = viewing.answers.get(target) else return

  <div class="verdict" role="status" data-tone={answer.verdict().name}>
    <VerdictMark verdict={answer.verdict()}/>
    <div>
      <h2>{wording.verdict_label(answer.verdict())}</h2>
      <p class="typed">{wording.summary(answer, viewing.called(target).text)}</p>
    </div>
  </div>
}

view Everyone() {
  if viewing.answers.all((_, answer) => answer.verdict() == :no_route) {
    <p class="muted">
      "They have no links in this season, so the change goes nowhere. Try another."
    </p>
  } else {
    <p class="muted">"Choose one to carry the question there, and see why."</p>
    for verdict in [Verdict.uncertain, :fall, :rise] { <Group verdict={verdict}/> }
  }
}

view Group(verdict: Verdict) {
  live ids = viewing.answers.keys().filter(id => viewing.answers[id].verdict() == verdict)

  if @ids.is_empty() { return }
  <section data-tone={verdict.name}>
    <h3><VerdictMark verdict={verdict}/>{wording.verdict_label(verdict)}</h3>
    <div class="choices">
      for id in @ids {
        <button
          class="plain pill"
          aria-label="Why {classroom.name_of(id)}?"
          on.click={viewing.visit(id)}
        >
          <PortraitOf id={id}/>
          <NameOf id={id}/>
        </button>
      }
    </div>
  </section>
}

const examples: List<(Change, Id)> = [
  (Change { species: "cod", shift: :fewer }, "seal"),
  (Change { species: "lemming", shift: :fewer }, "fox"),
  (Change { species: "wolf", shift: :more }, "lichen"),
]

// Questions to begin with. Each is about the starter web, and goes if the class removes its
// animals.
pub view Examples() {
  <div class="examples">
    for (change, target) in examples key target {
      if not classroom.web.species.has(change.species) or not classroom.web.species.has(target) {
        continue
      }
      text = "What might {change.shift.name} {classroom.name_of(change.species)} mean for {classroom.name_of(target)}?"
      <button class="plain" on.click={viewing.ask(change, target)}>
        <PortraitOf id={change.species}/>
        <PortraitOf id={target}/>
        <span class="typed">{text}</span>
      </button>
    }
  </div>
}
