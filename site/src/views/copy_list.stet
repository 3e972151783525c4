// Lists what the chosen copies have that isn't here, to be ticked and added.
import widgets/dialog
import widgets/toasts
import ../rules/entries { Entry }
import ../rules/food_web { Id, Link }
import ../rules/offer { Row }
import ../rules/roster { Newcomer }
import ../rules/seasons
import ../state/classroom
import ../state/gathering
import ./portrait { Portrait }

live ticked_numbers = Set.of(gathering.ticked.rows.map(row => row.number))

fn counts() -> Text {
  links = gathering.ticked.rows.count(row => row.entry is :link(_))
  names = gathering.ticked.rows.count(row => row.entry is :name(_))
  things = gathering.ticked.species.size.with_noun("living thing", "living things")
  "{things}, {links.with_noun("link", "links")} and {names.with_noun("name", "names")}"
}

fn name_of(id: Id) -> Text { gathering.offer.roster.everyone.get(id)?.name else "" }

fn add() {
  added = counts()
  if not gathering.add() { return }
  if not classroom.has_save_failed { toasts.show("Added {added}.", kind: :success) }
}

pub view CopyList() {
  <dialog.AlertDialog class="copies" aria-label="Add from copies" on.close={gathering.close()}>
    <h2>"Add from copies"</h2>
    <div class="scroller" role="group" aria-label="What the copies have" tabindex="0" autofocus>
      for index, file in gathering.unopened key index {
        <p class="alert danger typed" role="alert">"{file} isn't a web that this page can open."</p>
      }
      if gathering.offer.has_nothing_new() { <p>"There's nothing new to add."</p> }
      <OtherNames/>
      <Sections/>
    </div>
    <footer>
      if gathering.is_updated {
        <p class="alert warning updated" role="alert">
          "Another tab has saved, so this list has been brought up to date."
          if gathering.was_held_back { " Nothing has been added yet." }
        </p>
      }
      <p class="counts" role="status">"Ticked: {counts()}"</p>
      <button on.click={gathering.close()}>"Cancel"</button>
      <button
        class="primary"
        disabled={gathering.ticked.species.is_empty() and gathering.ticked.rows.is_empty()}
        on.click={add()}
      >
        "Add"
      </button>
    </footer>
  </dialog.AlertDialog>
}

view OtherNames() {
  if gathering.offer.other_names.is_empty() { return }
  <section data-kind="other-names">
    <h3>"Going by another name"</h3>
    for index, other in gathering.offer.other_names key index {
      <p class="typed">
        <b>{other.name}</b>
        if gathering.offer.roster.newcomers.get(other.id) is some(newcomer) {
          " in {other.file} are the " <b>{name_of(other.id)}</b> " in {newcomer.file}."
        } else {
          " in {other.file} are our " <b>{name_of(other.id)}</b> "."
        }
      </p>
    }
  </section>
}

view Sections() {
  live links = gathering.offer.rows.filter(row => row.entry is :link(_))
  live names = gathering.offer.rows.filter(row => row.entry is :name(_))

  if not gathering.offer.roster.newcomers.is_empty() {
    <section data-kind="species">
      <h3>"Living things"</h3>
      <ul>
        for id, newcomer in gathering.offer.roster.newcomers {
          <NewcomerItem id={id} newcomer={newcomer}/>
        }
      </ul>
    </section>
  }
  if not @links.is_empty() {
    <section data-kind="links">
      <h3>"Links"</h3>
      <ul>
        for row in @links { <RowItem row={row}/> }
      </ul>
    </section>
  }
  if not @names.is_empty() {
    <section data-kind="names">
      <h3>"Local names"</h3>
      <ul>
        for row in @names { <RowItem row={row}/> }
      </ul>
    </section>
  }
}

view NewcomerItem(id: Id, newcomer: Newcomer) {
  species = newcomer.species

  <li>
    <label>
      <input
        type="checkbox"
        checked={gathering.ticked.species.has(id)}
        on.change={gathering.tick_species(id, checked)}
      />
      <Portrait picture={species.picture} habitat={species.habitat}/>
      <span class="words">
        <b class="typed title">{species.name}</b>
        <small>{species.habitat.label}</small>
        <FileName file={newcomer.file}/>
      </span>
    </label>
  </li>
}

view RowItem(row: Row) {
  <li>
    <label>
      <input
        type="checkbox"
        disabled={not row.can_be_added()}
        checked={@ticked_numbers.has(row.number)}
        on.change={gathering.tick_row(row, checked)}
      />
      <span class="words"><RowWords row={row}/></span>
    </label>
    if row.looped is some(looped) {
      <p class="why typed">
        "This can't be added: both ends are {name_of(looped.id)} here, and a link joins two different living things."
      </p>
    }
    <OtherVersions row={row}/>
  </li>
}

view OtherVersions(row: Row) {
  live others = gathering.offer.other_versions(row)

  if row.ours.is_empty() and @others.is_empty() { return }
  <div class="versions">
    for index, version in row.ours.keys() key index {
      <div class="ours words">
        <small class="caption">"Our version, which stays"</small>
        <EntryWords entry={version}/>
      </div>
    }
    for version in @others {
      <div class="other words">
        <small class="caption">"Another version in this list"</small>
        <RowWords row={version}/>
      </div>
    }
  </div>
}

view RowWords(row: Row) {
  if row.looped is some(looped) and row.entry is :link(link) {
    <LinkWords eater={looped.eater} food={looped.food} link={link}/>
  } else {
    <EntryWords entry={row.entry}/>
  }
  <FileName file={row.file}/>
}

view EntryWords(entry: Entry) {
  match entry {
    :link(link) => <LinkWords eater={name_of(link.eater)} food={name_of(link.food)} link={link}/>
    :name(name) => {
      subject = name.subject.label(gathering.offer.roster.everyone)
      <span class="typed title"><b>{name.text}</b>" for {subject}"</span>
      <Source source={name.source}/>
    }
  }
}

view LinkWords(eater: Str, food: Str, link: Link) {
  <b class="typed title">"{eater} eat {food}"</b>
  <small>{seasons.describe(link.seasons)}</small>
  if not link.note.is_empty() { <span class="typed note">{link.note}</span> }
  <Source source={link.source}/>
}

view Source(source: Str) {
  <small>"Who told us: " <span class="typed source">{source}</span></small>
}

view FileName(file: Str) {
  <small class="typed">"In {file}"</small>
}
