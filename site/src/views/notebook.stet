// All that the class has recorded, in every season, with who told them.
import fields
import extra/data_table { DataTable, column }
import ../rules/food_web { Id }
import ../rules/seasons
import ../state/classroom
import ./link_form { ChangeLinkButton }
import ./local_names { ChangeNameButton }
import ./portrait { NameOf, PortraitOf }

data LinkRow {
  id: Id,
  eater: Text,
  food: Text,
  seasons: Text,
  // Only the search reads this, so that a season finds the links that are "All year".
  each_season: Text,
  source: Text,
  note: Text,
}

data NameRow { id: Id, subject: Text, name: Text, source: Text }

pub LinkRow is fields.Fields
pub NameRow is fields.Fields

pub view Notebook() {
  <div class="notebook">
    <Thanks/>
    <LinkTable/>
    <NameTable/>
  </div>
}

view Thanks() {
  <section>
    <h2>"Who told us"</h2>
    if classroom.web.sources().is_empty() {
      <p class="muted">"Whoever tells you a link or a name will be listed here."</p>
    }
    <ul class="thanks">
      for source in classroom.web.sources() {
        links = classroom.web.links.count((_, link) => link.source == source)
        names = classroom.web.names.count((_, name) => name.source == source)
        <li>
          <b class="typed">{source}</b>
          <small>"{links.with_noun("link", "links")}, {names.with_noun("name", "names")}"</small>
        </li>
      }
    </ul>
  </section>
}

view LinkTable() {
  live rows = classroom.web.links.map((id, link) => LinkRow {
    id,
    eater: classroom.name_of(link.eater),
    food: classroom.name_of(link.food),
    seasons: seasons.describe(link.seasons),
    each_season: seasons.write_out(link.seasons),
    source: link.source,
    note: link.note,
  })

  live columns = [
    column("eater", "Who eats"),
    column("food", "What they eat"),
    column("seasons", "When", sortable: false, cell_class: "wrap", also_shows: ["each_season"]),
    column("source", "Who told us", filter: true, cell_class: "wrap"),
    column("note", "What they said", sortable: false, cell_class: "wrap"),
    data_table.actions_column("Change"),
  ]

  live table =
    data_table.table(@rows, row => row.id, @columns, default_sort: "eater,food", is_paged: false)

  <section class="links">
    <h2>"Who eats whom"</h2>
    <DataTable class="rows" table={@table} label="Links" empty="There are no links yet.">
      view cell(row, field) {
        link = classroom.web.links.get(row.id) else return
        match field {
          "eater" => <Pictured id={link.eater}/>
          "food" => <Pictured id={link.food}/>
          "actions" => <ChangeLinkButton id={row.id} link={link}/>
          else => <span class="typed">{@table.cell_text(row, field)}</span>
        }
      }
    </DataTable>
  </section>
}

view Pictured(id: Id) {
  <span class="pictured"><PortraitOf id={id}/><NameOf id={id}/></span>
}

view NameTable() {
  live rows = classroom.web.names.map((id, name) => NameRow {
    id,
    subject: name.subject.label(classroom.web.species),
    name: name.text,
    source: name.source,
  })

  live columns = [
    column("subject", "Name for"),
    column("name", "Local name"),
    column("source", "Who told us", filter: true, cell_class: "wrap"),
    data_table.actions_column("Change"),
  ]

  live table =
    data_table.table(@rows, row => row.id, @columns, default_sort: "subject", is_paged: false)

  <section class="local-names">
    <h2>"Local names"</h2>
    <DataTable
      class="rows"
      table={@table}
      label="Local names"
      empty="There are no local names yet."
    >
      view cell(row, field) {
        if field != "actions" {
          <span class="typed">{@table.cell_text(row, field)}</span>
        } else if classroom.web.names.get(row.id) is some(name) {
          <ChangeNameButton id={row.id} name={name}/>
        }
      }
    </DataTable>
  </section>
}
