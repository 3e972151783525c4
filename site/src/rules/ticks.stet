// Which of the things that the copies offer are ticked.
import ./entries { are_related }
import ./food_web { Id }
import ./offer { Offer, Row }
import ./species { Species }
import ./starter

// The boxes that are settled, which stay as they are when the offer is brought up to date. The
// others are as they would start.
pub type Ticks { species: Map<Id, Bool> = Map(), rows: Map<Int, Bool> }

// What Add would take.
pub data Ticked { species: Map<Id, Species>, rows: List<Row> }

pub fn Ticks.empty() -> Ticks { Ticks { rows: Map() } }

// A box that starts unticked is settled, so that another tab's save can't tick it. A row that can't
// be added has no box to settle.
pub fn Ticks.new(offer: Offer) -> Ticks {
  claim every _, is_ticked in result.rows { not is_ticked }

  Ticks {
    rows: Map.of(
      offer.rows.filter(row => row.can_be_added() and not starts_ticked(offer, row)),
      row => (row.number, false),
    ),
  }
}

// Nothing says which of two versions is the later one, so the class has to choose.
fn starts_ticked(offer: Offer, row: Row) -> Bool {
  not row.is_in_starter
    and row.ours.all(ours => starter.has_entry(ours))
    and offer.other_versions(row).is_empty()
}

pub fn Ticks.applied_to(self, offer: Offer) -> Ticked {
  // Only what's offered and can be added is taken, and nothing that has been unticked.
  claim every row in result.rows {
    offer.rows.has(row) and row.can_be_added() and @rows.get(row.number) != false
  }

  claim every id, species in result.species {
    offer.roster.newcomers.get(id)?.species == species and @species.get(id) != false
  }

  // A ticked link or name has the new living things that it needs.
  claim every row in result.rows {
    every id in row.entry.needs() { result.species.has(id) == offer.roster.newcomers.has(id) }
  }

  // Only the class can tick a link or a name that has another version, other than the starter's.
  claim every row in result.rows {
    if @rows.get(row.number) != true {
      (every ours in row.ours { starter.has_entry(ours) }) and every other in offer.rows {
        other == row or other.is_in_starter or not are_related(other.origins, row.origins)
      }
    }
  }

  rows = offer.rows.filter(row => {
    row.can_be_added()
      and (@rows.get(row.number) else starts_ticked(offer, row))
      and row.entry.needs().all(id => @species.get(id) != false)
  })

  needed = Set.of(rows.flat_map(row => row.entry.needs()))
  var species = Map<Id, Species>()
  for id, newcomer in offer.roster.newcomers {
    invariant every done, _ in offer.roster.newcomers {
      _rest.has(done) or not needed.has(done) or species.has(done)
    }

    is_wanted = @species.get(id) else (not starter.has_species(id, newcomer.species))
    if is_wanted or needed.has(id) { species[id] = newcomer.species }
  }

  Ticked { species, rows }
}

// Its living things are ticked either way: a row that's being unticked had them ticked already. One
// that another tab has added meanwhile has no box any more.
pub fn Ticks.set_row(edit self, offer: Offer, row: Row, is_ticked: Bool) {
  @rows[row.number] = is_ticked
  for id in row.entry.needs() {
    if offer.roster.newcomers.has(id) { @species[id] = true } else { @species.swap_remove(id) }
  }
}

pub fn Ticks.set_species(edit self, offer: Offer, id: Id, is_ticked: Bool) {
  @species[id] = is_ticked
  if is_ticked { return }
  for row in offer.rows {
    if row.can_be_added() and row.entry.needs().has(id) { @rows[row.number] = false }
  }
}
