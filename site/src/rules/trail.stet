// The living things that the class has gone through, and the question that it's carrying along.
import ./answers { Change, Shift }
import ./food_web { FoodWeb, Id }

// With a shift, the trail carries a question: what might that shift in its first stop mean for its
// last? The stops in between are only the way that the class came, and don't limit the routes.
pub type Trail { pub readonly stops: List<Id> = [], shift: Shift? = none }
  claim @shift is none or not @stops.is_empty()
  claim every later in 0..@stops.size {
    every earlier in 0..later { @stops[earlier] != @stops[later] }
  }

pub fn Trail.empty() -> Trail { Trail {} }

pub fn Trail.asking(change: Change) -> Trail {
  claim result.change() == change and result.here() == change.species

  Trail { stops: [change.species], shift: change.shift }
}

pub fn Trail.here(self) -> Id? { @stops.last() }

pub fn Trail.change(self) -> Change? { Change { species: try @stops.first(), shift: try @shift } }

// Whom the question is about, once it has been carried away from its start.
pub fn Trail.target(self) -> Id? {
  claim result
    == if @change() is some(change) and @here() != change.species { @here() } else { none }

  if @shift is none or @stops.size < 2 { none } else { @here() }
}

// Going back to an earlier stop drops the later ones.
pub fn Trail.visit(edit self, id: Id) {
  claim @here() == id and @change() == (old self).change()

  if @stops.find(id) is some(earlier) { @stops.truncate(earlier + 1) } else { @stops.push(id) }
}

pub fn Trail.turn_around(edit self, shift: Shift) {
  claim @stops == old @stops
  claim @change() == (old self).change().map(asked => Change { ..asked, shift })

  if @shift is not none { @shift = shift }
}

// Leaves out the stops that have been removed from the web. If the first has, the question goes
// too, rather than pass to another living thing.
pub fn Trail.within(self, web: FoodWeb) -> Trail {
  claim every stop in result.stops { web.species.has(stop) }
  claim result.change() is none or result.change() == @change()
  claim if @stops.first() is some(start) and web.species.has(start) {
    result.change() == @change() and result.stops == @stops.filter(stop => web.species.has(stop))
  }

  first = @stops.first() else return Trail {}
  if not web.species.has(first) { return Trail {} }
  Trail { stops: [first] + @stops[1..].filter(stop => web.species.has(stop)), shift: @shift }
}
