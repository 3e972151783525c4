// The webs that Undo and Redo can go to. classroom.stet does the saving.
import extra/undo
import ../rules/food_web { FoodWeb, Id }

const max_steps = 200

// What kind of change a step was. A nudge is an arrow press on a living thing, and a trade is
// bringing back the kept web.
pub type Cause = ordinary | nudge(Id) | trade

// A web, and whether the step that led to it was a trade.
data Snapshot { web: FoodWeb, follows_trade: Bool }

// The web that Undo or Redo goes to, and whether the step that it crosses was a trade.
pub data Restored { web: FoodWeb, crosses_trade: Bool }

var snapshots = undo.History<Snapshot>.new(max_steps)

// Whether the step that led to the web in use was a trade.
var follows_trade = false

// The living thing that the last step nudged, while more nudges can join that step.
var nudged: Id? = none

pub live can_undo = @snapshots.can_undo()
pub live can_redo = @snapshots.can_redo()

// Adds a step for a change that has been made. Nudges of one living thing in a row share a step.
pub fn record(before: FoodWeb, cause: Cause) {
  if cause is :nudge(id) and @nudged == id { return }
  @snapshots.record(Snapshot { web: before, follows_trade: @follows_trade })
  @follows_trade = cause == :trade
  @nudged = if cause is :nudge(id) { id } else { none }
}

pub fn step_back(in_use: FoodWeb) -> Restored? {
  crosses_trade = @follows_trade
  var snapshot = Snapshot { web: in_use, follows_trade: @follows_trade }
  if not @snapshots.undo(edit snapshot) { return none }
  (@follows_trade, @nudged) = (snapshot.follows_trade, none)
  Restored { web: snapshot.web, crosses_trade }
}

pub fn step_forward(in_use: FoodWeb) -> Restored? {
  var snapshot = Snapshot { web: in_use, follows_trade: @follows_trade }
  if not @snapshots.redo(edit snapshot) { return none }
  (@follows_trade, @nudged) = (snapshot.follows_trade, none)
  Restored { web: snapshot.web, crosses_trade: snapshot.follows_trade }
}

pub fn forget() {
  @snapshots.clear()
  (@follows_trade, @nudged) = (false, none)
}
