// The saved record of one race, and the rules for changing it. Each change edits a draft, which is
// discarded if the change is refused.
import server/saved_state
import server/store
import ./refusal { Refusal }
import ./units { Rating, Sail }

const max_boats = 5_000

pub data Boat { rating: Rating }

pub type Race { pub readonly boats: store.Table<Sail, Boat> = store.Table(max_rows: max_boats) }

pub Race is store.Tables

pub Race is saved_state.Stored {
  fn rules(_before: Race, _after: Race, edit _tx: saved_state.Tx) {}
}

pub const database = saved_state.Database<Race>.new()

// Enters a boat, or corrects its rating.
pub fn Race.enter(edit self, sail: Sail, rating: Rating) {
  if @boats.size() >= max_boats and not @boats.has(sail) { fail Refusal.full }
  @boats.put(sail, Boat { rating })
}
