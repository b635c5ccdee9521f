// Saving what members write.
import server/saved_state { Tx }
import ./state { Place, State, Writing }

pub type Body = Text where it.size <= 20_000, not it.is_blank(), "can't be blank"

// Saves a text by the member who is making this change, and returns its id.
pub fn add(edit state: State, tx: Tx, place: Place, text: Str) -> Int {
  id = state.writings.size() + 1  // No row is ever removed.
  state.writings.insert(id, Writing { author: tx.user_id, place, at: tx.now, text })
  id
}
