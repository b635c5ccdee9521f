// The stored data, and the rules that it follows.
import server/saved_state { Tx }
import server/store

// Where a writing appears. A thread has the id of its title.
pub type Place = title | post(thread: Int)

// Something that a member wrote. No other row holds a member's text.
pub data Writing { author: Text, place: Place, at: Moment, text: Text }

pub type State {
  // Ids count up from 1, so a lower one was written earlier.
  pub writings: store.Table<Int, Writing> = store.Table(),
}

pub State is store.Tables

pub const database = saved_state.Database<State>.new()

pub State is saved_state.Stored {
  keeps_members = true

  // This runs after every change. If a rule is broken, nothing is saved.
  fn rules(before: State, after: State, edit tx: Tx) {
    // A new table won't compile until it's listed here. Give it a rule, or write `name: _`.
    State { writings } = after

    tx.guard_rule("a writing is never changed", writings.all_old_rows(before.writings, _ => false))

    is_own = writings.all_new_values(before.writings, row => row.author, id => id == tx.user_id)
    tx.guard_rule("members write only in their own name", is_own)
  }
}
