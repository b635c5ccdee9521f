// The stored data, and the rules that it follows.
import server/saved_state { Tx }
import server/store
import ./matching
import ./pieces { Piece }

// Where a writing appears. A thread has the id of its title.
pub type Place = title | post(thread: Int)

// Something that a member wrote. No other row holds a member's text.
pub data Writing { author: Text, place: Place, at: Moment, pieces: List<Piece> }

// Indexes aren't saved, so they keep no trace of words that have been erased.
pub data WritingIndexes { run: store.Index<u64> }

pub WritingIndexes is store.Indexes<Int, Writing> {
  fn add_keys(edit self, _id: Int, writing: Writing) {
    for hash in matching.Source(writing.author, writing.pieces).runs() { @run.add(hash) }
  }
}

pub data Thread { first_post: Int }

// Only a thread's first post replies to nothing.
pub data Post { author: Text, reply_to: Int? }

pub data Departure { grace_ends: Moment }

pub fn Departure.can_cancel(self, now: Moment) -> Bool { now < @grace_ends }

pub type State {
  // Ids count up from 1, so a lower one was written earlier.
  pub writings: store.Table<Int, Writing, store.InMemory, WritingIndexes> = store.Table(),
  pub threads: store.Table<Int, Thread> = store.Table(),
  pub posts: store.Table<(Int, Int), Post> = store.Table(),  // by thread and writing
  pub departures: store.Table<Text, Departure> = store.Table(),
}

pub State is store.Tables

pub const database = saved_state.Database<State>.new()

// For an id that was found in another row.
pub fn State.writing(self, id: Int) -> Writing {
  @writings.get(id) else panic("writings are never removed")
}

// Whether the member has asked to leave, and hasn't canceled.
pub fn State.is_away(self, member: Str) -> Bool { @departures.has(member) }

pub State is saved_state.Stored {
  keeps_members = true

  // This runs after every change. If a rule is broken, nothing is saved.
  fn rules(before: State, after: State, edit tx: Tx) {
    // A new table won't compile until it's listed here. Give it a rule, or write `name: _`.
    State { writings, threads: _, posts, departures } = after

    tx.guard_rule("a writing is never changed", writings.all_old_rows(before.writings, _ => false))

    is_own = writings.all_new_values(before.writings, row => row.author, id => id == tx.user_id)
    tx.guard_rule("members write only in their own name", is_own)

    is_in_order = posts.all_changes(before.posts, ((thread, id), old_post, new_post) => {
      post = new_post else return false
      parent = post.reply_to else return old_post is none
      old_post is none and parent < id and posts.has((thread, parent))
    })

    tx.guard_rule("a post keeps its place, after the one that it replies to", is_in_order)

    is_own_choice = departures.all_changes(before.departures, (member, old_row, new_row) => {
      departure = old_row else return member == tx.user_id
      new_row is none and member == tx.user_id and tx.now < departure.grace_ends
    })

    tx.guard_rule("only a member starts their departure, or cancels it in time", is_own_choice)
  }
}
