// The stored data: its rows and its tables. This module's other parts have their indexes, the
// shared queries, and the rules that every change follows.
part indexes, queries, rules

import json { Json }
import server/saved_state { Tx }
import server/store
import ./access
import ./clauses
import ./disputes { Cover, Disputes, Marks }
import ./doubts
import ./erasure_check { is_erased_form }
import ./hiding
import ./holes { Span }
import ./invariants
import ./matching
import ./paging
import ./pieces { Piece }

// Where a writing appears. A thread has the id of its title.
pub type Place = title | post(thread: Int) | message(to: Text)

// Something that a member wrote. No other row holds a member's text.
pub data Writing { author: Text, place: Place, at: Moment, pieces: List<Piece> }

pub fn Writing.size(self) -> Int { @pieces.sum(piece => piece.size()) }

pub data Thread { first_post: Int }

// Only a thread's first post replies to nothing.
pub data Post { author: Text, reply_to: Int? }

pub data Reaction {}

pub type DeliveryKind = message | digest

// An item in an inbox.
pub data Delivery { kind: DeliveryKind, at: Moment, writings: List<Int>, is_read: Bool = false }

// The next digest is sent at `due`, and has posts whose ids are above `after`.
pub data Subscription { after: Int, due: Moment }

// A sweep has dealt with the writings up to `after`, and takes its next step at `due`.
pub type Stage = grace | sweeping(after: Int, due: Moment) | swept

// This row outlasts the account, to say that the member with this id has gone. `scrubs_owed` counts
// the sweeps whose erased words may still be in the store's files.
pub data Departure { grace_ends: Moment, stage: Stage = :grace, scrubs_owed: Size = 0 }

pub fn Departure.can_cancel(self, now: Moment) -> Bool { @stage is :grace and now < @grace_ends }

// `keep` says that a doubtful passage is its writer's own words, and `remove` that it's its
// suspect's.
pub type Verdict = keep | remove

// Why a passage is put before a moderator.
pub type Reason = short_match | altered_quote | objection | claimed
pub Reason is Json { claimed as "claim" }

// A verdict that was given. It only points at the doubt's words, and has the moderator's id and not
// their name, so it has nothing to erase.
pub data Entry {
  id: Int,
  position: Int,
  reason: Reason,
  verdict: Verdict,
  moderator: Text,
  at: Moment,
}

pub type State {
  // Ids count up from 1, so a lower one was written earlier.
  pub writings: store.Table<Int, Writing, store.InMemory, WritingIndexes> = store.Table(),
  pub threads: store.Table<Int, Thread> = store.Table(),
  pub posts: store.Table<(Int, Int), Post> = store.Table(),  // by thread and writing

  // By post, kind and member.
  pub reactions: store.Table<(Int, Text, Text), Reaction, store.InMemory, ReactionIndexes> =
    store.Table(),

  // The last post that was read, by member and thread.
  pub read_marks: store.Table<(Text, Int), Int> = store.Table(),

  pub inboxes: store.Table<(Text, Int), Delivery> = store.Table(),  // by member and number
  pub subscriptions: store.Table<Text, Subscription, store.InMemory, SubscriptionIndexes> =
    store.Table(),
  pub departures: store.Table<Text, Departure, store.InMemory, DepartureIndexes> = store.Table(),

  // By suspect, writing and position. Each is about a passage that's still in doubt.
  pub verdicts: store.Table<(Text, Int, Int), Verdict> = store.Table(),

  // By suspect and number, which counts up from 1 for each. These outlast the doubts.
  pub records: store.Table<(Text, Int), Entry> = store.Table(),

  // By writing. Most have no row.
  pub disputes: store.Table<Int, Disputes, store.InMemory, DisputeIndexes> = store.Table(),

  // No two claims ever have the same position, so a verdict can't land on a later one.
  pub claims_made: Int = 0,
}

pub State is store.Tables

pub const database = saved_state.Database<State>.new()
