// What happens when a grace period ends. The member's account is removed, and their words are swept
// from the rows a batch at a time. Then the store's files are scrubbed, since they still have the
// old rows. Each of those steps is saved, so erasure goes on after a crash.
import tasks
import server/http
import server/jobs
import server/members
import server/saved_state { Tx }
import ./doubts
import ./erasure_check { is_erased_form }
import ./invariants { is_clear_of, is_valid }
import ./settling
import ./state { database, State, Writing }

pub fn add_jobs(edit router: http.Router<Text>) {
  router.background(
    () => jobs.when_due(database, state => state.departures.times(it => it.due), step)
  )
  router.background(() => {
    // A scrub rewrites the whole store, which may take longer than a job is usually given.
    limits = tasks.Limits { cpu: :total(1h) }
    options = jobs.Options { give_up: :not_ever, max_concurrent: 1, try_timeout: 1h, limits }
    Scrubs {}.run(database, :exact, _ => database.erase_removed_data(), record_scrub, options)
  })
}

// Other writers wait for a step, so it stops after about this many bytes of text, or rows.
const batch_bytes = 50_000
const batch_rows = 200

fn step(edit state: State, edit tx: Tx, member: Str) {
  // The end of each sweep puts the departure in debt for one more scrub.
  claim if succeeds and state.departures.row(member) is some(now) and now.stage is :swept {
    (old state).departures.row(member) is some(was) and now.scrubs_owed == was.scrubs_owed + 1
  }

  claim if succeeds and is_valid(old state) { is_valid(state) }

  tx.allow_when_full()
  var departure = state.departures.get(member) else panic("a row that's due is there")
  match departure.stage {
    :grace => {
      members.remove_account(edit tx, member, members.allowed_by_app(), database)
      departure.stage = :sweeping(after: 0, due: departure.grace_ends + 1ms)
    }
    :sweeping(after, due) => {
      if sweep_writings(edit state, member, after) is some(last) {
        departure.stage = :sweeping(after: last, due: due + 1ms)
      } else if sweep_own_rows(edit state, member) or tx.remove_idempotency_keys(member) {
        departure.stage = :sweeping(after, due + 1ms)
      } else {
        departure.stage = :swept
        departure.scrubs_owed += 1
        Scrubs {}.add(edit tx, member, member)
      }
    }
    :swept => panic("a departure that has been swept isn't due")
  }

  state.departures.put(member, departure)
}

// Returns the id of the last writing in this batch, or none if there were no more. A copy that's
// made meanwhile gets a higher id than any of these, so the sweep reaches it too.
pub fn sweep_writings(edit state: State, member: Str, after: Int) -> Int? {
  claim has_only_erased(old state, state)
  claim if result is some(last) { after < last and state.writings.row(last) is not none }
  claim if state.is_gone(member) {
    every id: Int {
      id <= after or id > (result else id) or is_clear_of(state, member, id)
    }
  }

  start = copy state
  var last: Int? = none, bytes = 0
  for _ in 0..batch_rows {
    invariant has_only_erased(old state, state)
    invariant if last is some(id) { after < id and state.writings.row(id) is not none }
    invariant every id: Int {
      id <= (last else after) or is_untouched(old state, state, id)
    }

    invariant if state.is_gone(member) {
      every id: Int {
        id <= after or id > (last else after) or is_clear_of(state, member, id)
      }
    }

    id = state.next_naming(member, last else after) else break
    bytes += state.writing(id).size()
    settle(edit state, start, id)
    last = id
    if bytes >= batch_bytes { break }
  }

  last
}

// Writings have changed only as the rule on them allows, no other sweep's work is undone, and the
// only verdicts that have gone are those that were carried out.
spec fn has_only_erased(before: State, after: State) -> Bool {
  identical(after, State {
    ..before,
    writings: after.writings,
    verdicts: after.verdicts,
    disputes: after.disputes,
  })
    and after.disputes.has_same_origin(before.disputes)
    and after.writings.has_same_origin(before.writings)
    and after.verdicts.has_same_origin(before.verdicts)
    and after.writings.count_in(:all) == before.writings.count_in(:all)
    and every member: Text {
      every id: Int {
        if before.is_gone(member) and is_clear_of(before, member, id) {
          is_clear_of(after, member, id)
        }
      }
    }
    and every id: Int {
      match (before.writings.row(id), after.writings.row(id)) {
        (some(was), some(now)) => is_erased_form(before, id, was, now)
        (was, now) => was is none and now is none
      }
    }
    and every key: (Text, Int, Int) {
      after.verdicts.row(key) == before.verdicts.row(key)
        or (after.verdicts.row(key) is none and not doubts.is_in_doubt(after, key.0, key.1, key.2))
    }
}

spec fn is_untouched(before: State, after: State, id: Int) -> Bool {
  identical(after.writings.row(id), before.writings.row(id))
    and identical(after.disputes.row(id), before.disputes.row(id))
    and every key: (Text, Int, Int) {
      key.1 != id or after.verdicts.row(key) == before.verdicts.row(key)
    }
}

// `start` is the State as this batch found it, which is what the rule on writings goes by.
fn settle(edit state: State, start: State, id: Int) {
  proved require has_only_erased(start, state) and is_untouched(start, state, id)
  claim has_only_erased(start, state)
  claim every other: Int { other == id or is_untouched(old state, state, other) }
  claim every member: Text { not state.is_gone(member) or is_clear_of(state, member, id) }
  claim state.writing(id).pieces == settling.settled(start, id)

  (writing, disputed) = (state.writing(id), state.disputes_in(id))
  earlier = doubts.in_writing(state, id)
  settled = settling.settled(start, id)
  left = settling.settled_disputes(start, id, settled)
  if settled != writing.pieces {
    state.writings.put(id, Writing { ..writing, pieces: settled })
  }

  if left != disputed { state.set_disputes(id, left) }
  doubts.discard_spent_verdicts(edit state, id, earlier)
}

// Removes a batch of the rows that are only about the member, and returns whether there were any.
fn sweep_own_rows(edit state: State, member: Str) -> Bool {
  // A new table won't compile until it's listed here, so decide whether it's to be swept.
  State {
    writings: _,
    threads: _,
    posts: _,
    reactions: _,
    read_marks: _,
    inboxes: _,
    subscriptions: _,
    departures: _,
    verdicts: _,
    records: _,
    disputes: _,
    claims_made: _,
  } = state

  state.subscriptions.remove(member)
  not state.reactions.remove_range_by(it => it.member, :exactly(member), batch_rows).is_empty()
    or not state.read_marks.remove_range(:under(member), batch_rows).is_empty()
    or not state.inboxes.remove_range(:under(member), batch_rows).is_empty()
}

// Has the sweep go back to a writing, to carry out a verdict that came after the grace period.
pub fn revisit(edit state: State, member: Str, id: Int, now: Moment) {
  _ = state.departures.update(member, departure => {
    match departure.stage {
      :grace => {}
      :sweeping(after, due) => departure.stage = :sweeping(min(after, id - 1), due)
      :swept => departure.stage = :sweeping(after: id - 1, due: now)
    }
  })
}

// A job's owner and its value are the member's id.
data Scrubs {}
Scrubs is jobs.Queue { name = "scrubs" }

fn record_scrub(edit state: State, edit _tx: Tx, member: Text, _done: ()) {
  _ = state.departures.update(member, departure => { departure.scrubs_owed -= 1 })
}
