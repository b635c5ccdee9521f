// What's true of the stored data after any sequence of changes. A new server starts out like this,
// and `State.rules` has every route and job prove that it stays so.
import ./disputes { Marks }
import ./doubts
import ./state { State }

pub spec fn is_valid(state: State) -> Bool {
  has_counted_ids(state) and every member: Text { has_missed_nothing(state, member) }
}

pub proof fn new_state_is_valid() { claim is_valid(State {}) }

// So a new writing comes after every other, and has no verdicts yet.
spec fn has_counted_ids(state: State) -> Bool {
  count = state.writings.count_in(:all)
  every id: Int { state.writings.row(id) is none or 1 <= id <= count }
    and every key: (Int, Int) { state.posts.row(key) is none or key.1 <= count }
    and every key: (Text, Int, Int) { state.verdicts.row(key) is none or key.1 <= count }
}

// A sweep leaves nothing behind it, and one that's over has left nothing anywhere. That holds
// whatever is written, decided, canceled or swept for someone else in the meantime.
spec fn has_missed_nothing(state: State, member: Str) -> Bool {
  departure = state.departures.row(member) else return true
  match departure.stage {
    :grace => true
    :sweeping(after, _) => after <= state.writings.count_in(:all)
      and every id: Int { id > after or is_clear_of(state, member, id) }
    :swept => every id: Int { is_clear_of(state, member, id) }
  }
}

// All that this writing has of the member is doubts that a moderator has yet to decide. No
// writing has an id below 1.
pub spec fn is_clear_of(state: State, member: Str, id: Int) -> Bool {
  has_clear_credits(state, member, id) and (id < 1 or has_clear_disputes(state, member, id))
}

// No dispute credits the member with any words, and none of their claims has a verdict that's still
// to be carried out.
pub spec fn has_clear_disputes(state: State, member: Str, id: Int) -> Bool {
  every at: Int {
    has_clear_marks(state, member, id, state.disputes_in(id).at(at))
  }
}

pub spec fn has_clear_marks(state: State, member: Str, id: Int, marks: Marks) -> Bool {
  every each in marks.recredits { each.member != member and each.writer != member }
    and every cover in marks.covers {
      cover.member != member or state.verdicts.row((member, id, cover.claimed_at)) is none
    }
}

// Only disputes have changed, and verdicts have at most been discarded. None of that has put
// anything behind a sweep.
pub spec fn has_only_disputed(before: State, after: State) -> Bool {
  identical(after, State {
    ..before,
    disputes: after.disputes,
    verdicts: after.verdicts,
    claims_made: after.claims_made,
  })
    and after.disputes.has_same_origin(before.disputes)
    and after.verdicts.has_same_origin(before.verdicts)
    and every key: (Text, Int, Int) {
      after.verdicts.row(key) == before.verdicts.row(key)
        or (after.verdicts.row(key) is none and not doubts.is_in_doubt(after, key.0, key.1, key.2))
    }
    and every member: Text {
      every id: Int {
        if before.is_gone(member) and has_clear_disputes(before, member, id) {
          has_clear_disputes(after, member, id)
        }
      }
    }
}

spec fn has_clear_credits(state: State, member: Str, id: Int) -> Bool {
  writing = state.writings.row(id) else return true
  every at in 0..writing.pieces.size {
    match writing.pieces[at] {
      :passage(_, :sure(writer)) => writer != member
      :passage(_, :echo(suspect, writer)) | :passage(_, :misquote(writer, suspect, _)) => {
        writer != member and (suspect != member or state.verdicts.row((suspect, id, at)) is none)
      }
      :passage(_, :echoed_misquote(first, writer, quoted, _)) => {
        writer != member
          and ((first != member and quoted != member)
            or state.verdicts.row((member, id, at)) is none)
      }
      :layout(_) | :removed => true
    }
  }
}
