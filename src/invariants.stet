// What's true of the stored data after any sequence of changes. A new server starts out like this,
// and `State.rules` has every route and job prove that it stays so.
import ./state { State }

pub spec fn is_valid(state: State) -> Bool {
  has_counted_ids(state) and every member: Text { has_missed_nothing(state, member) }
}

pub proof fn new_state_is_valid() { claim is_valid(State {}) }

// So a new writing comes after every other, and has no verdicts yet.
spec fn has_counted_ids(state: State) -> Bool {
  count = state.writings.count_in(:all)
  every id: Int { state.writings.row(id) is none or 1 <= id <= count }
    and every key: (Int, Int) { state.posts.row(key) is none or key.1 <= count }
    and every key: (Text, Int, Int) { state.verdicts.row(key) is none or key.1 <= count }
}

// A sweep leaves nothing behind it, and one that's over has left nothing anywhere. That holds
// whatever is written, decided, canceled or swept for someone else in the meantime.
spec fn has_missed_nothing(state: State, member: Str) -> Bool {
  departure = state.departures.row(member) else return true
  match departure.stage {
    :grace => true
    :sweeping(after, _) => after <= state.writings.count_in(:all)
      and every id: Int { id > after or is_clear_of(state, member, id) }
    :swept => every id: Int { is_clear_of(state, member, id) }
  }
}

// All that this writing has of the member is doubts that a moderator has yet to decide.
pub spec fn is_clear_of(state: State, member: Str, id: Int) -> Bool {
  writing = state.writings.row(id) else return true
  every at in 0..writing.pieces.size {
    match writing.pieces[at] {
      :passage(_, :sure(writer)) => writer != member
      :passage(_, :echo(suspect, writer)) | :passage(_, :misquote(writer, suspect, _)) => {
        writer != member and (suspect != member or state.verdicts.row((suspect, id, at)) is none)
      }
      :passage(_, :echoed_misquote(first, writer, quoted, _)) => {
        writer != member
          and ((first != member and quoted != member)
            or state.verdicts.row((member, id, at)) is none)
      }
      :layout(_) | :removed => true
    }
  }
}
