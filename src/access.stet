// Who may do what. Handlers don't test the caller themselves.
import error
import server/members { Members }
import ./state { State, Writing }

pub fn may_read(member: Str, writing: Writing) -> Bool {
  claim if writing.place is :message(to) and member != to and member != writing.author {
    not result
  }

  match writing.place {
    :title | :post(_) => true
    :message(to) => member == to or member == writing.author
  }
}

pub fn may_read_id(state: State, member: Str, id: Int) -> Bool {
  state.writings.read(id, writing => may_read(member, writing)) == some(true)
}

// A member who is leaving can still read, and cancel, but can't add anything.
pub fn check_staying(state: State, member: Str) {
  claim fails == state.is_away(member)

  if state.is_away(member) {
    fail error.conflict("you're leaving the forum", code: "leaving")
  }
}

// Returns none for a member who is away.
pub fn shown_name(state: State, people: Members, member: Str) -> Text? {
  claim if state.is_away(member) { result is none }

  if state.is_away(member) { none } else { people.get(member)?.name }
}
