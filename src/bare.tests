// Helpers for the tests that work on a bare State, with no server. A member's id is just their
// name.
import server/saved_state
import ./erasure
import ./pieces { Piece }
import ./review
import ./state { Departure, Place, State, Verdict }
import ./writings

pub const members: List<Text> = ["ann", "bo", "cy", "di"]

// Every grace period here ends just after this.
pub const now = Moment.epoch() - 1ms

// Returns the new writing's id.
pub fn write(edit state: State, author: Str, place: Place, text: Str) -> Int {
  writings.add(edit state, saved_state.fake_tx(author, Moment.epoch()), place, text)
}

pub fn post(edit state: State, author: Str, text: Str) -> Int {
  write(edit state, author, :post(1), text)
}

// Returns the pieces that were stored, or none if the text was refused.
pub fn try_write(edit state: State, author: Str, place: Place, text: Str) -> List<Piece>? {
  id = write(edit state, author, place, text) catch _ { return none }
  state.writing(id).pieces
}

// This traces the text only once, so it's quick.
pub fn write_many(edit state: State, author: Str, place: Place, text: Str, count: Int) {
  first = write(edit state, author, place, text)
  writing = state.writing(first)
  for id in first + 1..first + count { state.writings.insert(id, writing) }
}

// What the row still has, whether or not it's hidden.
pub fn stored_text(state: State, id: Int) -> Text { pieces.render(state.writing(id).pieces) }

pub fn ask_to_leave(edit state: State, member: Str) {
  state.departures.insert(member, Departure { grace_ends: Moment.epoch() })
}

// The member has then gone, but their words are in the rows until they're swept.
pub fn begin_erasure(edit state: State, member: Str) {
  state.departures.put(member, Departure { grace_ends: Moment.epoch(), stage: :swept })
}

pub fn sweep(edit state: State, member: Str) {
  var after = 0
  while erasure.sweep_writings(edit state, member, after) is some(last) { after = last }
}

pub fn erase(edit state: State, member: Str) {
  begin_erasure(edit state, member)
  sweep(edit state, member)
}

pub fn give_verdict(edit state: State, id: Int, position: Int, verdict: Verdict) {
  review.give_verdict(edit state, saved_state.fake_tx("mod", now), id, position, verdict)
}
