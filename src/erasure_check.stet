// Says how a stored writing may change, for the first of `State.rules`. This doesn't ask the code
// that erases, or a mistake there would be in the rule too.
import ./disputes { Marks }
import ./holes
import ./pieces { Piece }
import ./state { State, Writing }

// Whether each piece is where it was, and is changed only as the departures and verdicts in `state`
// allow.
pub fn is_erased_form(state: State, id: Int, original: Writing, writing: Writing) -> Bool {
  disputed = state.disputes_in(id)
  Writing { ..writing, pieces: original.pieces } == original
    and writing.pieces.size == original.pieces.size
    and every at in 0..writing.pieces.size {
      may_be_left(state, id, at, disputed.at(at), original.pieces[at], writing.pieces[at])
    }
}

// A dispute changes nothing until its member has gone. Then an upheld claim's words are taken out,
// and a credit that it added takes the place of the stored one.
pub fn may_be_left(state: State, id: Int, at: Int, marks: Marks, was: Piece, now: Piece) -> Bool {
  if now == was { return true }
  unclaimed = holes.without(was, state.due_spans(id, marks))
  :passage(text, _) = unclaimed else return now == unclaimed
  if not marks.recredits.any(each => state.is_gone(each.member)) {
    return may_become(state, id, at, unclaimed, now)
  }

  marks.recredits.any(each => {
    state.is_gone(each.member) and may_become(state, id, at, :passage(text, each.credit()), now)
  })
}

pub fn may_become(state: State, id: Int, at: Int, was: Piece, now: Piece) -> Bool {
  if now == was { return true }
  :passage(text, credit) = was else return false
  match credit {
    :sure(writer) => now is :removed and state.is_gone(writer)

    // Its writer's departure leaves it to whoever wrote it first.
    :echo(first, writer) if state.is_gone(writer) => {
      now == :passage(text, :sure(first)) or (now is :removed and state.is_gone(first))
    }
    :misquote(writer, _, _) if state.is_gone(writer) => now is :removed

    // Anything else takes a verdict.
    :echo(suspect, writer) | :misquote(writer, suspect, _) => state.is_gone(suspect)
      and match state.verdicts.get((suspect, id, at)) {
        some(:keep) => now == :passage(text, :sure(writer))
        some(:remove) => now is :removed
        none => false
      }

    // Each of its two doubts is settled as above, and the other remains.
    :echoed_misquote(first, writer, quoted, source) => {
      on_first = if state.is_gone(first) { state.verdicts.get((first, id, at)) } else { none }
      on_quoted = if state.is_gone(quoted) { state.verdicts.get((quoted, id, at)) } else { none }
      if on_quoted == some(:remove) { return now is :removed }
      if state.is_gone(writer) {
        if state.is_gone(first) { return now is :removed }
        return now == :passage(
          text,
          if on_quoted is none { :misquote(first, quoted, source) } else { :sure(first) },
        )
      }

      match on_first {
        some(:remove) => now is :removed
        some(:keep) if on_quoted is none and quoted != writer =>
          now == :passage(text, :misquote(writer, quoted, source))
        some(:keep) => now == :passage(text, :sure(writer))
        none => on_quoted is not none and now == :passage(text, :echo(first, writer))
      }
    }
  }
}
