// What a departure hides, and what it then erases. Nothing is stored to hide a passage: readers'
// views are worked out from its credit and from who is away, so leaving and canceling are
// immediate.
import ./credit { Credit }
import ./pieces { Piece }
import ./state { Departure, State, Verdict }

// The moderator's verdict on the passage at this position in a writing, if there is one.
pub fn verdict_on(state: State, id: Int, position: Int, credit: Credit) -> Verdict? {
  state.verdicts.get((try credit.suspect(), id, position))
}

// A doubtful passage is hidden until a moderator keeps it. An echo is never hidden just because the
// member who repeated it is away, since someone else wrote it first.
pub fn is_hidden(state: State, credit: Credit, verdict: Verdict?) -> Bool {
  is_kept = verdict == some(:keep)
  match credit {
    :sure(writer) => state.is_away(writer)
    :echo(first, writer) => state.is_away(first) and (not is_kept or state.is_away(writer))
    :misquote(writer, quoted, _) => state.is_away(writer) or (state.is_away(quoted) and not is_kept)
  }
}

// A writing as its readers see it.
pub fn shown(state: State, id: Int) -> List<Piece> {
  stored = state.writing(id).pieces
  List.filled_by(stored.size, position => shown_piece(state, id, position, stored[position]))
}

fn shown_piece(state: State, id: Int, position: Int, piece: Piece) -> Piece {
  :passage(_, credit) = piece else return piece
  if is_hidden(state, credit, verdict_on(state, id, position, credit)) { :removed } else { piece }
}

pub fn shown_text(state: State, id: Int) -> Text { pieces.render(shown(state, id)) }

// What a departing member wrote is worth showing only if it has someone else's words.
pub fn has_words_left(state: State, id: Int) -> Bool {
  shown(state, id).any(piece => piece is :passage(_, _))
}

// These two make a State that's only for reading.
pub fn if_staying(take state: State, member: Str) -> State {
  state.departures.remove(member)
  state
}

pub fn if_leaving(take state: State, member: Str) -> State {
  state.departures.put(member, Departure { grace_ends: Moment.epoch() })
  state
}

// A writing as it's to be stored, now that some of those whom it credits have gone.
pub fn settled(state: State, id: Int) -> List<Piece> {
  stored = state.writing(id).pieces
  List.filled_by(stored.size, position => settled_piece(state, id, position, stored[position]))
}

fn settled_piece(state: State, id: Int, position: Int, piece: Piece) -> Piece {
  :passage(text, credit) = piece else return piece
  remaining = settled_credit(state, credit, verdict_on(state, id, position, credit))
  :passage(text, remaining else return :removed)
}

// Returns none if the words are to be erased. A doubt that nobody has decided stays as it is.
fn settled_credit(state: State, credit: Credit, verdict: Verdict?) -> Credit? {
  match credit {
    :sure(writer) => if state.is_gone(writer) { none } else { credit }
    :echo(first, writer) if state.is_gone(writer) => {
      if state.is_gone(first) { none } else { :sure(first) }
    }
    :misquote(writer, _, _) if state.is_gone(writer) => none
    :echo(suspect, writer) | :misquote(writer, suspect, _) => {
      if not state.is_gone(suspect) { return credit }
      match verdict {
        none => credit
        some(:keep) => :sure(writer)
        some(:remove) => none
      }
    }
  }
}
