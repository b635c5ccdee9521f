// What a departure hides. Nothing is stored to hide a passage: readers' views are worked out from
// its credit and from who is away, so leaving and canceling are immediate.
import ./credit { Credit, Recredit }
import ./disputes { Cover, Marks }
import ./holes { Span }
import ./pieces { Piece }
import ./state { Departure, State }

// A doubtful passage is hidden until a moderator keeps it. An echo is never hidden just because the
// member who repeated it is away, since someone else wrote it first.
pub fn is_hidden(state: State, id: Int, position: Int, credit: Credit) -> Bool {
  match credit {
    :sure(writer) => state.is_away(writer)
    :echo(first, writer) =>
      is_doubted(state, first, id, position) or (state.is_away(first) and state.is_away(writer))
    :misquote(writer, quoted, _) => is_doubted(state, quoted, id, position) or state.is_away(writer)
    :echoed_misquote(first, writer, quoted, _) => is_doubted(state, first, id, position)
      or is_doubted(state, quoted, id, position)
      or (state.is_away(first) and state.is_away(writer))
  }
}

fn is_doubted(state: State, suspect: Str, id: Int, position: Int) -> Bool {
  state.is_away(suspect) and state.verdicts.get((suspect, id, position)) != some(:keep)
}

// Each credit that a dispute adds can hide a passage too. The stored one stops counting only where
// it's the very one that's disputed, or where the dispute can no longer be discarded.
pub fn is_withheld(
  state: State,
  id: Int,
  position: Int,
  stored: Credit,
  recredits: [Recredit],
) -> Bool {
  is_replaced = recredits.any(each => stored == :sure(each.member) or state.is_gone(each.member))
  recredits.any(each => is_hidden(state, id, position, each.credit()))
    or (not is_replaced and is_hidden(state, id, position, stored))
}

// A claim makes no difference to any reader until it's upheld.
pub fn is_upheld(state: State, id: Int, cover: Cover) -> Bool {
  state.is_away(cover.member)
    and state.verdicts.get((cover.member, id, cover.claimed_at)) == some(:remove)
}

fn upheld_spans(state: State, id: Int, marks: Marks) -> List<Span> {
  claim every span: Span {
    result.has(span) == any cover in marks.covers {
      cover.spans.has(span)
        and state.departures.row(cover.member) is not none
        and state.verdicts.row((cover.member, id, cover.claimed_at)) == some(:remove)
    }
  }

  marks.covers.filter(cover => is_upheld(state, id, cover)).flat_map(cover => cover.spans)
}

// A writing as its readers see it.
pub fn shown(state: State, id: Int) -> List<Piece> {
  claim state.writings.row(id) is some(writing)
    and result.size == writing.pieces.size
    and every at in 0..result.size {
      is_seen_rightly(state, id, at, state.disputes_in(id).at(at), writing.pieces[at], result[at])
    }

  (stored, disputed) = (state.writing(id).pieces, state.disputes_in(id))
  List.filled_by(stored.size, at => shown_piece(state, id, at, disputed.at(at), stored[at]))
}

// What members are promised about a stored piece, and what's `seen` in its place.
spec fn is_seen_rightly(
  state: State,
  id: Int,
  at: Int,
  marks: Marks,
  stored: Piece,
  seen: Piece,
) -> Bool {
  :passage(_, credit) = stored else return seen == stored
  is_replaced = any each in marks.recredits {
    credit == :sure(each.member) or state.is_gone(each.member)
  }

  is_shown = (is_replaced or may_be_shown(state, id, at, credit))
    and every each in marks.recredits { may_be_shown(state, id, at, each.credit()) }
  seen
    == if is_shown { holes.without(stored, upheld_spans(state, id, marks)) } else { Piece.removed }
}

spec fn may_be_shown(state: State, id: Int, at: Int, credit: Credit) -> Bool {
  match credit {
    :sure(writer) => not state.is_away(writer)
    :echo(first, writer) => {
      is_kept = state.verdicts.row((first, id, at)) == some(:keep) and not state.is_away(writer)
      not state.is_away(first) or is_kept
    }
    :misquote(writer, quoted, _) => {
      is_clear = not state.is_away(quoted) or state.verdicts.row((quoted, id, at)) == some(:keep)
      is_clear and not state.is_away(writer)
    }
    :echoed_misquote(first, writer, quoted, _) => {
      is_kept = state.verdicts.row((first, id, at)) == some(:keep) and not state.is_away(writer)
      is_clear = not state.is_away(quoted) or state.verdicts.row((quoted, id, at)) == some(:keep)
      is_clear and (not state.is_away(first) or is_kept)
    }
  }
}

fn shown_piece(state: State, id: Int, position: Int, marks: Marks, piece: Piece) -> Piece {
  claim is_seen_rightly(state, id, position, marks, piece, result)

  :passage(_, credit) = piece else return piece
  if is_withheld(state, id, position, credit, marks.recredits) { return :removed }
  holes.without(piece, upheld_spans(state, id, marks))
}

// Routes get a writing's text from here, and each one claims that it does.
pub fn shown_text(state: State, id: Int) -> Text {
  claim result == pieces.render(shown(state, id))

  pieces.render(shown(state, id))
}

// What a departing member wrote is worth showing only if it has someone else's words.
pub fn has_words_left(state: State, id: Int) -> Bool {
  shown(state, id).any(piece => piece is :passage(_, _))
}

// These two make a State that's only for reading. Everyone else's words stay as hidden as they
// were.
pub fn if_staying(take state: State, member: Str) -> State {
  claim not result.is_away(member) and differs_only_in(result, old state, member)

  state.departures.remove(member)
  state
}

pub fn if_leaving(take state: State, member: Str) -> State {
  claim result.is_away(member) and differs_only_in(result, old state, member)

  state.departures.put(member, Departure { grace_ends: Moment.epoch() })
  state
}

spec fn differs_only_in(state: State, was: State, member: Str) -> Bool {
  identical(state, State { ..was, departures: state.departures })
    and state.departures.differs_only_at(was.departures, member)
}

// ## A theorem about hidden words

// Once I've asked to leave, no text that a reader gets depends on what my words were, whichever
// writing they're in.
//
// Nothing calls this, since it's here only for its claim, which `stet prove` proves. It changes a
// hidden passage's words, and compares what readers get before and after. It's an ordinary
// function, and not a lemma, because a claim can't edit a table.
pub fn hidden_words_change_no_text(
  edit state: State,
  id: Int,
  position: Int,
  other_words: Text,
  asked_id: Int,
) -> Bool fails nothing {
  claim result

  var writing = state.writings.get(id) else return true
  some(:passage(_, credit)) = writing.pieces.get(position) else return true
  is_leavers = match credit {
    :sure(writer) => state.departures.has(writer)
    :echo(suspect, _) | :misquote(_, suspect, _) => {
      state.departures.has(suspect) and state.verdicts.get((suspect, id, position)) != some(:keep)
    }
    :echoed_misquote(first, _, quoted, _) => {
      (state.departures.has(first) and state.verdicts.get((first, id, position)) != some(:keep))
        or (state.departures.has(quoted)
          and state.verdicts.get((quoted, id, position)) != some(:keep))
    }
  }

  // A moderator may have kept them after an objection.
  recredits = state.disputes_in(id).at(position).recredits
  is_kept = recredits.map(each => state.verdicts.get((each.member, id, position)) == some(:keep))
  is_recredited = any i in 0..recredits.size {
    state.departures.has(recredits[i].member) and not is_kept[i]
  }

  if not (is_leavers and not is_kept.has(true)) and not is_recredited { return true }
  before = shown(state, asked_id)
  text_before = shown_text(state, asked_id)
  writing.pieces[position] = :passage(other_words, credit)
  state.writings.put(id, writing)
  after = shown(state, asked_id)
  prove every at in 0..before.size { before[at] == after[at] }
  shown_text(state, asked_id) == text_before
}
