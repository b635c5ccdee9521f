// What erasure leaves of a writing and its disputes, once members have gone. erasure.stet saves
// that, and erasure_check.stet checks it.
import ./credit { Credit, Recredit }
import ./disputes { Cover, Disputes, Marks }
import ./erasure_check { may_be_left, may_become }
import ./hiding { is_hidden }
import ./holes { Shift }
import ./invariants { has_clear_marks }
import ./pieces { Piece }
import ./state { State, Verdict }

// A writing as it's to be stored, now that some of those whom it credits have gone.
pub fn settled(state: State, id: Int) -> List<Piece> {
  claim state.writings.row(id) is some(writing)
    and result.size == writing.pieces.size
    and every at in 0..result.size {
      is_left_rightly(state, id, at, state.disputes_in(id).at(at), writing.pieces[at], result[at])
    }

  (stored, disputed) = (state.writing(id).pieces, state.disputes_in(id))
  List.filled_by(stored.size, at => settled_with_marks(state, id, at, disputed.at(at), stored[at]))
}

spec fn is_left_rightly(
  state: State,
  id: Int,
  at: Int,
  marks: Marks,
  stored: Piece,
  left: Piece,
) -> Bool {
  unclaimed = holes.without(stored, state.due_spans(id, marks))

  // So what's been objected to isn't erased as certain.
  is_fair = if unclaimed is :passage(text, _)
      and any each in marks.recredits { state.is_gone(each.member) } {
    any each in marks.recredits {
      state.is_gone(each.member)
        and loses_nothing_wrongly(state, id, at, :passage(text, each.credit()), left)
    }
  } else {
    loses_nothing_wrongly(state, id, at, unclaimed, left)
  }

  is_fair
    and keeps_nothing_wrongly(state, id, at, left)
    and may_be_left(state, id, at, marks, stored, left)
}

// Once its member has gone, a dispute's credit is the passage's own.
fn settled_with_marks(state: State, id: Int, position: Int, marks: Marks, piece: Piece) -> Piece {
  claim is_left_rightly(state, id, position, marks, piece, result)

  unclaimed = holes.without(piece, state.due_spans(id, marks))
  :passage(text, stored) = unclaimed else return unclaimed
  final = marks.recredits.filter(each => state.is_gone(each.member)).map(each => each.credit())
  if final.any(credit => settled_credit(state, id, position, credit) is none) { return :removed }
  settled_piece(state, id, position, :passage(text, final.first() else stored))
}

// What's left of a writing's disputes when its pieces have become `left`. A claim ends when its
// verdict is carried out, or when all that it covers is erased.
pub fn settled_disputes(state: State, id: Int, left: [Piece]) -> Disputes {
  claim every at: Int { is_settled(state, id, result.at(at)) }

  (stored, disputed) = (state.writing(id).pieces, state.disputes_in(id))
  shifts = List.filled_by(
    disputed.marks.size,
    at => Shift(stored[at], state.due_spans(id, disputed.marks[at])),
  )
  marks = List.filled_by(
    shifts.size,
    at => settled_marks(state, id, disputed.marks[at], left[at], shifts[at]),
  )

  standing = Set.of(marks.flat_map(each => each.covers.map(cover => cover.claimed_at)))
  claims = disputed.claims.filter(each => standing.has(each.position))
  ending = disputed.claims.filter(each => {
    not standing.has(each.position) and state.verdicts.has((each.member, id, each.position))
  })

  Disputes {
    marks,
    claims: claims.map(each => each.shifted(shifts)),
    ended: (disputed.ended + ending).filter_map(each => each.shifted(shifts).left_in(left)),
  }
}

spec fn is_settled(state: State, id: Int, marks: Marks) -> Bool {
  every member: Text {
    not state.is_gone(member) or has_clear_marks(state, member, id, marks)
  }
}

fn settled_marks(state: State, id: Int, marks: Marks, left: Piece, shift: Shift) -> Marks {
  claim is_settled(state, id, result)

  :passage(text, _) = left else return Marks {}

  recredits = marks.recredits.filter_map(each => settled_recredit(state, each))
  covers = marks.covers
    .filter(cover => due_verdict(state, cover.member, id, cover.claimed_at) is none)
    .map(cover => Cover { ..cover, spans: shift.left_of(cover.spans, text) })
    .filter(cover => not cover.spans.is_empty())

  var kept = Marks { recredits, covers }
  kept.objected_to =
    marks.objected_to.filter(suspect => left.is_in_doubt(suspect) or kept.has_doubt(suspect))
  kept
}

// As with a short match, a doubt ends if its writer goes first.
fn settled_recredit(state: State, recredit: Recredit) -> Recredit? {
  if state.is_gone(recredit.member) { return none }
  if not (recredit.writer is some(writer) and state.is_gone(writer)) { return recredit }
  if recredit.claimed_at is none { none } else { Recredit { ..recredit, writer: none } }
}

// A passage keeps its exact text, unless whoever wrote it first has gone. If it's in doubt and its
// writer hasn't gone, it also takes a moderator's verdict to erase it.
spec fn loses_nothing_wrongly(state: State, id: Int, at: Int, stored: Piece, left: Piece) -> Bool {
  :passage(text, credit) = stored else return left == stored
  if left is :passage(kept, _) { return kept == text }
  left is :removed and match credit {
    :sure(writer) => state.is_gone(writer)
    :echo(first, writer) => state.is_gone(first)
      and (state.is_gone(writer) or state.verdicts.row((first, id, at)) == some(:remove))
    :misquote(writer, quoted, _) => state.is_gone(writer)
      or (state.is_gone(quoted) and state.verdicts.row((quoted, id, at)) == some(:remove))
    :echoed_misquote(first, writer, quoted, _) => (state.is_gone(first)
        and (state.is_gone(writer) or state.verdicts.row((first, id, at)) == some(:remove)))
      or (state.is_gone(quoted) and state.verdicts.row((quoted, id, at)) == some(:remove))
  }
}

// All that's left of someone who has gone is doubts that a moderator has yet to decide.
spec fn keeps_nothing_wrongly(state: State, id: Int, at: Int, left: Piece) -> Bool {
  match left {
    :passage(_, :sure(writer)) => not state.is_gone(writer)
    :passage(_, :echo(suspect, writer)) | :passage(_, :misquote(writer, suspect, _)) => {
      not state.is_gone(writer)
        and (not state.is_gone(suspect) or state.verdicts.row((suspect, id, at)) is none)
    }
    :passage(_, :echoed_misquote(first, writer, quoted, _)) => {
      not state.is_gone(writer)
        and (not state.is_gone(first) or state.verdicts.row((first, id, at)) is none)
        and (not state.is_gone(quoted) or state.verdicts.row((quoted, id, at)) is none)
    }
    :layout(_) | :removed => true
  }
}

fn settled_piece(state: State, id: Int, position: Int, piece: Piece) -> Piece {
  claim loses_nothing_wrongly(state, id, position, piece, result)
  claim keeps_nothing_wrongly(state, id, position, result)
  claim may_become(state, id, position, piece, result)

  // Erasure makes no difference to readers, so the preview and the grace period show what it will
  // do.
  claim is_unseen(state, id, position, result) == is_unseen(state, id, position, piece)

  :passage(text, credit) = piece else return piece
  remaining = settled_credit(state, id, position, credit)
  :passage(text, remaining else return :removed)
}

spec fn is_unseen(state: State, id: Int, position: Int, piece: Piece) -> Bool {
  piece is :removed or (piece is :passage(_, credit) and is_hidden(state, id, position, credit))
}

// Returns none if the words are to be erased. A doubt that nobody has decided stays as it is.
fn settled_credit(state: State, id: Int, position: Int, stored: Credit) -> Credit? {
  match stored {
    :sure(writer) => if state.is_gone(writer) { none } else { stored }
    :echo(first, writer) if state.is_gone(writer) => {
      if state.is_gone(first) { none } else { :sure(first) }
    }
    :misquote(writer, _, _) if state.is_gone(writer) => none
    :echo(suspect, writer) | :misquote(writer, suspect, _) => {
      after_verdict(stored, writer, due_verdict(state, suspect, id, position))
    }
    :echoed_misquote(first, writer, quoted, source) if state.is_gone(writer) => {
      if state.is_gone(first) { return none }
      after_verdict(
        :misquote(first, quoted, source),
        first,
        due_verdict(state, quoted, id, position),
      )
    }
    :echoed_misquote(first, writer, quoted, source) => {
      match (due_verdict(state, first, id, position), due_verdict(state, quoted, id, position)) {
        (none, none) => stored
        (some(:keep), none) => credit.misquote_by(writer, quoted, source)
        (none, some(:keep)) => :echo(first, writer)
        (some(:keep), some(:keep)) => :sure(writer)
        (some(:remove), _) | (_, some(:remove)) => none
      }
    }
  }
}

// A verdict is carried out only once its suspect has gone.
fn due_verdict(state: State, suspect: Str, id: Int, position: Int) -> Verdict? {
  if state.is_gone(suspect) { state.verdicts.get((suspect, id, position)) } else { none }
}

fn after_verdict(doubtful: Credit, writer: Str, verdict: Verdict?) -> Credit? {
  match verdict {
    none => doubtful
    some(:keep) => :sure(writer)
    some(:remove) => none
  }
}

// Doubting a copy of short lines brings nothing on view, whoever is away. And the copy is then
// erased only by a verdict, as long as its writer stays.
pub proof fn short_lines_are_only_doubted(
  state: State,
  id: Int,
  at: Int,
  found: Credit,
  writer: Text,
) {
  require every member: Text { state.verdicts.row((member, id, at)) is none }
  claim is_hidden(state, id, at, found.with_doubt(writer)) == is_hidden(state, id, at, found)
  claim state.is_gone(writer) or settled_credit(state, id, at, found.with_doubt(writer)) is not none
}
