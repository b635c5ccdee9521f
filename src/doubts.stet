// The passages and claims that a moderator has to decide. A doubt is stored in one of two places:
// in a passage's own credit, or in its writing's disputes, where a cancellation can discard it.
// This module joins them, and gives everyone else one kind of Doubt.
import ./claims
import ./credit { Credit }
import ./disputes { Claim, Disputes }
import ./paging
import ./pieces { Piece }
import ./state { Reason, State, Verdict }

// The words at this position of the writing `id` may be the suspect's. The position is a passage's,
// or else a claim's.
pub data Doubt { suspect: Text, id: Int, position: Int, kind: Kind }

pub type Kind = short_match | objection | altered_quote(source: Int) | claimed(Claim)

pub fn Doubt.reason(self) -> Reason {
  match @kind {
    :short_match => :short_match
    :objection => :objection
    :altered_quote(_) => :altered_quote
    :claimed(_) => :claimed
  }
}

// The suspect's writing that the words are said to come from.
pub fn Doubt.original(self) -> Int? {
  match @kind {
    :short_match | :objection => none
    :altered_quote(source) => source
    :claimed(claimed) => claimed.source
  }
}

pub fn Doubt.verdict(self, state: State) -> Verdict? {
  state.verdicts.get((@suspect, @id, @position))
}

pub fn Doubt.text(self, state: State) -> Text {
  claim if @is_stored(state) and state.is_away(@suspect) {
    is_up_for_review(state, @id, @position, result)
  }

  state.writings.read(@id, writing => @text_in(state, writing.pieces))
    else panic("writings are never removed")
}

// The same, for a list that has many doubts from one writing. `stored` is that writing's pieces.
pub fn Doubt.text_in(self, state: State, stored: [Piece]) -> Text {
  claim if @is_stored(state) and state.is_away(@suspect) and state.writing(@id).pieces == stored {
    is_up_for_review(state, @id, @position, result)
  }

  if @kind is :claimed(claimed) { return claims.text_of(state, @id, claimed) }
  if stored[@position] is not :passage(_, _) { panic("only a passage is in doubt") }
  stored[@position].rendered()
}

// The text is one doubtful passage or one claim's, and no more. The member whose words it may be is
// away.
pub spec fn is_up_for_review(state: State, id: Int, position: Int, text: Str) -> Bool {
  disputed = state.disputes_in(id)
  is_passage = state.writings.row(id) is some(writing)
    and writing.pieces.get(position) is some(piece)
    and piece is :passage(_, credit)
    and text == piece.rendered()
    and (has_suspect_away(state, credit)
      or any each in disputed.at(position).recredits { has_suspect_away(state, each.credit()) })

  is_passage or any each in disputed.claims {
    each.position == position
      and state.is_away(each.member)
      and text == claims.text_of(state, id, each)
  }
}

spec fn has_suspect_away(state: State, credit: Credit) -> Bool {
  match credit {
    :sure(_) => false
    :echo(suspect, _) | :misquote(_, suspect, _) => state.is_away(suspect)
    :echoed_misquote(first, _, quoted, _) => state.is_away(first) or state.is_away(quoted)
  }
}

// ## Finding doubts

// Whether there's a doubt at that position, with this member as its suspect. This is a quick way to
// ask about one of `in_writing`'s, which is proved to agree with it.
pub fn is_in_doubt(state: State, suspect: Str, id: Int, position: Int) -> Bool {
  is_stored = state.writings.read(id, writing => {
    writing.pieces.get(position) is some(piece) and piece.is_in_doubt(suspect)
  })

  is_stored == some(true)
    or state.disputes.read(id, disputed => disputed.has_doubt(suspect, position)) == some(true)
}

// All of a writing's doubts, whoever is away. Those in its own credits come first.
pub fn in_writing(state: State, id: Int) -> List<Doubt> {
  claim result.is_empty() or state.writings.row(id) is not none
  claim every doubt in result { doubt.id == id and doubt.is_stored(state) }
  claim if state.writings.row(id) is not none {
    every suspect: Text {
      every position: Int {
        is_in_doubt(state, suspect, id, position)
          == any doubt in result { doubt.suspect == suspect and doubt.position == position }
      }
    }
  }

  // Both rows may be large, so they're read where they are.
  state.writings.read(id, writing => {
    state.disputes.read(id, disputed => joined(id, writing.pieces, disputed))
      else joined(id, writing.pieces, Disputes {})
  }) else []
}

fn joined(id: Int, stored: [Piece], disputed: Disputes) -> List<Doubt> {
  var found = (pieces.doubts(stored) + disputed.passage_doubts()).map(((suspect, position)) => {
    Doubt { suspect, id, position, kind: passage_kind(stored, disputed, suspect, position) }
  })

  found.append(disputed.claims.map(each => {
    Doubt { suspect: each.member, id, position: each.position, kind: :claimed(each) }
  }))

  found
}

fn passage_kind(stored: [Piece], disputed: Disputes, suspect: Str, position: Int) -> Kind {
  if stored[position] is :passage(_, credit)
      and credit.misquoted() is some((quoted, source))
      and quoted == suspect {
    return :altered_quote(source)
  }

  if disputed.at(position).objected_to.has(suspect) { :objection } else { :short_match }
}

// The State has this doubt, and it's of this kind.
pub spec fn Doubt.is_stored(self, state: State) -> Bool {
  writing = state.writings.row(@id) else return false
  disputed = state.disputes_in(@id)
  match @kind {
    :claimed(each) =>
      disputed.claims.has(each) and each.member == @suspect and each.position == @position
    :altered_quote(source) => writing.pieces.get(@position) is some(:passage(_, credit))
      and credit is :misquote(_, quoted, named) | :echoed_misquote(_, _, quoted, named)
      and quoted == @suspect
      and named == source
    :short_match | :objection => disputed.at(@position).has_doubt(@suspect)
      or (writing.pieces.get(@position) is some(piece) and piece.is_in_doubt(@suspect))
  }
}

// A writing's doubts about this member, in order of position.
pub fn about(state: State, member: Str, id: Int) -> List<Doubt> {
  claim every doubt in result {
    doubt.suspect == member and doubt.id == id and doubt.is_stored(state)
  }

  var found = in_writing(state, id)
  found.retain(doubt => doubt.suspect == member)
  found.sort_by(doubt => doubt.position)
  found.dedup_by(doubt => doubt.position)
  found
}

// A moderator can reach a position only while it's in doubt, and a suspect is away. This has a
// doubt for each such suspect.
pub fn up_for_review(state: State, id: Int, position: Int) -> List<Doubt> {
  claim result.is_empty() or state.writings.row(id) is not none
  claim every doubt in result {
    doubt.id == id
      and doubt.position == position
      and doubt.is_stored(state)
      and state.is_away(doubt.suspect)
  }

  claim if state.writings.row(id) is not none {
    every suspect: Text {
      result.any(doubt => doubt.suspect == suspect)
        == (is_in_doubt(state, suspect, id, position) and state.is_away(suspect))
    }
  }

  in_writing(state, id).filter(doubt => doubt.position == position and state.is_away(doubt.suspect))
}

// The first writing after this id that has a doubt about the member.
pub fn next_writing(state: State, member: Str, after: Int) -> Int? {
  paging.earlier(
    state.writings.all_with_key(it => it.suspect, member).after(after).limit(1).keys().first(),
    state.disputes.all_with_key(it => it.suspect, member).after(after).limit(1).keys().first(),
  )
}

pub fn count_undecided(state: State, member: Str) -> Int {
  state.writings.sum_by(it => it.suspect, member)
    + state.disputes.sum_by(it => it.suspect, member)
    - state.verdicts.count_under(member)
}

// ## When doubts end

// `earlier` has the doubts that the writing had before a change, some of which may have ended.
pub fn discard_spent_verdicts(edit state: State, id: Int, earlier: [Doubt]) {
  claim has_only_discarded(old state, state, id)

  for Doubt { suspect, position, .. } in earlier {
    invariant has_only_discarded(old state, state, id)

    if not is_in_doubt(state, suspect, id, position) {
      state.verdicts.remove((suspect, id, position))
    }
  }
}

pub spec fn has_only_discarded(before: State, after: State, id: Int) -> Bool {
  identical(after, State { ..before, verdicts: after.verdicts })
    and after.verdicts.has_same_origin(before.verdicts)
    and every key: (Text, Int, Int) {
      after.verdicts.row(key) == before.verdicts.row(key)
        or (after.verdicts.row(key) is none
          and key.1 == id
          and not is_in_doubt(before, key.0, id, key.2))
    }
}
