// The ways to look things up in the State that several modules share.
part of state

// For an id that was found in another row.
pub fn State.writing(self, id: Int) -> Writing {
  @writings.get(id) else panic("writings are never removed")
}

pub fn State.author_of(self, id: Int) -> Text {
  @writings.read(id, writing => writing.author) else panic("writings are never removed")
}

// Whether the member has asked to leave, and hasn't canceled.
pub fn State.is_away(self, member: Str) -> Bool {
  claim result == (@departures.row(member) is not none)

  @departures.has(member)
}

// Whether their erasure has begun. They're still away.
pub fn State.is_gone(self, member: Str) -> Bool {
  claim result
    == (@departures.row(member) is some(departure) and departure.stage is :sweeping(_, _) | :swept)

  @departures.get(member) is some(departure) and departure.stage is not :grace
}

fn State.is_swept(self, member: Str) -> Bool { @departures.get(member)?.stage == :swept }

pub fn State.disputes_in(self, id: Int) -> Disputes { @disputes.get(id) else Disputes {} }

pub fn State.set_disputes(edit self, id: Int, take disputed: Disputes) {
  claim identical(self, State { ..old self, disputes: @disputes })
  claim @disputes.has_same_origin((old self).disputes)
    and @disputes.differs_only_at((old self).disputes, id)
  claim @disputes_in(id).claims == (old disputed).claims
  claim @disputes_in(id).ended == (old disputed).ended
  claim every at: Int { @disputes_in(id).at(at) == (old disputed).at(at) }

  if disputed.is_empty() { @disputes.remove(id) } else { @disputes.put(id, disputed) }
}

// Whether there's a doubt at that position, with this member as its suspect.
pub fn State.is_in_doubt(self, suspect: Str, id: Int, position: Int) -> Bool {
  is_stored = @writings.read(id, writing => {
    writing.pieces.get(position) is some(piece) and piece.is_in_doubt(suspect)
  })

  is_stored == some(true)
    or @disputes.read(id, disputed => disputed.has_doubt(suspect, position)) == some(true)
}

// `doubts` has the suspects and positions of a writing's doubts, some of which may have ended.
pub fn State.discard_spent_verdicts(edit self, id: Int, doubts: [(Text, Int)]) {
  claim has_only_discarded(old self, self, id)

  for (suspect, position) in doubts {
    invariant has_only_discarded(old self, self, id)

    if not @is_in_doubt(suspect, id, position) { @verdicts.remove((suspect, id, position)) }
  }
}

pub spec fn has_only_discarded(before: State, after: State, id: Int) -> Bool {
  identical(after, State { ..before, verdicts: after.verdicts })
    and after.verdicts.has_same_origin(before.verdicts)
    and every key: (Text, Int, Int) {
      after.verdicts.row(key) == before.verdicts.row(key)
        or (after.verdicts.row(key) is none
          and key.1 == id
          and not before.is_in_doubt(key.0, id, key.2))
    }
}

// What's to be erased from a passage for claims that were upheld, whose members have gone.
pub fn State.due_spans(self, id: Int, marks: Marks) -> List<Span> {
  claim every span: Span {
    result.has(span) == any cover in marks.covers {
      cover.spans.has(span)
        and @is_gone(cover.member)
        and @verdicts.row((cover.member, id, cover.claimed_at)) == some(:remove)
    }
  }

  marks.covers.filter(cover => @is_due(id, cover)).flat_map(cover => cover.spans)
}

fn State.is_due(self, id: Int, cover: Cover) -> Bool {
  @is_gone(cover.member) and @verdicts.get((cover.member, id, cover.claimed_at)) == some(:remove)
}

pub fn State.count_undecided(self, member: Str) -> Int {
  doubts = @writings.sum_by(it => it.suspect, member) + @disputes.sum_by(it => it.suspect, member)
  doubts - @verdicts.count_under(member)
}

// The first writing after this id whose credits or disputes name the member.
pub fn State.next_naming(self, member: Str, after: Int) -> Int? {
  claim if result is some(id) { after < id }
  claim every id: Int {
    is_named = (@writings.row(id) is some(writing) and writing.names(member))
      or (@disputes.row(id) is some(disputed) and disputed.names(member))
    if after < id and is_named { result is some(first) and first <= id }
  }

  credited = @writings.all_with_key(it => it.credited, member).after(after)
  prove every id: Int {
    (credited.plan.rows.get(id) is not none)
      == (after < id and @writings.row(id) is some(writing) and writing.names(member))
  }

  named = @disputes.all_with_key(it => it.party, member).after(after)
  prove every id: Int {
    (named.plan.rows.get(id) is not none)
      == (after < id and @disputes.row(id) is some(disputed) and disputed.names(member))
  }

  paging.earlier(credited.limit(1).keys().first(), named.limit(1).keys().first())
}

// The first writing after this id that has a doubt about the member.
pub fn State.next_doubting(self, member: Str, after: Int) -> Int? {
  paging.earlier(
    @writings.all_with_key(it => it.suspect, member).after(after).limit(1).keys().first(),
    @disputes.all_with_key(it => it.suspect, member).after(after).limit(1).keys().first(),
  )
}
