// The ways to look things up in the State that several modules share.
part of state

// For an id that was found in another row.
pub fn State.writing(self, id: Int) -> Writing {
  @writings.get(id) else panic("writings are never removed")
}

pub fn State.author_of(self, id: Int) -> Text {
  @writings.read(id, writing => writing.author) else panic("writings are never removed")
}

// Whether the member has asked to leave, and hasn't canceled.
pub fn State.is_away(self, member: Str) -> Bool {
  claim result == (@departures.row(member) is not none)

  @departures.has(member)
}

// Whether their erasure has begun. They're still away.
pub fn State.is_gone(self, member: Str) -> Bool {
  claim result
    == (@departures.row(member) is some(departure) and departure.stage is :sweeping(_, _) | :swept)

  @departures.get(member) is some(departure) and departure.stage is not :grace
}

fn State.is_swept(self, member: Str) -> Bool { @departures.get(member)?.stage == :swept }

pub fn State.disputes_in(self, id: Int) -> Disputes { @disputes.get(id) else Disputes {} }

pub fn State.set_disputes(edit self, id: Int, take disputed: Disputes) {
  claim identical(self, State { ..old self, disputes: @disputes })
  claim @disputes.has_same_origin((old self).disputes)
    and @disputes.differs_only_at((old self).disputes, id)
  claim @disputes_in(id).claims == (old disputed).claims
  claim @disputes_in(id).ended == (old disputed).ended
  claim every at: Int { @disputes_in(id).at(at) == (old disputed).at(at) }

  if disputed.is_empty() { @disputes.remove(id) } else { @disputes.put(id, disputed) }
}

// What's to be erased from a passage for claims that were upheld, whose members have gone.
pub fn State.due_spans(self, id: Int, marks: Marks) -> List<Span> {
  claim every span: Span {
    result.has(span) == any cover in marks.covers {
      cover.spans.has(span)
        and @is_gone(cover.member)
        and @verdicts.row((cover.member, id, cover.claimed_at)) == some(:remove)
    }
  }

  marks.covers.filter(cover => @is_due(id, cover)).flat_map(cover => cover.spans)
}

fn State.is_due(self, id: Int, cover: Cover) -> Bool {
  @is_gone(cover.member) and @verdicts.get((cover.member, id, cover.claimed_at)) == some(:remove)
}

// The first writing after this id whose credits or disputes name the member.
pub fn State.next_naming(self, member: Str, after: Int) -> Int? {
  claim if result is some(id) { after < id }
  claim every id: Int {
    is_named = (@writings.row(id) is some(writing) and writing.names(member))
      or (@disputes.row(id) is some(disputed) and disputed.names(member))
    if after < id and is_named { result is some(first) and first <= id }
  }

  credited = @writings.all_with_key(it => it.credited, member).after(after)
  prove every id: Int {
    (credited.plan.rows.get(id) is not none)
      == (after < id and @writings.row(id) is some(writing) and writing.names(member))
  }

  named = @disputes.all_with_key(it => it.party, member).after(after)
  prove every id: Int {
    (named.plan.rows.get(id) is not none)
      == (after < id and @disputes.row(id) is some(disputed) and disputed.names(member))
  }

  paging.earlier(credited.limit(1).keys().first(), named.limit(1).keys().first())
}
