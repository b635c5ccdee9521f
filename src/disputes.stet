// What claims and objections say about a writing. That's kept apart from its pieces, which don't
// change until someone has gone. So a cancellation only has to discard it, however much text it's
// about.
import ./credit { Credit, Recredit }
import ./holes { Shift, Span }
import ./pieces { Piece }

// The position of a piece, and an offset in its text.
pub type Point = (Int, Int)

pub data Occurrence { from: Point, to: Point }

// `shifts` has an item for each piece.
fn Occurrence.shifted(self, shifts: [Shift]) -> Occurrence {
  Occurrence {
    from: (@from.0, shifts[@from.0].start(@from.1)),
    to: (@to.0, shifts[@to.0].end(@to.1)),
  }
}

fn Occurrence.has_text(self, stored: [Piece]) -> Bool {
  for at in @from.0..=@to.0 {
    :passage(text, _) = stored[at] else continue
    start = if at == @from.0 { @from.1 } else { 0 }
    end = if at == @to.0 { @to.1 } else { text.size }
    if holes.has_text(text[start..end]) { return true }
  }

  false
}

// `occurrences` has the places that its text can be read from.
pub data Claim { member: Text, position: Int, source: Int, occurrences: List<Occurrence> }

pub fn Claim.shifted(self, shifts: [Shift]) -> Claim {
  Claim { ..self, occurrences: @occurrences.map(occurrence => occurrence.shifted(shifts)) }
}

// The claim without the places that are wholly erased, or none if they all are.
pub fn Claim.left_in(self, stored: [Piece]) -> Claim? {
  occurrences = @occurrences.filter(occurrence => occurrence.has_text(stored))
  if occurrences.is_empty() { none } else { Claim { ..self, occurrences } }
}

// What the claim with the position `claimed_at` covers of one passage.
pub data Cover { member: Text, claimed_at: Int, spans: List<Span> }

// What's said about one passage.
pub data Marks {
  recredits: List<Recredit> = [],  // at most one for each member

  // The suspects whose doubt here began as an objection.
  objected_to: List<Text> = [],

  covers: List<Cover> = [],
}

pub fn Marks.has_doubt(self, suspect: Str) -> Bool {
  @recredits.any(recredit => recredit.member == suspect and recredit.writer is not none)
}

// The members whose words the passage certainly is, given its stored credit. It has more than one
// if it's a copy of words that one member had, and another has claimed.
pub fn Marks.certain_writers(self, stored: Credit) -> List<Text> {
  var writers = @recredits.filter(each => each.writer is none).map(each => each.member)
  if stored is :sure(writer) and not @recredits.any(each => each.member == writer) {
    writers.push(writer)
  }

  writers
}

// `suspect` is one of the passage's certain writers.
pub fn Marks.add_objection(edit self, suspect: Str, objector: Str) {
  claim @covers == (old self).covers
  claim every each in @recredits {
    (old self).recredits.has(each) or (each.member == suspect and each.writer == objector)
  }

  @objected_to.push(suspect)
  if @recredits.find_where(each => each.member == suspect) is some(at) {
    @recredits[at].writer = objector
  } else {
    @recredits.insert(0, Recredit { member: suspect, writer: objector })
  }
}

pub data Disputes {
  marks: List<Marks> = [],  // one for each of the writing's pieces
  claims: List<Claim> = [],

  // The claims that had a verdict and are no longer doubts. They're kept only so that a record can
  // read what's left of their text.
  ended: List<Claim> = [],
}

const no_marks = Marks {}

pub fn Disputes.at(self, position: Int) -> read Marks { @marks.get(position) else no_marks }

pub fn Disputes.is_empty(self) -> Bool {
  @claims.is_empty() and @ended.is_empty() and @marks.all(marks => marks == no_marks)
}

pub fn Disputes.has_doubt(self, suspect: Str, position: Int) -> Bool {
  @at(position).has_doubt(suspect)
    or @claims.any(each => each.member == suspect and each.position == position)
}

pub fn Disputes.claim_at(self, position: Int) -> read Claim? { with_position(@claims, position) }

pub fn Disputes.ended_claim_at(self, position: Int) -> read Claim? {
  with_position(@ended, position)
}

fn with_position(claims: [Claim], position: Int) -> read Claim? {
  claims.first_where(each => each.position == position)
}

// `spans` is by the position of a passage, in a writing that has `size` pieces.
pub fn Disputes.add_claim(edit self, made: Claim, spans: Map<Int, List<Span>>, size: Int) {
  claim has_only_added(old self, self, made.member)

  @marks.grow_to(size, Marks {})
  for at, covered in spans {
    @marks[at].covers.push(Cover { member: made.member, claimed_at: made.position, spans: covered })
  }

  @claims.push(made)
}

spec fn has_only_added(was: Disputes, now: Disputes, member: Str) -> Bool {
  every at: Int {
    now.at(at).recredits == was.at(at).recredits and every cover in now.at(at).covers {
      cover.member == member or was.at(at).covers.has(cover)
    }
  }
}

// The suspect and the position of each doubt that the writing's own credits don't have.
pub fn Disputes.doubts(self) -> List<(Text, Int)> {
  claim every (suspect, position) in result { @has_doubt(suspect, position) }
  claim every suspect: Text {
    every position: Int {
      not @has_doubt(suspect, position) or result.has((suspect, position))
    }
  }

  @passage_doubts() + @claims.map(each => (each.member, each.position))
}

// Those of them that aren't claims.
pub fn Disputes.passage_doubts(self) -> List<(Text, Int)> {
  claim every (suspect, position) in result { @at(position).has_doubt(suspect) }
  claim every suspect: Text {
    every position: Int {
      not @at(position).has_doubt(suspect) or result.has((suspect, position))
    }
  }

  var found = List<(Text, Int)>()
  for position, marks in @marks {
    invariant every suspect: Text {
      every at in 0..position {
        not @marks[at].has_doubt(suspect) or found.has((suspect, at))
      }
    }

    for recredit in marks.recredits {
      if recredit.writer is not none { found.push((recredit.member, position)) }
    }
  }

  found
}

// Everyone whom these name, in no order and perhaps more than once.
pub fn Disputes.parties(self) -> List<Text> {
  claim every member: Text { result.has(member) == @names(member) }

  @claims.map(each => each.member)
    + @ended.map(each => each.member)
    + @marks.flat_map(marks => marks.parties())
}

fn Marks.parties(self) -> List<Text> {
  claim every member: Text { result.has(member) == @names(member) }

  @objected_to + @covers.map(cover => cover.member) + @recredits.flat_map(each => each.parties())
}

pub spec fn Disputes.names(self, member: Str) -> Bool {
  any each in @claims { each.member == member }
    or any each in @ended { each.member == member }
    or any marks in @marks { marks.names(member) }
}

spec fn Marks.names(self, member: Str) -> Bool {
  any each in @objected_to { each == member }
    or any cover in @covers { cover.member == member }
    or any each in @recredits { each.member == member or each.writer == member }
}

// What's left once this member has canceled.
pub fn Disputes.without(self, member: Str) -> Disputes {
  claim result.is_all_but(self, member)

  Disputes {
    marks: @marks.map(marks => Marks {
      recredits: marks.recredits.filter(recredit => recredit.member != member),
      objected_to: marks.objected_to.filter(suspect => suspect != member),
      covers: marks.covers.filter(cover => cover.member != member),
    }),
    claims: @claims.filter(each => each.member != member),
    ended: @ended.filter(each => each.member != member),
  }
}

// These have every dispute in `was` that's about anyone else, and no others.
pub spec fn Disputes.is_all_but(self, was: Disputes, member: Str) -> Bool {
  every each: Claim {
    @claims.has(each) == (was.claims.has(each) and each.member != member)
      and @ended.has(each) == (was.ended.has(each) and each.member != member)
  } and every at: Int { @at(at).is_all_but(was.at(at), member) }
}

spec fn Marks.is_all_but(self, was: Marks, member: Str) -> Bool {
  every each: Recredit {
    @recredits.has(each) == (was.recredits.has(each) and each.member != member)
  }
    and every each: Cover {
      @covers.has(each) == (was.covers.has(each) and each.member != member)
    }
}

// What's left once the claim with this position is no longer upheld, of a writing that copied it.
pub fn Disputes.without_copies_of(self, position: Int) -> Disputes {
  claim every at: Int {
    result.at(at).covers == @at(at).covers
      and every each in result.at(at).recredits { @at(at).recredits.has(each) }
  }

  claim every suspect: Text {
    every at: Int { not result.has_doubt(suspect, at) or @has_doubt(suspect, at) }
  }

  Disputes {
    ..self,
    marks: @marks.map(marks => {
      copied = marks.recredits.first_where(each => each.claimed_at == position) else return marks
      Marks {
        ..marks,
        recredits: marks.recredits.filter(each => each.claimed_at != position),
        objected_to: marks.objected_to.filter(suspect => suspect != copied.member),
      }
    }),
  }
}
