// What claims and objections say about a writing. That's kept apart from its pieces, which don't
// change until someone has gone. So a cancellation only has to discard it, however much text it's
// about.
import ./credit { Credit, Recredit }
import ./holes { Shift, Span }

// The position of a piece, and an offset in its text.
pub type Point = (Int, Int)

pub data Occurrence { from: Point, to: Point }

// `shifts` has an item for each piece.
pub fn Occurrence.shifted(self, shifts: [Shift]) -> Occurrence {
  Occurrence {
    from: (@from.0, shifts[@from.0].start(@from.1)),
    to: (@to.0, shifts[@to.0].end(@to.1)),
  }
}

// `occurrences` has the places that its text can be read from.
pub data Claim { member: Text, position: Int, source: Int, occurrences: List<Occurrence> }

// What the claim with the position `claimed_at` covers of one passage.
pub data Cover { member: Text, claimed_at: Int, spans: List<Span> }

// What's said about one passage.
pub data Marks {
  recredits: List<Recredit> = [],  // at most one for each member

  // The suspects whose doubt here began as an objection.
  objected_to: List<Text> = [],

  covers: List<Cover> = [],
}

pub fn Marks.has_doubt(self, suspect: Str) -> Bool {
  @recredits.any(recredit => recredit.member == suspect and recredit.writer is not none)
}

// The members whose words the passage certainly is, given its stored credit. It has more than one
// if it's a copy of words that one member had, and another has claimed.
pub fn Marks.certain_writers(self, stored: Credit) -> List<Text> {
  var writers = @recredits.filter(each => each.writer is none).map(each => each.member)
  if stored is :sure(writer) and not @recredits.any(each => each.member == writer) {
    writers.push(writer)
  }

  writers
}

// `suspect` is one of the passage's certain writers.
pub fn Marks.add_objection(edit self, suspect: Str, objector: Str) {
  @objected_to.push(suspect)
  if @recredits.find_where(each => each.member == suspect) is some(at) {
    @recredits[at].writer = objector
  } else {
    @recredits.insert(0, Recredit { member: suspect, writer: objector })
  }
}

// `marks` has an item for each of the writing's pieces.
pub data Disputes { marks: List<Marks> = [], claims: List<Claim> = [] }

const no_marks = Marks {}

pub fn Disputes.at(self, position: Int) -> read Marks { @marks.get(position) else no_marks }

pub fn Disputes.is_empty(self) -> Bool {
  @claims.is_empty() and @marks.all(marks => marks == no_marks)
}

pub fn Disputes.has_doubt(self, suspect: Str, position: Int) -> Bool {
  @at(position).has_doubt(suspect)
    or @claims.any(each => each.member == suspect and each.position == position)
}

// The suspect and the position of each doubt that the writing's own credits don't have.
pub fn Disputes.doubts(self) -> List<(Text, Int)> {
  var found = List<(Text, Int)>()
  for position, marks in @marks {
    for recredit in marks.recredits {
      if recredit.writer is not none { found.push((recredit.member, position)) }
    }
  }

  found + @claims.map(each => (each.member, each.position))
}

// Everyone whom these name, in no order and perhaps more than once.
pub fn Disputes.parties(self) -> List<Text> {
  @claims.map(each => each.member) + @marks.flat_map(marks => {
    marks.objected_to + marks.recredits.flat_map(recredit => recredit.parties())
  })
}

// What's left once this member has canceled.
pub fn Disputes.without(self, member: Str) -> Disputes {
  Disputes {
    marks: @marks.map(marks => Marks {
      recredits: marks.recredits.filter(recredit => recredit.member != member),
      objected_to: marks.objected_to.filter(suspect => suspect != member),
      covers: marks.covers.filter(cover => cover.member != member),
    }),
    claims: @claims.filter(each => each.member != member),
  }
}

// What's left once the claim with this position is no longer upheld, of a writing that copied it.
pub fn Disputes.without_copies_of(self, position: Int) -> Disputes {
  Disputes {
    ..self,
    marks: @marks.map(marks => {
      copied = marks.recredits.first_where(each => each.claimed_at == position) else return marks
      Marks {
        ..marks,
        recredits: marks.recredits.filter(each => each.claimed_at != position),
        objected_to: marks.objected_to.filter(suspect => suspect != copied.member),
      }
    }),
  }
}
