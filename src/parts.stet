// A writing together with its disputes, in the form that texts are matched with. Its passages are
// cut at their placeholders, and around the words of each claim that's upheld.
import ./credit { Recredit }
import ./disputes { Cover, Point }
import ./hiding
import ./matching { Source }
import ./pieces { Piece }
import ./state { State }

// Each list has an item for each part. `starts` says where it is in the stored pieces.
pub data Parts {
  id: Int,
  pieces: List<Piece> = [],
  recredits: List<List<Recredit>> = [],
  starts: List<Point> = [],
}

pub fn Parts.new(state: State, id: Int) -> Parts {
  disputed = state.disputes_in(id)
  var parts = Parts { id }
  for position, piece in take state.writing(id).pieces {
    marks = disputed.at(position)
    upheld = marks.covers.filter(cover => hiding.is_upheld(state, id, cover))
    if upheld.is_empty() and not piece.has_hole() {
      parts.push((position, 0), piece, marks.recredits)
    } else {
      parts.push_cut(position, piece, marks.recredits, upheld)
    }
  }

  parts
}

fn Parts.push(edit self, start: Point, take piece: Piece, take recredits: List<Recredit>) {
  @pieces.push(piece)
  @recredits.push(recredits)
  @starts.push(start)
}

fn Parts.push_cut(edit self, position: Int, piece: Piece, recredits: [Recredit], upheld: [Cover]) {
  spans = upheld.flat_map(cover => cover.spans)
  for (offset, part) in take piece.cut(
    spans.map(span => span.start) + spans.map(span => span.end)
  ) {
    @push((position, offset), part, copy recredits)
  }

  for cover in upheld {
    for span in cover.spans {
      first = @starts.partition_point(start => start < (position, span.start))
      end = @starts.partition_point(start => start < (position, span.end))
      for edit added in @recredits[first..end] {
        added.push(Recredit { member: cover.member, writer: none, claimed_at: cover.claimed_at })
      }
    }
  }
}

pub fn Parts.source(self, state: State) -> Source {
  Source(state.author_of(@id), @pieces, @recredits)
}

// The parts as readers see them.
pub fn Parts.shown(self, state: State) -> List<Piece> {
  List.filled_by(@pieces.size, at => {
    :passage(_, credit) = @pieces[at] else return @pieces[at]
    is_hidden = hiding.is_withheld(state, @id, @starts[at].0, credit, @recredits[at])
    if is_hidden { :removed } else { @pieces[at] }
  })
}
