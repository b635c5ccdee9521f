// A writing together with its disputes, in the form that texts are matched with. Its passages are
// cut into parts that have no placeholder inside them.
import ./credit { Recredit }
import ./disputes { Point }
import ./pieces { Piece }
import ./removal
import ./state { State }

// Each list has an item for each part. `starts` says where it is in the stored pieces.
pub data Parts {
  id: Int,
  pieces: List<Piece> = [],
  recredits: List<List<Recredit>> = [],
  starts: List<Point> = [],
}

pub fn Parts.new(state: State, id: Int) -> Parts {
  disputed = state.disputes_in(id)
  var parts = Parts { id }
  for position, piece in take state.writing(id).pieces {
    marks = disputed.at(position)
    if not piece.has_hole() {
      parts.push((position, 0), piece, marks.recredits)
      continue
    }

    for (offset, part) in take piece.cut([]) {
      parts.push((position, offset), part, marks.recredits)
    }
  }

  parts
}

fn Parts.push(edit self, start: Point, take piece: Piece, take recredits: List<Recredit>) {
  @pieces.push(piece)
  @recredits.push(recredits)
  @starts.push(start)
}

// The parts as readers see them.
pub fn Parts.shown(self, state: State) -> List<Piece> {
  List.filled_by(@pieces.size, at => {
    :passage(_, credit) = @pieces[at] else return @pieces[at]
    is_hidden = removal.is_withheld(state, @id, @starts[at].0, credit, @recredits[at])
    if is_hidden { :removed } else { @pieces[at] }
  })
}
