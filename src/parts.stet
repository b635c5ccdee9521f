// A writing together with its disputes, in the form that new texts are matched with.
import ./credit { Recredit }
import ./pieces { Piece }
import ./removal
import ./state { State }

// These have an item for each part.
pub data Parts { id: Int, pieces: List<Piece>, recredits: List<List<Recredit>> }

pub fn Parts.new(state: State, id: Int) -> Parts {
  (stored, disputed) = (state.writing(id).pieces, state.disputes_in(id))
  Parts {
    id,
    recredits: List.filled_by(stored.size, at => disputed.at(at).recredits),
    pieces: stored,
  }
}

// The parts as readers see them.
pub fn Parts.shown(self, state: State) -> List<Piece> {
  List.filled_by(@pieces.size, at => {
    :passage(_, credit) = @pieces[at] else return @pieces[at]
    if removal.is_withheld(state, @id, at, credit, @recredits[at]) { :removed } else { @pieces[at] }
  })
}
