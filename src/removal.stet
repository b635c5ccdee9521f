// What a departure hides. Nothing is stored for that: readers' views are worked out from each
// passage's credit and from who is away, so asking to leave and canceling take effect at once.
import ./credit { Credit }
import ./pieces { Piece }
import ./state { State }

pub fn is_hidden(state: State, credit: Credit) -> Bool {
  match credit {
    :sure(first) | :echo(first, _) => state.is_away(first)
    :misquote(writer, quoted, _) => state.is_away(writer) or state.is_away(quoted)
  }
}

// A writing as its readers see it.
pub fn shown(state: State, id: Int) -> List<Piece> {
  state.writing(id).pieces.map(piece => {
    if piece is :passage(_, credit) and is_hidden(state, credit) { :removed } else { piece }
  })
}

pub fn shown_text(state: State, id: Int) -> Text { pieces.render(shown(state, id)) }

// What a departing member wrote is worth showing only if it has someone else's words.
pub fn has_words_left(state: State, id: Int) -> Bool {
  shown(state, id).any(piece => piece is :passage(_, _))
}
