// Saving what members write.
import error
import server/saved_state { Tx }
import ./access
import ./disputes { Disputes, Marks }
import ./draft
import ./markup
import ./quotations
import ./tracing
import ./state { Place, State, Writing }

pub type Body = Text where it.size <= 20_000, not it.is_blank(), "can't be blank"

// Saves a text by the member who is making this change, and returns its id.
pub fn add(edit state: State, tx: Tx, place: Place, text: Str) -> Int {
  access.check_staying(state, tx.user_id)
  traced = tracing.trace(state, tx.user_id, text) catch e {
    fail match e {
      markup.Unbalanced(_) => error.bad_request("the quote tags don't pair up", code: "bad_quote")
      draft.UnknownSource(_) =>
        error.bad_request("a quote's source wasn't found", code: "bad_quote")
      quotations.HiddenSource(_) =>
        error.conflict("only what's still shown of that can be quoted", code: "quotes_hidden")
    }
  }

  // Words that are marked as someone's can't be stored again once that person has gone.
  for piece in traced.pieces {
    if piece is :passage(_, :misquote(writer, quoted, _))
        and writer == tx.user_id
        and state.is_gone(quoted) {
      fail error.conflict("that quotes someone who has left", code: "author_gone")
    }
  }

  id = state.writings.size() + 1  // No row is ever removed.
  state.writings.insert(id, Writing {
    author: tx.user_id,
    place,
    at: tx.now,
    pieces: traced.pieces,
  })

  if not traced.recredits.is_empty() {
    marks = List.filled_by(traced.pieces.size, at => Marks {
      recredits: traced.recredits.get(at) else [],
    })

    state.disputes.put(id, Disputes { marks })
  }

  id
}
