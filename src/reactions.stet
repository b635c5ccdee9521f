// Reactions to posts. Totals are counted as they're read, so they follow departures and
// cancellations.
import error
import json
import server/http { Request, Response, SignedIn }
import server/verbs { Verbs }
import ./access
import ./state { database, Reaction, State }

pub fn add_routes(edit router: http.Router<Text>) {
  router.write("PUT /posts/:id/reactions/:kind", add)
  router.write("DELETE /posts/:id/reactions/:kind", remove)
}

type Kind = like | thanks | hug
Kind is json.Json

// The number of each kind that a post has. A departing member's post has none.
pub fn totals(state: State, post: Int, author: Str) -> Map<Text, Int> {
  claim if state.is_away(author) { result.is_empty() }
  claim every kind: Text {
    state.is_away(author)
      or (result.get(kind) else 0) == counted(state, post).count(key => key.1 == kind)
  }

  var counts = Map<Text, Int>()
  if state.is_away(author) { return counts }
  keys = counted(state, post)
  for at, (_, kind, _) in keys {
    invariant every other: Text {
      (counts.get(other) else 0) == keys[..at].count(key => key.1 == other)
    }

    counts.increment(kind)
  }

  counts
}

// The keys of the reactions to this post by members who are staying, each once.
fn counted(state: State, post: Int) -> List<(Int, Text, Text)> {
  claim result.all_distinct(key => key)
  claim every key: (Int, Text, Text) {
    result.has(key)
      == (key.0 == post
        and state.reactions.row(key) is not none
        and state.departures.row(key.2) is none)
  }

  state.reactions.all().under(post).keys().filter(((_, _, member)) => not state.is_away(member))
}

fn add(caller: SignedIn<Text>, request: Request, id: Int, kind: Kind) -> Response {
  database.write(request, caller, (state, tx) => {
    access.check_staying(state, tx.user_id)
    post = error.found(state.writings.get(id))
    if post.place is not :post(_) or state.is_away(post.author) { fail error.not_found() }
    state.reactions.put((id, kind.name, tx.user_id), Reaction {})
    http.empty(204)
  })
}

fn remove(caller: SignedIn<Text>, request: Request, id: Int, kind: Kind) -> Response {
  database.write(request, caller, (state, tx) => {
    state.reactions.remove((id, kind.name, tx.user_id))
    http.empty(204)
  })
}
