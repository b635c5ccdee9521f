// Reactions to posts. Totals are counted as they're read, so they follow departures and
// cancellations.
import error
import json
import server/http { Request, Response, SignedIn }
import server/verbs { Verbs }
import ./access
import ./state { database, Reaction, State }

pub fn add_routes(edit router: http.Router<Text>) {
  router.write("PUT /posts/:id/reactions/:kind", add)
  router.write("DELETE /posts/:id/reactions/:kind", remove)
}

type Kind = like | thanks | hug
Kind is json.Json

// The number of each kind that a post has. A departing member's post has none.
pub fn totals(state: State, post: Int, author: Str) -> Map<Text, Int> {
  var counts = Map<Text, Int>()
  if state.is_away(author) { return counts }
  for (_, kind, member) in state.reactions.all().under(post).keys() {
    if not state.is_away(member) { counts.increment(kind) }
  }

  counts
}

fn add(caller: SignedIn<Text>, request: Request, id: Int, kind: Kind) -> Response {
  database.write(request, caller, (state, tx) => {
    access.check_staying(state, tx.user_id)
    post = error.found(state.writings.get(id))
    if post.place is not :post(_) or state.is_away(post.author) { fail error.not_found() }
    state.reactions.put((id, kind.name, tx.user_id), Reaction {})
    http.empty(204)
  })
}

fn remove(caller: SignedIn<Text>, request: Request, id: Int, kind: Kind) -> Response {
  database.write(request, caller, (state, tx) => {
    state.reactions.remove((id, kind.name, tx.user_id))
    http.empty(204)
  })
}
