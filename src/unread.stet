// How far each member has read in each thread. A mark is a post's id and not a count, so it stays
// right when posts are hidden or come back.
import error
import json { Json }
import server/http { Request, Response, SignedIn }
import server/verbs { Verbs }
import ./state { database, State }

pub fn add_routes(edit router: http.Router<Text>) {
  router.write("PUT /threads/:id/read", mark_read)
}

// A member's own posts don't count, and nor do those of anyone who is away.
pub fn count(state: State, member: Str, thread: Int) -> Int {
  last_read = state.read_marks.get((member, thread)) else 0
  later = state.posts.all().under(thread).after((thread, last_read)).values()
  later.count(post => post.author != member and not state.is_away(post.author))
}

data Mark is Json { through: Int }

fn mark_read(caller: SignedIn<Text>, request: Request, id: Int, mark: Mark) -> Response {
  database.write(request, caller, (state, tx) => {
    _ = error.found(state.threads.get(id))
    error.check(state.posts.has((id, mark.through)), "through isn't a post in this thread")
    state.read_marks.put((tx.user_id, id), mark.through)
    http.empty(204)
  })
}
