// How far each member has read in each thread. A mark is a post's id and not a count, so it stays
// right when posts are hidden or come back.
import error
import json { Json }
import server/http { Request, Response, SignedIn }
import server/verbs { Verbs }
import ./state { database, Post, State }

pub fn add_routes(edit router: http.Router<Text>) {
  router.write("PUT /threads/:id/read", mark_read)
}

// The posts after the member's mark, each once. Their own don't count, and nor do those of anyone
// who is away.
pub fn posts(state: State, member: Str, thread: Int) -> List<((Int, Int), Post)> {
  claim result.all_distinct(row => row.0)
  claim every (key, post) in result {
    state.posts.row(key) == post and is_unread(state, member, thread, key)
  }

  claim every key: (Int, Int) {
    if is_unread(state, member, thread, key) {
      any row in result { row.0 == key }
    }
  }

  last_read = state.read_marks.get((member, thread)) else 0
  var later = state.posts.all().under(thread).after((thread, last_read)).to_list()
  later.retain(((_, post)) => post.author != member and not state.is_away(post.author))
  later
}

spec fn is_unread(state: State, member: Str, thread: Int, key: (Int, Int)) -> Bool {
  key.0 == thread
    and key.1 > (state.read_marks.row((member, thread)) else 0)
    and state.posts.row(key) is some(post)
    and post.author != member
    and state.departures.row(post.author) is none
}

data Mark is Json { through: Int }

fn mark_read(caller: SignedIn<Text>, request: Request, id: Int, mark: Mark) -> Response {
  database.write(request, caller, (state, tx) => {
    _ = error.found(state.threads.get(id))
    error.check(state.posts.has((id, mark.through)), "through isn't a post in this thread")
    state.read_marks.put((tx.user_id, id), mark.through)
    http.empty(204)
  })
}
