// The routes for threads and their posts.
import error
import json { Json }
import server/http { Created, Reply, Request, Response, SignedIn }
import server/members { Members }
import server/saved_state { Tx }
import server/verbs { Verbs }
import ./access
import ./hiding
import ./outline
import ./paging { Paging }
import ./reactions
import ./state { database, Post, State, Thread }
import ./unread
import ./writings { Body }

pub fn add_routes(edit router: http.Router<Text>) {
  router.read("GET /threads", list)
  router.write("POST /threads", create)
  router.read("GET /threads/:id", show)
  router.write("POST /threads/:id/posts", add_reply)
}

data ThreadSummary { id: Int, title: Text, author: Text?, posts: Int, unread: Int }
data ThreadList { threads: List<ThreadSummary>, next: Text? }
ThreadSummary is Json { writes_null = true }
ThreadList is Json { writes_null = true }

fn list(caller: SignedIn<Text>, request: Request, paging: Paging) -> ThreadList {
  claim if succeeds {
    any view_threads(reader: id) returned view { id == caller.id and identical(view, result) }
  }

  people = database.members()
  database.read(request, state => view_threads(state, people, caller.id, paging))
}

fn view_threads(state: State, people: Members, reader: Str, paging: Paging) -> ThreadList {
  claim every thread in result.threads {
    thread.title == hiding.shown_text(state, thread.id)
      and (thread.author is none or not state.is_away(state.author_of(thread.id)))
      and thread.unread == unread.posts(state, reader, thread.id).size
  }

  page = state.threads.all().reversed().page(paging.from, paging.limit, (id, _) => {
    shown = outline.shown_posts(state, id)
    if shown.is_empty() { return none }
    some(ThreadSummary {
      id,
      title: hiding.shown_text(state, id),
      author: access.shown_name(state, people, state.author_of(id)),
      posts: shown.size,
      unread: unread.posts(state, reader, id).size,
    })
  })

  ThreadList { threads: page.items, next: page.next }
}

data PostView {
  id: Int,
  reply_to: Int?,
  author: Text?,
  at: Moment,
  body: Text,
  reactions: Map<Text, Int>,
}

data ThreadView { id: Int, title: Text, posts: List<PostView>, next: Text? }
PostView is Json { writes_null = true }
ThreadView is Json { writes_null = true }

fn show(_: SignedIn<Text>, request: Request, id: Int, paging: Paging) -> ThreadView {
  claim if succeeds {
    any view_thread returned view { identical(view, result) }
  }

  people = database.members()
  database.read(request, state => view_thread(state, people, id, paging))
}

fn view_thread(state: State, people: Members, id: Int, paging: Paging) -> ThreadView {
  claim if succeeds { result.title == hiding.shown_text(state, id) }
  claim if succeeds {
    every post in result.posts { post.body == hiding.shown_text(state, post.id) }
  }

  // Each post is one of this thread's, with its own parent and totals.
  claim if succeeds {
    every post in result.posts {
      state.posts.row((id, post.id)) is some(row)
        and post.reply_to == row.reply_to
        and identical(post.reactions, reactions.totals(state, post.id, row.author))
        and (post.author is none or not state.is_away(row.author))
    }
  }

  shown = outline.shown_posts(state, id)
  if shown.is_empty() { fail error.not_found() }
  page = state.posts.all().under(id).page(paging.from, paging.limit, ((_, post_id), _) => {
    view_post(state, people, shown, id, post_id)
  })

  ThreadView { id, title: hiding.shown_text(state, id), posts: page.items, next: page.next }
}

fn view_post(state: State, people: Members, shown: Set<Int>, thread: Int, id: Int) -> PostView? {
  claim if result is some(view) {
    view.id == id
      and state.posts.row((thread, id)) is some(post)
      and view.reply_to == post.reply_to
      and view.body == hiding.shown_text(state, id)
      and (view.author is none or not state.is_away(post.author))
      and identical(view.reactions, reactions.totals(state, id, post.author))
  }

  if not shown.has(id) { return none }
  post = state.posts.get((thread, id)) else panic("it's one of the thread's posts")
  PostView {
    id,
    reply_to: post.reply_to,
    author: access.shown_name(state, people, post.author),
    at: state.writing(id).at,
    body: hiding.shown_text(state, id),
    reactions: reactions.totals(state, id, post.author),
  }
}

type Title = Text where it.size <= 300, not it.is_blank(), "can't be blank"
data NewThread is Json { title: Title, body: Body }
data Started is Json { id: Int, post: Int }

fn create(caller: SignedIn<Text>, request: Request, new: NewThread) -> Response {
  database.write(request, caller, (state, tx) => {
    id = writings.add(edit state, tx, :title, new.title)
    post = add_post(edit state, tx, id, none, new.body)
    state.threads.insert(id, Thread { first_post: post })
    Created(Started { id, post }).respond()
  })
}

data NewReply is Json { body: Body, reply_to: Int? }
data Posted is Json { id: Int }

fn add_reply(caller: SignedIn<Text>, request: Request, id: Int, new: NewReply) -> Response {
  database.write(request, caller, (state, tx) => {
    thread = error.found(state.threads.get(id))
    parent = new.reply_to else thread.first_post
    error.check(state.posts.has((id, parent)), "reply_to isn't a post in this thread")
    Created(Posted { id: add_post(edit state, tx, id, parent, new.body) }).respond()
  })
}

fn add_post(edit state: State, tx: Tx, thread: Int, reply_to: Int?, body: Str) -> Int {
  id = writings.add(edit state, tx, :post(thread), body)
  state.posts.insert((thread, id), Post { author: tx.user_id, reply_to })
  id
}
