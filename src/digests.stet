// A daily digest of new posts, delivered to the inbox of each member who asks for it.
import server/http { Request, Response, SignedIn }
import server/jobs
import server/saved_state { Tx }
import server/verbs { Verbs }
import ./inbox
import ./state { database, Delivery, State, Subscription }

const period = 24h
const most_posts = 10

pub fn add_routes(edit router: http.Router<Text>) {
  router.write("PUT /digest", subscribe)
  router.write("DELETE /digest", unsubscribe)
  router.background(
    () => jobs.when_due(database, state => state.subscriptions.times(it => it.due), send)
  )
}

fn subscribe(caller: SignedIn<Text>, request: Request) -> Response {
  database.write(request, caller, (state, tx) => {
    if not state.subscriptions.has(tx.user_id) {
      subscription = Subscription { after: state.writings.size(), due: tx.now + period }
      state.subscriptions.insert(tx.user_id, subscription)
    }

    http.empty(204)
  })
}

fn unsubscribe(caller: SignedIn<Text>, request: Request) -> Response {
  database.write(request, caller, (state, tx) => {
    state.subscriptions.remove(tx.user_id)
    http.empty(204)
  })
}

fn send(edit state: State, edit tx: Tx, member: Str) {
  last = state.subscriptions.get(member) else panic("a row that's due is there")
  posts = newest_posts(state, member, last.after)
  if not posts.is_empty() {
    inbox.deliver(edit state, member, Delivery { kind: :digest, at: tx.now, writings: posts })
  }

  state.subscriptions.put(member, Subscription {
    after: state.writings.size(),
    due: last.due + period,
  })
}

// Posts that are hidden for now are included, so that they appear if their author cancels.
fn newest_posts(state: State, reader: Str, after: Int) -> List<Int> {
  var ids = List<Int>()
  for row in state.writings.all().after(after).reversed() {
    writing = row.value()
    if writing.place is :post(_) and writing.author != reader { ids.push(row.key()) }
    if ids.size == most_posts { break }
  }

  ids.reversed()
}
