// Private messages, and the inboxes that they're delivered to. An inbox holds the ids of writings
// and no copies of them, so whatever a departure does to a writing shows there too.
import error
import json { Json }
import server/http { Created, Reply, Request, Response, SignedIn }
import server/members { Members }
import server/verbs { Verbs }
import ./access
import ./hiding
import ./paging { Paging }
import ./state { database, Delivery, DeliveryKind, State, Writing }
import ./writings { Body }

pub fn add_routes(edit router: http.Router<Text>) {
  router.write("POST /messages", send)
  router.read("GET /sent", list_sent)
  router.read("GET /inbox", list)
  router.write("PUT /inbox/:id/read", mark_read)
}

pub fn deliver(edit state: State, member: Str, take delivery: Delivery) {
  id = state.inboxes.count_under(member) + 1  // Nothing is removed until the member has gone.
  state.inboxes.insert((member, id), delivery)
}

data NewMessage is Json { to: Text, body: Body }
data Sent is Json { id: Int }

fn send(caller: SignedIn<Text>, request: Request, new: NewMessage) -> Response {
  database.write(request, caller, (state, tx) => {
    // A name is only a handle here, even if it looks like an email address.
    to = error.found(tx.members.any_by_name(new.to)).id
    if state.is_away(to) { fail error.not_found() }
    id = writings.add(edit state, tx, :message(to), new.body)
    deliver(edit state, to, Delivery { kind: :message, at: tx.now, writings: [id] })
    Created(Sent { id }).respond()
  })
}

data SentView { id: Int, to: Text?, at: Moment, body: Text }
data SentList { messages: List<SentView>, next: Text? }
SentView is Json { writes_null = true }
SentList is Json { writes_null = true }

fn list_sent(caller: SignedIn<Text>, request: Request, paging: Paging) -> SentList {
  claim if succeeds {
    any view_sent(sender: id) returned view { id == caller.id and identical(view, result) }
  }

  people = database.members()
  database.read(request, state => view_sent(state, people, caller.id, paging))
}

fn view_sent(state: State, people: Members, sender: Str, paging: Paging) -> SentList {
  claim every message in result.messages {
    message.body == hiding.shown_text(state, message.id)
      and state.writings.row(message.id) is some(writing)
      and writing.author == sender
  }

  rows = state.writings.all_with_key(it => it.sender, sender).reversed()
  prove every id: Int {
    if rows.plan.rows.get(id) is not none { state.writings.row(id)?.author == sender }
  }

  page =
    rows.page(paging.from, paging.limit, (id, writing) => view_message(state, people, id, writing))
  SentList { messages: page.items, next: page.next }
}

fn view_message(state: State, people: Members, id: Int, writing: Writing) -> SentView? {
  claim if result is some(view) { view.id == id and view.body == hiding.shown_text(state, id) }

  :message(recipient) = writing.place else panic("only messages have a sender")
  to = access.shown_name(state, people, recipient)
  SentView { id, to, at: writing.at, body: hiding.shown_text(state, id) }
}

data EntryView { id: Int, thread: Int?, author: Text?, body: Text }

data DeliveryView {
  id: Int,
  kind: DeliveryKind,
  at: Moment,
  is_unread: Bool,
  entries: List<EntryView>,
}

data InboxView { unread: Int, items: List<DeliveryView>, next: Text? }
EntryView is Json { writes_null = true }
InboxView is Json { writes_null = true }

fn list(caller: SignedIn<Text>, request: Request, paging: Paging) -> InboxView {
  claim if succeeds {
    any view_inbox(member: id) returned view { id == caller.id and identical(view, result) }
  }

  people = database.members()
  database.read(request, state => view_inbox(state, people, caller.id, paging))
}

fn view_inbox(state: State, people: Members, member: Str, paging: Paging) -> InboxView {
  // This covers messages and digests alike.
  claim every item in result.items {
    every entry in item.entries { entry.body == hiding.shown_text(state, entry.id) }
  }

  rows = state.inboxes.all().under(member).reversed()
  page = rows.page(
    paging.from,
    paging.limit,
    (key, delivery) => view_delivery(state, people, key.1, delivery),
  )

  unread = state.inboxes.all().under(member).values().count(delivery => is_unread(state, delivery))
  InboxView { unread, items: page.items, next: page.next }
}

fn view_delivery(state: State, people: Members, id: Int, delivery: Delivery) -> DeliveryView? {
  claim if result is some(item) {
    every entry in item.entries {
      delivery.writings.has(entry.id) and entry.body == hiding.shown_text(state, entry.id)
    }
  }

  entries = delivery.writings.filter_map(writing => view_entry(state, people, writing))
  if entries.is_empty() { return none }
  Delivery { kind, at, .. } = delivery
  DeliveryView { id, kind, at, is_unread: is_unread(state, delivery), entries }
}

fn view_entry(state: State, people: Members, id: Int) -> EntryView? {
  claim if result is some(entry) {
    entry.id == id
      and entry.body == hiding.shown_text(state, id)
      and (entry.author is none or not state.is_away(state.author_of(id)))
  }

  Writing { author, place, .. } = state.writing(id)
  if state.is_away(author) and not hiding.has_words_left(state, id) { return none }
  EntryView {
    id,
    thread: if place is :post(thread) { thread } else { none },
    author: access.shown_name(state, people, author),
    body: hiding.shown_text(state, id),
  }
}

// As in a thread, nothing by a member who is away counts as unread.
fn is_unread(state: State, delivery: Delivery) -> Bool {
  not delivery.is_read and delivery.writings.any(id => not state.is_away(state.author_of(id)))
}

fn mark_read(caller: SignedIn<Text>, request: Request, id: Int) -> Response {
  database.write(request, caller, (state, tx) => {
    is_there = state.inboxes.update((tx.user_id, id), delivery => { delivery.is_read = true })
    if not is_there { fail error.not_found() }
    http.empty(204)
  })
}
