// A plain model of what each route replies, on top of plain_forum.tests. It's written from NOTES.md
// and README.md.
import json { Json }
import ./plain_forum { Forum, is_shown, untagged }
import ./plain_text { Member, spell }

pub type Place = title | post(thread: Int, reply_to: Int?) | message

pub data Delivery { to: Member, ids: List<Int>, is_read: Bool = false }

pub data Site {
  forum: Forum = Forum {},
  places: List<Place> = [],  // one for each writing
  reactions: Set<(Int, Text, Member)> = Set(),
  marks: Map<(Member, Int), Int> = Map(),  // the last post that was read, by member and thread
  deliveries: List<Delivery> = [],
  subscribers: Map<Member, Int> = Map(),  // the last id before each one's next digest
  days_left: Map<Member, Int> = Map(),    // of each grace period
}

pub fn Site.ids_where(self, test: fn(Place) -> Bool) -> List<Int> {
  List.filled_by(@places.size, at => at + 1).filter(id => test(@places[id - 1]))
}

pub fn Site.posts_in(self, thread: Int) -> List<Int> {
  @ids_where(place => place is :post(id, _) and id == thread)
}

fn Site.author(self, id: Int) -> Member { @forum.writings[id - 1].author }

pub fn Site.is_by_leaver(self, id: Int) -> Bool { @forum.away.has(@author(id)) }

fn Site.name(self, member: Member) -> Text? {
  if @forum.away.has(member) { none } else { member.name }
}

fn Site.has_words(self, id: Int) -> Bool {
  @forum.writings[id - 1].words.any(word => is_shown(word, @forum.away))
}

fn Site.reply_to(self, id: Int) -> Int? {
  if @places[id - 1] is :post(_, parent) { parent } else { none }
}

fn Site.is_kept(self, thread: Int, id: Int) -> Bool {
  not @is_by_leaver(id)
    or @has_words(id)
    or (@reply_to(id) is none and @has_words(thread))
    or @posts_in(thread).any(other => @reply_to(other) == id and @is_kept(thread, other))
}

pub fn Site.next_day(edit self) {
  for member, after in copy @subscribers {
    posts = @ids_where(place => place is :post(_, _))
    ids = posts.filter(id => id > after and @author(id) != member).last_items(10)
    if not ids.is_empty() { @deliveries.push(Delivery { to: member, ids }) }
    @subscribers[member] = @places.size
  }

  for member, days in copy @days_left {
    @days_left[member] = days - 1
    if days == 1 { _ = @forum.gone.add(member) }
  }

  @forum.erase()
}

pub data Summary { id: Int, title: Text, author: Text?, posts: Int, unread: Int }
pub data Threads { threads: List<Summary> }
pub Threads is Json

pub fn Site.threads(self, reader: Member) -> Threads {
  threads = @ids_where(place => place is :title).reversed().filter_map(id => {
    shown = try @thread(id)
    mark = @marks.get((reader, id)) else 0
    unread = @posts_in(id)
      .count(post => post > mark and @author(post) != reader and not @is_by_leaver(post))
    some(Summary {
      id,
      title: shown.title,
      author: @name(@author(id)),
      posts: shown.posts.size,
      unread,
    })
  })

  Threads { threads }
}

pub data Post { id: Int, reply_to: Int?, author: Text?, body: Text, reactions: Map<Text, Int> }
pub data Thread { title: Text, posts: List<Post> }
pub Thread is Json

pub fn Site.thread(self, thread: Int) -> Thread? {
  posts = @posts_in(thread).filter(id => @is_kept(thread, id)).map(id => {
    var reactions = Map<Text, Int>()
    for (post, kind, member) in @reactions {
      if post == id and not @forum.away.has(member) and not @is_by_leaver(id) {
        reactions.increment(kind)
      }
    }

    Post {
      id,
      reply_to: @reply_to(id),
      author: @name(@author(id)),
      body: @forum.shown(id),
      reactions,
    }
  })

  if posts.is_empty() { none } else { Thread { title: @forum.shown(thread), posts } }
}

pub data Entry { id: Int, author: Text?, body: Text }
pub data Item { id: Int, is_unread: Bool, entries: List<Entry> }
pub data Inbox { unread: Int, items: List<Item> }
pub Inbox is Json

pub fn Site.inbox(self, reader: Member) -> Inbox {
  var items = List<Item>()
  for at, delivery in @deliveries.filter(delivery => delivery.to == reader) {
    entries = delivery.ids
      .filter(id => not @is_by_leaver(id) or @has_words(id))
      .map(id => Entry { id, author: @name(@author(id)), body: @forum.shown(id) })
    is_unread = not delivery.is_read and entries.any(entry => entry.author is not none)
    if not entries.is_empty() { items.insert(0, Item { id: at + 1, is_unread, entries }) }
  }

  Inbox { unread: items.count(item => item.is_unread), items }
}

pub data Message { id: Int, to: Text?, body: Text }
pub data Sent { messages: List<Message> }
pub Sent is Json

pub fn Site.sent(self, reader: Member) -> Sent {
  ids = @ids_where(place => place is :message).filter(id => @author(id) == reader).reversed()
  Sent {
    messages: ids.map(id => {
      to = @forum.writings[id - 1].to else panic("it's a message")
      Message { id, to: @name(to), body: @forum.shown(id) }
    }),
  }
}

pub data Change { id: Int, is_own: Bool, before: Text, after: Text, doubtful: List<Text> }
pub data Changes { changes: List<Change> }
pub Changes is Json

pub data Preview {
  own_writings: Int,
  others_writings: Int,
  others_private: Int,
  doubtful_passages: Int,
  reactions: Int,
}

pub Preview is Json

pub fn Site.preview(self, reader: Member) -> (Preview, Changes) {
  (staying, leaving) =
    (@forum.away.difference(Set.of([reader])), @forum.away.union(Set.of([reader])))
  undecided = @forum.doubts(reader).filter(doubt => doubt.is_kept is none)
  var changes = List<Change>(), others_private = 0
  for at, writing in @forum.writings {
    if writing.words.all(word => is_shown(word, staying) == is_shown(word, leaving)) { continue }
    if not writing.may_be_read_by(reader) {
      others_private += 1
      continue
    }

    doubtful = undecided.filter_map(doubt => {
      if doubt.id != at + 1 or doubt.claimed is not none { return none }
      words = writing.words.filter(word => word.owner is not none and word.passage == doubt.passage)
      if not words.any(word => is_shown(word, staying)) { return none }
      some(untagged(words, word => is_shown(word, staying)))
    })

    changes.push(Change {
      id: at + 1,
      is_own: writing.author == reader,
      before: spell(writing.words, word => is_shown(word, staying)),
      after: spell(writing.words, word => is_shown(word, leaving)),
      doubtful,
    })
  }

  summary = Preview {
    own_writings: changes.count(change => change.is_own),
    others_writings: changes.count(change => not change.is_own),
    others_private,
    doubtful_passages: undecided.size,
    reactions: @reactions.count(((_, _, member)) => member == reader),
  }

  (summary, Changes { changes })
}

pub data Removal { id: Int, body: Text }
pub data Removals { removals: List<Removal> }
pub Removals is Json

pub fn Site.removals(self, reader: Member) -> Removals {
  ids = @ids_where(_ => true).filter(id => {
    @author(id) == reader
      and @forum.writings[id - 1].words.any(word => not @forum.takers(word).is_empty())
  })

  Removals { removals: ids.map(id => Removal { id, body: @forum.shown(id) }) }
}

pub data Claim { id: Int, text: Text, verdict: Text? }
pub data Claims { claims: List<Claim> }
pub Claims is Json

pub fn verdict(is_kept: Bool) -> Text {
  if is_kept { "keep" } else { "remove" }
}

pub fn Site.claims(self, reader: Member) -> Claims {
  Claims {
    claims: @forum.claims_by(reader)
      .map(doubt => Claim { id: doubt.id, text: doubt.text, verdict: doubt.is_kept.map(verdict) }),
  }
}
