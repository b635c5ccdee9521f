// Repairs a thread: decides which of a departing member's posts are dropped, and which stay as
// placeholders so that the replies to them still have something to hang from.
import ./hiding
import ./state { State }

// A post has content unless its author is away and nobody else's words are in it.
data Entry { id: Int, reply_to: Int?, has_content: Bool }

// The ids of the posts that a thread's readers see. A thread that has none isn't shown at all.
pub fn shown_posts(state: State, thread: Int) -> Set<Int> {
  entries = state.posts.all().under(thread).map(row => {
    (id, post) = (row.key().1, row.value())
    has_content = not state.is_away(post.author)
      or hiding.has_words_left(state, id)
      or (post.reply_to is none and hiding.has_words_left(state, thread))
    Entry { id, reply_to: post.reply_to, has_content }
  })

  with_ancestors(entries)
}

// A reply comes after its parent, so one pass from the end finds every ancestor.
fn with_ancestors(entries: [Entry]) -> Set<Int> {
  claim every entry in entries {
    if entry.has_content { result.has(entry.id) }
  }

  claim if is_in_order(entries) {
    every entry in entries { has_parent(result, entry) }
  }

  var shown = Set<Int>()
  for at, entry in reverse entries {
    invariant if is_in_order(entries) {
      every i in at..entries.size { has_parent(shown, entries[i]) }
    }

    if entry.has_content { shown.add(entry.id) }
    if shown.has(entry.id) and entry.reply_to is some(parent) { shown.add(parent) }
  }

  shown
}

// A rule on the stored posts keeps them like this.
spec fn is_in_order(entries: [Entry]) -> Bool {
  every i in 0..entries.size {
    (if entries[i].reply_to is some(parent) { parent < entries[i].id })
      and every j in 0..i { entries[j].id < entries[i].id }
  }
}

spec fn has_parent(shown: Set<Int>, entry: Entry) -> Bool {
  if shown.has(entry.id) and entry.reply_to is some(parent) { shown.has(parent) } else { true }
}
