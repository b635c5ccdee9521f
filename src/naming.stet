// Which writings a quotation's tags are taken to name. A member may quote a post that quotes
// someone else's message, and the words are then marked as that message's. Naming any other message
// must tell them nothing, so its tag is ignored.
import ./access
import ./markup { Quoted }
import ./pieces
import ./state { State }

// A text may have hundreds of tags, so this remembers its answers, and the tags that it has read.
pub type Naming {
  author: Text,
  answers: Map<Quoted, Quoted> = Map(),
  tags: Map<Int, Map<Int, List<Quoted>>> = Map(),  // by their writing, and then by what they name
}

pub fn Naming.new(author: Str) -> Naming { Naming { author } }

// Returns none if the author can't read the outer writing.
pub fn Naming.sources(edit self, state: State, quoted: Quoted) -> Quoted? {
  if not access.may_read_id(state, @author, quoted.outer) { return none }
  if access.may_read_id(state, @author, quoted.inner) { return quoted }
  if not @answers.has(quoted) {
    inner = if @is_passed_on(state, quoted) { quoted.inner } else { quoted.outer }
    @answers[quoted] = Quoted { ..quoted, inner }
  }

  @answers[quoted]
}

// Whether the outer text quotes the inner one. Anyone can put an id in a tag, so that counts only
// if the tag's writer could read the inner text, or took it from a text that passes it on in turn.
fn Naming.is_passed_on(edit self, state: State, quoted: Quoted) -> Bool {
  var pending: List<Int> = [quoted.outer], seen = Set<Int>()
  while pending.pop() is some(id) {
    by_inner = @tags.get_or_insert_by(id, () => {
      pieces.quotations(state.writing(id).pieces).group_by(tag => tag.inner)
    })

    tags = by_inner.get(quoted.inner) else continue
    writer = state.author_of(id)
    for Quoted { inner, outer } in tags {
      if access.may_read_id(state, writer, inner) { return true }
      if access.may_read_id(state, writer, outer) and seen.add(outer) { pending.push(outer) }
    }
  }

  false
}
