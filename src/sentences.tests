// Passes whole sentences around, and checks that each is hidden and erased with whoever wrote it. A
// Script just remembers who that was, so unlike the plain model it has no rules about matching.
import ./bare
import ./hiding
import ./samples { numbered }
import ./state { State }

type Member = ann | bo | cy | di

// A quotation or a paste is of a whole post, and comes with a new sentence.
type Step =
  | write(Member, is_long: Bool)
  | quote(Member, post: u8, is_long: Bool)
  | paste(Member, post: u8)
  | leave(Member)
  | cancel(Member)
  | erase(Member)

type Part = tag(Text) | sentence(text: Text, by: Member, is_long: Bool)

type Script { posts: List<List<Part>> = [], away: Set<Member> = Set(), gone: Set<Member> = Set() }

// No two sentences have a word in common.
fn Script.new_sentence(self, by: Member, is_long: Bool) -> Part {
  words = numbered(1, if is_long { 16 } else { 2 }, "{by}{@posts.size}word")
  :sentence("{words}.", by, is_long)
}

// The post without these members' sentences.
fn text_without(post: [Part], members: Set<Member>) -> Text {
  var text = post
    .map(part => match part {
      :tag(tag) => tag
      :sentence(words, by, _) => if members.has(by) { "[removed]" } else { words }
    })
    .join(" ")

  while text.contains("[removed] [removed]") {
    text = text.replace("[removed] [removed]", "[removed]")
  }

  text
}

// A quotation of a short sentence that's hidden is refused, so it's quoted as it's shown.
fn Script.quotable(self, post: [Part]) -> List<Part> {
  post.map(part => {
    if part is :sentence(_, by, false) and @away.has(by) { Part.tag("[removed]") } else { part }
  })
}

fn Script.post(edit self, edit state: State, by: Member, post: List<Part>) {
  if @away.has(by) { return }
  _ = bare.post(edit state, by.name, text_without(post, @gone))
  @posts.push(post)
}

fn Script.take_step(edit self, edit state: State, step: Step) {
  match step {
    :write(by, is_long) => @post(edit state, by, [@new_sentence(by, is_long)])
    :quote(by, choice, is_long) => {
      at = Int(choice) % @posts.size
      quoted = [Part.tag("[quote={at + 1}]")] + @quotable(@posts[at]) + [Part.tag("[/quote]")]
      @post(edit state, by, quoted + [@new_sentence(by, is_long)])
    }
    :paste(by, choice) => {
      // Only a long sentence is promised to be found without its tags.
      pasted = @posts[Int(choice) % @posts.size].filter(part => part is :sentence(_, _, true))
      @post(edit state, by, [@new_sentence(by, false)] + pasted)
    }
    :leave(member) => if @away.add(member) { bare.ask_to_leave(edit state, member.name) }
    :cancel(member) => if not @gone.has(member) {
      @away.retain(other => other != member)
      state.departures.remove(member.name)
    }
    :erase(member) => {
      _ = @away.add(member)
      _ = @gone.add(member)
      bare.erase(edit state, member.name)
    }
  }
}

test "readers see, and the rows keep, exactly the sentences of those who stay" (steps: List<Step>) {
  var state = State {}, script = Script {}
  script.take_step(edit state, :write(:ann, true))
  for step in steps {
    script.take_step(edit state, step)
    for at, post in script.posts {
      expect hiding.shown_text(state, at + 1) == text_without(post, script.away)
      expect bare.stored_text(state, at + 1) == text_without(post, script.gone)
    }
  }
}
