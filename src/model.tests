// Compares tracing, hiding and erasure with a model that's simply told who wrote each sentence.
import ./bare
import ./hiding
import ./samples { numbered }
import ./state { State }

type Member = ann | bo | cy | di

// A quotation or a paste is of a whole post, and comes with a new sentence.
type Step =
  | write(Member, is_long: Bool)
  | quote(Member, post: u8, is_long: Bool)
  | paste(Member, post: u8)
  | leave(Member)
  | cancel(Member)
  | erase(Member)

type Part = tag(Text) | sentence(text: Text, by: Member, is_long: Bool)

type Model { posts: List<List<Part>> = [], away: Set<Member> = Set(), gone: Set<Member> = Set() }

// No two sentences have a word in common.
fn Model.new_sentence(self, by: Member, is_long: Bool) -> Part {
  words = numbered(1, if is_long { 16 } else { 2 }, "{by}{@posts.size}word")
  :sentence("{words}.", by, is_long)
}

// The post without these members' sentences.
fn text_without(post: [Part], members: Set<Member>) -> Text {
  var text = post
    .map(part => match part {
      :tag(tag) => tag
      :sentence(words, by, _) => if members.has(by) { "[removed]" } else { words }
    })
    .join(" ")

  while text.contains("[removed] [removed]") {
    text = text.replace("[removed] [removed]", "[removed]")
  }

  text
}

// A quotation of a short sentence that's hidden is refused, so it's quoted as it's shown.
fn Model.quotable(self, post: [Part]) -> List<Part> {
  post.map(part => {
    if part is :sentence(_, by, false) and @away.has(by) { Part.tag("[removed]") } else { part }
  })
}

fn Model.post(edit self, edit state: State, by: Member, post: List<Part>) {
  if @away.has(by) { return }
  _ = bare.post(edit state, by.name, text_without(post, @gone))
  @posts.push(post)
}

fn Model.take_step(edit self, edit state: State, step: Step) {
  match step {
    :write(by, is_long) => @post(edit state, by, [@new_sentence(by, is_long)])
    :quote(by, choice, is_long) => {
      at = Int(choice) % @posts.size
      quoted = [Part.tag("[quote={at + 1}]")] + @quotable(@posts[at]) + [Part.tag("[/quote]")]
      @post(edit state, by, quoted + [@new_sentence(by, is_long)])
    }
    :paste(by, choice) => {
      // Only a long sentence is promised to be found without its tags.
      pasted = @posts[Int(choice) % @posts.size].filter(part => part is :sentence(_, _, true))
      @post(edit state, by, [@new_sentence(by, false)] + pasted)
    }
    :leave(member) => if @away.add(member) { bare.ask_to_leave(edit state, member.name) }
    :cancel(member) => if not @gone.has(member) {
      @away.retain(other => other != member)
      state.departures.remove(member.name)
    }
    :erase(member) => {
      _ = @away.add(member)
      _ = @gone.add(member)
      bare.erase(edit state, member.name)
    }
  }
}

test "readers see, and the rows keep, exactly what the model says" (steps: List<Step>) {
  var state = State {}, model = Model {}
  model.take_step(edit state, :write(:ann, true))
  for step in steps {
    model.take_step(edit state, step)
    for at, post in model.posts {
      expect hiding.shown_text(state, at + 1) == text_without(post, model.away)
      expect bare.stored_text(state, at + 1) == text_without(post, model.gone)
    }
  }
}
