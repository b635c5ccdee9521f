// Shows a member what leaving would remove. It compares two copies of the State, one in which they
// stay and one in which they leave, so it can't disagree with the real thing.
import json { Json }
import server/http { Request, SignedIn }
import server/verbs { Verbs }
import ./access
import ./doubts
import ./hiding
import ./paging { Paging }
import ./pieces { Piece }
import ./state { database, State }

pub fn add_routes(edit router: http.Router<Text>) {
  router.read("GET /departure/preview", summarize)
  router.read("GET /departure/preview/changes", list_changes)
}

// `others_private` counts messages between other people, which aren't listed among the changes.
data Summary is Json {
  own_writings: Int = 0,
  others_writings: Int = 0,
  others_private: Int = 0,
  doubtful_passages: Int,
  reactions: Int,
}

fn summarize(caller: SignedIn<Text>, request: Request) -> Summary {
  database.read(request, state => {
    staying = hiding.if_staying(copy state, caller.id)
    leaving = hiding.if_leaving(copy state, caller.id)
    var summary = Summary {
      doubtful_passages: doubts.count_undecided(state, caller.id),
      reactions: state.reactions.count_by(it => it.member, caller.id),
    }

    var id = 0
    loop {
      id = state.next_naming(caller.id, id) else return summary
      if hiding.shown(staying, id) == hiding.shown(leaving, id) { continue }
      writing = state.writing(id)
      if writing.author == caller.id {
        summary.own_writings += 1
      } else if access.may_read(caller.id, writing) {
        summary.others_writings += 1
      } else {
        summary.others_private += 1
      }
    }
  })
}

type Kind = title | post | message

// `doubtful` has the passages that a moderator would decide, which are hidden in `after`.
data Change {
  id: Int,
  kind: Kind,
  thread: Int?,
  is_own: Bool,
  before: Text,
  after: Text,
  doubtful: List<Text>,
}

data ChangeList { changes: List<Change>, next: Text? }
Change is Json { writes_null = true }
ChangeList is Json { writes_null = true }

fn list_changes(caller: SignedIn<Text>, request: Request, paging: Paging) -> ChangeList {
  claim if succeeds {
    any view_changes(member: id) returned view { id == caller.id and identical(view, result) }
  }

  database.read(request, state => view_changes(state, caller.id, paging))
}

fn view_changes(state: State, member: Str, paging: Paging) -> ChangeList {
  claim every change in result.changes {
    is_fair(hiding.if_staying(state, member), hiding.if_leaving(state, member), member, change)
  }

  staying = hiding.if_staying(copy state, member)
  leaving = hiding.if_leaving(copy state, member)
  page = paging.by_id(
    after => state.next_naming(member, after),
    id => change_in(staying, leaving, member, id),
    change => change.before.size + change.after.size + change.doubtful.sum(text => text.size),
  )
  ChangeList { changes: page.items, next: page.next }
}

// A change has only words that the member could read if they stayed, and `after` is just what
// readers get once they leave.
spec fn is_fair(staying: State, leaving: State, member: Str, change: Change) -> Bool {
  readable = hiding.shown(staying, change.id)
  access.may_read(member, staying.writing(change.id))
    and change.before == hiding.shown_text(staying, change.id)
    and change.after == hiding.shown_text(leaving, change.id)
    and every text in change.doubtful { has_passage(readable, text) }
}

spec fn has_passage(shown: [Piece], text: Str) -> Bool {
  any piece in shown { piece is :passage(_, _) and piece.rendered() == text }
}

fn change_in(staying: State, leaving: State, member: Str, id: Int) -> Change? {
  claim if result is some(change) { is_fair(staying, leaving, member, change) }

  writing = staying.writing(id)
  if not access.may_read(member, writing) { return none }
  (before, after) = (hiding.shown(staying, id), hiding.shown(leaving, id))
  if before == after { return none }

  var doubtful = List<Text>()
  for position, piece in before {
    if piece is not :passage(_, _) { continue }
    is_undecided = not leaving.verdicts.has((member, id, position))
    if doubts.is_in_doubt(leaving, member, id, position) and is_undecided {
      doubtful.push(piece.rendered())
    }
  }

  Change {
    id,
    kind: match writing.place {
      :title => :title
      :post(_) => :post
      :message(_) => :message
    },
    thread: match writing.place {
      :title => id
      :post(thread) => thread
      :message(_) => none
    },
    is_own: writing.author == member,
    before: pieces.render(before),
    after: pieces.render(after),
    doubtful,
  }
}
