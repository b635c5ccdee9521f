// Lets a member see which of their texts are about to lose words to someone else's departure, and
// object. An objection puts each such passage in doubt, as if it were a short match.
import error
import json { Json }
import server/http { Created, Reply, Request, Response, SignedIn }
import server/verbs { Verbs }
import ./access
import ./disputes { Marks }
import ./hiding
import ./invariants { has_only_disputed }
import ./paging { Paging }
import ./pieces
import ./state { database, State }

pub fn add_routes(edit router: http.Router<Text>) {
  router.read("GET /removals", list_removals)
  router.write("POST /objections", create)
}

// The passage at this position will be erased with `member`, and nobody will be asked.
data Loss { position: Int, member: Text, grace_ends: Moment }

fn losses(state: State, id: Int, now: Moment) -> List<Loss> {
  claim every loss in result { not state.is_gone(loss.member) }

  (stored, disputed) = (state.writing(id).pieces, state.disputes_in(id))
  is_quoted = pieces.inside_quotes(stored)
  var found = List<Loss>()
  for position, piece in stored {
    :passage(_, credit) = piece else continue
    if is_quoted[position] { continue }
    for member in disputed.at(position).certain_writers(credit) {
      departure = state.departures.get(member) else continue
      if departure.can_cancel(now) {
        found.push(Loss { position, member, grace_ends: departure.grace_ends })
      }
    }
  }

  found
}

data RemovalView { id: Int, body: Text, grace_ends: Moment }
data RemovalList { removals: List<RemovalView>, next: Text? }
RemovalList is Json { writes_null = true }

fn list_removals(caller: SignedIn<Text>, request: Request, paging: Paging) -> RemovalList {
  claim if succeeds {
    any view_removals(member: id) returned view { id == caller.id and identical(view, result) }
  }

  now = Clock.now()
  database.read(request, state => view_removals(state, caller.id, now, paging))
}

fn view_removals(state: State, member: Str, now: Moment, paging: Paging) -> RemovalList {
  claim every view in result.removals {
    view.body == hiding.shown_text(state, view.id) and state.writings.row(view.id)?.author == member
  }

  rows = state.writings.all_with_key(it => it.author, member)
  page = rows.page(paging.from, paging.limit, (id, _) => view_removal(state, id, now))
  RemovalList { removals: page.items, next: page.next }
}

fn view_removal(state: State, id: Int, now: Moment) -> RemovalView? {
  claim if result is some(view) { view.id == id and view.body == hiding.shown_text(state, id) }

  grace_ends = try losses(state, id, now).map(loss => loss.grace_ends).min()
  RemovalView { id, body: hiding.shown_text(state, id), grace_ends }
}

data Objection is Json { id: Int }

fn create(caller: SignedIn<Text>, request: Request, objection: Objection) -> Response {
  database.write(request, caller, (state, tx) => {
    add(edit state, tx.user_id, objection.id, tx.now)
    Created(objection).respond()
  })
}

pub fn add(edit state: State, member: Str, id: Int, now: Moment) {
  claim has_only_disputed(old state, state) and identical(state.verdicts, (old state).verdicts)
  claim if succeeds {
    not state.is_away(member) and state.writings.row(id)?.author == member
  }

  access.check_staying(state, member)
  writing = error.found(state.writings.get(id))
  if writing.author != member { fail error.not_found() }
  lost = losses(state, id, now)
  if lost.is_empty() {
    fail error.conflict("that text has nothing to object to", code: "nothing_to_dispute")
  }

  var disputed = state.disputes_in(id)
  disputed.marks.grow_to(writing.pieces.size, Marks {})
  for loss in lost {
    invariant every at: Int {
      was = state.disputes_in(id).at(at)
      disputed.at(at).covers == was.covers and every each in disputed.at(at).recredits {
        was.recredits.has(each) or (not state.is_gone(each.member) and each.writer == member)
      }
    }

    disputed.marks[loss.position].add_objection(loss.member, member)
  }

  state.set_disputes(id, disputed)
}
