// The moderators' routes, where they decide whose words each doubtful passage is.
import error
import json { Json }
import server/http { Request, Response, Staff }
import server/saved_state { Tx }
import server/verbs { Verbs }
import ./access
import ./claims
import ./departures { discards_disputes }
import ./doubts { Doubt }
import ./erasure
import ./hiding
import ./paging { Paging }
import ./state { database, Departure, Entry, Reason, State, Verdict }

pub fn add_routes(edit router: http.Router<Text>) {
  router.read("GET /departures", list_departures)
  router.read("GET /departures/:member/doubts", list_doubts)
  router.read("GET /doubts/:id/:position", show_doubt)
  router.with(discards_disputes, group => group.write("PUT /doubts/:id/:position", decide))
}

type Progress = grace | erasing | awaiting_review | erased

fn progress(departure: Departure, undecided: Int) -> Progress {
  claim (result is :erased)
    == (departure.stage is :swept and departure.scrubs_owed == 0 and undecided <= 0)

  match departure.stage {
    :grace => :grace
    :sweeping(_, _) => :erasing
    :swept if departure.scrubs_owed > 0 => :erasing
    :swept => if undecided > 0 { :awaiting_review } else { :erased }
  }
}

data DepartureSummary {
  member: Text,
  name: Text?,
  state: Progress,
  grace_ends: Moment,
  undecided: Int,
}

data DepartureList { departures: List<DepartureSummary>, next: Text? }
DepartureSummary is Json { writes_null = true }
DepartureList is Json { writes_null = true }

fn list_departures(_: Staff<Text>, request: Request, paging: Paging) -> DepartureList {
  people = database.members()
  database.read(request, state => {
    page = state.departures.all().page(paging.from, paging.limit, (member, departure) => {
      undecided = doubts.count_undecided(state, member)
      some(DepartureSummary {
        member,
        name: people.get(member)?.name,
        state: progress(departure, undecided),
        grace_ends: departure.grace_ends,
        undecided,
      })
    })

    DepartureList { departures: page.items, next: page.next }
  })
}

data DoubtView { id: Int, position: Int, reason: Reason, text: Text, verdict: Verdict? }
data DoubtList { doubts: List<DoubtView>, next: Text? }
DoubtView is Json { writes_null = true }
DoubtList is Json { writes_null = true }

// A page has all the doubts in up to `limit` writings.
fn list_doubts(_: Staff<Text>, request: Request, member: Str, paging: Paging) -> DoubtList {
  claim if succeeds {
    any view_doubts returned view { identical(view, result) }
  }

  database.read(request, state => view_doubts(state, member, paging))
}

fn view_doubts(state: State, member: Str, paging: Paging) -> DoubtList {
  claim if succeeds {
    every view in result.doubts { view.is_up_for_review(state) }
  }

  if not state.is_away(member) { fail error.not_found() }
  page = paging.by_id(
    after => doubts.next_writing(state, member, after),
    id => some(doubts_in(state, member, id)),
    views => views.sum(view => view.text.size),
  )
  prove every views in page.items {
    every view in views { view.is_up_for_review(state) }
  }

  DoubtList { doubts: page.items.flat_map(views => views), next: page.next }
}

fn doubts_in(state: State, member: Str, id: Int) -> List<DoubtView> {
  claim if state.is_away(member) {
    every view in result { view.is_up_for_review(state) }
  }

  found = doubts.about(state, member, id)
  state.writings.read(id, writing => {
    found.map(doubt => view_doubt(state, doubt, doubt.text_in(state, writing.pieces)))
  }) else panic("writings are never removed")
}

fn view_doubt(state: State, doubt: Doubt, take text: Text) -> DoubtView {
  Doubt { id, position, .. } = doubt
  DoubtView { id, position, reason: doubt.reason(), text, verdict: doubt.verdict(state) }
}

spec fn DoubtView.is_up_for_review(self, state: State) -> Bool {
  doubts.is_up_for_review(state, @id, @position, @text)
}

// `context` is the writing that the passage is in, and `original` is the one that it claims to
// quote. Each is none if the moderator may not read it.
data DoubtDetails { doubt: DoubtView, context: Text?, original: Text? }
DoubtDetails is Json { writes_null = true }

fn show_doubt(caller: Staff<Text>, request: Request, id: Int, position: Int) -> DoubtDetails {
  claim if succeeds {
    any view_details(moderator: by) returned view { by == caller.id and identical(view, result) }
  }

  database.read(request, state => view_details(state, caller.id, id, position))
}

fn view_details(state: State, moderator: Str, id: Int, position: Int) -> DoubtDetails {
  claim if succeeds { result.doubt.is_up_for_review(state) }
  claim if succeeds and result.context is some(context) {
    access.may_read(moderator, state.writing(id)) and context == hiding.shown_text(state, id)
  }

  // The one text of a departing member's that a moderator sees is the one that's misquoted, or that
  // they gave as their claim's source.
  claim if succeeds and result.original is some(original) {
    is_misquoted = state.writing(id).pieces.get(position) is some(:passage(_, credit))
      and credit is :misquote(_, quoted, source) | :echoed_misquote(_, _, quoted, source)
      and access.may_read(moderator, state.writing(source))
      and original == hiding.shown_text(hiding.if_staying(state, quoted), source)

    is_misquoted or any each in state.disputes_in(id).claims {
      each.position == position
        and access.may_read(moderator, state.writing(each.source))
        and original == hiding.shown_text(hiding.if_staying(state, each.member), each.source)
    }
  }

  doubt = error.found(doubts.up_for_review(state, id, position).first())
  prove if doubt.kind is :claimed(claimed) {
    any each in state.disputes_in(id).claims {
      each.position == position and each.source == claimed.source and each.member == doubt.suspect
    }
  }

  var details = DoubtDetails {
    doubt: view_doubt(state, doubt, doubt.text(state)),
    context: none,
    original: none,
  }

  if access.may_read_id(state, moderator, id) { details.context = hiding.shown_text(state, id) }
  if doubt.original() is some(source) and access.may_read_id(state, moderator, source) {
    details.original = hiding.shown_text(hiding.if_staying(copy state, doubt.suspect), source)
  }

  details
}

data Decision is Json { verdict: Verdict }

fn decide(
  caller: Staff<Text>,
  request: Request,
  id: Int,
  position: Int,
  decision: Decision,
) -> Response {
  database.write(request, caller, (state, tx) => {
    access.check_staying(state, tx.user_id)
    give_verdict(edit state, tx, id, position, decision.verdict)
    http.empty(204)
  })
}

pub fn give_verdict(edit state: State, tx: Tx, id: Int, position: Int, verdict: Verdict) {
  // Each member who is away and has that doubt gets one entry, even if the verdict is as it was.
  claim if succeeds {
    every key: (Text, Int) {
      if state.is_away(key.0)
          and doubts.is_in_doubt(state, key.0, id, position)
          and is_next(old state, key) {
        state.records.row(key) is some(entry) and says(entry, tx, id, position, verdict)
      } else {
        state.records.row(key) == (old state).records.row(key)
      }
    }
  }

  if verdict is :keep { claims.release_if_upheld(edit state, id, position) }

  decided = doubts.up_for_review(state, id, position)
  if decided.is_empty() { fail error.not_found() }
  add_entries(edit state, tx, decided, id, position, verdict)
  suspects = decided.map(doubt => doubt.suspect)
  spec start = state
  for done, suspect in suspects {
    invariant every key: (Text, Int, Int) {
      state.verdicts.row(key)
        == if suspects[..done].has(key.0) and (key.1, key.2) == (id, position) {
          some(verdict)
        } else {
          start.verdicts.row(key)
        }
    }

    invariant every member: Text { state.is_away(member) == start.is_away(member) }

    state.verdicts.put((suspect, id, position), verdict)
    erasure.revisit(edit state, suspect, id, tx.now)
  }
}

fn add_entries(
  edit state: State,
  tx: Tx,
  decided: [Doubt],
  id: Int,
  position: Int,
  verdict: Verdict,
) {
  claim identical(state, State { ..old state, records: state.records })
  claim state.records.has_same_origin((old state).records)
  claim every key: (Text, Int) {
    if decided.any(doubt => doubt.suspect == key.0) and is_next(old state, key) {
      (old state).records.row(key) is none
        and state.records.row(key) is some(entry)
        and says(entry, tx, id, position, verdict)
    } else {
      state.records.row(key) == (old state).records.row(key)
    }
  }

  keys = Set.of(decided.map(doubt => (doubt.suspect, state.records.count_under(doubt.suspect) + 1)))
  for key in keys {
    invariant every other: (Text, Int) {
      if keys.has(other) and not _rest.has(other) {
        (old state).records.row(other) is none
          and state.records.row(other) is some(entry)
          and says(entry, tx, id, position, verdict)
      } else {
        state.records.row(other) == (old state).records.row(other)
      }
    }

    doubt = decided.first_where(each => each.suspect == key.0) else panic("each key is a doubt's")
    reason = doubt.reason()
    entry = Entry { id, position, reason, verdict, moderator: tx.user_id, at: tx.now }
    state.records.insert(key, entry)
  }
}

spec fn is_next(state: State, key: (Text, Int)) -> Bool {
  key.1 == state.records.count_in(:under(key.0)) + 1
}

spec fn says(entry: Entry, tx: Tx, id: Int, position: Int, verdict: Verdict) -> Bool {
  (entry.id, entry.position, entry.verdict) == (id, position, verdict)
    and (entry.moderator, entry.at) == (tx.user_id, tx.now)
}
