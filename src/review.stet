// The moderators' routes, where they decide whose words each doubtful passage is.
import error
import json { Json }
import server/http { Request, Response, Staff }
import server/saved_state { Tx }
import server/verbs { Verbs }
import ./access
import ./claims
import ./credit { Credit }
import ./departures { discards_disputes }
import ./disputes { Claim, Disputes }
import ./erasure
import ./paging { Paging }
import ./pieces
import ./removal
import ./state { database, Departure, Entry, Reason, State, Verdict, Writing }

pub fn add_routes(edit router: http.Router<Text>) {
  router.read("GET /departures", list_departures)
  router.read("GET /departures/:member/doubts", list_doubts)
  router.read("GET /doubts/:id/:position", show_doubt)
  router.with(discards_disputes, group => group.write("PUT /doubts/:id/:position", decide))
}

type Progress = grace | erasing | awaiting_review | erased

fn progress(departure: Departure, undecided: Int) -> Progress {
  claim (result is :erased)
    == (departure.stage is :swept and departure.scrubs_owed == 0 and undecided <= 0)

  match departure.stage {
    :grace => :grace
    :sweeping(_, _) => :erasing
    :swept if departure.scrubs_owed > 0 => :erasing
    :swept => if undecided > 0 { :awaiting_review } else { :erased }
  }
}

data DepartureSummary {
  member: Text,
  name: Text?,
  state: Progress,
  grace_ends: Moment,
  undecided: Int,
}

data DepartureList { departures: List<DepartureSummary>, next: Text? }
DepartureSummary is Json { writes_null = true }
DepartureList is Json { writes_null = true }

fn list_departures(_: Staff<Text>, request: Request, paging: Paging) -> DepartureList {
  people = database.members()
  database.read(request, state => {
    page = state.departures.all().page(paging.from, paging.limit, (member, departure) => {
      undecided = state.count_undecided(member)
      some(DepartureSummary {
        member,
        name: people.get(member)?.name,
        state: progress(departure, undecided),
        grace_ends: departure.grace_ends,
        undecided,
      })
    })

    DepartureList { departures: page.items, next: page.next }
  })
}

data DoubtView { id: Int, position: Int, reason: Reason, text: Text, verdict: Verdict? }
data DoubtList { doubts: List<DoubtView>, next: Text? }
DoubtView is Json { writes_null = true }
DoubtList is Json { writes_null = true }

// A page has all the doubts in up to `limit` writings.
fn list_doubts(_: Staff<Text>, request: Request, member: Str, paging: Paging) -> DoubtList {
  claim if succeeds {
    any view_doubts returned view { identical(view, result) }
  }

  database.read(request, state => view_doubts(state, member, paging))
}

fn view_doubts(state: State, member: Str, paging: Paging) -> DoubtList {
  claim if succeeds {
    every view in result.doubts { view.is_up_for_review(state) }
  }

  if not state.is_away(member) { fail error.not_found() }
  page = paging.by_id(
    after => state.next_doubting(member, after),
    id => some(doubts_in(state, member, id)),
    doubts => doubts.sum(doubt => doubt.text.size),
  )
  prove every doubts in page.items {
    every view in doubts { view.is_up_for_review(state) }
  }

  DoubtList { doubts: page.items.flat_map(doubts => doubts), next: page.next }
}

fn doubts_in(state: State, member: Str, id: Int) -> List<DoubtView> {
  claim if state.is_away(member) {
    every view in result { view.is_up_for_review(state) }
  }

  (writing, disputed) = (state.writing(id), state.disputes_in(id))
  var views = List<DoubtView>()
  for position in 0..writing.pieces.size {
    doubt = doubt_at(writing, disputed, position, member) else continue
    views.push(view_doubt(state, id, position, doubt))
  }

  for each in disputed.claims {
    if each.member == member {
      views.push(view_doubt(state, id, each.position, claim_doubt(state, id, each)))
    }
  }

  views
}

spec fn DoubtView.is_up_for_review(self, state: State) -> Bool {
  is_up_for_review(state, @id, @position, @text)
}

// The text is one doubtful passage or one claim's, and no more. The member whose words it may be is
// away.
pub spec fn is_up_for_review(state: State, id: Int, position: Int, text: Str) -> Bool {
  disputed = state.disputes_in(id)
  is_passage = state.writings.row(id) is some(writing)
    and writing.pieces.get(position) is some(piece)
    and piece is :passage(_, credit)
    and text == piece.rendered()
    and (has_suspect_away(state, credit)
      or any each in disputed.at(position).recredits { has_suspect_away(state, each.credit()) })

  is_passage or any each in disputed.claims {
    each.position == position
      and state.is_away(each.member)
      and text == claims.text_of(state, id, each)
  }
}

spec fn has_suspect_away(state: State, credit: Credit) -> Bool {
  match credit {
    :sure(_) => false
    :echo(suspect, _) | :misquote(_, suspect, _) => state.is_away(suspect)
    :echoed_misquote(first, _, quoted, _) => state.is_away(first) or state.is_away(quoted)
  }
}

// `original` is the suspect's writing that the passage is said to come from.
pub data Doubt { text: Text, suspect: Text, reason: Reason, original: Int? = none }

fn doubt_at(writing: Writing, disputed: Disputes, position: Int, suspect: Str) -> Doubt? {
  (piece, marks) = (try writing.pieces.get(position), disputed.at(position))
  :passage(_, credit) = piece else return none
  if not credit.is_suspect(suspect) and not marks.has_doubt(suspect) { return none }

  text = piece.rendered()
  if credit.misquoted() is some((quoted, source)) and quoted == suspect {
    return Doubt { text, suspect, reason: :altered_quote, original: source }
  }

  Doubt {
    text,
    suspect,
    reason: if marks.objected_to.has(suspect) { :objection } else { :short_match },
  }
}

fn claim_doubt(state: State, id: Int, claimed: Claim) -> Doubt {
  text = claims.text_of(state, id, claimed)
  Doubt { text, suspect: claimed.member, reason: :claimed, original: claimed.source }
}

// Returns none unless it's in the list of doubts about someone who is away.
pub fn find_doubt(state: State, id: Int, position: Int) -> Doubt? {
  claim if result is some(doubt) { is_up_for_review(state, id, position, doubt.text) }

  suspects = suspects_away(state, id, position)
  (suspect, disputed) = (try suspects.first(), state.disputes_in(id))
  if disputed.claims.first_where(each => each.position == position and each.member == suspect)
      is some(claimed) {
    return claim_doubt(state, id, claimed)
  }

  doubt_at(state.writing(id), disputed, position, suspect) else panic("it's in doubt")
}

// A moderator can reach a passage only while it's in doubt, and a suspect is away.
fn suspects_away(state: State, id: Int, position: Int) -> List<Text> {
  claim result.is_empty() or state.writings.row(id) is not none
  claim if state.writings.row(id) is not none {
    every suspect: Text {
      result.has(suspect) == (state.is_in_doubt(suspect, id, position) and state.is_away(suspect))
    }
  }

  writing = state.writings.get(id) else return []
  doubts = pieces.doubts(writing.pieces) + state.disputes_in(id).doubts()
  suspects = doubts.filter(((suspect, at)) => at == position and state.is_away(suspect))
  suspects.map(((suspect, _)) => suspect)
}

fn view_doubt(state: State, id: Int, position: Int, doubt: Doubt) -> DoubtView {
  verdict = state.verdicts.get((doubt.suspect, id, position))
  DoubtView { id, position, reason: doubt.reason, text: doubt.text, verdict }
}

// `context` is the writing that the passage is in, and `original` is the one that it claims to
// quote. Each is none if the moderator may not read it.
data DoubtDetails { doubt: DoubtView, context: Text?, original: Text? }
DoubtDetails is Json { writes_null = true }

fn show_doubt(caller: Staff<Text>, request: Request, id: Int, position: Int) -> DoubtDetails {
  claim if succeeds {
    any view_details(moderator: by) returned view { by == caller.id and identical(view, result) }
  }

  database.read(request, state => view_details(state, caller.id, id, position))
}

fn view_details(state: State, moderator: Str, id: Int, position: Int) -> DoubtDetails {
  claim if succeeds { result.doubt.is_up_for_review(state) }
  claim if succeeds and result.context is some(context) {
    access.may_read(moderator, state.writing(id)) and context == removal.shown_text(state, id)
  }

  // The one text of a departing member's that a moderator sees is the one that's misquoted, or that
  // they gave as their claim's source.
  claim if succeeds and result.original is some(original) {
    is_misquoted = state.writing(id).pieces.get(position) is some(:passage(_, credit))
      and credit is :misquote(_, quoted, source) | :echoed_misquote(_, _, quoted, source)
      and access.may_read(moderator, state.writing(source))
      and original == removal.shown_text(removal.if_staying(state, quoted), source)

    is_misquoted or any each in state.disputes_in(id).claims {
      each.position == position
        and access.may_read(moderator, state.writing(each.source))
        and original == removal.shown_text(removal.if_staying(state, each.member), each.source)
    }
  }

  doubt = error.found(find_doubt(state, id, position))
  var details = DoubtDetails {
    doubt: view_doubt(state, id, position, doubt),
    context: none,
    original: none,
  }

  if access.may_read_id(state, moderator, id) { details.context = removal.shown_text(state, id) }
  if doubt.original is some(source) and access.may_read_id(state, moderator, source) {
    details.original = removal.shown_text(removal.if_staying(copy state, doubt.suspect), source)
  }

  details
}

data Decision is Json { verdict: Verdict }

fn decide(
  caller: Staff<Text>,
  request: Request,
  id: Int,
  position: Int,
  decision: Decision,
) -> Response {
  database.write(request, caller, (state, tx) => {
    access.check_staying(state, tx.user_id)
    give_verdict(edit state, tx, id, position, decision.verdict)
    http.empty(204)
  })
}

pub fn give_verdict(edit state: State, tx: Tx, id: Int, position: Int, verdict: Verdict) {
  // Each member who is away and has that doubt gets one entry, even if the verdict is as it was.
  claim if succeeds {
    every key: (Text, Int) {
      if state.is_away(key.0)
          and state.is_in_doubt(key.0, id, position)
          and is_next(old state, key) {
        state.records.row(key) is some(entry) and says(entry, tx, id, position, verdict)
      } else {
        state.records.row(key) == (old state).records.row(key)
      }
    }
  }

  if state.disputes_in(id).claims.first_where(each => each.position == position) is some(claimed)
      and state.verdicts.get((claimed.member, id, position)) == some(:remove)
      and verdict is :keep {
    claims.release_copies(edit state, claimed.member, position)
  }

  suspects = suspects_away(state, id, position)
  if suspects.is_empty() { fail error.not_found() }
  add_entries(edit state, tx, suspects, id, position, verdict)
  spec start = state
  for done, suspect in suspects {
    invariant every key: (Text, Int, Int) {
      state.verdicts.row(key)
        == if suspects[..done].has(key.0) and (key.1, key.2) == (id, position) {
          some(verdict)
        } else {
          start.verdicts.row(key)
        }
    }

    invariant every member: Text { state.is_away(member) == start.is_away(member) }

    state.verdicts.put((suspect, id, position), verdict)
    erasure.revisit(edit state, suspect, id, tx.now)
  }
}

fn add_entries(
  edit state: State,
  tx: Tx,
  suspects: [Text],
  id: Int,
  position: Int,
  verdict: Verdict,
) {
  claim identical(state, State { ..old state, records: state.records })
  claim state.records.has_same_origin((old state).records)
  claim every key: (Text, Int) {
    if suspects.has(key.0) and is_next(old state, key) {
      (old state).records.row(key) is none
        and state.records.row(key) is some(entry)
        and says(entry, tx, id, position, verdict)
    } else {
      state.records.row(key) == (old state).records.row(key)
    }
  }

  (writing, disputed) = (state.writing(id), state.disputes_in(id))
  keys = Set.of(suspects.map(suspect => (suspect, state.records.count_under(suspect) + 1)))
  for key in keys {
    invariant every other: (Text, Int) {
      if keys.has(other) and not _rest.has(other) {
        (old state).records.row(other) is none
          and state.records.row(other) is some(entry)
          and says(entry, tx, id, position, verdict)
      } else {
        state.records.row(other) == (old state).records.row(other)
      }
    }

    reason = doubt_at(writing, disputed, position, key.0)?.reason else :claimed
    entry = Entry { id, position, reason, verdict, moderator: tx.user_id, at: tx.now }
    state.records.insert(key, entry)
  }
}

spec fn is_next(state: State, key: (Text, Int)) -> Bool {
  key.1 == state.records.count_in(:under(key.0)) + 1
}

spec fn says(entry: Entry, tx: Tx, id: Int, position: Int, verdict: Verdict) -> Bool {
  (entry.id, entry.position, entry.verdict) == (id, position, verdict)
    and (entry.moderator, entry.at) == (tx.user_id, tx.now)
}
