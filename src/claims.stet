// Lets a departing member claim words of theirs that matching missed. A claim only points at those
// words, so it has no copy of them to erase.
import error
import json { Json }
import server/http { Created, Reply, Request, Response, SignedIn }
import server/verbs { Verbs }
import ./access
import ./disputes { Claim }
import ./doubts
import ./hiding
import ./invariants { has_only_disputed }
import ./paging { Paging }
import ./reading { Covering, Reading }
import ./state { database, State, Verdict }

pub fn add_routes(edit router: http.Router<Text>) {
  router.write("POST /departure/claims", create)
  router.read("GET /departure/claims", list)
}

const most_claims = 500

// A claim's position counts up from here, which is past the last piece of the longest text.
const first_position = 100_000

pub data NewClaim is Json { id: Int, text: Text, source: Int }
data Claimed is Json { id: Int }

fn create(caller: SignedIn<Text>, request: Request, new: NewClaim) -> Response {
  // Searching other members' texts can be slow, so it's done before other writers have to wait.
  now = Clock.now()
  was_earlier = database.read(request, state => {
    covering = find_covering(state, caller.id, new, now) catch _ { return Map() }
    Map.of(covering.owners.keys(), owner => (owner, wrote_earlier(state, caller.id, owner, new)))
  })

  database.write(request, caller, (state, tx) => {
    add(edit state, tx.user_id, new, tx.now, was_earlier)
    Created(Claimed { id: new.id }).respond()
  })
}

// `was_earlier` has the answers of `wrote_earlier` that are already known.
pub fn add(
  edit state: State,
  member: Str,
  new: NewClaim,
  now: Moment,
  was_earlier: Map<Text, Bool> = Map(),
) {
  claim has_only_disputed(old state, state) and identical(state.verdicts, (old state).verdicts)
  claim if succeeds {
    state.departures.row(member) is some(departure)
      and departure.stage is :grace
      and now < departure.grace_ends
      and state.writings.row(new.id) is some(writing)
      and access.may_read(member, writing)
      and state.writings.row(new.source)?.author == member
      and new.source < new.id
  }

  covering = find_covering(state, member, new, now)
  if covering.owners.any(
    owner => was_earlier.get(owner) else wrote_earlier(state, member, owner, new)
  ) {
    fail not_first()
  }

  if state.disputes.sum_by(it => it.claimant, member) >= most_claims {
    fail error.conflict("you have as many claims as you may", code: "too_many")
  }

  position = first_position + state.claims_made
  state.claims_made += 1

  var disputed = state.disputes_in(new.id)
  made = Claim { member, position, source: new.source, occurrences: covering.occurrences }
  disputed.add_claim(made, covering.spans, state.writing(new.id).pieces.size)
  state.set_disputes(new.id, disputed)
}

fn find_covering(state: State, member: Str, new: NewClaim, now: Moment) -> Covering {
  if not (state.departures.get(member) is some(departure) and departure.can_cancel(now)) {
    fail error.conflict("claims are made during the grace period", code: "not_leaving")
  }

  is_own_source = state.writings.read(new.source, writing => writing.author == member) == some(true)
  if not is_own_source or not access.may_read_id(state, member, new.id) { fail error.not_found() }

  covering = Reading(hiding.if_staying(copy state, member), member, new.id).cover(new.text)
    else fail error.bad_request("the text has to be there, without tags, and have a word to claim")
  if new.source >= new.id { fail not_first() }
  covering
}

fn not_first() -> error.Error {
  error.conflict("that source isn't the first text with those words", code: "not_first")
}

fn wrote_earlier(state: State, member: Str, owner: Str, new: NewClaim) -> Bool {
  reading.wrote_earlier(hiding.if_staying(copy state, member), member, owner, new.source, new.text)
}

// If this position is an upheld claim's, gives back the words that were copied while it was.
pub fn release_if_upheld(edit state: State, id: Int, position: Int) {
  claim has_only_disputed(old state, state)

  member = state.disputes_in(id).claim_at(position)?.member else return
  if state.verdicts.get((member, id, position)) == some(:remove) {
    release_copies(edit state, member, position)
  }
}

fn release_copies(edit state: State, member: Str, position: Int) {
  claim has_only_disputed(old state, state)

  for id in state.disputes.all_with_key(it => it.party, member).keys() {
    invariant has_only_disputed(old state, state)

    disputed = state.disputes_in(id)
    left = disputed.without_copies_of(position)
    if left == disputed { continue }
    earlier = doubts.in_writing(state, id)
    state.set_disputes(id, left)
    doubts.discard_spent_verdicts(edit state, id, earlier)
  }
}

// What a claim's member and the moderators get as its text.
pub fn text_of(state: State, id: Int, claimed: Claim) -> Text {
  Reading(hiding.if_staying(copy state, claimed.member), claimed.member, id)
    .text_at(claimed.occurrences)
}

data ClaimView { id: Int, text: Text, verdict: Verdict? }
data ClaimList { claims: List<ClaimView>, next: Text? }
ClaimView is Json { writes_null = true }
ClaimList is Json { writes_null = true }

fn list(caller: SignedIn<Text>, request: Request, paging: Paging) -> ClaimList {
  database.read(request, state => view_claims(state, caller.id, paging))
}

fn view_claims(state: State, member: Str, paging: Paging) -> ClaimList {
  var own = Map<Int, (Int, Claim)>()  // by position
  for row in state.disputes.all_with_key(it => it.claimant, member) {
    for each in row.value().claims {
      if each.member == member { own[each.position] = (row.key(), each) }
    }
  }

  positions = own.keys().sorted()
  page = paging.by_id(
    after => positions.first_where(position => position > after),
    position => {
      (id, claimed) = own[position]
      verdict = state.verdicts.get((member, id, position))
      some(ClaimView { id, text: text_of(state, id, claimed), verdict })
    },
    view => view.text.size,
  )

  ClaimList { claims: page.items, next: page.next }
}
