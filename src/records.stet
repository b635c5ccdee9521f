// Lets moderators read the record of a departure's verdicts. An entry has no words of its own, so
// it can't keep any that have since been hidden or erased.
import error
import json { Json }
import server/http { Request, Staff }
import server/members { Members }
import server/verbs { Verbs }
import ./access
import ./claims
import ./doubts
import ./hiding
import ./markup
import ./paging { Paging }
import ./state { database, Reason, State, Verdict }

pub fn add_routes(edit router: http.Router<Text>) {
  router.read("GET /departures/:member/verdicts", list)
}

data EntryView {
  id: Int,
  position: Int,
  reason: Reason,
  text: Text,
  verdict: Verdict,
  moderator: Text?,
  at: Moment,
}

data RecordView { verdicts: List<EntryView>, next: Text? }
EntryView is Json { writes_null = true }
RecordView is Json { writes_null = true }

fn list(caller: Staff<Text>, request: Request, member: Str, paging: Paging) -> RecordView {
  claim if succeeds {
    any view_record(reader: by, member: of) returned view {
      by == caller.id and of == member and identical(view, result)
    }
  }

  people = database.members()
  database.read(request, state => view_record(state, people, caller.id, member, paging))
}

fn view_record(
  state: State,
  people: Members,
  reader: Str,
  member: Str,
  paging: Paging,
) -> RecordView {
  claim fails == not state.is_away(member)
  claim if succeeds {
    every view in result.verdicts { view.text == text_of(state, reader, view.id, view.position) }
  }

  claim if succeeds {
    every view in result.verdicts { is_on_record(state, member, view) }
  }

  if not state.is_away(member) { fail error.not_found() }
  page = state.records.all().under(member).page(paging.from, paging.limit, ((_, number), _) => {
    view_entry(state, people, reader, member, number)
  })

  RecordView { verdicts: page.items, next: page.next }
}

fn view_entry(state: State, people: Members, reader: Str, member: Str, number: Int) -> EntryView? {
  claim if result is some(view) {
    view.text == text_of(state, reader, view.id, view.position)
      and is_on_record(state, member, view)
  }

  entry = try state.records.get((member, number))
  EntryView {
    id: entry.id,
    position: entry.position,
    reason: entry.reason,
    text: text_of(state, reader, entry.id, entry.position),
    verdict: entry.verdict,
    moderator: access.shown_name(state, people, entry.moderator),
    at: entry.at,
  }
}

// It's one of this member's entries, without the name of a moderator who is away.
spec fn is_on_record(state: State, member: Str, view: EntryView) -> Bool {
  any key: (Text, Int) {
    key.0 == member
      and state.records.row(key) is some(entry)
      and (view.id, view.position, view.at) == (entry.id, entry.position, entry.at)
      and (view.reason, view.verdict) == (entry.reason, entry.verdict)
      and (view.moderator is none or not state.is_away(entry.moderator))
  }
}

// Once a doubt has ended, a moderator has no more right to its words than any other reader.
pub fn text_of(state: State, reader: Str, id: Int, position: Int) -> Text {
  claim may_be_read(state, reader, id, position, result)

  if doubts.up_for_review(state, id, position).first() is some(doubt) { return doubt.text(state) }
  if not access.may_read_id(state, reader, id) { return markup.placeholder }
  if state.disputes_in(id).ended_claim_at(position) is some(claimed) {
    return claims.text_of(state, id, claimed)
  }

  // This is none for a claim whose text is all erased.
  hiding.shown(state, id).get(position)?.rendered() else markup.placeholder
}

// The text is a doubt that's up for review, or no words at all. Or else it's from a writing that
// the moderator may read, and is one passage as readers see it or what's left of one claim's text.
spec fn may_be_read(state: State, reader: Str, id: Int, position: Int, text: Str) -> Bool {
  if text == "[removed]" or doubts.is_up_for_review(state, id, position, text) { return true }
  is_passage = hiding.shown(state, id).get(position) is some(seen) and text == seen.rendered()
  is_claim = any each in state.disputes_in(id).ended {
    each.position == position and text == claims.text_of(state, id, each)
  }

  access.may_read(reader, state.writing(id)) and (is_passage or is_claim)
}
