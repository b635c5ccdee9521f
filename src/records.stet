// Lets moderators read the record of a departure's verdicts. An entry has no words of its own, so
// it can't keep any that have since been hidden or erased.
import error
import json { Json }
import server/http { Request, Staff }
import server/members { Members }
import server/verbs { Verbs }
import ./access
import ./claims
import ./markup
import ./paging { Paging }
import ./removal
import ./review
import ./state { database, Reason, State, Verdict }

pub fn add_routes(edit router: http.Router<Text>) {
  router.read("GET /departures/:member/verdicts", list)
}

data EntryView {
  id: Int,
  position: Int,
  reason: Reason,
  text: Text,
  verdict: Verdict,
  moderator: Text?,
  at: Moment,
}

data RecordView { verdicts: List<EntryView>, next: Text? }
EntryView is Json { writes_null = true }
RecordView is Json { writes_null = true }

fn list(caller: Staff<Text>, request: Request, member: Str, paging: Paging) -> RecordView {
  people = database.members()
  database.read(request, state => view_record(state, people, caller.id, member, paging))
}

fn view_record(
  state: State,
  people: Members,
  reader: Str,
  member: Str,
  paging: Paging,
) -> RecordView {
  if not state.is_away(member) { fail error.not_found() }
  page = state.records.all().under(member).page(paging.from, paging.limit, (_, entry) => {
    some(EntryView {
      id: entry.id,
      position: entry.position,
      reason: entry.reason,
      text: text_of(state, reader, entry.id, entry.position),
      verdict: entry.verdict,
      moderator: access.shown_name(state, people, entry.moderator),
      at: entry.at,
    })
  })

  RecordView { verdicts: page.items, next: page.next }
}

// Once a doubt has ended, a moderator has no more right to its words than any other reader.
pub fn text_of(state: State, reader: Str, id: Int, position: Int) -> Text {
  if review.find_doubt(state, id, position) is some(doubt) { return doubt.text }
  if not access.may_read_id(state, reader, id) { return markup.placeholder }
  if state.disputes_in(id).ended.first_where(each => each.position == position) is some(claimed) {
    return claims.text_of(state, id, claimed)
  }

  // This is none for a claim whose text is all erased.
  removal.shown(state, id).get(position)?.rendered() else markup.placeholder
}
