// A forum that a member can leave cleanly. NOTES.md has the rules that must always hold, and this
// is where they're kept.
//
// Writing a text (writings.stet) credits each passage to whoever wrote it first:
// - tracing.stet takes the steps in order. draft.stet splits the text into sections (markup.stet)
//   and words (words.stet), and naming.stet says which writings its tags are taken to name.
// - sources.stet chooses the earlier texts to match it with, as parts.stet presents them, and
//   matching.stet finds the words that they share. guesses.stet limits what may be matched of
//   hidden words, and clauses.stet of other people's messages.
// - quotations.stet and excerpts.stet look for marked quotations in the texts that they name.
// - certainty.stet says whether a match is surely a copy, and findings.stet which source has the
//   say. cutting.stet then makes the pieces that are stored (pieces.stet, credit.stet).
//
// Leaving (preview.stet, departures.stet) hides those passages, and later erases them:
// - hiding.stet decides from credits, disputes and verdicts what's hidden. Readers get text only
//   from it, and outline.stet repairs their threads.
// - claims.stet and objections.stet let members dispute a credit. What they say is kept beside the
//   text, as disputes.stet describes. reading.stet keeps hidden words out of a claim, and
//   holes.stet takes an upheld one's words out of a passage.
// - doubts.stet lists what a moderator has to decide. review.stet adds each verdict to a record,
//   whose words records.stet reads from the text itself.
// - settling.stet decides what's erased, and erasure.stet sweeps the rows and scrubs the files.
//
// The data is in state.stet, whose parts include indexes.stet and queries.stet. These guard it:
// - rules.stet checks every change, and asks erasure_check.stet about each one to a writing.
// - invariants.stet says that a sweep misses nothing, which every change is proved to keep true.
// - access.stet says who may read a message.
//
// The rest is the ordinary forum: accounts.stet, threads.stet, reactions.stet, unread.stet,
// inbox.stet and digests.stet, whose lists share paging.stet.

import cores
import settings
import system
import server/auth
import server/config
import server/http
import server/members
import server/saved_state
import ./accounts
import ./claims
import ./departures
import ./digests
import ./erasure
import ./inbox
import ./objections
import ./preview
import ./reactions
import ./records
import ./review
import ./state { database, moderator_role }
import ./threads
import ./unread

fn add_routes(edit router: http.Router<Text>) {
  accounts.add_routes(edit router)
  threads.add_routes(edit router)
  reactions.add_routes(edit router)
  unread.add_routes(edit router)
  inbox.add_routes(edit router)
  digests.add_routes(edit router)
  preview.add_routes(edit router)
  departures.add_routes(edit router)
  claims.add_routes(edit router)
  objections.add_routes(edit router)
  review.add_routes(edit router)
  records.add_routes(edit router)
  erasure.add_jobs(edit router)
  router.health("/healthz", () => true)
}

fn sign_in(request: http.SignInRequest) -> auth.SignIn<Text> {
  members.identify_caller(request, database.members())
}

pub fn main() {
  system.private_file_modes()  // so that this machine's other users can't read what it saves
  host = settings.host("HOST") else "127.0.0.1"
  port = settings.port("PORT") else 8080
  grace_period = departures.grace_period_setting()

  // The longest text fits even if JSON writes each of its bytes as a six-byte escape.
  http_config = http.Config { max_body: 131_072, logged_params: ["id"], staff_role: moderator_role }

  // A cancellation discards a whole record in one change, however many verdicts were given. The
  // store can't lift its limit for just that change.
  store_options = saved_state.Options { max_change_bytes: system.no_limit }

  // Check the settings first, since opening the data may upgrade it, and that can't be undone.
  http_config.validate(host)
  with saved_state.Store = database.open(store_options),
      settings.Given = settings.give(grace_period) {
    members.add_admin_from_env("MODERATOR_NAME", "MODERATOR_PASSWORD", database, moderator_role)
    cores.each(config.core_count(port), _ => {
      http.serve(
        host,
        port,
        http_config,
        sign_in,
        http.coded_errors,
        add_routes,
        store: database.upkeep(),
      )
    })
  }
}
