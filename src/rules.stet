// The rules that every change to the State has to pass. state.tests breaks each one on purpose.
part of state

// How many bytes one member may write.
const quota = 10_000_000

pub const moderator_role = 1

pub State is saved_state.Stored {
  keeps_members = true
  keeps_jobs = true

  // This runs after every change. If a rule is broken, nothing is saved.
  fn rules(before: State, after: State, edit tx: Tx) {
    // A new table won't compile until it's listed here. Give it a rule, or write `name: _`.
    State {
      writings,
      threads: _,
      posts,
      reactions,
      read_marks: _,
      inboxes,
      subscriptions: _,
      departures,
      verdicts,
      records,
      disputes,
      claims_made: _,
    } = after

    is_erasure = writings.all_changes(before.writings, (id, old_row, new_row) => {
      original = old_row else return true
      new_row is some(writing) and is_erased_form(before, id, original, writing)
    })

    kept_erasure =
      tx.keeps_rule("a writing loses only the words of someone who has gone", is_erasure)
    proved require kept_erasure

    // Tracing only hands on the credits that are stored, so it has none of these to give.
    is_fresh = writings.all_changes(before.writings, (_, old_row, new_row) => {
      writing = new_row else return true
      old_row is not none or writing.pieces.all(piece => {
        not (piece is :passage(_, credit) and after.is_swept(credit.writer()))
      })
    })

    tx.guard_rule("a new writing has no words of someone whose sweep is over", is_fresh)

    is_current = disputes.all_changes(before.disputes, (_, _, new_row) => {
      disputed = new_row else return true
      disputed.marks.all(marks => marks.recredits.all(each => {
        not after.is_swept(each.member)
          and not (each.writer is some(writer) and after.is_swept(writer))
      }))
    })

    tx.guard_rule("a dispute credits no words to someone whose sweep is over", is_current)

    is_harmless = disputes.all_changes(before.disputes, (id, old_row, new_row) => {
      adds_doubt = (new_row?.doubts().size else 0) > (old_row?.doubts().size else 0)
      not adds_doubt
        or not before.writings.has(id)
        or removal.shown(after, id) == removal.shown(before, id)
    })

    tx.guard_rule("a dispute by itself hides no word, and shows none", is_harmless)

    is_own = writings.all_new_values(before.writings, row => row.author, id => id == tx.user_id)
    kept_own = tx.keeps_rule("members write only in their own name", is_own)
    proved require kept_own

    is_within_quota = writings.all_new_values(
      before.writings,
      row => row.author,
      member => { writings.sum_by(it => it.author, member) <= quota },
    )
    tx.guard_rule(
      "a member writes at most 10 MB",
      is_within_quota,
      message: "You've used all of your space.",
    )

    is_in_order = posts.all_changes(before.posts, ((thread, id), old_post, new_post) => {
      post = new_post else return false
      parent = post.reply_to else return old_post is none
      old_post is none and parent < id and posts.has((thread, parent))
    })

    tx.guard_rule("a post keeps its place, after the one that it replies to", is_in_order)

    is_own_reaction = reactions.all_changes(before.reactions, ((_, _, member), _, _) => {
      member == tx.user_id or after.is_gone(member)
    })

    tx.guard_rule("a member's reactions are theirs to change, until they've gone", is_own_reaction)

    is_readable = inboxes.all_changes(before.inboxes, ((member, _), _, new_row) => {
      delivery = new_row else return after.is_gone(member)
      delivery.writings.all(id => access.may_read_id(after, member, id))
    })

    tx.guard_rule(
      "an inbox has only what its member may read, and is kept until they go",
      is_readable,
    )

    is_own_choice = departures.all_changes(before.departures, (member, old_row, new_row) => {
      match (old_row, new_row) {
        (none, _) => member == tx.user_id and not after.is_gone(member)
        (some(was), none) => member == tx.user_id and was.can_cancel(tx.now)
        (some(was), some(_)) => after.is_gone(member) and not was.can_cancel(tx.now)
      }
    })

    tx.guard_rule("a member can cancel until their grace period ends, and not after", is_own_choice)

    is_by_moderator = verdicts.all_changes(before.verdicts, (_, _, verdict) => {
      verdict is none or tx.role >= moderator_role
    })

    kept_by_moderator = tx.keeps_rule("only a moderator gives a verdict", is_by_moderator)
    proved require kept_by_moderator

    is_lasting = verdicts.all_changes(before.verdicts, ((suspect, id, position), _, verdict) => {
      (verdict is not none) == (after.is_away(suspect) and after.is_in_doubt(suspect, id, position))
    })

    kept_lasting =
      tx.keeps_rule("a verdict lasts just as long as its doubt and its departure", is_lasting)
    proved require kept_lasting

    is_recorded = verdicts.all_changes(before.verdicts, ((suspect, id, position), _, verdict) => {
      given = verdict else return true
      records.get((suspect, before.records.count_under(suspect) + 1)) is some(entry)
        and (entry.id, entry.position, entry.verdict) == (id, position, given)
    })

    kept_recorded = tx.keeps_rule("a verdict is never given or changed unseen", is_recorded)
    proved require kept_recorded

    is_true = records.all_changes(before.records, ((suspect, number), _, new_entry) => {
      entry = new_entry else return true
      number == before.records.count_under(suspect) + 1
        and verdicts.get((suspect, entry.id, entry.position)) == some(entry.verdict)
        and (entry.moderator, entry.at) == (tx.user_id, tx.now)
        and tx.role >= moderator_role
    })

    kept_true = tx.keeps_rule("an entry comes last, and says who gave what verdict when", is_true)
    proved require kept_true

    is_permanent = records.all_changes(before.records, ((suspect, _), old_entry, new_entry) => {
      old_entry is none or (new_entry is none and not after.is_away(suspect))
    })

    kept_permanent = tx.keeps_rule("an entry stays until its departure is canceled", is_permanent)
    proved require kept_permanent

    if not tx.skips_proof {
      proved require if invariants.is_valid(before) and is_fresh and is_current {
        invariants.is_valid(after)
      }

      proved require if invariants.is_valid(before) { is_in_order }
    }
  }
}
