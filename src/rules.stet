// The rules that every change to the State has to pass. state.tests breaks each one on purpose.
part of state

pub const moderator_role = 1

pub State is saved_state.Stored {
  keeps_members = true
  keeps_jobs = true

  // This runs after every change. If a rule is broken, nothing is saved. Those that have a
  // `proved require` are also proved of every route and job.
  fn rules(before: State, after: State, edit tx: Tx) {
    // A new table won't compile until it's listed here, so decide whether it needs a rule.
    State {
      writings: _,
      threads: _,
      posts: _,
      reactions: _,
      read_marks: _,
      inboxes: _,
      subscriptions: _,
      departures: _,
      verdicts: _,
      records: _,
      disputes: _,
      claims_made: _,
    } = after

    kept_erasure = tx.keeps_rule(
      "a writing loses only the words of someone who has gone",
      writings_are_only_erased(before, after),
    )
    proved require kept_erasure

    is_fresh = new_writings_credit_nobody_swept(before, after)
    tx.guard_rule("a new writing has no words of someone whose sweep is over", is_fresh)

    is_current = disputes_credit_nobody_swept(before, after)
    tx.guard_rule("a dispute credits no words to someone whose sweep is over", is_current)

    tx.guard_rule(
      "a dispute by itself hides no word, and shows none",
      disputes_are_unseen(before, after),
    )

    kept_own =
      tx.keeps_rule("members write only in their own name", writings_are_own(before, after, tx))
    proved require kept_own

    tx.guard_rule(
      "a member writes at most 10 MB",
      writings_are_within_quota(before, after),
      message: "You've used all of your space.",
    )

    is_in_order = posts_are_in_order(before, after)
    tx.guard_rule("a post keeps its place, after the one that it replies to", is_in_order)

    tx.guard_rule(
      "a member's reactions are theirs to change, until they've gone",
      reactions_are_own(before, after, tx),
    )

    tx.guard_rule(
      "an inbox has only what its member may read, and is kept until they go",
      inboxes_are_readable(before, after),
    )

    tx.guard_rule(
      "a member can cancel until their grace period ends, and not after",
      departures_are_own_choice(before, after, tx),
    )

    kept_by_moderator = tx.keeps_rule(
      "only a moderator gives a verdict",
      verdicts_are_by_moderator(before, after, tx),
    )
    proved require kept_by_moderator

    kept_lasting = tx.keeps_rule(
      "a verdict lasts just as long as its doubt and its departure",
      verdicts_last(before, after),
    )
    proved require kept_lasting

    kept_recorded = tx.keeps_rule(
      "a verdict is never given or changed unseen",
      verdicts_are_recorded(before, after),
    )
    proved require kept_recorded

    kept_true = tx.keeps_rule(
      "an entry comes last, and says who gave what verdict when",
      entries_are_true(before, after, tx),
    )
    proved require kept_true

    kept_permanent = tx.keeps_rule(
      "an entry stays until its departure is canceled",
      entries_are_permanent(before, after),
    )
    proved require kept_permanent

    if not tx.skips_proof {
      proved require if invariants.is_valid(before) and is_fresh and is_current {
        invariants.is_valid(after)
      }

      proved require if invariants.is_valid(before) { is_in_order }
    }
  }
}

// ## Writings and disputes

fn writings_are_only_erased(before: State, after: State) -> Bool {
  after.writings.all_changes(before.writings, (id, old_row, new_row) => {
    original = old_row else return true
    new_row is some(writing) and is_erased_form(before, id, original, writing)
  })
}

// Tracing only hands on the credits that are stored, so it has none of these to give.
fn new_writings_credit_nobody_swept(before: State, after: State) -> Bool {
  after.writings.all_changes(before.writings, (_, old_row, new_row) => {
    writing = new_row else return true
    old_row is not none or writing.pieces.all(piece => {
      not (piece is :passage(_, credit) and after.is_swept(credit.writer()))
    })
  })
}

fn disputes_credit_nobody_swept(before: State, after: State) -> Bool {
  after.disputes.all_changes(before.disputes, (_, _, new_row) => {
    disputed = new_row else return true
    disputed.marks.all(marks => marks.recredits.all(each => {
      not after.is_swept(each.member)
        and not (each.writer is some(writer) and after.is_swept(writer))
    }))
  })
}

fn disputes_are_unseen(before: State, after: State) -> Bool {
  after.disputes.all_changes(before.disputes, (id, old_row, new_row) => {
    adds_doubt = (new_row?.doubts().size else 0) > (old_row?.doubts().size else 0)
    not adds_doubt
      or not before.writings.has(id)
      or hiding.shown(after, id) == hiding.shown(before, id)
  })
}

fn writings_are_own(before: State, after: State, tx: Tx) -> Bool {
  after.writings.all_new_values(before.writings, row => row.author, id => id == tx.user_id)
}

// How many bytes one member may write.
const quota = 10_000_000

fn writings_are_within_quota(before: State, after: State) -> Bool {
  after.writings.all_new_values(
    before.writings,
    row => row.author,
    member => { after.writings.sum_by(it => it.author, member) <= quota },
  )
}

// ## Posts, reactions, inboxes and departures

fn posts_are_in_order(before: State, after: State) -> Bool {
  after.posts.all_changes(before.posts, ((thread, id), old_post, new_post) => {
    post = new_post else return false
    parent = post.reply_to else return old_post is none
    old_post is none and parent < id and after.posts.has((thread, parent))
  })
}

fn reactions_are_own(before: State, after: State, tx: Tx) -> Bool {
  after.reactions.all_changes(before.reactions, ((_, _, member), _, _) => {
    member == tx.user_id or after.is_gone(member)
  })
}

fn inboxes_are_readable(before: State, after: State) -> Bool {
  after.inboxes.all_changes(before.inboxes, ((member, _), _, new_row) => {
    delivery = new_row else return after.is_gone(member)
    delivery.writings.all(id => access.may_read_id(after, member, id))
  })
}

fn departures_are_own_choice(before: State, after: State, tx: Tx) -> Bool {
  after.departures.all_changes(before.departures, (member, old_row, new_row) => {
    match (old_row, new_row) {
      (none, _) => member == tx.user_id and not after.is_gone(member)
      (some(was), none) => member == tx.user_id and was.can_cancel(tx.now)
      (some(was), some(_)) => after.is_gone(member) and not was.can_cancel(tx.now)
    }
  })
}

// ## Verdicts and their records

fn verdicts_are_by_moderator(before: State, after: State, tx: Tx) -> Bool {
  after.verdicts.all_changes(before.verdicts, (_, _, verdict) => {
    verdict is none or tx.role >= moderator_role
  })
}

fn verdicts_last(before: State, after: State) -> Bool {
  after.verdicts.all_changes(before.verdicts, ((suspect, id, position), _, verdict) => {
    (verdict is not none)
      == (after.is_away(suspect) and doubts.is_in_doubt(after, suspect, id, position))
  })
}

fn verdicts_are_recorded(before: State, after: State) -> Bool {
  after.verdicts.all_changes(before.verdicts, ((suspect, id, position), _, verdict) => {
    given = verdict else return true
    after.records.get((suspect, before.records.count_under(suspect) + 1)) is some(entry)
      and (entry.id, entry.position, entry.verdict) == (id, position, given)
  })
}

fn entries_are_true(before: State, after: State, tx: Tx) -> Bool {
  after.records.all_changes(before.records, ((suspect, number), _, new_entry) => {
    entry = new_entry else return true
    number == before.records.count_under(suspect) + 1
      and after.verdicts.get((suspect, entry.id, entry.position)) == some(entry.verdict)
      and (entry.moderator, entry.at) == (tx.user_id, tx.now)
      and tx.role >= moderator_role
  })
}

fn entries_are_permanent(before: State, after: State) -> Bool {
  after.records.all_changes(before.records, ((suspect, _), old_entry, new_entry) => {
    old_entry is none or (new_entry is none and not after.is_away(suspect))
  })
}
