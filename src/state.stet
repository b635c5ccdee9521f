// The stored data, and the rules that it follows.
import json { Json }
import server/saved_state { Tx }
import server/store
import ./access
import ./clauses
import ./disputes { Cover, Disputes, Marks }
import ./holes { Span }
import ./invariants
import ./matching
import ./paging
import ./pieces { Piece }
import ./removal

// Where a writing appears. A thread has the id of its title.
pub type Place = title | post(thread: Int) | message(to: Text)

// Something that a member wrote. No other row holds a member's text.
pub data Writing { author: Text, place: Place, at: Moment, pieces: List<Piece> }

pub fn Writing.size(self) -> Int { @pieces.sum(piece => piece.size()) }

// How many bytes one member may write. Each writing counts for a little more than its text.
const quota = 10_000_000
const row_overhead = 100

// Indexes aren't saved, so they keep no trace of words that have been erased.
pub data WritingIndexes {
  public_run: store.Index<u64>,
  private_run: store.Index<u64>,
  private_clauses: store.Index<clauses.Key>,
  author: store.Index<Text>,    // Its amount counts toward the quota.
  sender: store.Index<Text>,    // only for messages
  party: store.Index<Text>,     // a message's sender and its recipient
  credited: store.Index<Text>,  // everyone whom a passage's credit names
  suspect: store.Index<Text>,   // Its amount is the number of doubtful passages.
}

pub WritingIndexes is store.Indexes<Int, Writing> {
  fn add_keys(edit self, _id: Int, writing: Writing) {
    // A sweep finds its writings by this index.
    claim every member: Text {
      @credited.has(member) == ((old @credited).has(member) or writing.names(member))
    }

    claim every member: Text {
      @sender.has(member)
        == ((old @sender).has(member)
          or (writing.place is :message(_) and writing.author == member))
    }

    claim every member: Text {
      @author.has(member) == ((old @author).has(member) or writing.author == member)
    }

    source = matching.Source(writing.author, pieces.opened(writing.pieces))
    runs = source.runs()
    if writing.place is :message(to) {
      for hash in runs { @private_run.add(hash) }
      for key in clauses.keys(source) { @private_clauses.add(key) }
      @sender.add(writing.author)
      @party.add(writing.author)
      @party.add(to)
    } else {
      for hash in runs { @public_run.add(hash) }
    }

    @author.add_amount(writing.author, row_overhead + writing.size())
    for at, piece in writing.pieces {
      invariant every member: Text {
        @credited.has(member)
          == ((old @credited).has(member) or any i in 0..at { names(writing.pieces[i], member) })
      }

      :passage(_, credit) = piece else continue
      @credited.add(credit.writer())
      suspects = credit.suspects()
      spec credited_before = @credited
      for done, suspect in suspects {
        invariant every member: Text {
          @credited.has(member) == (credited_before.has(member) or suspects[..done].has(member))
        }

        @credited.add(suspect)
        @suspect.add_amount(suspect, 1)
      }
    }
  }
}

pub spec fn Writing.names(self, member: Str) -> Bool {
  any at in 0..@pieces.size { names(@pieces[at], member) }
}

spec fn names(piece: Piece, member: Str) -> Bool {
  match piece {
    :passage(_, :sure(writer)) => writer == member
    :passage(_, :echo(other, writer)) | :passage(_, :misquote(writer, other, _)) => {
      writer == member or other == member
    }
    :passage(_, :echoed_misquote(first, writer, quoted, _)) => {
      writer == member or first == member or quoted == member
    }
    :layout(_) | :removed => false
  }
}

pub data DisputeIndexes {
  party: store.Index<Text>,     // everyone whom they name
  suspect: store.Index<Text>,   // Its amount is the number of doubts that they add.
  claimant: store.Index<Text>,  // Its amount is the number of claims.
}

pub DisputeIndexes is store.Indexes<Int, Disputes> {
  fn add_keys(edit self, _id: Int, disputed: Disputes) {
    // A sweep and a cancellation find their disputes by this index.
    claim every member: Text {
      @party.has(member) == ((old @party).has(member) or disputed.names(member))
    }

    parties = disputed.parties()
    for done, party in parties {
      invariant every member: Text {
        @party.has(member) == ((old @party).has(member) or parties[..done].has(member))
      }

      @party.add(party)
    }

    for (suspect, _) in disputed.doubts() { @suspect.add_amount(suspect, 1) }
    for each in disputed.claims { @claimant.add_amount(each.member, 1) }
  }
}

pub data Thread { first_post: Int }

// Only a thread's first post replies to nothing.
pub data Post { author: Text, reply_to: Int? }

pub data Reaction {}
pub data ReactionIndexes { member: store.Index<Text> }

pub ReactionIndexes is store.Indexes<(Int, Text, Text), Reaction> {
  fn add_keys(edit self, key: (Int, Text, Text), _reaction: Reaction) { @member.add(key.2) }
}

pub type DeliveryKind = message | digest

// An item in an inbox.
pub data Delivery { kind: DeliveryKind, at: Moment, writings: List<Int>, is_read: Bool = false }

// The next digest is sent at `due`, and has posts whose ids are above `after`.
pub data Subscription { after: Int, due: Moment }
pub data SubscriptionIndexes { due: store.Due }

pub SubscriptionIndexes is store.Indexes<Text, Subscription> {
  fn add_keys(edit self, _member: Text, subscription: Subscription) { @due.add(subscription.due) }
}

// A sweep has dealt with the writings up to `after`, and takes its next step at `due`.
pub type Stage = grace | sweeping(after: Int, due: Moment) | swept

// This row outlasts the account, to say that the member with this id has gone. `scrubs_owed` counts
// the sweeps whose erased words may still be in the store's files.
pub data Departure { grace_ends: Moment, stage: Stage = :grace, scrubs_owed: Size = 0 }

pub fn Departure.can_cancel(self, now: Moment) -> Bool { @stage is :grace and now < @grace_ends }

pub data DepartureIndexes { due: store.Due }

pub DepartureIndexes is store.Indexes<Text, Departure> {
  fn add_keys(edit self, _member: Text, departure: Departure) {
    match departure.stage {
      :grace => @due.add(departure.grace_ends)
      :sweeping(_, due) => @due.add(due)
      :swept => {}
    }
  }
}

// `keep` says that a doubtful passage is its writer's own words, and `remove` that it's its
// suspect's.
pub type Verdict = keep | remove

// Why a passage is put before a moderator.
pub type Reason = short_match | altered_quote | objection | claimed
pub Reason is Json { claimed as "claim" }

// A verdict that was given. It only points at the doubt's words, and has the moderator's id and not
// their name, so it has nothing to erase.
pub data Entry {
  id: Int,
  position: Int,
  reason: Reason,
  verdict: Verdict,
  moderator: Text,
  at: Moment,
}

pub type State {
  // Ids count up from 1, so a lower one was written earlier.
  pub writings: store.Table<Int, Writing, store.InMemory, WritingIndexes> = store.Table(),
  pub threads: store.Table<Int, Thread> = store.Table(),
  pub posts: store.Table<(Int, Int), Post> = store.Table(),  // by thread and writing

  // By post, kind and member.
  pub reactions: store.Table<(Int, Text, Text), Reaction, store.InMemory, ReactionIndexes> =
    store.Table(),

  // The last post that was read, by member and thread.
  pub read_marks: store.Table<(Text, Int), Int> = store.Table(),

  pub inboxes: store.Table<(Text, Int), Delivery> = store.Table(),  // by member and number
  pub subscriptions: store.Table<Text, Subscription, store.InMemory, SubscriptionIndexes> =
    store.Table(),
  pub departures: store.Table<Text, Departure, store.InMemory, DepartureIndexes> = store.Table(),

  // By suspect, writing and position. Each is about a passage that's still in doubt.
  pub verdicts: store.Table<(Text, Int, Int), Verdict> = store.Table(),

  // By suspect and number, which counts up from 1 for each. These outlast the doubts.
  pub records: store.Table<(Text, Int), Entry> = store.Table(),

  // By writing. Most have no row.
  pub disputes: store.Table<Int, Disputes, store.InMemory, DisputeIndexes> = store.Table(),

  // No two claims ever have the same position, so a verdict can't land on a later one.
  pub claims_made: Int = 0,
}

pub State is store.Tables

pub const database = saved_state.Database<State>.new()

// For an id that was found in another row.
pub fn State.writing(self, id: Int) -> Writing {
  @writings.get(id) else panic("writings are never removed")
}

pub fn State.author_of(self, id: Int) -> Text {
  @writings.read(id, writing => writing.author) else panic("writings are never removed")
}

// Whether the member has asked to leave, and hasn't canceled.
pub fn State.is_away(self, member: Str) -> Bool {
  claim result == (@departures.row(member) is not none)

  @departures.has(member)
}

// Whether their erasure has begun. They're still away.
pub fn State.is_gone(self, member: Str) -> Bool {
  claim result
    == (@departures.row(member) is some(departure) and departure.stage is :sweeping(_, _) | :swept)

  @departures.get(member) is some(departure) and departure.stage is not :grace
}

fn State.is_swept(self, member: Str) -> Bool { @departures.get(member)?.stage == :swept }

pub fn State.disputes_in(self, id: Int) -> Disputes { @disputes.get(id) else Disputes {} }

pub fn State.set_disputes(edit self, id: Int, take disputed: Disputes) {
  claim identical(self, State { ..old self, disputes: @disputes })
  claim @disputes.has_same_origin((old self).disputes)
    and @disputes.differs_only_at((old self).disputes, id)
  claim @disputes_in(id).claims == (old disputed).claims
  claim @disputes_in(id).ended == (old disputed).ended
  claim every at: Int { @disputes_in(id).at(at) == (old disputed).at(at) }

  if disputed.is_empty() { @disputes.remove(id) } else { @disputes.put(id, disputed) }
}

// Whether there's a doubt at that position, with this member as its suspect.
pub fn State.is_in_doubt(self, suspect: Str, id: Int, position: Int) -> Bool {
  is_stored = @writings.read(id, writing => {
    writing.pieces.get(position) is some(piece) and piece.is_in_doubt(suspect)
  })

  is_stored == some(true)
    or @disputes.read(id, disputed => disputed.has_doubt(suspect, position)) == some(true)
}

// `doubts` has the suspects and positions of a writing's doubts, some of which may have ended.
pub fn State.discard_spent_verdicts(edit self, id: Int, doubts: [(Text, Int)]) {
  claim has_only_discarded(old self, self, id)

  for (suspect, position) in doubts {
    invariant has_only_discarded(old self, self, id)

    if not @is_in_doubt(suspect, id, position) { @verdicts.remove((suspect, id, position)) }
  }
}

pub spec fn has_only_discarded(before: State, after: State, id: Int) -> Bool {
  identical(after, State { ..before, verdicts: after.verdicts })
    and after.verdicts.has_same_origin(before.verdicts)
    and every key: (Text, Int, Int) {
      after.verdicts.row(key) == before.verdicts.row(key)
        or (after.verdicts.row(key) is none
          and key.1 == id
          and not before.is_in_doubt(key.0, id, key.2))
    }
}

// What's to be erased from a passage for claims that were upheld, whose members have gone.
pub fn State.due_spans(self, id: Int, marks: Marks) -> List<Span> {
  claim every span: Span {
    result.has(span) == any cover in marks.covers {
      cover.spans.has(span)
        and @is_gone(cover.member)
        and @verdicts.row((cover.member, id, cover.claimed_at)) == some(:remove)
    }
  }

  marks.covers.filter(cover => @is_due(id, cover)).flat_map(cover => cover.spans)
}

fn State.is_due(self, id: Int, cover: Cover) -> Bool {
  @is_gone(cover.member) and @verdicts.get((cover.member, id, cover.claimed_at)) == some(:remove)
}

pub fn State.count_undecided(self, member: Str) -> Int {
  doubts = @writings.sum_by(it => it.suspect, member) + @disputes.sum_by(it => it.suspect, member)
  doubts - @verdicts.count_under(member)
}

// The first writing after this id whose credits or disputes name the member.
pub fn State.next_naming(self, member: Str, after: Int) -> Int? {
  claim if result is some(id) { after < id }
  claim every id: Int {
    is_named = (@writings.row(id) is some(writing) and writing.names(member))
      or (@disputes.row(id) is some(disputed) and disputed.names(member))
    if after < id and is_named { result is some(first) and first <= id }
  }

  credited = @writings.all_with_key(it => it.credited, member).after(after)
  prove every id: Int {
    (credited.plan.rows.get(id) is not none)
      == (after < id and @writings.row(id) is some(writing) and writing.names(member))
  }

  named = @disputes.all_with_key(it => it.party, member).after(after)
  prove every id: Int {
    (named.plan.rows.get(id) is not none)
      == (after < id and @disputes.row(id) is some(disputed) and disputed.names(member))
  }

  paging.earlier(credited.limit(1).keys().first(), named.limit(1).keys().first())
}

// The first writing after this id that has a doubt about the member.
pub fn State.next_doubting(self, member: Str, after: Int) -> Int? {
  paging.earlier(
    @writings.all_with_key(it => it.suspect, member).after(after).limit(1).keys().first(),
    @disputes.all_with_key(it => it.suspect, member).after(after).limit(1).keys().first(),
  )
}

pub const moderator_role = 1

pub State is saved_state.Stored {
  keeps_members = true
  keeps_jobs = true

  // This runs after every change. If a rule is broken, nothing is saved.
  fn rules(before: State, after: State, edit tx: Tx) {
    // A new table won't compile until it's listed here. Give it a rule, or write `name: _`.
    State {
      writings,
      threads: _,
      posts,
      reactions,
      read_marks: _,
      inboxes,
      subscriptions: _,
      departures,
      verdicts,
      records,
      disputes,
      claims_made: _,
    } = after

    is_erasure = writings.all_changes(before.writings, (id, old_row, new_row) => {
      original = old_row else return true
      new_row is some(writing) and is_erased_form(before, id, original, writing)
    })

    kept_erasure =
      tx.keeps_rule("a writing loses only the words of someone who has gone", is_erasure)
    proved require kept_erasure

    // Tracing only hands on the credits that are stored, so it has none of these to give.
    is_fresh = writings.all_changes(before.writings, (_, old_row, new_row) => {
      writing = new_row else return true
      old_row is not none or writing.pieces.all(piece => {
        not (piece is :passage(_, credit) and after.is_swept(credit.writer()))
      })
    })

    tx.guard_rule("a new writing has no words of someone whose sweep is over", is_fresh)

    is_current = disputes.all_changes(before.disputes, (_, _, new_row) => {
      disputed = new_row else return true
      disputed.marks.all(marks => marks.recredits.all(each => {
        not after.is_swept(each.member)
          and not (each.writer is some(writer) and after.is_swept(writer))
      }))
    })

    tx.guard_rule("a dispute credits no words to someone whose sweep is over", is_current)

    is_harmless = disputes.all_changes(before.disputes, (id, old_row, new_row) => {
      adds_doubt = (new_row?.doubts().size else 0) > (old_row?.doubts().size else 0)
      not adds_doubt
        or not before.writings.has(id)
        or removal.shown(after, id) == removal.shown(before, id)
    })

    tx.guard_rule("a dispute by itself hides no word, and shows none", is_harmless)

    is_own = writings.all_new_values(before.writings, row => row.author, id => id == tx.user_id)
    kept_own = tx.keeps_rule("members write only in their own name", is_own)
    proved require kept_own

    is_within_quota = writings.all_new_values(
      before.writings,
      row => row.author,
      member => { writings.sum_by(it => it.author, member) <= quota },
    )
    tx.guard_rule(
      "a member writes at most 10 MB",
      is_within_quota,
      message: "You've used all of your space.",
    )

    is_in_order = posts.all_changes(before.posts, ((thread, id), old_post, new_post) => {
      post = new_post else return false
      parent = post.reply_to else return old_post is none
      old_post is none and parent < id and posts.has((thread, parent))
    })

    tx.guard_rule("a post keeps its place, after the one that it replies to", is_in_order)

    is_own_reaction = reactions.all_changes(before.reactions, ((_, _, member), _, _) => {
      member == tx.user_id or after.is_gone(member)
    })

    tx.guard_rule("a member's reactions are theirs to change, until they've gone", is_own_reaction)

    is_readable = inboxes.all_changes(before.inboxes, ((member, _), _, new_row) => {
      delivery = new_row else return after.is_gone(member)
      delivery.writings.all(id => access.may_read_id(after, member, id))
    })

    tx.guard_rule(
      "an inbox has only what its member may read, and is kept until they go",
      is_readable,
    )

    is_own_choice = departures.all_changes(before.departures, (member, old_row, new_row) => {
      match (old_row, new_row) {
        (none, _) => member == tx.user_id and not after.is_gone(member)
        (some(was), none) => member == tx.user_id and was.can_cancel(tx.now)
        (some(was), some(_)) => after.is_gone(member) and not was.can_cancel(tx.now)
      }
    })

    tx.guard_rule("a member can cancel until their grace period ends, and not after", is_own_choice)

    is_by_moderator = verdicts.all_changes(before.verdicts, (_, _, verdict) => {
      verdict is none or tx.role >= moderator_role
    })

    kept_by_moderator = tx.keeps_rule("only a moderator gives a verdict", is_by_moderator)
    proved require kept_by_moderator

    is_lasting = verdicts.all_changes(before.verdicts, ((suspect, id, position), _, verdict) => {
      (verdict is not none) == (after.is_away(suspect) and after.is_in_doubt(suspect, id, position))
    })

    kept_lasting =
      tx.keeps_rule("a verdict lasts just as long as its doubt and its departure", is_lasting)
    proved require kept_lasting

    is_recorded = verdicts.all_changes(before.verdicts, ((suspect, id, position), _, verdict) => {
      given = verdict else return true
      records.get((suspect, before.records.count_under(suspect) + 1)) is some(entry)
        and (entry.id, entry.position, entry.verdict) == (id, position, given)
    })

    kept_recorded = tx.keeps_rule("a verdict is never given or changed unseen", is_recorded)
    proved require kept_recorded

    is_true = records.all_changes(before.records, ((suspect, number), _, new_entry) => {
      entry = new_entry else return true
      number == before.records.count_under(suspect) + 1
        and verdicts.get((suspect, entry.id, entry.position)) == some(entry.verdict)
        and (entry.moderator, entry.at) == (tx.user_id, tx.now)
        and tx.role >= moderator_role
    })

    kept_true = tx.keeps_rule("an entry comes last, and says who gave what verdict when", is_true)
    proved require kept_true

    is_permanent = records.all_changes(before.records, ((suspect, _), old_entry, new_entry) => {
      old_entry is none or (new_entry is none and not after.is_away(suspect))
    })

    kept_permanent = tx.keeps_rule("an entry stays until its departure is canceled", is_permanent)
    proved require kept_permanent

    if not tx.skips_proof {
      proved require if invariants.is_valid(before) and is_fresh and is_current {
        invariants.is_valid(after)
      }

      proved require if invariants.is_valid(before) { is_in_order }
    }
  }
}

// Whether each piece is where it was, and is changed only as the departures and verdicts in `state`
// allow. This doesn't ask removal.stet, or a mistake there would be in the rule too.
pub fn is_erased_form(state: State, id: Int, original: Writing, writing: Writing) -> Bool {
  disputed = state.disputes_in(id)
  Writing { ..writing, pieces: original.pieces } == original
    and writing.pieces.size == original.pieces.size
    and every at in 0..writing.pieces.size {
      may_be_left(state, id, at, disputed.at(at), original.pieces[at], writing.pieces[at])
    }
}

// A dispute changes nothing until its member has gone. Then an upheld claim's words are taken out,
// and a credit that it added takes the place of the stored one.
pub fn may_be_left(state: State, id: Int, at: Int, marks: Marks, was: Piece, now: Piece) -> Bool {
  if now == was { return true }
  unclaimed = holes.without(was, state.due_spans(id, marks))
  :passage(text, _) = unclaimed else return now == unclaimed
  if not marks.recredits.any(each => state.is_gone(each.member)) {
    return may_become(state, id, at, unclaimed, now)
  }

  marks.recredits.any(each => {
    state.is_gone(each.member) and may_become(state, id, at, :passage(text, each.credit()), now)
  })
}

pub fn may_become(state: State, id: Int, at: Int, was: Piece, now: Piece) -> Bool {
  if now == was { return true }
  :passage(text, credit) = was else return false
  match credit {
    :sure(writer) => now is :removed and state.is_gone(writer)

    // Its writer's departure leaves it to whoever wrote it first.
    :echo(first, writer) if state.is_gone(writer) => {
      now == :passage(text, :sure(first)) or (now is :removed and state.is_gone(first))
    }
    :misquote(writer, _, _) if state.is_gone(writer) => now is :removed

    // Anything else takes a verdict.
    :echo(suspect, writer) | :misquote(writer, suspect, _) => state.is_gone(suspect)
      and match state.verdicts.get((suspect, id, at)) {
        some(:keep) => now == :passage(text, :sure(writer))
        some(:remove) => now is :removed
        none => false
      }

    // Each of its two doubts is settled as above, and the other remains.
    :echoed_misquote(first, writer, quoted, source) => {
      on_first = if state.is_gone(first) { state.verdicts.get((first, id, at)) } else { none }
      on_quoted = if state.is_gone(quoted) { state.verdicts.get((quoted, id, at)) } else { none }
      if on_quoted == some(:remove) { return now is :removed }
      if state.is_gone(writer) {
        if state.is_gone(first) { return now is :removed }
        return now == :passage(
          text,
          if on_quoted is none { :misquote(first, quoted, source) } else { :sure(first) },
        )
      }

      match on_first {
        some(:remove) => now is :removed
        some(:keep) if on_quoted is none and quoted != writer =>
          now == :passage(text, :misquote(writer, quoted, source))
        some(:keep) => now == :passage(text, :sure(writer))
        none => on_quoted is not none and now == :passage(text, :echo(first, writer))
      }
    }
  }
}
