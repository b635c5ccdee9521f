// Compares crediting, hiding and erasure with plain_forum.tests, on parts of posts, altered
// quotations, short matches, messages, verdicts, their records and disputes.
import error
import random
import ./bare { ask_to_leave, erase, give_verdict, now, stored_text, sweep, write }
import ./claims { NewClaim }
import ./departures
import ./doubts
import ./hiding
import ./objections
import ./plain_forum { draw, Forum }
import ./plain_text { Member, spell, Word }
import ./records
import ./samples { numbered_words }
import ./state { Place, State }

type Both { state: State = State {}, model: Forum = Forum {} }

fn Both.write(edit self, edit rng: random.Rng, author: Member) {
  recipient = draw(edit rng, Member.all)
  to: Member? = if rng.below(4) == 0 and not @model.away.has(recipient) { recipient } else { none }
  @add(author, to, @model.draw_text(edit rng, author))
}

fn Both.add(edit self, author: Member, to: Member?, draft: List<Word>) {
  place: Place = if to is some(recipient) { :message(recipient.name) } else { :post(1) }
  text = spell(draft, _ => true)
  id: Int? = write(edit @state, author.name, place, text) catch _ { none }
  expect id == @model.write(author, to, draft)
}

// The ids, positions and texts of the passages and claims that are in doubt for this member.
fn Both.doubts(self, member: Member) -> List<(Int, Int, Text)> {
  var found = List<(Int, Int, Text)>(), id = 0
  loop {
    id = doubts.next_writing(@state, member.name, id) else return found
    for doubt in doubts.about(@state, member.name, id) {
      found.push((id, doubt.position, doubt.text(@state)))
    }
  }
}

fn Both.decide(edit self, edit rng: random.Rng, member: Member) {
  doubts = @doubts(member)
  if doubts.is_empty() or not @model.away.has(member) { return }
  @give_verdict(member, rng.below(doubts.size), is_kept: rng.below(2) == 0)
}

fn Both.give_verdict(edit self, member: Member, at: Int, is_kept: Bool) {
  (id, position, _) = @doubts(member)[at]
  suspects =
    @model.away.keys().filter(other => doubts.is_in_doubt(@state, other.name, id, position))
  give_verdict(edit @state, id, position, if is_kept { :keep } else { :remove })
  @model.decide(@model.doubts(member)[at], is_kept)
  for suspect in suspects {
    if @model.gone.has(suspect) { sweep(edit @state, suspect.name) }
  }
}

fn outcome(request: fn() fails error.Error) -> Text {
  request() catch e {
    return if e.status == 409 { "409 {e.code}" } else { "{e.status}" }
  }

  "201"
}

// A claim that's accepted is often upheld at once.
fn Both.add_claim(edit self, edit rng: random.Rng, member: Member) {
  made = @model.draw_claim(edit rng, member)
  new = NewClaim { id: made.id, text: @model.claim_text(made), source: made.source }
  expected = @model.add_claim(made)
  expect outcome(() => claims.add(edit @state, member.name, new, now)) == expected
  if expected != "201" or rng.below(3) == 0 { return }

  at = @model.doubts(member).find_where(doubt => doubt.claimed == @model.claims.size - 1)
  @give_verdict(member, at else panic("it's a doubt"), is_kept: false)
}

fn Both.reverse_claim(edit self, member: Member) {
  doubts = @model.doubts(member)
  at = doubts.find_where(doubt => doubt.claimed is not none and doubt.is_kept == false) else return
  @give_verdict(member, at, is_kept: true)
}

fn Both.object(edit self, member: Member, id: Int) {
  expect outcome(() => objections.add(edit @state, member.name, id, now))
    == @model.object(member, id)
}

fn Both.leave_or_go_on(edit self, edit rng: random.Rng, member: Member) {
  if @model.away.add(member) {
    ask_to_leave(edit @state, member.name)
  } else if @model.gone.has(member) or rng.below(3) == 0 {
    _ = @model.gone.add(member)
    @model.erase()
    erase(edit @state, member.name)
  } else {
    @model.cancel(member)
    departures.withdraw(edit @state, member.name, now)
  }
}

fn Both.compare(self) {
  for id in 1..=@model.writings.size {
    expect hiding.shown_text(@state, id) == @model.shown(id)
    expect stored_text(@state, id) == @model.stored(id)
  }

  for member in Member.all {
    planned = @model.doubts(member)
    expect @doubts(member).map(((id, _, text)) => (id, text))
      == planned.map(doubt => (doubt.id, doubt.text))
    expect doubts.count_undecided(@state, member.name)
      == planned.count(doubt => doubt.is_kept is none)

    // The moderator who reads this may be party to a message.
    expect @state.records.all().under(member.name).values().map(entry => {
      (
        entry.id,
        some(entry.verdict is :keep),
        records.text_of(@state, "cy", entry.id, entry.position),
      )
    }) == @model.record(member, reader: :cy).map(doubt => (doubt.id, doubt.is_kept, doubt.text))
  }
}

test "each word is shown, doubted and erased as the plain model says" (seed: u64) {
  var rng = random.new(seed), both = Both {}
  for step in 0..40 {
    member = draw(edit rng, Member.all)
    match if step < 12 { 0 } else { rng.below(3) } {
      0 => both.write(edit rng, member)
      1 => both.decide(edit rng, member)
      else => both.leave_or_go_on(edit rng, member)
    }

    if step >= 11 { both.compare() }
  }
}

test "with claims and objections, each word is shown, doubted and erased as the model says" (
  seed: u64,
) {
  var rng = random.new(seed), both = Both {}
  for step in 0..10 { both.write(edit rng, Member.all[step % 4]) }
  both.leave_or_go_on(edit rng, :ann)
  for _ in 0..50 {
    (member, id) = (draw(edit rng, Member.all), 1 + rng.below(both.model.writings.size))
    match rng.below(13) {
      0 => both.write(edit rng, member)
      1 => both.leave_or_go_on(edit rng, member)
      2 | 3 => both.decide(edit rng, member)
      4 | 5 => both.add(member, none, both.model.draw_claimed_text(edit rng) else continue)
      6 => both.object(member, id)
      7 => both.object(both.model.writings[id - 1].author, id)
      8 => both.reverse_claim(member)
      else => for _ in 0..3 { both.add_claim(edit rng, member) }
    }

    both.compare()
  }
}

// Drawn texts seldom have a passage that's in doubt for two members, so this begins with some.
test "a copy of an altered quotation's short lines is settled as the plain model says" (seed: u64) {
  var rng = random.new(seed), both = Both {}
  lines = numbered_words(1, 16, "line").map(spelling => Word { spelling, gap: "\n" })
  both.add(:ann, none, [Word { spelling: "Hello" }])
  both.add(:bo, none, lines.map(word => Word { ..word, quotes: [1] }))
  for member in Member.all { both.add(member, none, lines) }
  for _ in 0..20 {
    member = draw(edit rng, Member.all)
    if rng.below(2) == 0 {
      both.decide(edit rng, member)
    } else {
      both.leave_or_go_on(edit rng, member)
    }

    both.compare()
  }
}

// Nor do they often lose words beside a claim that has ended, so here every claim is to one text.
test "overlapping claims are recorded as the model says, as their members go in turn" (seed: u64) {
  var rng = random.new(seed), both = Both {}
  claimants = [Member.ann, :cy, :di]
  for member in claimants { both.add(member, none, [Word { spelling: member.name }]) }
  both.add(:bo, none, List.filled_by(24, i => Word { spelling: "w{i}{"x".repeat(rng.below(12))}" }))
  for _ in 0..40 {
    (at, from) = (rng.below(3), rng.below(24))
    (member, to) = (claimants[at], min(from + 1 + rng.below(5), 24))
    match rng.below(8) {
      0 | 1 => both.leave_or_go_on(edit rng, if rng.below(8) == 0 { :bo } else { member })
      2 | 3 | 4 => both.decide(edit rng, member)
      else => {
        made = plain_forum.Claim { by: member, id: 4, from, to, source: at + 1 }
        new = NewClaim { id: 4, text: both.model.claim_text(made), source: made.source }
        expect outcome(() => claims.add(edit both.state, member.name, new, now))
          == both.model.add_claim(made)
      }
    }

    both.compare()
  }
}
