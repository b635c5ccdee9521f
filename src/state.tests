// These tests break each rule in `State.rules` on purpose. The routes never do, so nothing else
// would notice if a rule were weakened or removed.
import ./credit { Credit, Recredit }

fn writing_by(author: Str) -> Writing {
  Writing {
    author,
    place: :post(1),
    at: Moment.epoch(),
    pieces: [:passage("Hello", :sure(author))],
  }
}

// Returns whether the rules let `user_id` make this edit, starting from a State with writings by
// Ann and Di. Cy has a moment left of the grace period, and Di has none.
fn is_allowed(user_id: Str, make_edit: fn(edit State)) -> Bool {
  is_allowed_after(_ => {}, user_id, make_edit)
}

// The same, once `set_up` has edited that State. The user "mod" is a moderator.
fn is_allowed_after(set_up: fn(edit State), user_id: Str, make_edit: fn(edit State)) -> Bool {
  var before = State {}
  before.writings.insert(2, writing_by("ann"))
  before.writings.insert(9, writing_by("di"))
  before.posts.insert((1, 2), Post { author: "ann", reply_to: none })
  before.departures.insert("cy", Departure { grace_ends: Moment.epoch() + 1ms })
  before.departures.insert("di", Departure { grace_ends: Moment.epoch() })
  set_up(edit before)

  role = if user_id == "mod" { moderator_role } else { 0 }
  var after = copy before, tx = saved_state.fake_tx(user_id, Moment.epoch(), role)
  make_edit(edit after)
  saved_state.run_rules(before, after, edit tx)
  tx.broken_rule is none
}

test "members write only in their own name" {
  expect is_allowed("bo", state => state.writings.insert(3, writing_by("bo")))
  expect not is_allowed("bo", state => state.writings.insert(3, writing_by("ann")))
}

fn set_pieces(edit state: State, id: Int, pieces: List<Piece>) {
  expect state.writings.update(id, writing => { writing.pieces = pieces })
}

fn begin_erasure(edit state: State, member: Str) {
  expect state.departures.update(member, departure => { departure.stage = :swept })
}

test "a writing loses only the words of someone who has gone" {
  expect not is_allowed("", state => set_pieces(edit state, 2, [:removed]))
  expect not is_allowed("", state => set_pieces(edit state, 9, [:removed]))
  expect may_change(:sure("di"), none, [:removed])

  changes: List<List<Piece>> = [
    [],
    [:passage("Bye", :sure("bo"))],
    [:passage("Hello", :sure("bo"))],
  ]
  for pieces in changes { expect not may_change(:sure("di"), none, pieces) }

  expect not is_allowed("ann", state => state.writings.remove(2))
  expect not is_allowed("bo", state => state.writings.put(2, writing_by("bo")))
}

// Whether writing 9 can be given these pieces once Di has gone, if its passage has this credit and
// this verdict.
fn may_change(credit: Credit, verdict: Verdict?, pieces: List<Piece>) -> Bool {
  suspect = if credit.is_suspect("di") { "di" } else { "{credit.suspects().first() else ""}" }
  is_allowed_after(
    state => {
      begin_erasure(edit state, "di")
      set_pieces(edit state, 9, [:passage("Hello", credit)])
      if verdict is some(given) { state.verdicts.put((suspect, 9, 0), given) }
    },
    "",
    state => {
      set_pieces(edit state, 9, pieces)
      state.verdicts.remove((suspect, 9, 0))
    },
  )
}

// Lists what a passage may become: "removed", or the name of a member whose own it becomes.
fn outcomes(credit: Credit, verdict: Verdict?) -> Text {
  choices: List<Text> = ["removed", "ann", "cy", "di"]
  allowed = choices.filter(choice => {
    piece: Piece = if choice == "removed" { :removed } else { :passage("Hello", :sure(choice)) }
    may_change(credit, verdict, [piece])
  })

  allowed.join(" ")
}

// Ann is staying, Cy is in the grace period, and Di has gone.
test outcomes {
  :echo("ann", "di"), none                     => "ann"
  :echo("cy", "di"), :remove                   => "cy"
  :echo("cy", "ann"), :remove                  => ""
  :echo("cy", "ann"), :keep                    => ""
  :echo("di", "ann"), none                     => ""
  :echo("di", "cy"), none                      => ""
  :echo("di", "ann"), :keep                    => "ann"
  :echo("di", "ann"), :remove                  => "removed"
  :misquote("ann", "di", 2), none              => ""
  :misquote("ann", "di", 2), :keep             => "ann"
  :misquote("ann", "di", 2), :remove           => "removed"
  :misquote("ann", "cy", 2), :remove           => ""
  :misquote("di", "ann", 2), none              => "removed"
  :echoed_misquote("ann", "di", "cy", 2), none => ""
}

// Di has gone, and there's a verdict about her alone.
test "a passage that has two doubts loses only the one that's decided" {
  verdict = each(none, some(Verdict.keep), some(Verdict.remove))
  (credit, if_kept) = each(
    (Credit.echoed_misquote("di", "bo", "ann", 2), Credit.misquote("bo", "ann", 2)),
    (Credit.echoed_misquote("ann", "bo", "di", 2), Credit.echo("ann", "bo")),
  )

  expect may_change(credit, verdict, [:removed]) == (verdict == some(:remove))
  expect may_change(credit, verdict, [:passage("Hello", if_kept)]) == (verdict == some(:keep))
  expect not may_change(credit, verdict, [:passage("Hello", :sure("bo"))])
}

test "a new writing has no words of someone whose sweep is over" {
  for (credit, is_fair) in [
    (Credit.sure("di"), false),
    (Credit.echo("ann", "di"), false),
    (Credit.misquote("di", "ann", 2), false),
    (Credit.echo("di", "bo"), true),
    (Credit.sure("cy"), true),
  ] {
    copied = Writing { ..writing_by("bo"), pieces: [:passage("Hello", credit)] }
    expect is_fair == is_allowed_after(
      state => begin_erasure(edit state, "di"),
      "bo",
      state => state.writings.insert(3, copied),
    )
  }
}

test "a post keeps its place, after the one that it replies to" {
  expect is_allowed("bo", state => state.posts.insert((1, 3), Post { author: "bo", reply_to: 2 }))
  expect not is_allowed("bo", state => state.posts.put((1, 1), Post { author: "bo", reply_to: 2 }))
  expect not is_allowed("bo", state => state.posts.put((1, 4), Post { author: "bo", reply_to: 3 }))
  expect not is_allowed("ann", state => state.posts.remove((1, 2)))
}

test "a member can cancel until their grace period ends, and not after" {
  departure = Departure { grace_ends: Moment.epoch() + 1h }
  expect is_allowed("ann", state => state.departures.insert("ann", departure))
  expect not is_allowed("bo", state => state.departures.insert("ann", departure))
  expect is_allowed("cy", state => state.departures.remove("cy"))
  expect not is_allowed("bo", state => state.departures.remove("cy"))
  expect not is_allowed("di", state => state.departures.remove("di"))
  expect not is_allowed("di", state => state.departures.put("di", departure))
  expect not is_allowed("", state => begin_erasure(edit state, "cy"))
}

// Ann echoes Cy, Di and Bo. The first two have verdicts.
fn add_doubts(edit state: State) {
  set_pieces(
    edit state,
    2,
    ["cy", "di", "bo"].map(first => Piece.passage("Hi", :echo(first, "ann"))),
  )
  state.verdicts.put(("cy", 2, 0), :keep)
  state.verdicts.put(("di", 2, 1), :keep)
}

fn removal_by(moderator: Str, id: Int, position: Int) -> Entry {
  Entry { id, position, reason: :short_match, verdict: :remove, moderator, at: Moment.epoch() }
}

// Says `remove`, as the first entry in that member's record.
fn give_verdict(edit state: State, by: Str, key: (Str, Int, Int)) {
  (suspect, id, position) = key
  state.verdicts.put((suspect, id, position), :remove)
  state.records.put((suspect, 1), removal_by(by, id, position))
}

test "only a moderator gives a verdict" {
  expect not is_allowed("cy", state => give_verdict(edit state, "cy", ("cy", 2, 0)))
  for user in ["mod", "cy", ""] {
    expect is_allowed_after(add_doubts, user, state => give_verdict(edit state, user, ("cy", 2, 0)))
      == (user == "mod")
  }
}

test "a verdict lasts just as long as its doubt and its departure" {
  for key in [("bo", 2, 2), ("cy", 2, 1), ("cy", 9, 0)] {
    expect not is_allowed_after(add_doubts, "mod", state => give_verdict(edit state, "mod", key))
  }

  for takes_others in [false, true] {
    is_fair = is_allowed_after(add_doubts, "cy", state => {
      state.departures.remove("cy")
      state.verdicts.remove(("cy", 2, 0))
      if takes_others { state.verdicts.remove(("di", 2, 1)) }
    })

    expect is_fair == not takes_others
  }
}

test "a verdict is never given or changed unseen" {
  expect not is_allowed_after(add_doubts, "mod", state => state.verdicts.put(("cy", 2, 0), :remove))
  expect not is_allowed_after(add_doubts, "mod", state => {
    give_verdict(edit state, "mod", ("cy", 2, 0))
    state.verdicts.put(("di", 2, 1), :remove)
  })
}

// The second entry in Cy's record may repeat this one.
fn add_record(edit state: State) {
  add_doubts(edit state)
  give_verdict(edit state, "mod", ("cy", 2, 0))
}

test "an entry comes last, and says who gave what verdict when" {
  fair = removal_by("mod", 2, 0)
  for (user, number, entry) in [
    ("mod", 2, fair),
    ("mod", 0, fair),
    ("mod", 3, fair),
    ("mod", 2, Entry { ..fair, position: 1 }),
    ("mod", 2, Entry { ..fair, verdict: :keep }),
    ("mod", 2, Entry { ..fair, moderator: "mo2" }),
    ("mod", 2, Entry { ..fair, at: Moment.epoch() - 1ms }),
    ("bo", 2, Entry { ..fair, moderator: "bo" }),
  ] {
    expect is_allowed_after(add_record, user, state => state.records.put(("cy", number), entry))
      == (number == 2 and entry == fair)
  }
}

test "an entry stays until its departure is canceled" {
  for user in ["mod", "cy", ""] {
    expect not is_allowed_after(add_record, user, state => state.records.remove(("cy", 1)))
  }

  expect not is_allowed_after(add_record, "mod", state => {
    state.records.put(("cy", 1), Entry { ..removal_by("mod", 2, 0), reason: :objection })
  })

  expect is_allowed_after(add_record, "cy", state => {
    state.departures.remove("cy")
    state.verdicts.remove(("cy", 2, 0))
    state.records.remove(("cy", 1))
  })
}

fn recredit(edit state: State, id: Int, member: Str, writer: Text?) {
  state.disputes.put(id, Disputes { marks: [Marks { recredits: [Recredit { member, writer }] }] })
}

test "a dispute by itself hides no word, and shows none" {
  expect is_allowed("ann", state => recredit(edit state, 9, "di", writer: "ann"))
  expect not is_allowed("ann", state => recredit(edit state, 2, "cy", writer: "ann"))
  expect not is_allowed_after(
    state => state.verdicts.put(("di", 9, 0), :keep),
    "ann",
    state => recredit(edit state, 9, "di", writer: "ann"),
  )
}

test "a dispute credits no words to someone whose sweep is over" {
  for (member, writer, is_fair) in [("di", "bo", false), ("cy", "di", false), ("cy", "bo", true)] {
    expect is_fair == is_allowed_after(state => begin_erasure(edit state, "di"), "bo", state => {
      state.writings.insert(3, writing_by("bo"))
      recredit(edit state, 3, member, "{writer}")
    })
  }
}

test "a dispute's credit is stored only once its member has gone" {
  for member in ["cy", "di"] {
    is_fair = is_allowed_after(
      state => {
        begin_erasure(edit state, "di")
        recredit(edit state, 2, member, writer: "ann")
      },
      "",
      state => set_pieces(edit state, 2, [:passage("Hello", :echo(member, "ann"))]),
    )

    expect is_fair == (member == "di")
  }
}

test "a passage that's been objected to is erased only by a verdict" {
  verdict = each(none, some(Verdict.keep), some(Verdict.remove))
  is_fair = is_allowed_after(
    state => {
      begin_erasure(edit state, "di")
      recredit(edit state, 9, "di", writer: "ann")
      if verdict is some(given) { state.verdicts.put(("di", 9, 0), given) }
    },
    "",
    state => set_pieces(edit state, 9, [:removed]),
  )

  expect is_fair == (verdict == some(:remove))
}

test "a claim's words are erased only once it's upheld and its member has gone" {
  (member, verdict) = (each("cy", "di"), each(none, some(Verdict.keep), some(Verdict.remove)))
  for left in ["[removed]llo", "[removed]lo"] {
    is_fair = is_allowed_after(
      state => {
        begin_erasure(edit state, "di")
        cover = Cover { member, claimed_at: 7, spans: [Span { start: 0, end: 2 }] }
        state.disputes.put(2, Disputes { marks: [Marks { covers: [cover] }] })
        if verdict is some(given) { state.verdicts.put((member, 2, 7), given) }
      },
      "",
      state => set_pieces(edit state, 2, [:passage(left, :sure("ann"))]),
    )

    expect is_fair == (member == "di" and verdict == some(:remove) and left == "[removed]llo")
  }
}

test "a member's reactions are theirs to change, until they've gone" {
  expect is_allowed("bo", state => state.reactions.put((2, "hug", "bo"), Reaction {}))
  expect not is_allowed("bo", state => state.reactions.put((2, "hug", "cy"), Reaction {}))
}

fn deliver_message(edit state: State, to: Str, inbox: Str) {
  state.writings.insert(3, Writing { ..writing_by("ann"), place: :message(to) })
  state.inboxes.insert((inbox, 1), Delivery { kind: :message, at: Moment.epoch(), writings: [3] })
}

test "an inbox has only what its member may read" {
  expect is_allowed("ann", state => deliver_message(edit state, to: "bo", inbox: "bo"))
  expect not is_allowed("ann", state => deliver_message(edit state, to: "bo", inbox: "cy"))
}

test "a member writes at most 10 MB" {
  for (size, fits) in [(9_999_900, true), (9_999_901, false)] {
    writing = Writing { ..writing_by("bo"), pieces: [:layout(" ".repeat(size))] }
    expect is_allowed("bo", state => state.writings.insert(3, writing)) == fits
  }
}
