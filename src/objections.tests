import server/scenarios {
  count_files_containing, day, kill, move_clock, start, stored_rows, TestClient, wait,
}
import ./scene {
  bodies, departure_state, doubt_reasons, end_grace_period, greeting, judge, long_passage, message,
  moderator, object, reply, short_passage, sign_up, start_leaving, start_thread, with_server,
}

with scenarios

// The id and the body of each.
fn removals(client: TestClient) -> List<(Int, Text)> {
  listed = client.get("/removals")
  List.filled_by(listed.int_at("removals.size"), i => {
    (listed.int_at("removals.{i}.id"), listed.text_at("removals.{i}.body"))
  })
}

test "my removals are my texts with a certain, unquoted passage of someone in their grace period" {
  with_server(() => {
    (ann, bo, cy) = (sign_up("ann"), sign_up("bo"), sign_up("cy"))
    _ = start_thread(ann, "Hi", "{greeting} {short_passage}")
    post = reply(bo, 1, "[quote=2]Welcome[/quote] Hello. {greeting}")
    (title, _) = start_thread(bo, greeting, short_passage)
    sent = message(bo, "cy", "Look: {greeting}")
    _ = reply(cy, 1, "[quote={post}][quote=2]Welcome[/quote] Hello. {greeting}[/quote]")
    expect removals(bo).is_empty()

    start_leaving(ann)
    expect removals(bo) == [
      (post, "[quote=2][removed][/quote] Hello. [removed]"),
      (title, "[removed]"),
      (sent, "Look: [removed]"),
    ]
    expect removals(cy).is_empty()

    first = bo.get("/removals?limit=2")
    rest = bo.get("/removals?limit=2&from={first.text_at("next")}")
    expect first.int_at("removals.size") == 2 and rest.int_at("removals.0.id") == sent
    expect rest.json_at("next") == "null"

    end_grace_period()
    expect removals(bo).is_empty()
  })
}

test "a removal has the earliest of its grace periods" {
  with_server(() => {
    (ann, bo, cy) = (sign_up("ann"), sign_up("bo"), sign_up("cy"))
    _ = start_thread(ann, "Hi", greeting)
    _ = reply(cy, 1, long_passage)
    _ = reply(bo, 1, "{greeting} And: {long_passage}")
    start_leaving(cy)
    move_clock(day)
    start_leaving(ann)

    expect bo.get("/removals").text_at("removals.0.grace_ends")
      == cy.get("/departure").text_at("grace_ends")
    expect cy.delete("/departure").status() == 204
    expect bo.get("/removals").text_at("removals.0.grace_ends")
      == ann.get("/departure").text_at("grace_ends")
  })
}

const welcome = "{greeting} Ask us anything."
const hidden_welcome = "[removed] Ask us anything."

// Bo's post 3 begins with Ann's greeting, and Cy's post 4 quotes it. Ann leaves, and Bo objects.
fn object_to_losing_a_greeting() -> (TestClient, TestClient) {
  (ann, bo, cy) = (sign_up("ann"), sign_up("bo"), sign_up("cy"))
  _ = start_thread(ann, "Hi", greeting)
  _ = reply(bo, 1, welcome)
  _ = reply(cy, 1, "[quote=2]{greeting}[/quote]")
  start_leaving(ann)
  expect removals(bo) == [(3, hidden_welcome)] and removals(cy).is_empty()
  expect object(cy, 4) == "409 nothing_to_dispute" and object(cy, 3) == "404"

  expect object(bo, 3) == "201"
  expect bodies(bo, 1)[1] == hidden_welcome and removals(bo).is_empty()
  expect doubt_reasons() == [(3, "objection")]
  (ann, bo)
}

test "an objection keeps my words on the disk until a moderator decides" {
  is_kept = each(true, false)
  with_server(() => {
    (_, bo) = object_to_losing_a_greeting()
    expect object(bo, 3) == "409 nothing_to_dispute"
    end_grace_period()
    kill()
    start([])
    expect departure_state() == "awaiting_review" and doubt_reasons() == [(3, "objection")]
    expect bodies(bo, 1)[1] == hidden_welcome

    judge([if is_kept { "keep" } else { "remove" }])
    wait(10s)
    expect bodies(bo, 1)[1] == if is_kept { welcome } else { hidden_welcome }
    expect bodies(bo, 1)[2] == "[quote=2][removed][/quote]" and departure_state() == "erased"
    expect (count_files_containing("right place") > 0) == is_kept
    expect stored_rows("disputes").is_empty() and stored_rows("verdicts").is_empty()
  })
}

test "canceling discards an objection and its verdict" {
  with_server(() => {
    (ann, bo) = object_to_losing_a_greeting()
    judge(["keep"])
    expect bodies(bo, 1)[1] == welcome
    expect ann.delete("/departure").status() == 204 and stored_rows("disputes").is_empty()

    start_leaving(ann)
    expect doubt_reasons().is_empty() and bodies(bo, 1)[1] == hidden_welcome
    expect removals(bo) == [(3, hidden_welcome)]
    end_grace_period()
    expect departure_state() == "erased" and removals(bo).is_empty()
    expect object(bo, 3) == "409 nothing_to_dispute"
  })
}

test "a quotation of words that I've kept is in doubt too, until the departure is canceled" {
  with_server(() => {
    (ann, bo) = object_to_losing_a_greeting()
    judge(["keep"])
    quoting = "[quote=3]Welcome to the forum[/quote]"
    _ = reply(bo, 1, quoting)
    _ = reply(bo, 1, greeting)
    expect bodies(bo, 1)[3..] == ["[quote=3][removed][/quote]", "[removed]"]
    expect doubt_reasons() == [(3, "objection"), (5, "short_match")]

    expect ann.delete("/departure").status() == 204
    expect bodies(bo, 1)[3..] == [quoting, greeting]
    start_leaving(ann)
    expect bodies(bo, 1)[3] == "[quote=3][removed][/quote]" and doubt_reasons().is_empty()
  })
}

test "the preview follows an objection's verdict" {
  with_server(() => {
    (ann, _) = object_to_losing_a_greeting()
    changes = ann.get("/departure/preview/changes")
    expect changes.text_at("changes.2.after") == hidden_welcome
    expect changes.text_at("changes.2.doubtful.0") == greeting
    expect ann.get("/departure/preview").int_at("doubtful_passages") == 1

    judge(["keep"])
    expect ann.get("/departure/preview/changes").int_at("changes.2.id") == 4
  })
}

test "a member who is leaving can't object, and an earlier objection lapses when they've gone" {
  with_server(() => {
    (_, bo) = object_to_losing_a_greeting()
    end_grace_period()
    start_leaving(bo)
    expect object(bo, 3) == "409 leaving" and object(bo, 99) == "409 leaving"

    end_grace_period()
    expect count_files_containing("right place") == 0 and stored_rows("disputes").is_empty()
    expect moderator().get("/departures").body.count("erased") == 2
  })
}

test "a moderator sees only the passage of a message that's objected to" {
  with_server(() => {
    (ann, bo, _) = (sign_up("ann"), sign_up("bo"), sign_up("cy"))
    _ = start_thread(ann, "Hi", greeting)
    sent = message(bo, "cy", welcome)
    start_leaving(ann)
    expect object(bo, sent) == "201"

    details = moderator().get("/doubts/{sent}/0")
    expect details.text_at("doubt.text") == greeting and not details.contains("anything")
    expect details.json_at("context") == "null" and details.json_at("original") == "null"
  })
}
