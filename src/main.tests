// Tests of the whole server: who may call each route, races, failures and generated requests.
import json
import tasks
import server/access_test { Customer }
import server/request_search
import server/scenarios {
  anonymous, count_files_containing, day, move_clock, Reply, TestClient, wait,
}
import server/two_worlds
import ./samples { numbered }
import ./scene {
  bodies, claim_words, log_in, long_passage, message, moderator, object, reply, short_passage,
  sign_up, start_leaving, start_thread, with_server,
}

with scenarios

test "whatever fails, an acknowledged post is kept and a retry doesn't save it twice" {
  with_server(() => {
    ann = sign_up("ann")
    (thread, _) = start_thread(ann, "Hi", "one")
    client = ann.with_header("idempotency-key", "k")
    first = simulate(() => client.post("/threads/{thread}/posts", `{"body":"two"}`))
    if first.end is :status(201) { expect bodies(ann, thread) == ["one", "two"] }

    expect client.post("/threads/{thread}/posts", `{"body":"two"}`).status() == 201
    expect bodies(ann, thread) == ["one", "two"]
  })
}

test "when two members post the same text at once, it's the first one's" {
  with_server(() => {
    (ann, bo) = (sign_up("ann"), sign_up("bo"))
    (thread, _) = start_thread(bo, "Hi", "one")
    clients = [ann, bo]
    ids = simulate(only: [], () => tasks.map_index(2, i => reply(clients[i], thread, long_passage)))

    start_leaving(ann)
    expected: List<Text> = if ids[0] < ids[1] {
      ["[removed]"]
    } else {
      [long_passage, long_passage]
    }

    expect bodies(bo, thread)[1..] == expected
  })
}

test "at the deadline, a cancellation wins or loses whole, and a copy made then goes the same way" {
  with_server(() => {
    (ann, bo) = (sign_up("ann"), sign_up("bo"))
    (thread, _) = start_thread(bo, "Hi", "one")
    _ = reply(ann, thread, long_passage)
    start_leaving(ann)

    time_left = each(0s, 1s)
    move_clock(day * 14 - time_left)
    (canceled, _) = simulate(only: [], () => {
      tasks.all(
        () => ann.delete("/departure").status(),
        () => reply(bo, thread, "Look: {long_passage}"),
      )
    })

    wait(1m)
    shown = bodies(bo, thread)
    if time_left > 0s {
      expect canceled == 204 and shown == ["one", long_passage, "Look: {long_passage}"]
    } else {
      // A copy that came after the sweep is new text, since nothing is left to match it with.
      expect canceled is 401 | 409 and shown.size == 2
      is_stored = count_files_containing("diagnosis") > 0
      expect shown[1] == if is_stored { "Look: {long_passage}" } else { "Look: [removed]" }
    }
  })
}

// A customer is one member, with a private message. Their echo of someone who is leaving gives the
// moderator's routes something to work on, and each of the two disputes the other's words.
fn set_up_customer(name: Str) -> Customer {
  (owner, spare, leaver) = (sign_up(name), log_in(name), sign_up("leaver{name.size}{name[0]}"))
  note = message(owner, name, "A note for {name}")
  (thread, post) = start_thread(leaver, "Hi", "Hello")
  quoting = reply(owner, thread, "[quote={post}]Goodbye[/quote]")
  copied = numbered(1, 16, "word{name.size}x{name[0]}x")
  _ = reply(leaver, thread, copied)
  copies = List.filled_by(2, _ => reply(owner, thread, copied))
  thanks = reply(owner, thread, "Thanks again")
  _ = owner.put("/posts/{quoting}/reactions/hug", "")
  _ = owner.put("/threads/{thread}/read", json.object().put("through", post).finish())
  _ = owner.put("/inbox/1/read", "")
  start_leaving(owner)
  _ = owner.get("/departure")
  expect claim_words(owner, post, "Hello", source: note) == "201"
  _ = owner.delete("/departure")

  start_leaving(leaver)
  expect object(owner, copies[0]) == "201"
  expect claim_words(leaver, thanks, "Thanks", source: post) == "201"
  mod = moderator()
  _ = mod.put("/doubts/{quoting}/1", `{"verdict":"keep"}`)
  Customer {
    people: [owner],
    staff: [mod],
    staff_only: ["/departures/*", "/doubts/*"],
    leavers: [(spare, spare.new_request("POST", "/logout", ""))],
  }
}

test "each route keeps members' private data apart" {
  set_time_limit(5m)
  access_test.run(with_server, set_up_customer, [
    :shared("/threads/*"),
    :shared("/posts/*"),
    :shared_input("POST /messages", "to"),
  ])
}

test "no sequence of requests breaks a rule" (seed: request_search.Seed) {
  request_search.run(with_server, seed, set_up_customer)
}

test "nobody else can tell what a message says" {
  two_worlds.run(with_server, worlds => {
    (ann, bo, cy, di) = (sign_up("ann"), sign_up("bo"), sign_up("cy"), sign_up("di"))
    _ = worlds.secretly_either(
      owner: ann,
      outsiders: [cy, di, moderator(), anonymous()],
      () => ann.post(
        "/messages",
        json.object().put("to", "bo").put("body", short_passage).finish(),
      ),
      () => ann.post("/messages", `{"to":"bo","body":"Something else"}`),
    )
    (thread, _) = start_thread(cy, "A guess", short_passage)

    // Di claims words of Bo's, who might have had them first, and Cy objects to losing Di's.
    source = reply(di, thread, long_passage)
    (copied, guessed) = (reply(cy, thread, long_passage), reply(bo, thread, "Something else"))
    start_leaving(di)
    expect object(cy, copied) == "201"
    expect claim_words(di, guessed, "Something else", source) == "201"
  })
}

// Ann's words reach a title, a post, a quotation, a message, a digest and the text that's shown
// beside a doubt, and then she leaves. If they're long, they're pasted too.
fn spread_and_leave(ann: TestClient, word: Str, is_long: Bool) -> Reply {
  bo = log_in("bo")
  words = numbered(1, if is_long { 16 } else { 1 }, word)
  pasted = if is_long { words } else { "Sorry." }
  (thread, first) = start_thread(ann, word, words)
  quoting = reply(bo, thread, "[quote={first}]{words}[/quote] [quote=2]Altered[/quote] {pasted}")
  _ = message(ann, "bo", words)
  _ = message(bo, "cy", "[quote={quoting}]{words}[/quote] {pasted}")
  move_clock(day)
  wait(5s)
  ann.post("/departure", `{"password":"ann password"}`)
}

// This calls every route, including any that's added later.
test "once a member has asked to leave, nobody else can tell what they wrote" {
  set_time_limit(5m)

  // A copy that's pasted now is hidden too, which confirms that it is one (README.md's limits).
  // An objection to a long copy shows it to a moderator. So long words are tried without those
  // writes. Short ones are tried with them.
  is_long = each(false, true)
  pastes: List<Str> = [
    "POST /threads",
    "POST /threads/:id/posts",
    "POST /messages",
    "POST /objections",
  ]
  two_worlds.run(
    with_server,
    worlds => {
      (ann, bo, cy, di) = (sign_up("ann"), sign_up("bo"), sign_up("cy"), sign_up("di"))
      _ = cy.put("/digest", "")
      _ = start_thread(di, "Hi", "Hello")
      _ = worlds.secretly_either(
        owner: ann,
        outsiders: [bo, cy, di, moderator(), anonymous()],
        () => spread_and_leave(ann, "terrified", is_long),
        () => spread_and_leave(ann, "calm", is_long),
      )
      _ = reply(di, 1, long_passage)
      copied = reply(bo, 1, "{long_passage} Goodbye")
      start_leaving(di)
      expect object(bo, copied) == "201"
      expect claim_words(di, copied, "Goodbye", source: 2) == "201"
      for text in ["terrified1", "Altered"] { expect claim_words(di, 5, text, source: 2) == "400" }
      expect moderator().get("/doubts/5/4").text_at("doubt.text") == "Altered"
    },
    except: if is_long { pastes } else { [] },
  )
}
