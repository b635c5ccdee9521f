import tasks
import time
import server/scenarios {
  anonymous, count_files_containing, day, kill, move_clock, start, stored_rows, TestClient, wait,
}
import ./scene {
  claim_words, departure_path, departure_state, doubt_reasons, doubts_about, end_grace_period,
  greeting, judge, log_in, message, moderator, object, reply, send_verdict, sign_up, sixteen_words,
  start_leaving, start_thread, with_server,
}

with scenarios

const wish = "Please let us know how you get on tomorrow."

data Listed {
  id: Int,
  position: Int,
  reason: Text,
  text: Text,
  verdict: Text,
  moderator: Text?,
  at: Moment,
}

data Listing is Json { verdicts: List<Listed>, next: Text? }

fn read(path: Str, reader: TestClient) -> Listing {
  json.decode_strict<Listing>(reader.get(path).body)
}

// Each entry on a line, without its position and its time.
fn entries(departure: Str) -> List<Text> {
  read("{departure}/verdicts", moderator()).verdicts.map(each => {
    "{each.moderator else "null"}: {each.verdict} {each.id} {each.reason} {each.text}"
  })
}

fn texts(departure: Str, reader: TestClient) -> List<Text> {
  read("{departure}/verdicts", reader).verdicts.map(each => each.text)
}

// Bo's post 3 and Cy's post 4 repeat Ann's, and she asks to leave. Returns her departure's path.
fn leave_two_doubts() -> Text {
  ann = sign_up("ann")
  _ = start_thread(ann, "Hi", wish)
  for name in ["bo", "cy"] { _ = reply(sign_up(name), 1, wish) }
  start_leaving(ann)
  departure_path("ann")
}

fn restart_with_moderator(name: Str) {
  start(["MODERATOR_NAME={name}", "MODERATOR_PASSWORD={name} password"])
}

test "a record begins empty, and a verdict adds its doubt, its moderator and its time" {
  with_server(() => {
    (ann, mod) = (leave_two_doubts(), moderator())
    expect mod.get("{ann}/verdicts").body == `{"verdicts":[],"next":null}`

    position = mod.get("{ann}/doubts").int_at("doubts.0.position")
    wait(1h)
    before = Clock.now()
    expect send_verdict(mod, "/doubts/3/0", "keep") == 204
    after = Clock.now()
    wait(1h)
    expect entries(ann) == ["mod: keep 3 short_match {wish}"]
    entry = read("{ann}/verdicts", mod).verdicts[0]
    expect entry.position == position and before - 1ms <= entry.at <= after
    expect time.parse(mod.get("/threads/1").text_at("posts.2.at")) is some(posted)
      and posted <= entry.at
  })
}

test "verdicts that repeat or change another are all listed, in order and in pages" {
  with_server(() => {
    (ann, mod) = (leave_two_doubts(), moderator())
    given = [(4, "remove"), (3, "keep"), (4, "keep"), (4, "keep")]
    for (id, verdict) in given { expect send_verdict(mod, "/doubts/{id}/0", verdict) == 204 }
    expected = given.map(((id, verdict)) => "mod: {verdict} {id} short_match {wish}")
    expect entries(ann) == expected

    first = read("{ann}/verdicts?limit=3", mod)
    second = read("{ann}/verdicts?limit=3&from={first.next else ""}", mod)
    expect first.verdicts.size == 3 and second.next is none
    expect first.verdicts + second.verdicts == read("{ann}/verdicts", mod).verdicts

    end_grace_period()
    expect departure_state() == "erased" and entries(ann) == expected
  })
}

test "a record has a late verdict by another moderator, and outlasts erasure and restarts" {
  with_server(() => {
    ann = leave_two_doubts()
    expect send_verdict(moderator(), "/doubts/3/0", "keep") == 204
    end_grace_period()
    expect departure_state() == "awaiting_review"

    restart_with_moderator("mo2")
    expect send_verdict(log_in("mo2"), "/doubts/4/0", "keep") == 204
    wait(10s)
    expect departure_state() == "erased" and doubt_reasons().is_empty()
    expect entries(ann) == ["mod: keep 3 short_match {wish}", "mo2: keep 4 short_match {wish}"]

    before = moderator().get("{ann}/verdicts").body
    kill()
    start([])
    expect moderator().get("{ann}/verdicts").body == before
  })
}

test "a refused verdict adds no entry, and only moderators read a record" {
  with_server(() => {
    (ann, mod) = (leave_two_doubts(), moderator())
    expect send_verdict(mod, "/doubts/3/0", "keep") == 204
    expect send_verdict(mod, "/doubts/4/0", "maybe") == 400
      and send_verdict(mod, "/doubts/2/0", "keep") == 404
    expect send_verdict(log_in("bo"), "/doubts/4/0", "keep") == 403
    expect entries(ann) == ["mod: keep 3 short_match {wish}"]

    for name in ["bo", "ann"] { expect log_in(name).get("{ann}/verdicts").status() == 403 }
    expect anonymous().get("{ann}/verdicts").status() == 401
    expect mod.get("/departures/nobody/verdicts").status() == 404

    start_leaving(mod)
    expect send_verdict(mod, "/doubts/4/0", "keep") == 409 and entries(ann).size == 1
  })
}

test "canceling discards the record, and the next one begins empty" {
  with_server(() => {
    (ann, mod) = (leave_two_doubts(), moderator())
    expect send_verdict(mod, "/doubts/3/0", "keep") == 204
    expect log_in("ann").delete("/departure").status() == 204
    expect mod.get("{ann}/verdicts").status() == 404 and stored_rows("records").is_empty()

    start_leaving(log_in("ann"))
    expect entries(ann).is_empty()
    expect send_verdict(mod, "/doubts/4/0", "remove") == 204
      and entries(ann) == ["mod: remove 4 short_match {wish}"]
  })
}

const relapse = "I have relapsed."

// Ann claims her words in Bo's post 3. Returns her departure's path.
fn leave_a_claim() -> Text {
  ann = sign_up("ann")
  _ = start_thread(ann, "Hi", relapse)
  _ = reply(sign_up("bo"), 1, "> {relapse}\nRing your doctor.")
  start_leaving(ann)
  expect claim_words(ann, 3, relapse, source: 2) == "201"
  departure_path("ann")
}

test "a claim has an entry once it has a verdict" {
  with_server(() => {
    (ann, mod) = (leave_a_claim(), moderator())
    expect entries(ann).is_empty()
    judge(["keep"])
    expect entries(ann) == ["mod: keep 3 claim {relapse}"]
    expect mod.get("{ann}/verdicts").int_at("verdicts.0.position")
      == mod.get("{ann}/doubts").int_at("doubts.0.position")
  })
}

test "a claim's text outlasts the erasure if it's kept, until its writer leaves" {
  (verdict, is_late) = (each("keep", "remove"), each(false, true))
  with_server(() => {
    ann = leave_a_claim()
    if is_late { end_grace_period() }
    judge([verdict])
    end_grace_period()
    kill()
    start([])
    left = if verdict == "keep" { relapse } else { "[removed]" }
    expect departure_state() == "erased" and entries(ann) == ["mod: {verdict} 3 claim {left}"]
    expect (count_files_containing("relapsed") > 0) == (verdict == "keep")

    start_leaving(log_in("bo"))
    expect texts(ann, moderator()) == ["[removed]"]
    end_grace_period()
    expect entries(ann) == ["mod: {verdict} 3 claim [removed]"]
    expect count_files_containing("relapsed") == 0 and stored_rows("disputes").is_empty()
  })
}

test "a kept claim's text stays in its place when words around it and in it are erased" {
  with_server(() => {
    (first, bo, second, third) = (sign_up("ann"), sign_up("bo"), sign_up("cy"), sign_up("di"))
    _ = start_thread(first, "Hi", "Hello")
    for client in [second, third] { _ = reply(client, 1, "Hello") }
    post = reply(bo, 1, "Unbelievably, the café was shut all week, so we went home.")
    start_leaving(first)
    ann = departure_path("ann")
    for text in ["Unbelievably", "café was shut all week"] {
      expect claim_words(first, post, text, source: 2) == "201"
    }

    judge(["remove", "keep"])
    end_grace_period()
    expect texts(ann, moderator()) == ["[removed]", "café was shut all week"]

    // Di's canceling rewrites that post's disputes.
    (cy, di) = (log_in("cy"), log_in("di"))
    for client in [cy, di] { start_leaving(client) }
    expect claim_words(di, post, "home", source: 4) == "201"
    expect di.delete("/departure").status() == 204
    for text in ["the café", "all"] { expect claim_words(cy, post, text, source: 3) == "201" }
    for doubt in doubts_about(moderator(), departure_path("cy")) {
      expect send_verdict(moderator(), doubt.path(), "remove") == 204
    }

    expected: List<Text> = ["[removed]", "[removed] was shut [removed] week"]
    expect texts(ann, moderator()) == expected
    end_grace_period()
    expect texts(ann, moderator()) == expected and count_files_containing("café") == 0
  })
}

// The one word that Ann's claim covers is erased for Cy's. The rest is in doubt for her anyway.
test "a claim that's dropped in my grace period keeps its entry, until I cancel" {
  with_server(() => {
    (leaver, bo, cy, mod) = (sign_up("ann"), sign_up("bo"), sign_up("cy"), moderator())
    _ = start_thread(leaver, "Hi", wish)
    _ = reply(cy, 1, "Hello")
    post = reply(bo, 1, "Terrified. {wish}")
    start_leaving(cy)
    expect claim_words(cy, post, "Terrified.", source: 3) == "201"
    move_clock(day)
    start_leaving(leaver)
    ann = departure_path("ann")
    expect claim_words(leaver, post, "Terrified. Please", source: 2) == "201"
    expect send_verdict(mod, doubts_about(mod, ann)[1].path(), "keep") == 204
    expect send_verdict(mod, doubts_about(mod, departure_path("cy"))[0].path(), "remove") == 204

    move_clock(day * 13)
    wait(10s)
    expect doubts_about(moderator(), ann).size == 1
      and entries(ann) == ["mod: keep {post} claim [removed] Please"]
    expect log_in("ann").delete("/departure").status() == 204 and stored_rows("disputes").is_empty()
  })
}

test "an objection's entry has its reason and its text after the erasure" {
  with_server(() => {
    (leaver, bo) = (sign_up("ann"), sign_up("bo"))
    _ = start_thread(leaver, "Hi", greeting)
    _ = reply(bo, 1, "{greeting} Ask us anything.")
    start_leaving(leaver)
    ann = departure_path("ann")
    expect object(bo, 3) == "201"
    judge(["keep"])
    end_grace_period()
    expect departure_state() == "erased" and entries(ann) == ["mod: keep 3 objection {greeting}"]
  })
}

test "a verdict that goes for two members is in both records, and one's canceling leaves the other" {
  with_server(() => {
    (ann, bo, cy, mod) = (sign_up("ann"), sign_up("bo"), sign_up("cy"), moderator())
    _ = start_thread(ann, "Hi", "Awful day.")
    lines = sixteen_words.replace(" March ", " March\n").replace(" ashamed ", " ashamed\n")
    _ = reply(bo, 1, "[quote=2]{lines}[/quote]")
    _ = reply(cy, 1, lines)
    start_leaving(bo)
    expect send_verdict(mod, "/doubts/4/0", "remove") == 204
    start_leaving(ann)
    expect send_verdict(mod, "/doubts/4/0", "keep") == 204

    (quoted, altered) = (departure_path("ann"), departure_path("bo"))
    expected = ["remove", "keep"].map(verdict => "mod: {verdict} 4 short_match {lines}")
    expect entries(quoted) == ["mod: keep 4 altered_quote {lines}"] and entries(altered) == expected
    expect ann.delete("/departure").status() == 204
    expect entries(altered) == expected
  })
}

// ## The harm that must never happen

test "a record doesn't keep words that are erased, even under an earlier verdict to keep them" {
  is_late = each(false, true)
  with_server(() => {
    ann = leave_two_doubts()
    expect send_verdict(moderator(), "/doubts/3/0", "keep") == 204
      and send_verdict(moderator(), "/doubts/3/0", "remove") == 204
    if is_late { end_grace_period() }
    expect send_verdict(moderator(), "/doubts/4/0", "remove") == 204
    end_grace_period()

    expect departure_state() == "erased" and count_files_containing("tomorrow") == 0
    expect entries(ann)
      == ["keep 3", "remove 3", "remove 4"].map(given => "mod: {given} short_match [removed]")
  })
}

test "words that were kept for me are hidden and erased in the record too, if I leave" {
  with_server(() => {
    ann = leave_two_doubts()
    judge(["keep", "remove"])
    end_grace_period()
    (shown, hidden) = ("mod: keep 3 short_match {wish}", "mod: keep 3 short_match [removed]")
    expect entries(ann)[0] == shown

    bo = log_in("bo")
    start_leaving(bo)
    expect entries(ann)[0] == hidden
    expect bo.delete("/departure").status() == 204 and entries(ann)[0] == shown

    start_leaving(bo)
    end_grace_period()
    expect entries(ann)[0] == hidden and count_files_containing("tomorrow") == 0
  })
}

test "once a doubt in a message has ended, only a moderator who may read it gets its words" {
  with_server(() => {
    (leaver, bo) = (sign_up("ann"), sign_up("bo"))
    _ = start_thread(leaver, "Hi", wish)
    ids = ["ann", "mod"].map(to => message(bo, to, "{wish} Terrified"))
    start_leaving(leaver)
    ann = departure_path("ann")
    expect claim_words(leaver, ids[0], "Terrified", source: 2) == "201"
    judge(["keep", "keep", "keep"])
    expect texts(ann, moderator()) == [wish, "Terrified", wish]

    end_grace_period()
    restart_with_moderator("mo2")
    expect texts(ann, moderator()) == ["[removed]", "[removed]", wish]
    expect texts(ann, log_in("mo2")) == ["[removed]", "[removed]", "[removed]"]
  })
}

test "a moderator who leaves has no name in the record, and nobody who takes it gets their entries" {
  with_server(() => {
    ann = leave_two_doubts()
    restart_with_moderator("moira")
    moira = log_in("moira")
    expect send_verdict(moira, "/doubts/3/0", "keep") == 204
    (named, unnamed) = ("moira: keep 3 short_match {wish}", "null: keep 3 short_match {wish}")

    start_leaving(moira)
    expect entries(ann) == [unnamed]
    expect moira.delete("/departure").status() == 204 and entries(ann) == [named]

    start_leaving(moira)
    end_grace_period()
    expect count_files_containing("moira") == 0
    _ = sign_up("moira")
    expect entries(ann) == [unnamed]
  })
}

test "verdicts that race are each on the record once, and the last is the one that stands" {
  with_server(() => {
    ann = leave_two_doubts()
    restart_with_moderator("mo2")
    given = [("mod", "keep"), ("mo2", "remove"), ("mod", "remove"), ("mo2", "keep")]
    clients = given.map(((name, _)) => log_in(name))
    statuses = simulate(
      only: [],
      () => tasks.map_index(4, i => send_verdict(clients[i], "/doubts/3/0", given[i].1)),
    )
    expect statuses.all(status => status == 204)
    expect entries(ann).sorted()
      == given.map(((name, verdict)) => "{name}: {verdict} 3 short_match {wish}").sorted()

    listed = read("{ann}/verdicts", clients[0]).verdicts
    expect listed.map(each => each.at).is_sorted()
    expect clients[0].get("/doubts/3/0").text_at("doubt.verdict") == listed[3].verdict
  })
}

test "whatever fails, a verdict is saved with its entry, and a retry doesn't add a second" {
  with_server(() => {
    ann = leave_two_doubts()
    client = moderator().with_header("idempotency-key", "k")
    first = simulate(() => client.put("/doubts/3/0", `{"verdict":"keep"}`))
    expected: List<Text> = ["mod: keep 3 short_match {wish}"]
    is_saved = moderator().get("/doubts/3/0").json_at("doubt.verdict") != "null"
    expect is_saved or first.end is not :status(204)
    expect entries(ann) == if is_saved { expected } else { [] }

    expect send_verdict(client, "/doubts/3/0", "keep") == 204 and entries(ann) == expected
  })
}
