import json
import tasks
import server/scenarios {
  count_files_containing, day, kill, move_clock, start, stored_rows, TestClient, wait,
}
import ./samples { numbered }
import ./scene {
  bodies, claim_words, departure_state, doubt_path, doubt_reasons, end_grace_period, judge, log_in,
  long_passage, message, moderator, object, outcome, reply, send_verdict, short_passage, sign_up,
  sixteen_words, start_leaving, start_thread, with_server,
}

with scenarios

// The id, the text and the verdict of each.
fn claims_of(client: TestClient) -> List<(Int, Text, Text)> {
  listed = client.get("/departure/claims?limit=200")
  List.filled_by(listed.int_at("claims.size"), i => {
    verdict = listed.json_at("claims.{i}.verdict").replace("\"", "")
    (listed.int_at("claims.{i}.id"), listed.text_at("claims.{i}.text"), verdict)
  })
}

const relapse = "I have relapsed."
const answer = "> I have relapsed.\nRing your doctor."

// Bo's post 3 has Ann's words with no tags. She leaves, and claims them.
fn claim_a_quotation() -> (TestClient, TestClient) {
  (ann, bo) = (sign_up("ann"), sign_up("bo"))
  _ = start_thread(ann, "Hi", relapse)
  _ = reply(bo, 1, answer)
  start_leaving(ann)
  expect claim_words(ann, 3, relapse, source: 2) == "201"
  (ann, bo)
}

test "a claim is made once, hides nothing, and outlasts a restart but not a cancellation" {
  with_server(() => {
    (ann, bo) = claim_a_quotation()
    expect claim_words(ann, 3, relapse, source: 2) == "400"
    kill()
    start([])
    expect claims_of(ann) == [(3, relapse, "null")] and claims_of(bo).is_empty()
    expect bodies(bo, 1)[1] == answer

    expect ann.delete("/departure").status() == 204
    expect claims_of(ann).is_empty() and stored_rows("disputes").is_empty()
  })
}

test "a claim is refused for the first reason that applies" {
  with_server(() => {
    (ann, bo, _) = (sign_up("ann"), sign_up("bo"), sign_up("cy"))
    diary = "Keep a diary."
    _ = start_thread(bo, "Hi", diary)
    _ = reply(ann, 1, diary)
    _ = reply(bo, 1, "{diary} It helps.")
    _ = message(bo, "cy", diary)
    expect claim_words(ann, 4, diary, source: 3) == "409 not_leaving"
    expect claim_words(ann, 99, "", source: 99) == "409 not_leaving"

    start_leaving(ann)
    for id in [4, 2] {
      expect claim_words(ann, id, diary, source: 3) == "409 not_first"
    }

    for (id, source) in [(4, 2), (5, 3), (99, 3), (4, 99)] {
      for text in [diary, ""] { expect claim_words(ann, id, text, source) == "404" }
    }

    for text in ["It help", "t helps", "it helps", "It  helps", ".", " ", ""] {
      expect claim_words(ann, 4, text, source: 3) == "400"
    }

    expect claim_words(ann, 2, "It helps", source: 3) == "400"
    expect claim_words(ann, 3, diary, source: 3) == "400"
    expect claim_words(ann, 4, "diary. It helps", source: 3) == "201"
  })
}

test "a claim can't have a tag, a placeholder or a word that's hidden for someone else" {
  with_server(() => {
    (ann, bo, cy) = (sign_up("ann"), sign_up("bo"), sign_up("cy"))
    _ = start_thread(ann, "Hi", relapse)
    _ = reply(cy, 1, "Terrified")
    _ = reply(bo, 1, "So [quote=3]Terrified[/quote] and [removed] then")
    start_leaving(cy)
    start_leaving(ann)
    for text in [
      "Terrified", "Calm", "removed", "quote", "[/quote] and", "] and", "and [removed]",
    ] {
      expect claim_words(ann, 4, text, source: 2) == "400"
    }

    expect claim_words(ann, 4, "So ", source: 2) == "201"
    expect claims_of(ann) == [(4, "So ", "null")]
  })
}

test "only an older text that I can read, with all the words in a row, shows that I wasn't first" {
  (older, to, is_first) = each(
    ("KEEP a, diary!", "", false),
    ("Keep a diary", "ann", false),
    ("Keep a diary", "cy", true),
    ("Keep a good diary", "", true),
    ("Keep a [removed] diary", "", true),
    ("Keep a [quote=2]diary[/quote]", "", true),
    ("Keep [quote=2]diary[/quote] a diary", "", true),
  )

  with_server(() => {
    (ann, bo, cy) = (sign_up("ann"), sign_up("bo"), sign_up("cy"))
    _ = start_thread(cy, "Keep a diary", "diary")
    _ = if to == "" { reply(bo, 1, older) } else { message(bo, to, older) }
    source = reply(ann, 1, "Keep a diary.")
    post = reply(bo, 1, "Keep a diary.")
    for client in [ann, cy] { start_leaving(client) }
    expect claim_words(ann, post, "Keep a diary.", source)
      == if is_first { "201" } else { "409 not_first" }
  })
}

test "I can have 500 claims, which are listed oldest first" {
  set_time_limit(120s)
  with_server(() => {
    (ann, bo) = (sign_up("ann"), sign_up("bo"))
    _ = start_thread(ann, "Hi", "Hello")
    for name in ["even", "odd"] { _ = reply(bo, 1, numbered(0, 250, name)) }

    start_leaving(ann)
    made = List.filled_by(500, i => (4 - i % 2, "{if i % 2 == 0 { "odd" } else { "even" }}{i / 2}"))
    for (id, text) in made { expect claim_words(ann, id, text, source: 2) == "201" }
    expect claim_words(ann, 3, "even250", source: 2) == "409 too_many"
    expect claim_words(ann, 3, "even0", source: 2) == "400"

    first = ann.get("/departure/claims?limit=3")
    second = ann.get("/departure/claims?limit=1&from={first.text_at("next")}")
    for i in 0..3 { expect first.text_at("claims.{i}.text") == made[i].1 }
    expect (second.int_at("claims.0.id"), second.text_at("claims.0.text")) == made[3]
  })
}

test "a claim's text has no word that's hidden for someone else, if no other place has it" {
  with_server(() => {
    (ann, bo, cy) = (sign_up("ann"), sign_up("bo"), sign_up("cy"))
    _ = start_thread(ann, "Hi", relapse)
    _ = reply(cy, 1, long_passage)
    _ = reply(bo, 1, "Look: {long_passage} Poor nurses.")
    start_leaving(ann)
    for text in ["Look: Since the", "nurses"] {
      expect claim_words(ann, 4, text, source: 2) == "201"
    }

    start_leaving(cy)
    expect claims_of(ann) == [(4, "Look: [removed]", "null"), (4, "nurses", "null")]
  })
}

const hidden_answer = "> [removed]\nRing your doctor."

test "an upheld claim's words are hidden, and are erased with the rest" {
  with_server(() => {
    (ann, bo) = claim_a_quotation()
    expect moderator().get("/departures").int_at("departures.0.undecided") == 1
    expect doubt_reasons() == [(3, "claim")]
    details = moderator().get(doubt_path(0))
    expect details.text_at("doubt.text") == relapse and details.text_at("original") == relapse
    expect details.text_at("context") == answer
    expect ann.get("/departure/preview").int_at("others_writings") == 0

    judge(["remove"])
    expect bodies(bo, 1)[1] == hidden_answer and claims_of(ann) == [(3, relapse, "remove")]
    changes = ann.get("/departure/preview/changes")
    expect changes.text_at("changes.2.before") == answer
    expect changes.text_at("changes.2.after") == hidden_answer
    expect ann.get("/departure/preview").int_at("others_writings") == 1

    end_grace_period()
    expect departure_state() == "erased" and count_files_containing("relapsed") == 0
    expect bodies(bo, 1)[1] == hidden_answer and stored_rows("disputes").is_empty()
  })
}

test "a claim waits for a moderator after the grace period, with its words on view" {
  is_kept = each(true, false)
  with_server(() => {
    (_, bo) = claim_a_quotation()
    end_grace_period()
    expect departure_state() == "awaiting_review" and bodies(bo, 1)[1] == answer
    kill()
    start([])
    expect departure_state() == "awaiting_review" and bodies(bo, 1)[1] == answer

    judge([if is_kept { "keep" } else { "remove" }])
    wait(10s)
    expect departure_state() == "erased"
    expect bodies(bo, 1)[1] == if is_kept { answer } else { hidden_answer }
    expect (count_files_containing("relapsed") > 0) == is_kept
  })
}

test "an upheld claim's words can't be quoted, and go back when I cancel" {
  with_server(() => {
    (ann, bo) = claim_a_quotation()
    first_path = doubt_path(0)
    judge(["remove"])
    quoting = json.object().put("body", "[quote=3]{relapse}[/quote]").finish()
    expect outcome(sign_up("cy").post("/threads/1/posts", quoting)) == "409 quotes_hidden"
    expect ann.delete("/departure").status() == 204 and bodies(bo, 1)[1] == answer

    start_leaving(ann)
    expect claims_of(ann).is_empty() and doubt_reasons().is_empty() and bodies(bo, 1)[1] == answer
    expect claim_words(ann, 3, relapse, source: 2) == "201"
    expect send_verdict(moderator(), first_path, "remove") == 404

    path = doubt_path(0)
    start_leaving(bo)
    expect claims_of(ann) == [(3, "[removed]", "null")]
    expect moderator().get(path).text_at("doubt.text") == "[removed]"
  })
}

test "a claim leaves out what's in doubt for me, and changes no other doubt" {
  with_server(() => {
    (ann, bo) = (sign_up("ann"), sign_up("bo"))
    retyped = sixteen_words.replace("March", "April")
    _ = start_thread(ann, "Hi", sixteen_words)
    _ = reply(bo, 1, retyped)
    start_leaving(ann)
    expect bodies(bo, 1)[1] == "I stopped taking the tablets in April [removed]"
    judge(["keep"])
    path = doubt_path(0)
    before = moderator().get(path).body

    expect claim_words(ann, 3, retyped, source: 2) == "201"
    expect doubt_reasons() == [(3, "short_match"), (3, "claim")]
    expect doubt_path(0) == path and moderator().get(path).body == before
    expect send_verdict(moderator(), doubt_path(1), "remove") == 204

    left = "[removed] and told nobody because I was ashamed of it."
    expect bodies(bo, 1)[1] == left and claims_of(ann) == [(3, retyped, "remove")]
    end_grace_period()
    expect departure_state() == "erased" and bodies(bo, 1)[1] == left
  })
}

test "a moderator gets only the claimed words of a private message" {
  with_server(() => {
    (ann, bo) = (sign_up("ann"), sign_up("bo"))
    _ = message(ann, "bo", relapse)
    _ = message(bo, "ann", "You said {relapse} Ring me.")
    start_leaving(ann)
    expect claim_words(ann, 2, relapse, source: 1) == "201"

    details = moderator().get(doubt_path(0))
    expect details.text_at("doubt.text") == relapse and not details.contains("Ring me")
    expect details.json_at("context") == "null" and details.json_at("original") == "null"
    judge(["remove"])
    expect bo.get("/sent").text_at("messages.0.body") == "You said [removed] Ring me."
  })
}

test "a claim covers each place that has its text, even places that overlap" {
  with_server(() => {
    (ann, bo) = (sign_up("ann"), sign_up("bo"))
    _ = start_thread(ann, "Hi", "Hello")
    _ = reply(bo, 1, "no no no, know no; (no no) no not")
    _ = reply(bo, 1, "她说我复发了。")
    start_leaving(ann)
    expect claim_words(ann, 3, "no no", source: 2) == "201"
    expect claim_words(ann, 4, "我复发了", source: 2) == "201"
    judge(["remove", "remove"])

    expected: List<Text> = ["[removed], know no; ([removed]) no not", "她说[removed]。"]
    expect bodies(bo, 1)[1..] == expected
    end_grace_period()
    expect bodies(bo, 1)[1..] == expected
  })
}

test "erasing a claim's words leaves the other doubts and claims in that passage as they were" {
  with_server(() => {
    (ann, bo, cy, mod) = (sign_up("ann"), sign_up("bo"), sign_up("cy"), moderator())
    _ = start_thread(ann, "Hi", "Hello")
    _ = reply(cy, 1, short_passage)
    post = reply(bo, 1, short_passage)
    start_leaving(ann)
    for text in ["I really", "do not", "really do not know what"] {
      expect claim_words(ann, post, text, source: 2) == "201"
    }

    (first, second, third) = (doubt_path(0), doubt_path(1), doubt_path(2))
    expect send_verdict(mod, first, "remove") == 204
    move_clock(day)
    start_leaving(cy)
    expect send_verdict(mod, "/doubts/{post}/0", "keep") == 204
    move_clock(day * 13)
    wait(10s)

    later = moderator()
    expect later.get(first).status() == 404
    expect later.get(second).text_at("doubt.text") == "do not"
    expect later.get(third).text_at("doubt.text") == "[removed] do not know what"
    expect later.get("/doubts/{post}/0").text_at("doubt.verdict") == "keep"

    expect send_verdict(later, third, "remove") == 204
    wait(10s)
    expect bodies(bo, 1).last() == "[removed] do not [removed] to tell my family."
  })
}

test "a claim is dropped once its words are erased with whoever had them" {
  with_server(() => {
    (_, bo) = claim_a_quotation()
    start_leaving(bo)
    end_grace_period()
    expect moderator().get("/departures").body.count("erased") == 2
    expect count_files_containing("relapsed") == 0 and stored_rows("disputes").is_empty()
  })
}

// Bo's post 3 has the text, and so does Cy's post 4. Ann's claim to all of post 3 is upheld, and Cy
// copies it again as post 5.
fn copy_claimed_words(text: Str) -> (TestClient, TestClient, TestClient) {
  (ann, bo, cy) = (sign_up("ann"), sign_up("bo"), sign_up("cy"))
  _ = start_thread(ann, "Hi", "Hello")
  _ = reply(bo, 1, text)
  start_leaving(ann)
  expect claim_words(ann, 3, text, source: 2) == "201"
  _ = reply(cy, 1, text)
  judge(["remove"])
  _ = reply(cy, 1, "Look: {text}")
  expect bodies(cy, 1)[1..] == ["[removed]", text, "Look: [removed]"]
  (ann, bo, cy)
}

test "a long copy of an upheld claim's words is erased with them, and an earlier one isn't" {
  with_server(() => {
    (ann, _, cy) = copy_claimed_words(long_passage)
    expect doubt_reasons() == [(3, "claim")]
    expect claim_words(ann, 5, long_passage, source: 2) == "400"
    expect claim_words(ann, 4, "Since the diagnosis", source: 2) == "201"
    judge(["remove", "remove"])

    end_grace_period()
    expect departure_state() == "erased" and count_files_containing("diagnosis") == 0
    rest = long_passage.replace("Since the diagnosis", "[removed]")
    expect bodies(cy, 1)[1..] == ["[removed]", rest, "Look: [removed]"]
  })
}

test "a long copy goes back to whoever had its words, if I cancel or the verdict is changed" {
  (cancels, is_objected_to) = (each(true, false), each(true, false))
  with_server(() => {
    (ann, bo, cy) = copy_claimed_words(long_passage)
    if is_objected_to {
      expect object(cy, 5) == "201"
      judge(["remove", "remove"])
    }

    if cancels {
      expect ann.delete("/departure").status() == 204
      start_leaving(ann)
    } else {
      expect send_verdict(moderator(), doubt_path(0), "keep") == 204
    }

    expect bodies(cy, 1)[1..] == [long_passage, long_passage, "Look: {long_passage}"]
    expect moderator().get("/departures").int_at("departures.0.undecided") == 0
    end_grace_period()
    expect departure_state() == "erased" and stored_rows("verdicts").is_empty()

    start_leaving(bo)
    expect bodies(log_in("cy"), 1) == ["[removed]", "[removed]", "Look: [removed]"]
  })
}

test "a copy of an upheld claim's words takes a verdict if it's short lines, or is objected to" {
  is_short = each(true, false)
  with_server(() => {
    text = if is_short { long_passage.replace(" ", "\n") } else { long_passage }
    (_, bo, cy) = copy_claimed_words(text)
    expect object(bo, 3) == "409 nothing_to_dispute"
    expect object(cy, 5) == if is_short { "409 nothing_to_dispute" } else { "201" }
    end_grace_period()
    expect departure_state() == "awaiting_review"
    expect doubt_reasons() == [(5, if is_short { "short_match" } else { "objection" })]

    judge(["keep"])
    wait(10s)
    expect bodies(cy, 1).last() == "Look: {text}" and departure_state() == "erased"
    start_leaving(bo)
    expect bodies(cy, 1).last() == "Look: {text}"
  })
}

test "claims, an objection, a verdict and a cancellation that race leave nothing behind" {
  with_server(() => {
    (ann, bo, cy) = copy_claimed_words(long_passage)
    claiming = json.object().put("id", 4).put("text", "every night").put("source", 2).finish()
    requests = [
      ann.new_request("POST", "/departure/claims", claiming),
      ann.new_request("POST", "/departure/claims", claiming),
      cy.new_request("POST", "/objections", `{"id":5}`),
      moderator().new_request("PUT", doubt_path(0), `{"verdict":"keep"}`),
      ann.new_request("DELETE", "/departure", ""),
    ]

    statuses = simulate(only: [], () => tasks.map_index(5, i => requests[i].send().status()))
    expect statuses[..2].sorted() is [201, 400 | 409] | [409, 409]
    expect statuses[2..] is [201 | 409, 204 | 404, 204]
    expect stored_rows("disputes").is_empty() and stored_rows("verdicts").is_empty()
    expect bodies(bo, 1)[1..] == [long_passage, long_passage, "Look: {long_passage}"]
  })
}

test "whatever fails during erasure, an upheld claim is carried out" {
  set_time_limit(5m)
  with_server(() => {
    (_, bo) = claim_a_quotation()
    judge(["remove"])
    simulate(() => end_grace_period())
    expect scenarios.becomes_true(15m, () => count_files_containing("relapsed") == 0)
    expect bodies(bo, 1)[1] == hidden_answer
  })
}
