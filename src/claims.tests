import server/scenarios { kill, start, stored_rows, TestClient }
import ./scene {
  bodies, claim_words, end_grace_period, long_passage, message, reply, short_passage, sign_up,
  start_leaving, start_thread, with_server,
}

with scenarios

// The id, the text and the verdict of each.
fn claims_of(client: TestClient) -> List<(Int, Text, Text)> {
  listed = client.get("/departure/claims?limit=200")
  List.filled_by(listed.int_at("claims.size"), i => {
    verdict = listed.json_at("claims.{i}.verdict").replace("\"", "")
    (listed.int_at("claims.{i}.id"), listed.text_at("claims.{i}.text"), verdict)
  })
}

const relapse = "I have relapsed."
const answer = "> I have relapsed.\nRing your doctor."

// Bo's post 3 has Ann's words with no tags. She leaves, and claims them.
fn claim_a_quotation() -> (TestClient, TestClient) {
  (ann, bo) = (sign_up("ann"), sign_up("bo"))
  _ = start_thread(ann, "Hi", relapse)
  _ = reply(bo, 1, answer)
  start_leaving(ann)
  expect claim_words(ann, 3, relapse, source: 2) == "201"
  (ann, bo)
}

test "a claim is made once, hides nothing, and outlasts a restart but not a cancellation" {
  with_server(() => {
    (ann, bo) = claim_a_quotation()
    expect claim_words(ann, 3, relapse, source: 2) == "400"
    kill()
    start([])
    expect claims_of(ann) == [(3, relapse, "null")] and claims_of(bo).is_empty()
    expect bodies(bo, 1)[1] == answer

    expect ann.delete("/departure").status() == 204
    expect claims_of(ann).is_empty() and stored_rows("disputes").is_empty()
  })
}

test "a claim is refused for the first reason that applies" {
  with_server(() => {
    (ann, bo, _) = (sign_up("ann"), sign_up("bo"), sign_up("cy"))
    diary = "Keep a diary."
    _ = start_thread(bo, "Hi", diary)
    _ = reply(ann, 1, diary)
    _ = reply(bo, 1, "{diary} It helps.")
    _ = message(bo, "cy", diary)
    expect claim_words(ann, 4, diary, source: 3) == "409 not_leaving"
    expect claim_words(ann, 99, "", source: 99) == "409 not_leaving"

    start_leaving(ann)
    for id in [4, 2] {
      expect claim_words(ann, id, diary, source: 3) == "409 not_first"
    }

    for (id, source) in [(4, 2), (5, 3), (99, 3), (4, 99)] {
      for text in [diary, ""] { expect claim_words(ann, id, text, source) == "404" }
    }

    for text in ["It help", "t helps", "it helps", "It  helps", ".", " ", ""] {
      expect claim_words(ann, 4, text, source: 3) == "400"
    }

    expect claim_words(ann, 2, "It helps", source: 3) == "400"
    expect claim_words(ann, 3, diary, source: 3) == "400"
    expect claim_words(ann, 4, "diary. It helps", source: 3) == "201"
  })
}

test "a claim can't have a tag, a placeholder or a word that's hidden for someone else" {
  with_server(() => {
    (ann, bo, cy) = (sign_up("ann"), sign_up("bo"), sign_up("cy"))
    _ = start_thread(ann, "Hi", relapse)
    _ = reply(cy, 1, "Terrified")
    _ = reply(bo, 1, "So [quote=3]Terrified[/quote] and [removed] then")
    start_leaving(cy)
    start_leaving(ann)
    for text in [
      "Terrified", "Calm", "removed", "quote", "[/quote] and", "] and", "and [removed]",
    ] {
      expect claim_words(ann, 4, text, source: 2) == "400"
    }

    expect claim_words(ann, 4, "So ", source: 2) == "201"
    expect claims_of(ann) == [(4, "So ", "null")]
  })
}

test "only an older text that I can read, with all the words in a row, shows that I wasn't first" {
  (older, to, is_first) = each(
    ("KEEP a, diary!", "", false),
    ("Keep a diary", "ann", false),
    ("Keep a diary", "cy", true),
    ("Keep a good diary", "", true),
    ("Keep a [removed] diary", "", true),
    ("Keep a [quote=2]diary[/quote]", "", true),
    ("Keep [quote=2]diary[/quote] a diary", "", true),
  )

  with_server(() => {
    (ann, bo, cy) = (sign_up("ann"), sign_up("bo"), sign_up("cy"))
    _ = start_thread(cy, "Keep a diary", "diary")
    _ = if to == "" { reply(bo, 1, older) } else { message(bo, to, older) }
    source = reply(ann, 1, "Keep a diary.")
    post = reply(bo, 1, "Keep a diary.")
    for client in [ann, cy] { start_leaving(client) }
    expect claim_words(ann, post, "Keep a diary.", source)
      == if is_first { "201" } else { "409 not_first" }
  })
}

test "I can have 500 claims, which are listed oldest first" {
  set_time_limit(120s)
  with_server(() => {
    (ann, bo) = (sign_up("ann"), sign_up("bo"))
    _ = start_thread(ann, "Hi", "Hello")
    for name in ["even", "odd"] {
      _ = reply(bo, 1, List.filled_by(251, i => "{name}{i}").join(" "))
    }

    start_leaving(ann)
    made = List.filled_by(500, i => (4 - i % 2, "{if i % 2 == 0 { "odd" } else { "even" }}{i / 2}"))
    for (id, text) in made { expect claim_words(ann, id, text, source: 2) == "201" }
    expect claim_words(ann, 3, "even250", source: 2) == "409 too_many"
    expect claim_words(ann, 3, "even0", source: 2) == "400"

    first = ann.get("/departure/claims?limit=3")
    second = ann.get("/departure/claims?limit=1&from={first.text_at("next")}")
    for i in 0..3 { expect first.text_at("claims.{i}.text") == made[i].1 }
    expect (second.int_at("claims.0.id"), second.text_at("claims.0.text")) == made[3]
  })
}

test "a claim's text has no word that's hidden for someone else, if no other place has it" {
  with_server(() => {
    (ann, bo, cy) = (sign_up("ann"), sign_up("bo"), sign_up("cy"))
    _ = start_thread(ann, "Hi", relapse)
    _ = reply(cy, 1, long_passage)
    _ = reply(bo, 1, "Look: {long_passage} Poor nurses.")
    start_leaving(ann)
    for text in ["Look: Since the", "nurses"] {
      expect claim_words(ann, 4, text, source: 2) == "201"
    }

    start_leaving(cy)
    expect claims_of(ann) == [(4, "Look: [removed]", "null"), (4, "nurses", "null")]
  })
}
