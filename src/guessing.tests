// Someone guesses at words that they may not read: a departing member's hidden words, or those in
// other people's messages.
import json
import random
import server/scenarios { TestClient }
import ./bare { ask_to_leave, give_verdict, now, post, try_write, write }
import ./claims { NewClaim }
import ./hiding
import ./objections
import ./plain_forum { draw }
import ./samples { numbered }
import ./scene {
  bodies, confession, departure_state, doubt_reasons, end_grace_period, long_passage, message,
  reply, sign_up, sixteen_words, start_leaving, start_thread, with_server,
}
import ./state { Place, State }

// ## Guesses at hidden words

test "hidden words can't be read by quoting guesses at them" with scenarios {
  with_server(() => {
    (ann, bo, cy) = (sign_up("ann"), sign_up("bo"), sign_up("cy"))
    (thread, first) = start_thread(ann, "Hi", "Terrified 😢")
    second = reply(bo, thread, "[quote={first}]Terrified 😢[/quote] Try tea.")
    (own, helper) = (reply(bo, thread, "Mine"), reply(cy, thread, "I'll be back"))
    long = reply(ann, thread, long_passage)
    for client in [ann, cy] { start_leaving(client) }

    // Two of these guesses are right, and nothing tells them from the others.
    for guess in ["Terrified", "Calm", "😢", "🙂"] {
      for body in [
        "[quote={first}]{guess}[/quote]",
        "[quote={second}]{guess}[/quote]",
        "[quote={first}][quote={own}]{guess}[/quote][/quote]",
        "[quote={first}][quote={helper}]{guess}[/quote][/quote]",
        "[quote={second}][quote={first}]{guess}[/quote] Try tea.[/quote]",
      ] {
        refusal = bo.post("/threads/{thread}/posts", json.object().put("body", body).finish())
        expect refusal.status() == 409 and refusal.text_at("error") == "quotes_hidden"
      }
    }

    // A post can still be quoted as it's shown, or with enough of its words to be a copy.
    as_shown = "[quote={second}]{bodies(bo, thread)[1]}[/quote]"
    _ = reply(bo, thread, as_shown)
    expect bodies(bo, thread).last() == as_shown
    _ = reply(bo, thread, "[quote={long}]{long_passage}[/quote] Sorry.")
    expect bodies(bo, thread).last() == "[quote={long}][removed][/quote] Sorry."
  })
}

test "hidden words can't be read by quoting a guess and then pasting that quotation"
    with scenarios {
  with_server(() => {
    (ann, bo) = (sign_up("ann"), sign_up("bo"))
    (_, first) = start_thread(ann, "Hi", "I have lupus.")
    (thread, _) = start_thread(bo, "Hi", "Hello")
    start_leaving(ann)

    for guess in ["cancer", "lupus"] {
      filler = numbered(1, 7, guess)
      quoting = json.object().put("body", "[quote={first}]{guess}[/quote] {filler}").finish()
      _ = bo.post("/threads/{thread}/posts", quoting)
      _ = reply(bo, thread, "{guess} {filler}")
      expect bodies(bo, thread).last() == "{guess} {filler}"
    }
  })
}

const advice = "Please ring your doctor about this today."

// Ann's post 2 is hidden, and so is the quotation of it in Bo's post 3. Returns Cy.
fn hide_a_quotation() -> TestClient {
  (ann, bo) = (sign_up("ann"), sign_up("bo"))
  _ = start_thread(ann, "Hi", "I have relapsed.")
  _ = reply(bo, 1, "[quote=2]I have relapsed.[/quote] {advice}")
  start_leaving(ann)
  sign_up("cy")
}

fn expect_refused(client: TestClient, body: Str) {
  refusal = client.post("/threads/1/posts", json.object().put("body", body).finish())
  expect refusal.status() == 409 and refusal.text_at("error") == "quotes_hidden"
}

test "a hidden quotation can't be read by posting guesses beside the reply to it" with scenarios {
  with_server(() => {
    cy = hide_a_quotation()
    guesses: List<Text> = ["relapsed. {advice}", "recovered. {advice}"]
    for guess in guesses { _ = reply(cy, 1, guess) }
    expect bodies(cy, 1)[2..] == guesses and doubt_reasons().is_empty()

    changes = cy.get("/departure/preview/changes")
    expect changes.int_at("changes.size") == 2
    for i in 0..2 { expect changes.text_at("changes.{i}.after") == "[removed]" }
  })
}

test "a hidden quotation can't be read by quoting guesses along with the reply to it"
    with scenarios {
  with_server(() => {
    cy = hide_a_quotation()
    for guess in ["relapsed", "recovered"] {
      expect_refused(cy, "[quote=3]{guess}. {advice}[/quote]")
    }
  })
}

test "a guess that's first posted as my own still can't be quoted as hidden words" with scenarios {
  with_server(() => {
    cy = hide_a_quotation()
    for guess in ["relapsed", "recovered"] {
      _ = reply(cy, 1, "{guess}. {advice}")
      expect_refused(cy, "[quote=3]{guess}. {advice}[/quote]")
    }
  })
}

// ## Copies that are too long to be guesses

const fifteen_words = sixteen_words.trim_suffix(" it.")

test "a late copy is hidden if it has 16 hidden words, and with 15 it's its writer's own"
    with scenarios {
  with_server(() => {
    (ann, bo, cy) = (sign_up("ann"), sign_up("bo"), sign_up("cy"))
    _ = start_thread(ann, "Hi", sixteen_words)
    start_leaving(ann)
    (thread, _) = start_thread(bo, "News", "{sixteen_words} Is she well?")
    _ = reply(cy, thread, fifteen_words)
    expected: List<Text> = ["[removed] Is she well?", fifteen_words]
    expect bodies(cy, thread) == expected and doubt_reasons().is_empty()

    end_grace_period()
    expect bodies(cy, thread) == expected and departure_state() == "erased"
  })
}

test "15 words are doubtful if they were copied while shown, and can't be quoted once hidden"
    with scenarios {
  with_server(() => {
    (ann, bo, cy) = (sign_up("ann"), sign_up("bo"), sign_up("cy"))
    _ = start_thread(ann, "Hi", sixteen_words)
    early = reply(bo, 1, fifteen_words)
    start_leaving(ann)
    expect bodies(cy, 1)[1] == "[removed]" and doubt_reasons() == [(early, "short_match")]

    expect_refused(cy, "[quote=2]{fifteen_words}[/quote]")
    _ = reply(cy, 1, "[quote=2]{sixteen_words}[/quote]")
    expect bodies(cy, 1).last() == "[quote=2][removed][/quote]"
  })
}

test "a late copy is hidden if it has 16 words and 50 letters, whatever else has parts of it" (
  seed: u64,
) {
  var rng = random.new(seed), state = State {}
  original = List.filled_by(24, _ => draw(edit rng, ["a", "an", "annex"]))
  for _ in 0..rng.below(8) {
    _ = post(edit state, "ann", original[rng.below(16)..].first_items(15).join(" "))
  }

  _ = post(edit state, "ann", original.join(" "))
  ask_to_leave(edit state, "ann")
  for _ in 0..8 {
    part = original[rng.below(8)..].first_items(14 + rng.below(10))
    is_long = part.size >= 16 and part.sum(word => word.size) >= 50
    id = post(edit state, draw(edit rng, ["bo", "cy"]), part.join(" "))
    expect hiding.shown_text(state, id) == if is_long { "[removed]" } else { part.join(" ") }
  }
}

// ## Guesses at messages

test "a preview doesn't tell whether I guessed what follows a quotation in someone's message"
    with scenarios {
  with_server(() => {
    (ann, bo, cy) = (sign_up("ann"), sign_up("bo"), sign_up("cy"))
    (thread, first) = start_thread(cy, "Hi", long_passage)
    _ = message(ann, "cy", "[quote={first}]{long_passage}[/quote] Yes, lithium.")
    for guess in ["No, never.", "Yes, aspirin.", "Yes, lithium."] {
      _ = reply(bo, thread, "{long_passage} {guess}")
    }

    changes = bo.get("/departure/preview/changes")
    expect changes.int_at("changes.size") == 3
    for i in 0..3 {
      expect changes.text_at("changes.{i}.after") == "{long_passage} [removed]"
    }
  })
}

// A stranger sends himself the words that he knows and a guess at the next, from three accounts.
// The first leaves out one word, so that only the second has all that the third sends.
fn expect_empty_preview_after(known: Str, guess: Str) {
  text = "{known} {guess} alpha bravo charlie delta echo foxtrot golf hotel"
  (x, y, z) = (sign_up("x"), sign_up("y"), sign_up("z"))
  _ = message(x, "x", text.cut(' ').1 else panic("it has spaces"))
  _ = message(y, "y", text)
  _ = message(z, "z", text)
  expect z.get("/departure/preview").body
    == `{"own_writings":0,"others_writings":0,"others_private":0,"doubtful_passages":0,"reactions":0}`
}

test "a preview doesn't tell whether I guessed the eighth word of someone's message"
    with scenarios {
  guess = each("pills", "money")
  with_server(() => {
    (bo, _) = (sign_up("bo"), sign_up("cy"))
    _ = message(bo, "cy", "I have not told him that the pills are in the car.")
    expect_empty_preview_after("I have not told him that the", guess)
  })
}

test "a preview doesn't tell whether I guessed the word after a post that a message quotes"
    with scenarios {
  guess = each("my", "her")
  with_server(() => {
    (ann, bo, _) = (sign_up("ann"), sign_up("bo"), sign_up("cy"))
    _ = start_thread(ann, "Hi", confession)
    secret = "my husband does not know that I keep the pills in the car."
    _ = message(bo, "cy", "[quote=2]{confession}[/quote] {secret}")
    expect_empty_preview_after("or my sponsor anything about it yet", guess)
  })
}

// ## Drawn guesses
// Each of these runs the same guesses against two forums that differ only in the guessed words. If
// the same things are refused and stored in both, then no page, preview, count or later erasure can
// tell whether a guess was right.

// There are so few of these that a guess is often right.
fn draw_secret(edit rng: random.Rng, most_words: Int) -> Text {
  List
    .filled_by(1 + rng.below(most_words), _ => draw(edit rng, ["yes", "no", "often", "😢"]))
    .join(" ")
}

// Ann has asked to leave, and so has Di, who quoted her. Bo quoted her too.
fn forum_with_hidden(secret: Str) -> State {
  var state = State {}
  _ = post(edit state, "ann", secret)
  for member in ["bo", "di"] {
    _ = post(edit state, member, "[quote=1]{secret}[/quote] Sorry.")
  }

  for member in ["ann", "di"] { ask_to_leave(edit state, member) }

  state
}

test "no guess is treated differently because it's a departing member's hidden words" (seed: u64) {
  var rng = random.new(seed)
  var forums = List.filled_by(2, _ => forum_with_hidden(draw_secret(edit rng, 6)))
  for _ in 0..12 {
    var text = draw_secret(edit rng, 5)
    for _ in 0..rng.below(3) {
      text = "[quote={1 + rng.below(forums[0].writings.size())}]{text}[/quote]"
    }

    text.add(" and then some words of my own")
    author = draw(edit rng, ["bo", "cy"])
    stored = List.filled_by(2, i => try_write(edit forums[i], author, :post(1), text))
    expect stored[0] == stored[1]
  }
}

// One of Ann's secrets as each forum has it, and the words that follow it, which the guesser knows.
type Exchange { secrets: List<Text>, known: List<(Text, Text)> }

// Bo's words are shown. The others are hidden, and Ann's own never touch a secret.
fn draw_exchange(edit rng: random.Rng, number: Int) -> Exchange {
  writers = draw<List<Text>>(edit rng, [["bo"], ["di"], ["di", "bo"], ["bo", "ann", "di"]])
  known = List.filled_by(writers.size, at => {
    size = draw(edit rng, [1, 4, 7, 8, 15, 16, 20])
    (writers[at], numbered(1, size, "known{number}x{at}x"))
  })

  most_words = draw(edit rng, [1, 3, 15])
  Exchange { secrets: List.filled_by(2, _ => draw_secret(edit rng, most_words)), known }
}

// Bo's last post has all of the exchanges, with each of Ann's and Di's parts in a quotation.
fn forum_with_exchanges(exchanges: [Exchange], which: Int, place: Place) -> State {
  var state = State {}, parts = List<Text>()
  for exchange in exchanges {
    for (writer, text) in [("ann", exchange.secrets[which])] + exchange.known {
      id = write(edit state, writer, place, text)
      parts.push(if writer == "bo" { text } else { "[quote={id}]{text}[/quote]" })
    }
  }

  _ = post(edit state, "bo", parts.join(" "))
  for member in ["ann", "di"] { ask_to_leave(edit state, member) }

  state
}

// Part of Bo's post, in which each guess is right for one of the two forums.
fn draw_guess(edit rng: random.Rng, exchanges: [Exchange]) -> Text {
  whole = exchanges.flat_map(exchange => {
    [draw(edit rng, exchange.secrets)] + exchange.known.map(((_, text)) => text)
  })

  all_words = whole.join(" ").words().map(word => "{word}")
  all_words[rng.below(all_words.size)..].first_items(1 + rng.below(50)).join(" ")
}

test "no guess at under 16 hidden words is treated differently, whatever it's beside" (seed: u64) {
  var rng = random.new(seed)
  places: List<Place> = [:post(1), :message("bo")]
  exchanges = List.filled_by(1 + rng.below(3), number => draw_exchange(edit rng, number))
  origin = draw(edit rng, places)
  var forums = List.filled_by(2, which => forum_with_exchanges(exchanges, which, origin))

  // A guess is often repeated, since the first try is then a source for the second.
  guesses = List.filled_by(4, _ => draw_guess(edit rng, exchanges))
  for _ in 0..12 {
    var text = draw(edit rng, guesses)
    if rng.below(3) == 0 {
      text = "[quote={1 + rng.below(forums[0].writings.size())}]{text}[/quote]"
    }

    (author, place) = (draw(edit rng, ["bo", "cy", "ed"]), draw(edit rng, places))
    stored = List.filled_by(2, i => try_write(edit forums[i], author, place, text))
    expect stored[0] == stored[1]
  }
}

// Ann answers Di's public questions in a message to her. She quotes them or pastes them.
fn forum_with_message(questions: [Text], answers: [Text], is_marked: Bool) -> State {
  var state = State {}
  _ = post(edit state, "di", questions.join("\n"))
  lines = List.filled_by(questions.size, i => {
    "{if is_marked { "[quote=1]{questions[i]}[/quote]" } else { questions[i] }} {answers[i]}."
  })

  _ = write(edit state, "ann", :message("di"), lines.join("\n"))
  state
}

test "no guess is treated differently because it's beside public words in a message" (seed: u64) {
  var rng = random.new(seed)
  is_marked = rng.below(2) == 0

  // A pasted question of under 8 words would count as Ann's own, as README.md's limits say.
  fewest_words = if is_marked { 1 } else { 8 }
  questions = List.filled_by(1 + rng.below(4), number => {
    numbered(1, fewest_words + rng.below(20), "question{number}word") + "?"
  })

  var forums = List.filled_by(2, _ => {
    forum_with_message(questions, questions.map(_ => draw_secret(edit rng, 2)), is_marked)
  })

  for _ in 0..12 {
    text = questions.map(question => "{question} {draw_secret(edit rng, 2)}.").join("\n")
    stored = List.filled_by(2, i => try_write(edit forums[i], "bo", :post(1), text))
    expect stored[0] == stored[1]
  }
}

// Ann's message has words that a stranger knows, and then a secret in a clause whose end he never
// guesses. What he knows is a post that she quotes, a few words of her own, or a long clause.
test "no guess at part of a message is treated differently, whoever repeats it" (seed: u64) {
  var rng = random.new(seed)
  (public, own) = (numbered(1, 20, "public"), numbered(1, draw(edit rng, [0, 7, 12, 20]), "own"))
  opening = if rng.below(2) == 0 { "[quote=1]{public}[/quote] {own}." } else { own }

  // An emoji would end a clause, and a guess at a whole one is the exception that README.md gives.
  secrets = List.filled_by(2, _ => draw_secret(edit rng, 3).replace("😢", "never"))
  known = "{public} {own}".words().map(word => "{word}")
  for _ in 0..8 {
    var forums = secrets.map(secret => {
      var state = State {}
      _ = post(edit state, "di", public)
      _ = write(edit state, "ann", :message("di"), "{opening} {secret} unguessed")
      state
    })

    // The guess is padded to about the length of a long copy. It's written several times, and
    // often with one more of the known words.
    guess = "{draw(edit rng, secrets)} {numbered(1, 4 + rng.below(6), "padding")}"
    var lead = draw(edit rng, [4, 5, 6, 14, 38])
    for _ in 0..6 {
      var text = "{known.last_items(lead).join(" ")} {guess}"
      lead += rng.below(2)
      if rng.below(8) == 0 {
        (outer, inner) = (1 + rng.below(forums[0].writings.size()), 1 + rng.below(3))
        text = "[quote={outer}][quote={inner}]{text}[/quote][/quote]"
      }

      author = draw(edit rng, ["x", "y", "z"])
      place = draw(edit rng, [Place.post(1), :message(author), :message(author), :message("x")])
      stored = List.filled_by(2, i => try_write(edit forums[i], author, place, text))
      expect stored[0] == stored[1]
    }
  }
}

// Message 1 is Ann's in one forum and Bo's in the other, and only in the first is it quoted by
// message 2. Strangers name those in any tags, and then quote what they wrote.
test "naming other people's messages tells nothing about them, even at second hand" (seed: u64) {
  var rng = random.new(seed)
  var forums = [("ann", "[quote=1]Hello[/quote]"), ("bo", "Hello")].map(((sender, answer)) => {
    var state = State {}
    _ = write(edit state, sender, :message("di"), "Hello")
    _ = write(edit state, "di", :message("ed"), answer)
    _ = post(edit state, "ann", "Hello")
    state
  })

  for _ in 0..24 {
    var text = draw<Text>(edit rng, ["", "[removed]", "Hello", "Goodbye"])
    text = "[quote={1 + rng.below(2)}]{text}[/quote]"
    for _ in 0..rng.below(3) {
      text = "[quote={2 + rng.below(forums[0].writings.size() - 1)}]{text}[/quote]"
    }

    author = draw(edit rng, ["x", "y"])
    stored = List.filled_by(2, i => try_write(edit forums[i], author, :post(1), text))
    expect stored[0] == stored[1]
  }
}

// The claim's text as its member then reads it, or the refusal.
fn try_claim(edit state: State, member: Str, new: NewClaim) -> Text {
  claims.add(edit state, member, new, now) catch e { return "{e.status} {e.code}" }
  claims.text_of(state, new.id, state.disputes_in(new.id).claims.last() else panic("it was added"))
}

// Bo's and Ann's secret is in a message that Cy can't read, in a post of Ann's that Bo quotes, and
// in a post of Bo's where Ann's claim to it is upheld. Ann has asked to leave, and so has Cy.
fn forum_with_claimed(secret: Str, known: Str) -> State {
  var state = State {}
  for (author, place, text) in [
    ("ann", Place.post(1), secret),
    ("bo", :message("ann"), "Did you say {secret} {known}"),
    ("bo", :post(1), "[quote=1]{secret}[/quote] {known}"),
    ("cy", :post(1), "Hello"),
    ("bo", :post(1), "Quite {secret} so {known}"),
    ("cy", :post(1), "Hello again"),
    ("bo", :post(1), "[quote=1]{secret}[/quote] {known}"),
  ] {
    _ = write(edit state, author, place, text)
  }

  for member in ["ann", "cy"] { ask_to_leave(edit state, member) }

  claims.add(edit state, "ann", NewClaim { id: 5, text: "Quite {secret} so", source: 1 }, now)
  give_verdict(edit state, 5, state.disputes_in(5).claims[0].position, :remove)
  state
}

test "no claim, objection or text is treated differently for a guess at disputed words" (
  seed: u64,
) {
  var rng = random.new(seed)
  known = numbered(1, draw(edit rng, [1, 4, 7]), "known")
  secrets = List.filled_by(2, _ => draw_secret(edit rng, 3))
  var forums = secrets.map(secret => forum_with_claimed(secret, known))
  for _ in 0..20 {
    all_words =
      ["Quite {draw(edit rng, secrets)} so", draw(edit rng, secrets)].map(text => "{text} {known}")
    guessed = draw(edit rng, all_words).words().map(word => "{word}")
    text = guessed[rng.below(guessed.size)..].first_items(1 + rng.below(12)).join(" ")
    (id, source) = (1 + rng.below(forums[0].writings.size()), draw(edit rng, [4, 6]))
    if rng.below(2) == 0 {
      replies =
        List.filled_by(2, i => try_claim(edit forums[i], "cy", NewClaim { id, text, source }))
      expect replies[0] == replies[1]
    } else {
      body = if rng.below(2) == 0 { "[quote={id}]{text}[/quote]" } else { text }
      stored = List.filled_by(2, i => try_write(edit forums[i], "di", :post(1), body))
      expect stored[0] == stored[1]
    }

    objected = List.filled_by(2, i => {
      objections.add(edit forums[i], forums[i].author_of(id), id, now) catch e { return e.code }
      hiding.shown_text(forums[i], id)
    })

    expect objected[0] == objected[1]
  }
}
