// Two members may give the same answers to the same questions, and neither should lose them when
// the other leaves. These test the rules that tell such a match from a copy.
import random
import server/scenarios { day, wait }
import ./bare { erase, post, stored_text, write }
import ./hiding
import ./plain_forum { draw, Forum }
import ./plain_text { Member, spell }
import ./samples { numbered }
import ./scene {
  bodies, departure_state, doubt_reasons, end_grace_period, judge, message, reply, sign_up,
  sixteen_words, start_leaving, start_thread, with_server,
}
import ./state { Place, State }
import ./words

test "my answer to a pasted question isn't erased with someone who gave the same one"
    with scenarios {
  with_server(() => {
    (ann, bo, cy) = (sign_up("ann"), sign_up("bo"), sign_up("cy"))
    question =
      "Have you ever been kept in a hospital overnight because of this illness or its treatment?"
    (thread, _) = start_thread(cy, "A survey", question)
    for client in [ann, bo] { _ = reply(client, thread, "{question} No, never.") }
    start_leaving(ann)
    end_grace_period()
    expect departure_state() == "awaiting_review"

    judge(["keep"])
    wait(10s)
    expect bodies(bo, thread) == [question, "{question} [removed]", "{question} No, never."]
  })
}

const form =
  "Country:\nCurrent medication:\nAny side effects:\nSeen a specialist:\nHow long since diagnosis:"

fn filled_in(last_answer: Str) -> Text {
  answers = ["England", "none", "no", "not yet", last_answer]
  List.filled_by(5, i => "{form.lines()[i]} {answers[i]}").join("\n")
}

test "my answers to a form aren't erased with someone who filled it in the same way"
    with scenarios {
  with_server(() => {
    (ann, bo, cy) = (sign_up("ann"), sign_up("bo"), sign_up("cy"))
    (thread, _) = start_thread(cy, "About you", form)
    _ = reply(ann, thread, filled_in("six months"))
    post = reply(bo, thread, filled_in("two years"))
    start_leaving(ann)
    end_grace_period()
    expect departure_state() == "awaiting_review" and doubt_reasons() == [(post, "short_match")]

    judge(["keep"])
    wait(10s)
    expect bodies(bo, thread).last() == filled_in("two years") and departure_state() == "erased"
  })
}

test "my answers aren't erased with someone who gave them inside a quotation of the form"
    with scenarios {
  with_server(() => {
    (ann, bo, cy) = (sign_up("ann"), sign_up("bo"), sign_up("cy"))
    (thread, first) = start_thread(cy, "About you", form)
    _ = reply(ann, thread, "[quote={first}]{filled_in("six months")}[/quote]")
    post = reply(bo, thread, filled_in("six months"))
    start_leaving(ann)
    end_grace_period()
    expect doubt_reasons() == [(post, "short_match"), (post, "short_match")]

    judge(["keep", "keep"])
    wait(10s)
    expect bodies(bo, thread).last() == filled_in("six months") and departure_state() == "erased"
  })
}

test "my answers to a form aren't erased if I post them again, or send them" with scenarios {
  with_server(() => {
    (ann, bo, cy) = (sign_up("ann"), sign_up("bo"), sign_up("cy"))
    _ = start_thread(cy, "About you", form)
    _ = reply(ann, 1, filled_in("six months"))
    hello = "I have been reading here for a long while and thought it was time that I said hello to everyone."
    text = "{filled_in("two years")}\n{hello}"
    for _ in 0..2 { _ = reply(bo, 1, text) }
    _ = message(bo, "cy", text)
    start_leaving(ann)
    expect doubt_reasons() == [(4, "short_match"), (5, "short_match"), (6, "short_match")]

    judge(["keep", "keep", "keep"])
    end_grace_period()
    expect departure_state() == "erased" and bodies(bo, 1) == [form, text, text]
    expect bo.get("/sent").text_at("messages.0.body") == text
  })
}

test "my answers to a form aren't erased if someone has put the same ones on one line"
    with scenarios {
  with_server(() => {
    (ann, bo, cy) = (sign_up("ann"), sign_up("bo"), sign_up("cy"))
    _ = start_thread(cy, "About you", form)
    _ = reply(ann, 1, filled_in("six months"))
    texts = [filled_in("two years").replace("\n", " "), filled_in("two years")]
    _ = reply(cy, 1, texts[0])
    _ = reply(bo, 1, texts[1])
    start_leaving(ann)
    expect doubt_reasons() == [(4, "short_match"), (5, "short_match")]

    judge(["keep", "keep"])
    end_grace_period()
    expect departure_state() == "erased" and bodies(bo, 1)[1..] == texts
  })
}

test "a copy that has enough from long lines is certain, along with its short lines"
    with scenarios {
  with_server(() => {
    (ann, bo) = (sign_up("ann"), sign_up("bo"))
    letter = "Hi all,\n{sixteen_words}\nLove, Ann"
    (thread, _) = start_thread(ann, "Hi", letter)
    _ = reply(bo, thread, letter)
    start_leaving(ann)
    expect doubt_reasons().is_empty()

    end_grace_period()
    expect bodies(bo, thread)[1] == "[removed]" and departure_state() == "erased"
  })
}

test "a line of 8 words counts toward a certain copy, and one of 7 only if it's marked"
    with scenarios {
  (last_word, is_certain) = each(("and", true), ("March", false))
  with_server(() => {
    (ann, bo, cy) = (sign_up("ann"), sign_up("bo"), sign_up("cy"))
    text = sixteen_words.replace(" {last_word} ", " {last_word}\n")
    (thread, first) = start_thread(ann, "Hi", text)
    pasted = reply(bo, thread, text)
    _ = reply(cy, thread, "[quote={first}]{text}[/quote]")
    start_leaving(ann)

    expect bodies(bo, thread)[1..] == ["[removed]", "[quote={first}][removed][/quote]"]
    expect doubt_reasons() == if is_certain { [] } else { [(pasted, "short_match")] }
  })
}

// ## The harm that must never happen
// These draw their texts, and don't use the model's rules.

// The questions in writing 1, each with a short answer, which other members often give too. The
// questions are pasted, or quoted one by one, or answered inside one quotation.
fn draw_answers(edit rng: random.Rng, questions: [Text]) -> Text {
  style = rng.below(3)
  lines = questions.map(question => {
    answer = draw(edit rng, ["No.", "No, never.", "Yes, twice a day."])
    if style == 0 { "[quote=1]{question}[/quote] {answer}" } else { "{question} {answer}" }
  })

  if style == 1 { "[quote=1]{lines.join("\n")}[/quote]" } else { lines.join("\n") }
}

test "a few words of mine are never erased unasked, whoever wrote the same ones" (seed: u64) {
  var rng = random.new(seed), state = State {}
  questions = List.filled_by(1 + rng.below(3), number => {
    numbered(1, 8 + rng.below(16), "question{number}word") + "?"
  })

  _ = post(edit state, "di", questions.join("\n"))
  var mine = List<(Int, Text)>()
  for _ in 0..8 {
    (author, text) = (draw(edit rng, ["ann", "bo", "cy"]), draw_answers(edit rng, questions))
    id = post(edit state, author, text)
    if author == "bo" { mine.push((id, text)) }
  }

  for member in ["ann", "cy"] { erase(edit state, member) }

  for (id, text) in mine { expect stored_text(state, id) == text }
}

test "my unmarked answers aren't erased unasked if the asker has quoted someone else's" (
  seed: u64,
) {
  var rng = random.new(seed), state = State {}
  questions = List.filled_by(1 + rng.below(3), number => {
    numbered(1, 8 + rng.below(16), "question{number}word") + "?"
  })

  _ = post(edit state, "di", questions.join("\n"))
  var mine = List<(Int, Text)>()
  for _ in 0..4 {
    hers = draw_answers(edit rng, questions)
    id = write(edit state, "ann", draw(edit rng, [Place.post(1), :message("di")]), hers)
    _ = post(edit state, "di", "[quote={id}]{hers}[/quote]")
    text = draw_answers(edit rng, questions).replace("[quote=1]", "").replace("[/quote]", "")
    mine.push((post(edit state, "bo", text), text))
  }

  erase(edit state, "ann")
  for (id, text) in mine { expect stored_text(state, id) == text }
}

test "what I write unmarked is never erased unasked for matching short lines" (seed: u64) {
  var rng = random.new(seed), state = State {}

  // With the longest answer, a line has 7 words.
  questions = List.filled_by(4 + rng.below(12), number => {
    numbered(1, 1 + rng.below(3), "question{number}word") + "?"
  })

  _ = post(edit state, draw(edit rng, ["ann", "di"]), questions.join("\n"))
  versions = List.filled_by(3, _ => draw_answers(edit rng, questions))
  var mine = List<(Int, Text)>()
  for _ in 0..8 {
    author = draw(edit rng, ["ann", "bo", "cy"])
    var text = draw(edit rng, versions)
    if author == "bo" { text = text.replace("[quote=1]", "").replace("[/quote]", "") }
    place: Place = if rng.below(4) == 0 { :message("di") } else { :post(1) }
    id = write(edit state, author, place, text)
    if author == "bo" { mine.push((id, text)) }
  }

  for member in ["ann", "cy", "di"] { erase(edit state, member) }

  for (id, text) in mine { expect stored_text(state, id) == text }
}

// Ann's lines have four words each, and may be in a message to Cy. He repeats them with any layout,
// and may cut some out or add a long line. So may Bo, who pastes them.
test "my match of short lines isn't erased unasked, however others have repeated them" (seed: u64) {
  var rng = random.new(seed), state = State {}
  lines = List.filled_by(8, line => numbered(1, 4, "line{line}word"))
  place = draw(edit rng, [Place.post(1), :message("cy")])
  _ = write(edit state, "ann", place, lines.join("\n"))

  var mine = List<(Int, Text)>()
  for _ in 0..4 {
    part =
      draw(edit rng, [lines, lines[1..5].map(line => line), lines.chunks(2).map(pair => pair[0])])
    var repeat = part.join(draw(edit rng, [" ", "\n"]))
    if part.size < lines.size or rng.below(2) == 0 { repeat = "[quote=1]{repeat}[/quote]" }
    added = draw(edit rng, ["", "again", numbered(1, 16, "cysays")])
    _ = post(edit state, "cy", "{repeat} {added}")

    // He may stop in the middle of a line, or go on with a long one.
    var text = part.join(draw(edit rng, [" ", "\n"]))
    if rng.below(2) == 0 {
      text = text.trim_suffix(" line4word4") + " again"
    } else if part.size == lines.size {
      text.add("\n{numbered(1, 16, draw(edit rng, ["bosays", "cysays"]))}")
    }

    for _ in 0..=rng.below(2) { mine.push((post(edit state, "bo", text), text)) }
  }

  for member in draw(edit rng, [["ann", "cy"], ["cy", "ann"]]) { erase(edit state, member) }
  for (id, text) in mine {
    kept = stored_text(state, id)
    expect kept.count("word") == text.count("word")
  }
}

// One forum has a line break wherever the other has a space after a semicolon, so their clauses are
// the same.
test "short lines bring nothing on view, whoever leaves" (seed: u64) {
  var rng = random.new(seed), model = Forum {}, forums = [State {}, State {}]
  for _ in 0..16 {
    author = draw(edit rng, Member.all)
    draft = model.draw_text(edit rng, author)
    _ = model.write(author, none, draft)
    for i, gap in [";\n", "; "] {
      _ = post(edit forums[i], author.name, spell(draft, _ => true).replace("\n", gap))
    }
  }

  for member in Member.all {
    away = forums.map(state => hiding.if_leaving(copy state, member.name))
    for id in 1..=16 { expect shown_words(away[0], id) == shown_words(away[1], id) }
  }
}

fn shown_words(state: State, id: Int) -> List<u64> {
  hiding.shown(state, id).flat_map(piece => {
    :passage(text, _) = piece else return []
    words.split(text).map(word => word.key)
  })
}
