// A marked quotation goes with the member whose words it's marked as, however it has been altered
// or passed on.
import random
import server/scenarios { count_files_containing, day }
import ./bare { ask_to_leave, erase, members, post, stored_text, write }
import ./hiding
import ./plain_forum { draw }
import ./plain_text { spell, Word }
import ./samples { numbered_words }
import ./scene {
  bodies, confession, departure_state, doubt_reasons, end_grace_period, message, reply, sign_up,
  start_leaving, start_thread, with_server,
}
import ./state { Place }

test "a quotation of my post goes with me, and not with someone who only repeated me"
    with scenarios {
  leaver = each("ann", "bo")
  with_server(() => {
    (ann, bo, cy, _) = (sign_up("ann"), sign_up("bo"), sign_up("cy"), sign_up("dee"))
    most = confession.trim_suffix(" about it yet.")
    quoting = "[quote=5]{most}[/quote] Sorry."
    _ = start_thread(cy, "Hi", "Hello.")
    _ = message(ann, "dee", confession)
    for (client, text) in [(bo, most), (ann, confession), (cy, quoting)] {
      _ = reply(client, 1, text)
    }

    start_leaving(if leaver == "ann" { ann } else { bo })
    expected: List<Text> = if leaver == "ann" {
      ["Hello.", most, "[quote=5][removed][/quote] Sorry."]
    } else {
      ["Hello.", confession, quoting]
    }

    expect bodies(cy, 1) == expected and doubt_reasons().is_empty()
    end_grace_period()
    expect bodies(cy, 1) == expected and departure_state() == "erased"
  })
}

test "nobody can put words into a quotation of someone who has gone" with scenarios {
  with_server(() => {
    (ann, bo) = (sign_up("ann"), sign_up("bo"))
    (thread, _) = start_thread(ann, "Hi", "Awful day.")
    _ = reply(bo, thread, "[quote=2]Awful day.[/quote] Sorry.")
    start_leaving(ann)
    end_grace_period()

    again = bo.post("/threads/{thread}/posts", `{"body":"[quote=2]Awful day.[/quote]"}`)
    expect again.text_at("error") == "author_gone" and count_files_containing("Awful") == 0
    as_shown = "[quote=3]{bodies(bo, thread)[1]}[/quote]"
    _ = reply(bo, thread, as_shown)
    expect bodies(bo, thread)[2] == as_shown
  })
}

// ## The harm that must never happen
// These draw their texts, and don't use the model's rules.

// A part of the text, with some of its words changed.
fn draw_alteration(edit rng: random.Rng, text: [Text]) -> Text {
  part = text[rng.below(text.size)..].first_items(1 + rng.below(24))
  part.map(word => if rng.below(4) == 0 { "{word}x" } else { word }).join(" ")
}

test "nothing that's quoted as mine is shown once I leave, however often it's altered" (seed: u64) {
  var rng = random.new(seed), state = State {}
  original = numbered_words(1, 30)
  versions = List.filled_by(3, _ => draw_alteration(edit rng, original))
  _ = post(edit state, "ann", original.join(" "))
  ids = List.filled_by(8, _ => {
    post(edit state, draw(edit rng, members), "[quote=1]{draw(edit rng, versions)}[/quote]")
  })

  ask_to_leave(edit state, "ann")
  for id in ids {
    expect hiding.shown_text(state, id) == "[quote=1][removed][/quote]"
  }
}

test "nothing that's quoted as my message is shown once I leave, however far it's gone" (
  seed: u64,
) {
  var rng = random.new(seed), state = State {}
  original = numbered_words(1, 30)
  _ = write(edit state, "ann", :message("bo"), original.join(" "))

  // Each post quotes an earlier one, with all of its tags or only the message's.
  var posts: List<List<Int>> = [[1]]
  _ = post(edit state, "bo", "[quote=1]{draw_alteration(edit rng, original)}[/quote]")
  for _ in 0..8 {
    at = rng.below(posts.size)
    quotes = [at + 2] + if rng.below(2) == 0 { posts[at] } else { [1] }
    text = spell([Word { spelling: draw_alteration(edit rng, original), quotes }], _ => true)
    _ = post(edit state, draw(edit rng, ["bo", "cy", "di"]), text)
    posts.push(quotes)
  }

  ask_to_leave(edit state, "ann")
  for at, quotes in posts {
    expect hiding.shown_text(state, at + 2)
      == spell([Word { spelling: "[removed]", quotes }], _ => true)
  }
}

// Ann's message is one clause, so the parts of it that Bo repeats are never found. Then she or its
// recipient posts it, and others quote that post or each other, even once it's hidden.
test "a quotation of my words goes with me alone, whoever had repeated them" (seed: u64) {
  var rng = random.new(seed), state = State {}
  original = numbered_words(1, 30).map(spelling => Word { spelling })
  _ = write(edit state, "ann", :message("di"), spell(original, _ => true))
  for _ in 0..=rng.below(3) {
    place = draw(edit rng, [Place.post(1), :message("bo"), :message("cy")])
    repeated = original[1 + rng.below(8)..].first_items(8 + rng.below(22))
    _ = write(edit state, "bo", place, spell(repeated, _ => true))
  }

  first = post(edit state, draw(edit rng, ["ann", "di"]), spell(original, _ => true))
  var posts: List<(Int, List<Word>)> = [(first, original)]
  leaver = draw(edit rng, ["ann", "bo"])
  for step in 0..6 {
    if step == 4 { ask_to_leave(edit state, leaver) }

    (id, source) = draw(edit rng, posts)
    size = if step < 4 { 8 + rng.below(23) } else { 16 + rng.below(15) }
    if size > source.size { continue }
    keeps_tags = rng.below(2) == 0
    part = source[rng.below(source.size - size + 1)..][..size].map(word => {
      Word { ..word, quotes: if keeps_tags { [id] + word.quotes } else { [id] } }
    })

    posts.push((post(edit state, "cy", spell(part, _ => true)), part))
  }

  erase(edit state, leaver)
  for (id, written) in posts {
    expect stored_text(state, id) == spell(written, _ => leaver == "bo")
  }
}
