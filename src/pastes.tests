// A paste goes with whoever wrote it first, and what its paster wrote around it stays.
import random
import server/scenarios
import ./bare { ask_to_leave, begin_erasure, erase, members, post, sweep, write }
import ./hiding
import ./plain_forum { draw }
import ./plain_text { spell, Word }
import ./samples { numbered }
import ./scene {
  bodies, confession, departure_state, doubt_path, doubt_reasons, end_grace_period, moderator,
  reply, sign_up, start_leaving, start_thread, with_server,
}
import ./state { Place, State }

test "my own sentence keeps its words beside a paste, however the pasted text went on"
    with scenarios {
  // The pasted sentence goes in place of each @.
  (hers, his, left) = each(
    (
      "@ Don't, please, tell him.",
      "> @\n\nDon't drink tonight.",
      "> [removed]\n\nDon't drink tonight.",
    ),
    ("@\n\nAnn", "@\n\nAnn you are not alone.", "[removed]\n\nAnn you are not alone."),
    ("Sorry. @", "I am so sorry.\n\n> @", "I am so sorry.\n\n> [removed]"),
    ("@\n\nAnn", "@\n\nAnn\n\nYou are not alone.", "[removed]\n\nYou are not alone."),
  )

  with_server(() => {
    (ann, bo) = (sign_up("ann"), sign_up("bo"))
    _ = start_thread(ann, "Hi", hers.replace("@", confession))
    _ = reply(bo, 1, his.replace("@", confession))
    start_leaving(ann)
    expect bodies(bo, 1)[1] == left and doubt_reasons().is_empty()

    end_grace_period()
    expect bodies(bo, 1)[1] == left and departure_state() == "erased"
  })
}

test "a short match keeps its length when my own clauses take both of its edges" with scenarios {
  with_server(() => {
    (ann, bo) = (sign_up("ann"), sign_up("bo"))
    _ = start_thread(ann, "Hi", "I am tired. Please do ring me. I feel low.")
    _ = reply(bo, 1, "Well I am tired. Please do ring me. I feel low too.")
    start_leaving(ann)
    expect bodies(bo, 1)[1] == "Well I am tired. [removed] I feel low too."
    expect doubt_reasons() == [(3, "short_match")]
    expect moderator().get(doubt_path(0)).text_at("doubt.text") == "Please do ring me."
  })
}

// ## The harm that must never happen
// These draw their texts, and don't use the model's rules.

type Mark = u8 where it < 8

// These may begin a word, in the source and in the reply alike.
const marks: List<Text> = ["", "(", "\"", "-", "$", "¿", "#", "😢"]

test "whatever I write around a copy stays exactly, when its writer leaves" (
  before: Text,
  after: Text,
  source_mark: Mark,
  own_mark: Mark,
  is_long: Bool,
  is_marked: Bool,
) {
  copied = numbered(1, if is_long { 16 } else { 8 }) + "."
  opening = "{before.replace("[", "(")} Look: {if is_marked { "[quote=1]" } else { "" }}"
  closing = "{if is_marked { "[/quote]" } else { "" }} {marks[own_mark]}5 {after.replace("[", "(")}"

  var state = State {}
  _ = post(edit state, "ann", "Well. {copied} {marks[source_mark]}7 more")
  id = post(edit state, "bo", opening + copied + closing)
  erase(edit state, "ann")
  expect hiding.shown_text(state, id) == "{opening}[removed]{closing}"
}

// The words, with anything at all between them.
fn punctuated(edit rng: random.Rng, spellings: [Str]) -> Text {
  spellings.map(word => "{word}{draw(edit rng, [" ", " ", ", ", ". ", "\n", " 😢 "])}").join("")
}

test "my sentences beside a paste keep three words that its source goes on with" (seed: u64) {
  var rng = random.new(seed), state = State {}
  (before, after) = (["so", "very", "sorry"], ["do", "not", "drink"])
  copied = numbered(1, 16)

  // Ann's text may be a message that Bo can't read, or be hidden by the time that he pastes it.
  original = "{punctuated(edit rng, before)}\n{copied}.\n{punctuated(edit rng, after)}"
  place = draw(edit rng, [Place.post(1), :message("bo"), :message("di")])
  _ = write(edit state, "ann", place, original)
  if rng.below(2) == 0 { ask_to_leave(edit state, "ann") }

  opening =
    "I am {before.last_items(rng.below(4)).join(" ")}{draw(edit rng, [": ", ".\n> ", "\n"])}"
  closing = "{draw(edit rng, [" ", "\n\n"])}{after.first_items(rng.below(4)).join(" ")} tonight."
  id = post(edit state, "bo", "{opening}{copied}.{closing}")
  erase(edit state, "ann")
  expect hiding.shown_text(state, id) == "{opening}[removed]{closing}"
}

// From here on, a word's spelling says who made it up.

// Ann's text has only three different words, so a part of it matches in many places.
fn draw_original(edit rng: random.Rng) -> List<Word> {
  List.filled_by(16 + rng.below(40), _ => {
    Word { spelling: draw(edit rng, ["annoyed", "annual", "annex"]) }
  })
}

// A new line, part of an earlier post, and another new line. The part is marked or long.
fn draw_repost(edit rng: random.Rng, posts: [List<Word>], author: Str) -> List<Word> {
  id = 1 + rng.below(posts.size)
  source = posts[id - 1]
  is_marked = source.size < 16 or rng.below(2) == 0
  shortest = if is_marked { 1 } else { 16 }
  size = shortest + rng.below(source.size - shortest + 1)
  keeps_tags = is_marked and rng.below(2) == 0

  var part = source[rng.below(source.size - size + 1)..][..size].map(word => {
    inner = if keeps_tags { word.quotes } else { List<Int>() }
    Word { ..word, quotes: if is_marked { [id] + inner } else { inner } }
  })

  part[0].gap = "\n"
  [Word { spelling: "{author}{posts.size}opens" }]
    + part
    + [Word { spelling: "{author}{posts.size}closes", gap: "\n" }]
}

test "however parts of a text are passed on, each word goes with its writer alone" (seed: u64) {
  var rng = random.new(seed), state = State {}, posts: List<List<Word>> = [draw_original(edit rng)]
  _ = post(edit state, "ann", spell(posts[0], _ => true))
  for _ in 0..8 {
    author = draw(edit rng, members)
    posts.push(draw_repost(edit rng, posts, author))
    _ = post(edit state, author, spell(posts[posts.size - 1], _ => true))
  }

  var leavers = List<Text>()
  for _ in 0..3 {
    member = draw(edit rng, members)
    leavers.push(member)
    begin_erasure(edit state, member)
    if rng.below(2) == 0 { sweep(edit state, member) }
    for at, written in posts {
      expect hiding.shown_text(state, at + 1)
        == spell(written, word => not leavers.any(leaver => word.spelling.starts_with(leaver)))
    }
  }
}
