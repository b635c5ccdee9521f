import tasks
import ./bare { ask_to_leave, write, write_many }
import ./draft { UnknownSource }
import ./samples { numbered }
import ./state { Place }

// Has each member write their text in turn, so the first has id 1. Returns the last one's passages,
// each after its credit: "ann" if that's sure, "ann?bo" if Bo echoes Ann, and "bo/ann" if Bo
// misquotes her, which is "bo/ann?cy" if Cy echoes that. A text that begins "Dear Di" is a private
// message to her.
fn passages(texts: [(Str, Str)]) -> List<Text> {
  var state = State {}
  for (author, text) in texts {
    place: Place = if text.starts_with("Dear Di") { :message("di") } else { :post(1) }
    _ = write(edit state, author, place, text)
  }

  state.writing(texts.size).pieces.filter_map(piece => match piece {
    :passage(text, :sure(writer)) => some("{writer}: {text}")
    :passage(text, :echo(first, writer)) => some("{first}?{writer}: {text}")
    :passage(text, :misquote(writer, quoted, _)) => some("{writer}/{quoted}: {text}")
    :passage(text, :echoed_misquote(first, writer, quoted, _)) =>
      some("{first}/{quoted}?{writer}: {text}")
    else => none
  })
}

test "a marked quotation is its source's, however short" {
  expect passages([("ann", "I feel awful."), ("bo", "So, [quote=1] “Awful!” [/quote] Why?")])
    == ["bo: So,", "ann: “Awful!”", "bo: Why?"]
  expect passages([("ann", "Hm 😢"), ("bo", "[quote=1]😢[/quote]🙂")]) == ["ann: 😢", "bo: 🙂"]
}

test "credit follows words through nested and flattened quotations" {
  ann = ("ann", "I feel awful.")
  bo = ("bo", "[quote=1]I feel awful.[/quote] Get some rest.")
  expected: List<Text> = ["ann: I feel awful.", "bo: Get some rest.", "cy: Yes."]
  expect passages([ann, bo, ("cy", "[quote=2]{bo.1}[/quote]Yes.")]) == expected
  expect passages([ann, bo, ("cy", "[quote=2]I feel awful. Get some rest.[/quote]Yes.")])
    == expected
}

test "words that the source doesn't have are doubtful" {
  ann = ("ann", "One two three four, five six seven eight.")
  expect passages([ann, ("bo", "[quote=1]One two three four (sic) five six seven eight[/quote]")])
    == ["ann: One two three four", "bo/ann: (sic)", "ann: five six seven eight"]
  expect passages([ann, ("bo", "[quote=1]two thirds[/quote]")]) == ["bo/ann: two thirds"]
  expect passages([ann, ("ann", "[quote=1]two thirds[/quote]")]) == ["ann: two thirds"]
}

test "an altered quotation stays with whoever altered it" {
  altered = "[quote=1]Goodbye[/quote]"
  expect passages([("ann", "Hello"), ("bo", altered), ("cy", "[quote=2]{altered}[/quote]")])
    == ["bo/ann: Goodbye"]
}

test "a quotation means its author's own words, if they also quote the same ones" {
  bo = ("bo", "[quote=1]me too[/quote] Me too!")
  expect passages([("ann", "me too"), bo, ("cy", "[quote=2]Me too![/quote]")]) == ["bo: Me too!"]
}

expect trace(State {}, "ann", "[quote=1]Hello[/quote]") fails UnknownSource {}

// `trace` panics if its pieces don't add up to the text.
test "any text can be quoted" (first: Text, before: Text, after: Text) {
  second = "{before}[quote=1]{first}{after}[/quote]{first}"
  _ = passages([("ann", first), ("bo", second)]) catch _ { return }
}

test "an unmarked match is ignored under 8 words, and doubtful under 16" {
  text = numbered(1, 30)
  for (size, credit) in [(7, "bo"), (8, "ann?bo"), (15, "ann?bo"), (16, "ann")] {
    expect passages([("ann", text), ("bo", numbered(3, size + 2))])
      == ["{credit}: {numbered(3, size + 2)}"]
  }
}

test "a match with few letters is doubtful, however many words it has" {
  for text in [
    "a b c d e f g h i j k l m n o p q r s t",
    "どうぞ今後ともよろしくお願いいたします",
  ] {
    expect passages([("ann", text), ("bo", text)]) == ["ann?bo: {text}"]
  }
}

test "a copy is found through changes of case and layout, and keeps only its own punctuation" {
  text = "{numbered(1, 20)}... 😢 More."
  pasted = "{numbered(1, 9).upper_ascii()}\n> {numbered(10, 20)}... 😢"
  expect passages([("ann", text), ("bo", "She said: \"{pasted}\", you know")])
    == ["bo: She said: \"", "ann: {pasted}", "bo: \", you know"]
}

test "words belong to whoever wrote them first, through a copy of a copy" {
  (first, second) = (numbered(11, 30), numbered(1, 40))
  expect passages([("bo", first), ("ann", second), ("cy", second)])
    == ["ann: {numbered(1, 10)}", "bo: {first}", "ann: {numbered(31, 40)}"]
  expect passages([("bo", first), ("ann", second), ("bo", numbered(12, 21))])
    == ["bo: {numbered(12, 21)}"]
}

test "an older source wins words that a later one had too few of to notice" {
  (older, later, both) = (numbered(1, 20), numbered(16, 40), numbered(1, 40))
  expect passages([("bo", older), ("ann", later), ("cy", both)])
    == ["bo: {older}", "ann: {numbered(21, 40)}"]
}

test "a pasted post keeps the credit of its short quotations and its doubts" {
  (ann, bo) =
    (numbered(1, 9), "[quote=1]{numbered(1, 2)}[/quote] {numbered(21, 40)} {numbered(1, 9)}")
  expect passages([("ann", ann), ("bo", bo), ("cy", "{numbered(1, 2)} {numbered(21, 40)} {ann}")])
    == ["ann: {numbered(1, 2)}", "bo: {numbered(21, 40)}", "ann?bo: {ann}"]
}

test "each member's words count apart toward a long copy" {
  for (last, credit) in [(35, "bo?cy"), (36, "bo")] {
    expect passages([
      ("ann", numbered(1, 20)),
      ("bo", numbered(1, last)),
      ("cy", numbered(1, last)),
    ]) == ["ann: {numbered(1, 20)}", "{credit}: {numbered(21, last)}"]
  }
}

test "a quotation that names the wrong source is credited to whoever wrote it" {
  (text, wrong) = (numbered(1, 20), "[quote=2]{numbered(1, 20)}[/quote]")
  expect passages([("ann", text), ("bo", "Hello"), ("cy", wrong)]) == ["ann: {text}"]
}

test "a quotation of someone who repeated my message is still mine, if its writer can tell" {
  (secret, repeated) = ("Dear Di, {numbered(1, 21)}", numbered(1, 20))
  for (writer, size, credit) in [("di", 16, "ann"), ("di", 15, "bo"), ("cy", 16, "bo")] {
    expect passages([
      ("ann", secret),
      ("bo", repeated),
      (writer, "[quote=2]{numbered(1, size)}[/quote]"),
    ]) == ["{credit}: {numbered(1, size)}"]
  }
}

test "a few words that a wrongly named source has too stay with their first writer" {
  (text, wrong) = (numbered(1, 20), "[quote=2]{numbered(1, 20)}[/quote]")
  expect passages([("ann", text), ("bo", numbered(3, 9)), ("cy", wrong)]) == ["ann: {text}"]
}

test "a reply keeps its first word, though its source went on with the same one" {
  text = "Look at me. {numbered(1, 20)}. I cannot sleep."
  ann = ("ann", text[..])
  expect passages([ann, ("bo", "[quote=1]{numbered(1, 20)}[/quote] I cannot")])
    == ["ann: {numbered(1, 20)}", "bo: I cannot"]
  expect passages([ann, ("bo", "This is me. {numbered(1, 20)}. I cannot agree.")])
    == ["bo: This is me.", "ann: {numbered(1, 20)}.", "bo: I cannot agree."]
  expect passages([ann, ("bo", "She said: {text.trim_suffix(".")}, and left")])
    == ["bo: She said:", "ann: {text.trim_suffix(".")}", "bo: , and left"]
  expect passages([ann, ("bo", "She said {text.trim_suffix(".")} and left")])
    == ["bo: She said Look at me.", "ann: {numbered(1, 20)}.", "bo: I cannot sleep and left"]
}

test "three words at the edge of a copy stay with a clause of mine, and four don't" {
  original = "{numbered(1, 20)}. {numbered(21, 24)}."
  ann = ("ann", original[..])
  expect passages([ann, ("bo", "{numbered(1, 20)}. {numbered(21, 23)} mine")])
    == ["ann: {numbered(1, 20)}.", "bo: {numbered(21, 23)} mine"]
  expect passages([ann, ("bo", "{numbered(1, 20)}. {numbered(21, 24)} mine")])
    == ["ann: {numbered(1, 20)}. {numbered(21, 24)}", "bo: mine"]
}

test "a reply keeps the marks that open it, though its source went on with the same ones" {
  copied = "{numbered(1, 20)}."
  for opening in [" -", " (", "\n- ", "「"] {
    expect passages([("ann", "{copied}{opening}7 more"), ("bo", "{copied}{opening}5 degrees")])
      == ["ann: {copied}", "bo: {opening.trim_start()}5 degrees"]
  }

  altered = "[quote=1]{copied} (sic)[/quote]"
  expect passages([("ann", "{copied} (more)"), ("bo", altered)])
    == ["ann: {copied}", "bo/ann: (sic)"]
}

test "a message can't be read by guessing its next word, but a long copy of it is found" {
  text = "Dear Di, {numbered(1, 20)}. My doctor is Patel. Bye."
  secret = ("ann", text[..])
  expect passages([secret, ("bo", numbered(1, 15))]) == ["bo: {numbered(1, 15)}"]
  expect passages([secret, ("di", numbered(1, 15))]) == ["ann?di: {numbered(1, 15)}"]
  for guess in ["My doctor is", "My dentist is"] {
    expect passages([secret, ("bo", "{numbered(1, 20)}. {guess}.")])
      == ["ann: {numbered(1, 20)}.", "bo: {guess}."]
  }

  // Once Di has made some of it public, it's matched like any other post.
  expect passages([secret, ("di", numbered(2, 19)), ("bo", numbered(3, 12))])
    == ["ann?bo: {numbered(3, 12)}"]
}

test "a message that has only part of a copy doesn't keep it from being found in a later one" {
  (longer, whole) = ("Dear Di, {numbered(1, 21)}", "Dear Di, {numbered(1, 20)}.")
  expect passages([("ann", longer), ("bo", whole), ("cy", numbered(1, 20))])
    == ["bo: {numbered(1, 20)}"]
}

test "a copy of a message is found after parts of it, and with a clause that an older one lacks" {
  (older, later) = ("Dear Di, {numbered(1, 16)}.", "Dear Di, {numbered(1, 16)}. Love, Ann")
  parts = "{numbered(1, 15)} and {numbered(2, 16)} and so:"
  expect passages([("ann", older), ("ann", later), ("bo", "{parts} {numbered(1, 16)}. Love, Ann")])
    == ["bo: {parts}", "ann: {numbered(1, 16)}. Love, Ann"]
}

test "an altered quotation is still in doubt when it's made again" {
  ann = ("ann", "I have had a dreadful week since they told me that I am HIV positive.")
  shortened = "[quote=1]I have had a dreadful week since … HIV positive[/quote]"
  for writer in ["bo", "cy"] {
    expect passages([ann, ("bo", shortened), (writer, shortened)])
      == ["ann: I have had a dreadful week since", "{writer}/ann: … HIV positive"]
  }
}

test "an altered quotation is still in doubt when a long copy of it is pasted" {
  shortened = "{numbered(1, 16)} … {numbered(29, 30)}"
  expect passages([
    ("ann", numbered(1, 30)),
    ("bo", "[quote=1]{shortened}[/quote]"),
    ("cy", shortened),
  ]) == ["ann: {numbered(1, 16)}", "cy: …", "cy/ann: {numbered(29, 30)}"]
}

test "a line ends at any line break, and its tags aren't words" {
  for gap in ["\n", "\r\n", "\r", "\u{2028}", " [removed]\n", "\n😢\n"] {
    pasted = numbered(1, 16)
    for (size, credit) in [(7, "ann?bo"), (8, "ann")] {
      expect passages([("ann", "{numbered(1, size)}{gap}{numbered(size + 1, 16)}"), ("bo", pasted)])
        == ["{credit}: {pasted}"]
    }
  }
}

test "a line is measured whole, and in the earlier text" {
  (lines, pasted) =
    ("{numbered(1, 8)}\n{numbered(9, 20)}\n{numbered(21, 28)}", numbered(7, 22).replace(" ", "\n"))
  expect passages([("ann", lines), ("bo", pasted)]) == ["ann: {pasted}"]
}

test "the letters of a certain copy have to be from long lines too" {
  text = "a b c d e f g h\ni j k l m n o p\n{numbered(1, 7)}"
  expect passages([("ann", text), ("bo", text)]) == ["ann?bo: {text}"]
}

test "a copy of short lines is doubtful, and keeps the doubts that they had" {
  lines = "{numbered(1, 6)}\n{numbered(7, 12)}\n{numbered(13, 18)}"
  expect passages([("ann", "Dear Di,\n{lines}"), ("bo", lines)]) == ["ann?bo: {lines}"]
  quoting = "[quote=1]{lines}[/quote]"
  altered = ("bo", quoting[..])
  expect passages([("ann", "Hi"), altered, ("cy", lines)]) == ["bo/ann?cy: {lines}"]
  expect passages([("ann", "Hi"), altered, ("bo", lines)]) == ["bo/ann: {lines}"]
}

test "words that a text only repeats count by their lines in their writer's own text" {
  for (gap, credit) in [(" ", "ann"), ("\n", "ann?bo")] {
    // Bo can't read her message, and has too few whole clauses of it to be matched with it.
    secret = "Dear Di, {numbered(1, 7)}{gap}{numbered(8, 14)}{gap}{numbered(15, 21)}"
    published = "[quote=1]{numbered(2, 20)}[/quote]"
    expect passages([("ann", secret), ("di", published), ("bo", numbered(2, 20))])
      == ["{credit}: {numbered(2, 20)}"]

    // Neither half of the shortened quotation is a long copy by itself.
    post = "{numbered(1, 7)}{gap}{numbered(8, 14)}{gap}{numbered(15, 21)}"
    shortened = "{numbered(1, 9)} [...] {numbered(12, 21)}"
    expect passages([("ann", post), ("cy", "[quote=1]{shortened}[/quote]"), ("bo", shortened)])
      == ["{credit}: {shortened}"]
  }
}

test "my answer isn't certainly someone else's because whoever asked has quoted theirs" {
  (question, answer) = ("{numbered(1, 16)}?", "No, never.")
  (secret, quoting) = ("Dear Di, {question}\n{answer}", "[quote=2]{question}\n{answer}[/quote]")
  text = "{question}\n{answer}"
  expect passages([("di", question), ("ann", secret), ("di", quoting), ("bo", text)])
    == ["di: {question}", "ann?bo: {answer}"]
}

test "short lines make no difference to a marked quotation, even if it names the wrong source" {
  lines = "{numbered(1, 6)}\n{numbered(7, 12)}\n{numbered(13, 18)}"
  expect passages([("ann", lines), ("bo", "Hi"), ("cy", "[quote=2]{lines}[/quote]")])
    == ["ann: {lines}"]
}

// A test measures this limit in steps, so it's the same on any machine. The letters are short,
// since a State outside the store never saves its edits, and each lookup pays a little for all of
// them.
const quick = tasks.Limits { cpu: :total(200ms) }

test "a letter that has been sent in many messages is still quick for someone else to send" {
  var state = State {}
  letter = numbered(1, 16)
  write_many(edit state, "ann", :message("di"), letter, 2000)
  tasks.isolated(limits: quick, () => {
    for _ in 0..250 { expect trace(state, "bo", letter).pieces.size == 1 }
  })
}

test "a text is quick to trace, wherever its copies are and whatever else its writer can read" {
  places: List<Place> = [:post(1), :message("bo"), :message("di")]
  (common, last, other) = (each(places), each(places), each(places))
  var state = State {}
  letter = numbered(1, 16)
  for _ in 0..2 {
    write_many(edit state, "cy", other, "Something else", 500)
    write_many(edit state, "ann", common, letter, 500)
  }

  write_many(edit state, "ann", last, letter, 1)
  tasks.isolated(limits: quick, () => {
    for _ in 0..250 {
      expect trace(state, "bo", letter).pieces == [:passage(letter, :sure("ann"))]
    }
  })
}

test "a right guess doesn't run out of time, however often it's repeated and was hidden" {
  var state = State {}
  write_many(edit state, "ann", each(Place.post(1), Place.message("bo")), numbered(1, 8), 2000)
  ask_to_leave(edit state, "ann")
  guesses = List.filled(400, numbered(1, 8)).join(" ")
  tasks.isolated(limits: quick, () => {
    expect trace(state, "bo", guesses).pieces == [:passage(guesses, :sure("bo"))]
  })
}

test "a phrase that's in many of other people's messages is still quick to write" {
  var state = State {}
  write_many(edit state, "ann", :message("di"), "{numbered(1, 15)} {numbered(21, 24)}", 2000)
  text = each(numbered(1, 18), "{numbered(1, 8)} {numbered(1, 8)}")
  tasks.isolated(limits: quick, () => {
    for _ in 0..250 {
      expect trace(state, "bo", text).pieces == [:passage(text, :sure("bo"))]
    }
  })
}

test "a near copy of a letter that's in many of other people's messages is still quick to write" {
  var state = State {}
  write_many(edit state, "ann", :message("di"), "{numbered(1, 16)}. {numbered(17, 24)}", 2000)
  (text, piece_count) = each((numbered(2, 24), 1), (numbered(1, 23), 3))
  tasks.isolated(limits: quick, () => {
    for _ in 0..250 { expect trace(state, "bo", text).pieces.size == piece_count }
  })
}
