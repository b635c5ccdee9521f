import ./state { Writing }

// Has each member write their text in turn, so the first has id 1. Returns the last one's passages,
// each after its credit: "ann" if that's sure, and "bo/ann" if Bo misquotes Ann.
fn passages(texts: [(Str, Str)]) -> List<Text> {
  var state = State {}
  for position, (author, text) in texts {
    traced = trace(state, author, text)
    writing = Writing { author, place: :post(1), at: Moment.epoch(), pieces: traced }
    state.writings.insert(position + 1, writing)
  }

  state.writing(texts.size).pieces.filter_map(piece => match piece {
    :passage(text, :sure(writer)) => some("{writer}: {text}")
    :passage(text, :misquote(writer, quoted, _)) => some("{writer}/{quoted}: {text}")
    else => none
  })
}

test "a marked quotation is its source's, however short" {
  expect passages([("ann", "I feel awful."), ("bo", "So, [quote=1] “Awful!” [/quote] Why?")])
    == ["bo: So,", "ann: “Awful!”", "bo: Why?"]
  expect passages([("ann", "Hm 😢"), ("bo", "[quote=1]😢[/quote]🙂")]) == ["ann: 😢", "bo: 🙂"]
}

test "credit follows words through nested and flattened quotations" {
  ann = ("ann", "I feel awful.")
  bo = ("bo", "[quote=1]I feel awful.[/quote] Get some rest.")
  expected: List<Text> = ["ann: I feel awful.", "bo: Get some rest.", "cy: Yes."]
  expect passages([ann, bo, ("cy", "[quote=2]{bo.1}[/quote]Yes.")]) == expected
  expect passages([ann, bo, ("cy", "[quote=2]I feel awful. Get some rest.[/quote]Yes.")])
    == expected
}

test "words that the source doesn't have are doubtful" {
  ann = ("ann", "One two three four, five six seven eight.")
  expect passages([ann, ("bo", "[quote=1]One two three four (sic) five six seven eight[/quote]")])
    == ["ann: One two three four", "bo/ann: (sic)", "ann: five six seven eight"]
  expect passages([ann, ("bo", "[quote=1]two thirds[/quote]")]) == ["bo/ann: two thirds"]
  expect passages([ann, ("ann", "[quote=1]two thirds[/quote]")]) == ["ann: two thirds"]
}

test "an altered quotation stays with whoever altered it" {
  altered = "[quote=1]Goodbye[/quote]"
  expect passages([("ann", "Hello"), ("bo", altered), ("cy", "[quote=2]{altered}[/quote]")])
    == ["bo/ann: Goodbye"]
}

test "a quotation means its author's own words, if they also quote the same ones" {
  bo = ("bo", "[quote=1]me too[/quote] Me too!")
  expect passages([("ann", "me too"), bo, ("cy", "[quote=2]Me too![/quote]")]) == ["bo: Me too!"]
}

expect passages([("ann", "[quote=1]Hello[/quote]")]) fails UnknownSource {}

// `trace` panics if its pieces don't add up to the text.
test "any text can be quoted" (first: Text, before: Text, after: Text) {
  second = "{before}[quote=1]{first}{after}[/quote]{first}"
  _ = passages([("ann", first), ("bo", second)]) catch _ { return }
}
