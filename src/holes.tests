import ./pieces

fn passage(text: Str) -> Piece { :passage(text, :sure("bo")) }

test "words that are taken out of a passage leave one placeholder, with any that's beside them" {
  left = without(passage("a b c d"), [Span { start: 6, end: 7 }, Span { start: 4, end: 5 }])
  expect left == passage("a b [removed] [removed]")
  expect pieces.render([left, :layout("\n"), :removed, :layout(" "), left])
    == "a b [removed] a b [removed]"
  expect left.size() == "a b  ".size

  expect without(left, [Span { start: 0, end: 3 }]) == :removed
}

type Offset = u8 where it < 10

fn span_of(offsets: (Offset, Offset)) -> Span {
  Span { start: min(offsets.0, offsets.1), end: max(offsets.0, offsets.1) + 1 }
}

test "a span that's shifted has just what's left of its text" (
  taken: List<(Offset, Offset)>,
  other: (Offset, Offset),
) {
  (digits, spans, span) = ("0123456789", taken.map(span_of), span_of(other))
  :passage(left, _) = without(passage(digits), spans) else return

  var expected = ""
  for at in span.start..span.end {
    if not spans.any(each => each.start <= at < each.end) {
      expected.add(digits[at..at + 1])
    } else if not expected.ends_with("]") {
      expected.add("[removed]")
    }
  }

  shift = Shift(passage(digits), spans)
  expect left[shift.start(span.start)..shift.end(span.end)] == expected
}
