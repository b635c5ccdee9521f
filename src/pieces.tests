test "removed passages share a placeholder unless something is left between them" {
  kept = Piece.passage("a", :sure("bo"))
  expect render([:removed, :layout(" "), :removed, :layout("\n"), kept, :removed])
    == "[removed]\na[removed]"
  expect render([:removed, :layout("[/quote]"), :removed]) == "[removed][/quote][removed]"
}

test "a placeholder that was copied is shared too, but only with a removed passage" {
  copied = Piece.layout(" [removed]")
  expect render([copied, :layout(" "), :removed, copied]) == " [removed]"
  expect render([copied, copied]) == " [removed] [removed]"
}

type Part = word | space | line | tag | copied | removed

// This works on the text alone. `*` stands for a removed passage, and `+` for a copied placeholder.
test "placeholders are merged just where a removed passage is among them" (parts: List<Part>) {
  var pieces = List<Piece>(), expected = ""
  for part in parts {
    (piece, text): (Piece, Text) = match part {
      :word => (:passage("a  b", :sure("bo")), "a  b")
      :space => (:layout(" "), " ")
      :line => (:layout("\n"), "\n")
      :tag => (:layout(" [/quote]"), " [/quote]")
      :copied => (:layout(" [removed]"), " +")
      :removed => (:removed, "*")
    }

    pieces.push(piece)
    expected.add(text)
    (before, last) = (expected[..expected.size - 1].trim_end(), expected.last_bytes(1))
    if (before.ends_with("*") and last is "*" | "+") or (before.ends_with("+") and last == "*") {
      expected = "{before[..before.size - 1]}*"
    }
  }

  expect render(pieces) == expected.replace("*", "[removed]").replace("+", "[removed]")
}

type Fragment = word | accent | space | hole

test "the parts of a passage add up to it, and each is at its offset" (
  fragments: List<(Fragment, Bool)>,
) {
  var text = "", offsets = List<Int>()
  for (fragment, is_cut) in fragments {
    if is_cut { offsets.push(text.size) }
    text.add(match fragment {
      :word => "removed"
      :accent => "é"
      :space => " "
      :hole => "[removed]"
    })
  }

  var spelled_so_far = "", starts = List<Int>()
  for (start, part) in Piece.passage(text, :sure("bo")).cut(offsets) {
    expect start == spelled_so_far.size and not part.has_hole()
    if part is :passage(words, _) { expect words == words.trim() }
    if part is :layout(spaces) { expect spaces.is_blank() }
    spelled_so_far.add(render([part]))
    starts.push(start)
  }

  expect spelled_so_far == text and offsets.all(offset => starts.has(offset))
}
