// A text as it's stored: cut into pieces, each of which says whose words it has.
import ./credit { Credit, Credits, Recredit }
import ./markup

pub type Piece =
  // It has a placeholder wherever holes.stet has taken words out of it.
  | passage(text: Text, credit: Credit)
  // Tags, and the spaces between passages, which are nobody's words.
  | layout(text: Text)
  | removed

pub fn Piece.size(self) -> Int {
  match self {
    :passage(text, _) => text.size - text.count(markup.placeholder) * markup.placeholder.size
    :layout(text) => text.size
    :removed => 0
  }
}

pub fn Piece.spelling(self) -> Str {
  match self {
    :passage(text, _) | :layout(text) => text
    :removed => markup.placeholder
  }
}

pub fn Piece.is_in_doubt(self, suspect: Str) -> Bool {
  self is :passage(_, credit) and credit.is_suspect(suspect)
}

// The suspect and the position of each doubt that the credits have.
pub fn doubts(pieces: [Piece]) -> List<(Text, Int)> {
  claim every (suspect, position) in result {
    pieces.get(position) is some(piece) and piece.is_in_doubt(suspect)
  }

  claim every position in 0..pieces.size {
    every suspect: Text {
      not pieces[position].is_in_doubt(suspect) or result.has((suspect, position))
    }
  }

  var found = List<(Text, Int)>()
  for position, piece in pieces {
    :passage(_, credit) = piece else continue
    for suspect in credit.suspects() { found.push((suspect, position)) }
  }

  found
}

// For each piece, whether it's between quote tags. A layout has at most one tag.
pub fn inside_quotes(pieces: [Piece]) -> List<Bool> {
  var is_inside = List<Bool>(), depth = 0
  for piece in pieces {
    if piece is :layout(text) { depth += text.count("[quote=") - text.count("[/quote]") }
    is_inside.push(depth > 0)
  }

  is_inside
}

pub fn quotations(pieces: [Piece]) -> List<markup.Quoted> {
  markup.quotations(pieces.filter(piece => piece is :layout(_)).map(piece => piece.spelling()))
}

pub fn Piece.has_hole(self) -> Bool {
  self is :passage(text, _) and text.contains(markup.placeholder)
}

// Cuts a passage at these offsets and around its placeholders. Each part comes with its offset.
pub fn Piece.cut(self, offsets: [Int]) -> List<(Int, Piece)> {
  :passage(text, credit) = self else return [(0, self)]
  var edges: List<Int> = [0, text.size], from = 0
  while text[from..].find_bytes(markup.placeholder) is some(skipped) {
    edges.push(from + skipped)
    from += skipped + markup.placeholder.size
    edges.push(from)
  }

  edges.extend(offsets)
  edges.sort()
  edges.dedup()

  var parts = List<(Int, Piece)>()
  for i in 1..edges.size {
    part = text[edges[i - 1]..edges[i]]
    words = part.trim()
    start = edges[i] - part.trim_start().size
    end = start + words.size
    if edges[i - 1] < start {
      parts.push((edges[i - 1], :layout(text[edges[i - 1]..start])))
    }

    if start < end {
      parts.push(
        (start, if words == markup.placeholder { :removed } else { :passage(words, credit) })
      )
    }

    if end < edges[i] { parts.push((end, :layout(text[end..edges[i]]))) }
  }

  parts
}

// The same text, with each placeholder that's inside a passage as a piece of its own.
pub fn opened(pieces: [Piece]) -> List<Piece> {
  claim if not pieces.any(piece => piece.has_hole()) { result == pieces }

  if not pieces.any(piece => piece.has_hole()) { return copy pieces }
  pieces.flat_map(piece => piece.cut([]).map(((_, part)) => part))
}

pub fn render(pieces: [Piece]) -> Text {
  claim result == joined(opened(pieces))

  if pieces.any(piece => piece.has_hole()) { joined(opened(pieces)) } else { joined(pieces) }
}

// One passage on its own, as a doubt shows it.
pub fn Piece.rendered(self) -> Text { render([self]) }

// The text is each piece's own, whole and in order, and nothing else. A removed passage has no text
// but its placeholder. The only pieces that are left out are those that `merged_away` allows.
fn joined(pieces: [Piece]) -> Text {
  claim result == spelled(pieces, merged_away(pieces), pieces.size)

  is_dropped = merged_away(pieces)
  var out = ""
  for at, piece in pieces {
    invariant out == spelled(pieces, is_dropped, at)

    if not is_dropped[at] { out.add(piece.spelling()) }
  }

  out
}

// The text of the first `count` pieces.
spec fn spelled(pieces: [Piece], is_dropped: [Bool], count: Int) -> [u8] {
  piece = pieces.get(count - 1) else return []
  before = spelled(pieces, is_dropped, count - 1)
  if is_dropped.get(count - 1) == true { return before }
  match piece {
    :passage(text, _) | :layout(text) => before + text.bytes
    :removed => before + "[removed]".bytes
  }
}

// Which pieces are left out. Removed passages that have only spaces between them share a
// placeholder, with each other and with one that was copied into the text.
fn merged_away(pieces: [Piece]) -> List<Bool> {
  claim result.size == pieces.size
  claim every at in 0..result.size {
    not result[at] or is_between_placeholders(pieces, result, at)
  }

  claim if not pieces.has(:removed) { not result.has(true) }

  var is_dropped = List.filled(pieces.size, false)
  var after_placeholder: Int? = none, follows_removal = false
  for at, piece in pieces {
    // What's dropped so far is fair, and only spaces have come since the latest placeholder.
    invariant every i in 0..pieces.size {
      not is_dropped[i] or (i < at and is_between_placeholders(pieces, is_dropped, i))
    }

    invariant if after_placeholder is some(from) {
      0 < from <= at
        and pieces[from - 1].is_placeholder()
        and every i in from..at { pieces[i].is_space() }
    }

    invariant if not pieces.has(:removed) { not follows_removal and not is_dropped.has(true) }

    if piece.is_space() { continue }
    follows_removal = piece is :removed or (follows_removal and piece.is_placeholder())
    if follows_removal and after_placeholder is some(from) { is_dropped[from..at + 1].fill(true) }
    after_placeholder = if piece.is_placeholder() { at + 1 } else { none }
  }

  is_dropped
}

// Each run of dropped pieces comes after a placeholder that stays, has only spaces and
// placeholders, and ends with a placeholder.
spec fn is_between_placeholders(pieces: [Piece], is_dropped: [Bool], at: Int) -> Bool {
  piece = pieces.get(at) else return false
  previous = pieces.get(at - 1) else return false
  (is_dropped.get(at - 1) == true or previous.is_placeholder())
    and (piece.is_placeholder() or (piece.is_space() and is_dropped.get(at + 1) == true))
}

fn Piece.is_space(self) -> Bool {
  claim if self is :layout(text) { result == text.is_blank() } else { not result }

  self is :layout(text) and text.is_blank()
}

pub fn Piece.is_placeholder(self) -> Bool {
  claim match self {
    :passage(_, _) => not result
    :layout(text) => result == (text.trim_start() == "[removed]")
    :removed => result
  }

  self is :removed or (self is :layout(text) and text.trim_start() == markup.placeholder)
}

// A new text's pieces, and the credits that disputes add to some of them, by position.
pub data Traced { pieces: List<Piece>, recredits: Map<Int, List<Recredit>> }

// Joins neighbors that have the same credits. No passage begins or ends with a space, so removing
// one never runs the words around it together.
pub type Builder {
  pieces: List<Piece> = [],
  recredits: Map<Int, List<Recredit>> = Map(),
  spaces: Text = "",
}

pub fn Builder.new() -> Builder { Builder {} }

pub fn Builder.add_tag(edit self, tag: Str) {
  @pieces.push(:layout("{@spaces}{tag}"))
  @spaces.clear()
}

pub fn Builder.add(edit self, text: Str, credits: Credits) {
  unindented = text.trim_start()
  words = unindented.trim_end()
  @spaces.add(text[..text.size - unindented.size])
  if words.is_empty() { return }

  @add_words(words, credits)
  @spaces = unindented[words.size..]
}

fn Builder.add_words(edit self, words: Str, credits: Credits) {
  count = @pieces.size
  if count > 0
      and (@recredits.get(count - 1) else []) == credits.recredits
      and edit @pieces[count - 1] is :passage(text, last)
      and last == credits.stored {
    text.add(@spaces)
    text.add(words)
    return
  }

  if not @spaces.is_empty() { @pieces.push(:layout(@spaces)) }
  if not credits.recredits.is_empty() { @recredits[@pieces.size] = credits.recredits }
  @pieces.push(:passage(words, credits.stored))
}

pub fn Builder.finish(take self) -> Traced {
  if not @spaces.is_empty() { @pieces.push(:layout(@spaces)) }
  Traced { pieces: @pieces, recredits: @recredits }
}
