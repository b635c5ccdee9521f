// Takes words out of the middle of a passage. A placeholder is left in its text, so the passage
// keeps its position, and so does every doubt in the writing. No member's text can put one there,
// since a placeholder that's typed is stored as a tag.
import ./markup { placeholder }
import ./pieces { Piece }

// The bytes `start..end` of a text.
pub data Span { start: Int, end: Int }

// The piece without these parts of its text, which may overlap.
pub fn without(piece: Piece, spans: [Span]) -> Piece {
  claim if spans.is_empty() or piece is not :passage(_, _) { result == piece }
  claim if piece is :passage(text, credit) and not spans.is_empty() {
    left = blanked(text, spans)
    result == if has_text(left) { Piece.passage(left, credit) } else { Piece.removed }
  }

  if spans.is_empty() { return piece }
  :passage(text, credit) = piece else return piece
  left = blanked(text, spans)
  if has_text(left) { :passage(left, credit) } else { :removed }
}

// Whether it's more than spaces and placeholders.
pub fn has_text(text: Str) -> Bool { not text.replace(placeholder, "").is_blank() }

// For each byte, whether one of the spans has it.
pub fn in_any(spans: [Span], size: Int) -> List<Bool> {
  claim result.size == size and every at in 0..size { result[at] == has_byte(spans, at) }

  var is_in = List.filled(size, false)
  for span in spans { is_in[span.start..span.end].fill(true) }

  is_in
}

spec fn has_byte(spans: [Span], at: Int) -> Bool {
  any span in spans { span.start <= at < span.end }
}

fn blanked(text: Str, spans: [Span]) -> Text {
  claim result == left_of_first(text.bytes, spans, text.size)

  is_taken = in_any(spans, text.size)
  var out = List<u8>()
  for at, byte in text.bytes {
    invariant out == left_of_first(text.bytes, spans, at)

    if not is_taken[at] {
      out.push(byte)
    } else if at == 0 or not is_taken[at - 1] {
      out.extend(placeholder)
    }
  }

  out.into_text() else panic("no span cuts a character")
}

// What's left of the first `count` bytes. Each one outside the spans stays, in order, and each row
// of the others gives just a placeholder.
spec fn left_of_first(text: [u8], spans: [Span], count: Int) -> [u8] {
  byte = text.get(count - 1) else return []
  before = left_of_first(text, spans, count - 1)
  if not has_byte(spans, count - 1) { return before + [byte] }
  if count > 1 and has_byte(spans, count - 2) { before } else { before + "[removed]".bytes }
}

// Where each offset in a text ends up, once `without` has taken spans out of it. What begins or
// ends inside one then has the whole of its placeholder. These are empty if nothing moves.
pub type Shift { starts: List<Int> = [], ends: List<Int> = [] }

pub fn Shift.new(piece: Piece, spans: [Span]) -> Shift {
  var shift = Shift {}
  if spans.is_empty() { return shift }
  :passage(text, _) = piece else return shift

  is_taken = in_any(spans, text.size)
  var size = 0
  shift.ends.push(0)
  for at in 0..text.size {
    step = if is_taken[at] { placeholder.size } else { 1 }
    if not is_taken[at] or at == 0 or not is_taken[at - 1] { size += step }
    shift.starts.push(size - step)
    shift.ends.push(size)
  }

  shift
}

pub fn Shift.start(self, at: Int) -> Int {
  if @starts.is_empty() { at } else { @starts[at] }
}

pub fn Shift.end(self, at: Int) -> Int {
  if @ends.is_empty() { at } else { @ends[at] }
}

// Where these spans are in the text that's `left`, apart from those that have nothing there.
pub fn Shift.left_of(self, spans: [Span], left: Str) -> List<Span> {
  spans
    .map(span => Span { start: @start(span.start), end: @end(span.end) })
    .filter(span => has_text(left[span.start..span.end]))
}
