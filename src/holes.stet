// Takes words out of the middle of a passage. A placeholder is left in its text, so the passage
// keeps its position, and so does every doubt in the writing. No member's text can put one there,
// since a placeholder that's typed is stored as a tag.
import ./markup { placeholder }
import ./pieces { Piece }

// The bytes `start..end` of a text.
pub data Span { start: Int, end: Int }

// The piece without these parts of its text, which may overlap.
pub fn without(piece: Piece, spans: [Span]) -> Piece {
  if spans.is_empty() { return piece }
  :passage(text, credit) = piece else return piece
  left = blanked(text, in_any(spans, text.size)).into_text() else panic("no span cuts a character")
  if has_text(left) { :passage(left, credit) } else { :removed }
}

// Whether it's more than spaces and placeholders.
fn has_text(text: Str) -> Bool { not text.replace(placeholder, "").is_blank() }

// For each byte, whether one of the spans has it.
pub fn in_any(spans: [Span], size: Int) -> List<Bool> {
  var is_in = List.filled(size, false)
  for span in spans { is_in[span.start..span.end].fill(true) }
  is_in
}

fn blanked(text: [u8], is_taken: [Bool]) -> List<u8> {
  var out = List<u8>()
  for at, byte in text {
    if not is_taken[at] {
      out.push(byte)
    } else if at == 0 or not is_taken[at - 1] {
      out.extend(placeholder)
    }
  }

  out
}

// Where each offset in a text ends up, once `without` has taken spans out of it. What begins or
// ends inside one then has the whole of its placeholder. These are empty if nothing moves.
pub type Shift { starts: List<Int> = [], ends: List<Int> = [] }

pub fn Shift.new(piece: Piece, spans: [Span]) -> Shift {
  var shift = Shift {}
  if spans.is_empty() { return shift }
  :passage(text, _) = piece else return shift

  is_taken = in_any(spans, text.size)
  var size = 0
  shift.ends.push(0)
  for at in 0..text.size {
    step = if is_taken[at] { placeholder.size } else { 1 }
    if not is_taken[at] or at == 0 or not is_taken[at - 1] { size += step }
    shift.starts.push(size - step)
    shift.ends.push(size)
  }

  shift
}

pub fn Shift.start(self, at: Int) -> Int {
  if @starts.is_empty() { at } else { @starts[at] }
}

pub fn Shift.end(self, at: Int) -> Int {
  if @ends.is_empty() { at } else { @ends[at] }
}

// Where these spans are in the text that's `left`, apart from those that have nothing there.
pub fn Shift.left_of(self, spans: [Span], left: Str) -> List<Span> {
  spans
    .map(span => Span { start: @start(span.start), end: @end(span.end) })
    .filter(span => has_text(left[span.start..span.end]))
}
