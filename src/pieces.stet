// A text as it's stored: cut into pieces, each of which says whose words it has.
import ./credit { Credit }
import ./markup

pub type Piece =
  | passage(text: Text, credit: Credit)
  // Tags, and the spaces between passages, which are nobody's words.
  | layout(text: Text)
  | removed

pub fn Piece.size(self) -> Int {
  match self {
    :passage(text, _) | :layout(text) => text.size
    :removed => 0
  }
}

// Removed passages that have only spaces between them share a placeholder.
pub fn render(pieces: [Piece]) -> Text {
  var out = "", placeholder_end: Int? = none
  for piece in pieces {
    match piece {
      :passage(text, _) | :layout(text) => out.add(text)
      :removed => {
        if placeholder_end is some(end) and out[end..].is_blank() {
          out.truncate(end)
        } else {
          out.add(markup.placeholder)
          placeholder_end = out.size
        }
      }
    }
  }

  out
}

// Joins neighbors that have the same credit. No passage begins or ends with a space, so removing
// one never runs the words around it together.
pub type Builder { pieces: List<Piece> = [], spaces: Text = "" }

pub fn Builder.new() -> Builder { Builder {} }

pub fn Builder.add_tag(edit self, tag: Str) {
  @pieces.push(:layout("{@spaces}{tag}"))
  @spaces.clear()
}

pub fn Builder.add(edit self, text: Str, credit: Credit) {
  unindented = text.trim_start()
  words = unindented.trim_end()
  @spaces.add(text[..text.size - unindented.size])
  if words.is_empty() { return }

  @add_words(words, credit)
  @spaces = unindented[words.size..]
}

fn Builder.add_words(edit self, words: Str, credit: Credit) {
  count = @pieces.size
  if count > 0 and edit @pieces[count - 1] is :passage(text, last) and last == credit {
    text.add(@spaces)
    text.add(words)
    return
  }

  if not @spaces.is_empty() { @pieces.push(:layout(@spaces)) }
  @pieces.push(:passage(words, credit))
}

pub fn Builder.finish(take self) -> List<Piece> {
  if @spaces.is_empty() { @pieces } else { @pieces + [Piece.layout(@spaces)] }
}
