// A text as it's stored: cut into pieces, each of which says whose words it has.
import ./credit { Credit }
import ./markup

pub type Piece =
  | passage(text: Text, credit: Credit)
  // Tags, and the spaces between passages, which are nobody's words.
  | layout(text: Text)
  | removed

pub fn Piece.size(self) -> Int {
  match self {
    :passage(text, _) | :layout(text) => text.size
    :removed => 0
  }
}

// Removed passages that have only spaces between them share a placeholder, with each other and with
// one that was copied into the text.
pub fn render(pieces: [Piece]) -> Text {
  var out = "", follows_removal = false
  for piece in pieces {
    match piece {
      :removed => {
        add_placeholder(edit out)
        follows_removal = true
      }
      :layout(text) if follows_removal and text.trim_start() == markup.placeholder =>
        add_placeholder(edit out)
      :passage(text, _) | :layout(text) => {
        out.add(text)
        if not text.is_blank() { follows_removal = false }
      }
    }
  }

  out
}

fn add_placeholder(edit out: Text) {
  if out.trim_end().ends_with(markup.placeholder) {
    out.truncate(out.trim_end().size)
  } else {
    out.add(markup.placeholder)
  }
}

// Joins neighbors that have the same credit. No passage begins or ends with a space, so removing
// one never runs the words around it together.
pub type Builder { pieces: List<Piece> = [], spaces: Text = "" }

pub fn Builder.new() -> Builder { Builder {} }

pub fn Builder.add_tag(edit self, tag: Str) {
  @pieces.push(:layout("{@spaces}{tag}"))
  @spaces.clear()
}

pub fn Builder.add(edit self, text: Str, credit: Credit) {
  unindented = text.trim_start()
  words = unindented.trim_end()
  @spaces.add(text[..text.size - unindented.size])
  if words.is_empty() { return }

  @add_words(words, credit)
  @spaces = unindented[words.size..]
}

fn Builder.add_words(edit self, words: Str, credit: Credit) {
  count = @pieces.size
  if count > 0 and edit @pieces[count - 1] is :passage(text, last) and last == credit {
    text.add(@spaces)
    text.add(words)
    return
  }

  if not @spaces.is_empty() { @pieces.push(:layout(@spaces)) }
  @pieces.push(:passage(words, credit))
}

pub fn Builder.finish(take self) -> List<Piece> {
  if @spaces.is_empty() { @pieces } else { @pieces + [Piece.layout(@spaces)] }
}
