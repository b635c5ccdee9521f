// Whose words a passage is. People are named by their member ids.

pub type Credit =
  // There's no doubt that `writer` wrote it first.
  | sure(writer: Text)
  // `writer` marked it as a quotation of `source`, which `quoted` wrote, but it isn't there.
  | misquote(writer: Text, quoted: Text, source: Int)

pub fn Credit.first_writer(self) -> Str {
  match self {
    :sure(writer) | :misquote(writer, _, _) => writer
  }
}
