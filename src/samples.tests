// Made-up texts, in which a word's spelling says where it's from.

// The words "word1", "word2" and so on, from one number through another.
pub fn numbered_words(first: Int, last: Int, stem: Str = "word") -> List<Text> {
  List.filled_by(last - first + 1, i => "{stem}{first + i}")
}

// The same, on one line.
pub fn numbered(first: Int, last: Int, stem: Str = "word") -> Text {
  numbered_words(first, last, stem).join(" ")
}
