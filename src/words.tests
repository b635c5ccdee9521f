fn spellings(text: Str) -> List<Text> { split(text).map(word => "{text[word.start..word.end]}") }
fn keys(text: Str) -> List<u64> { split(text).map(word => word.key) }

expect spellings("> Well... it's 'fine', 100%!") == ["Well", "it's", "fine", "100"]
expect spellings("😢 \u{301} --").is_empty()
expect spellings("私はok です") == ["私", "は", "ok", "で", "す"]

test "case, punctuation and invisible characters don't make a word different" {
  expect keys("I DON’T know,\n> Café") == keys("i don't kn\u{ad}ow cafe\u{301}")
  expect keys("cafe") != keys("café")
}

// Stored text is cut at the edges of words, and split again when it's matched.
test "a text that's cut at the edge of a word has the same words" (text: Text) {
  for word in split(text) {
    for at in [word.start, word.end] { expect keys(text[..at]) + keys(text[at..]) == keys(text) }
  }
}

test "a stretch has the same hash however it's worked out" (text: Text) {
  found = split(text).first_items(12)
  hashes = Hashes(found)
  for to in 0..=found.size {
    for from in 0..=to { expect hashes.between(from, to) == hash_of(found[from..to]) }
  }
}
