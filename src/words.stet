// Splits text into words, so that a copy is found whatever its case, spacing and punctuation.
import unicode
import xxh

// `start` and `end` are byte offsets. Two words are the same if their keys are.
pub data Word { start: Int, end: Int, key: u64, letters: Int }

// What a character does to a word. A `joiner`, such as an apostrophe or a soft hyphen, is ignored
// inside one. A `whole_word` is a letter of a script that has no spaces between its words.
type Role = letter | whole_word | mark | joiner | separator

fn role_of(c: Char) -> Role {
  if c is 'a'..='z' | 'A'..='Z' | '0'..='9' { return :letter }
  if c is '\'' | '’' { return :joiner }
  if Int(c) < 128 { return :separator }
  if unicode.is_default_ignorable(c) { return :joiner }
  if unicode.category(c) is :nonspacing_mark | :spacing_mark { return :mark }
  if not unicode.is_letter(c) and not unicode.is_digit(c) { return :separator }

  is_unspaced = unicode.script(c) is :han | :hiragana | :katakana | :thai | :lao | :khmer | :myanmar
  if is_unspaced { :whole_word } else { :letter }
}

pub fn split(text: Str) -> List<Word> {
  var found = List<Word>(), spelling = "", start = 0, end = 0, is_whole = false
  for (at, c) in unicode.char_indices(text) {
    role = role_of(c)
    ends_word = role is :separator | :whole_word or (role is :letter and is_whole)
    if ends_word and not spelling.is_empty() {
      found.push(word_at(start, end, spelling))
      spelling.clear()
    }

    if role is :separator | :joiner or (role is :mark and spelling.is_empty()) { continue }
    if spelling.is_empty() {
      start = at
      is_whole = role is :whole_word
    }

    spelling.push_char(c)
    end = at + c.utf8_size()
  }

  if not spelling.is_empty() { found.push(word_at(start, end, spelling)) }
  found
}

fn word_at(start: Int, end: Int, spelling: Str) -> Word {
  folded = if spelling.is_ascii() {
    spelling.lower_ascii()
  } else {
    unicode.fold_full(unicode.nfkc(spelling))
  }

  Word { start, end, key: xxh.xxh64(folded), letters: folded.char_count() }
}

// Whether the text between two words is more than a space.
pub fn ends_clause(between: Str) -> Bool {
  not unicode.trim(between).is_empty() or between.has('\n')
}

pub fn is_line_break(c: Char) -> Bool {
  c is '\n' | '\u{b}' | '\u{c}' | '\r' | '\u{85}' | '\u{2028}' | '\u{2029}'
}

// Where the marks that open the second of two words begin, in the text between them. They're all
// that's on its line, such as a bullet, or else all that's attached to it, such as a minus sign.
// Where there's no space, they're an opening bracket or quotation mark.
pub fn opening_at(between: Str) -> Int {
  if (between.find_last('\n') else between.find_last(' ')) is some(space) { return space }
  for (at, c) in unicode.char_indices(between) {
    if unicode.category(c) is :open_punctuation | :initial_punctuation { return at }
  }

  between.size
}

// An unmarked copy is noticed if it has this many words in a row, which is called a run.
pub const run_size = 8

// A hash of the run that begins at each word, for as long as there are enough words left.
pub fn runs(words: [Word]) -> List<u64> {
  List.filled_by(max(words.size - run_size + 1, 0), start => hash_of(words[start..][..run_size]))
}

const hash_base: u64 = 0x9e37_79b9_7f4a_7c15

pub fn hash_of(words: [Word]) -> u64 {
  var hash: u64 = 0
  for word in words { hash = hash *% hash_base +% word.key }
  hash
}

// Gives `hash_of` for any stretch of a text, in a time that doesn't depend on its length.
pub type Hashes { prefixes: List<u64> = [0], powers: List<u64> = [1] }

pub fn Hashes.new(words: [Word]) -> Hashes {
  var hashes = Hashes {}
  for at, word in words {
    hashes.prefixes.push(hashes.prefixes[at] *% hash_base +% word.key)
    hashes.powers.push(hashes.powers[at] *% hash_base)
  }

  hashes
}

pub fn Hashes.between(self, from: Int, to: Int) -> u64 {
  @prefixes[to] -% @prefixes[from] *% @powers[to - from]
}
