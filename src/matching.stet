// Finds where the words of a new text come from in an earlier one, which is called its source. A
// match is grown from a run of words that both have, as far as guesses.stet lets it go.
import ./credit { Credits, Recredit }
import ./guesses { are_in_order, confirms_no_guess, Hidden }
import ./pieces { Piece }
import ./words { Word }

// An unmarked match with this many of one member's words and letters is surely a copy. The letters
// keep a row of numbers, or a stock phrase in a script where each letter counts as a word, from
// being one.
const long_copy_words = 16
const long_copy_letters = 50

pub fn is_long_copy(word_count: Int, letter_count: Int) -> Bool {
  word_count >= long_copy_words and letter_count >= long_copy_letters
}

// The fewest of the first words that are enough for a long copy, which are called a long run.
pub fn long_run_size(text: [Word]) -> Int? {
  claim if result is some(size) { 16 <= size <= text.size }

  var letters = 0
  for at, word in text {
    letters += word.letters
    if is_long_copy(at + 1, letters) { return at + 1 }
  }

  none
}

pub type Source {
  pub readonly author: Text,
  pub readonly pieces: List<Piece>,
  recredits: List<List<Recredit>>,   // for each piece, or else empty
  pub readonly words: List<Word>,    // Their offsets are within their own pieces.
  pub readonly piece_of: List<Int>,  // for each word
}

pub fn Source.new(
  author: Str,
  take pieces: List<Piece>,
  take recredits: List<List<Recredit>> = [],
) -> Source {
  var all_words = List<Word>(), piece_of = List<Int>()
  for position, piece in pieces {
    if piece is :passage(text, _) { all_words.append(words.split(text)) }
    piece_of.grow_to(all_words.size, position)
  }

  Source { author, pieces, recredits, words: all_words, piece_of }
}

pub fn Source.runs(self) -> List<u64> { words.runs(@words) }

// The credits of the word at this position.
pub fn Source.credits_at(self, position: Int) -> Credits { @credits_of(@piece_of[position]) }

// Who first wrote the word at this position.
pub fn Source.first_writer_at(self, position: Int) -> Str { @first_writer_of(@piece_of[position]) }

// What follows the word at this position in its passage.
pub fn Source.rest_after(self, position: Int) -> Str {
  :passage(text, _) = @pieces[@piece_of[position]] else panic("words are only in passages")
  text[@words[position].end..]
}

// These two take the position of a piece.
pub fn Source.credits_of(self, at: Int) -> Credits {
  :passage(_, stored) = @pieces[at] else panic("only passages have credits")
  Credits { stored, recredits: @recredits.get(at) else [] }
}

pub fn Source.first_writer_of(self, at: Int) -> Str {
  :passage(_, stored) = @pieces[at] else panic("only passages have credits")
  if @recredits.is_empty() {
    stored.first_writer()
  } else {
    credit.first_writer_of(stored, @recredits[at])
  }
}

// `size` words, which begin at `start` in the new text and at `source_start` in the source.
pub data Match { start: Int, source_start: Int, size: Int }

// Both texts have these words, in this order.
pub spec fn Match.is_real(self, text: [Word], source: [Word]) -> Bool {
  0 <= @start <= text.size - @size
    and 0 <= @source_start <= source.size - @size
    and every at in @start..@start + @size {
      text[at].key == source[at - @start + @source_start].key
    }
}

// Trimming a match only takes words from its ends.
pub spec fn Match.is_part_of(self, whole: Match) -> Bool {
  whole.start <= @start
    and @start + @size <= whole.start + whole.size
    and @source_start - @start == whole.source_start - whole.start
}

// A run of the new text, or a long one. It begins at `start`, in the words `from..to` that lie
// between two tags.
pub data Run { start: Int, size: Int, hash: u64, from: Int, to: Int }

pub fn Run.is_long(self) -> Bool { @size > words.run_size }

// The runs of both sizes in the words `from..to`, in order.
pub fn runs_in(text: [Word], from: Int, to: Int) -> List<Run> {
  var runs = List<Run>()
  for offset, hash in words.runs(text[from..to]) {
    start = from + offset
    if long_run_size(text[start..to]) is some(size) {
      runs.push(Run { start, size, hash: words.hash_of(text[start..][..size]), from, to })
    }

    runs.push(Run { start, size: words.run_size, hash, from, to })
  }

  runs
}

pub fn Match.runs(self, text: [Word]) -> List<Run> { runs_in(text, @start, @start + @size) }

// Grows each of these runs, which are in order, into the whole match that it's part of. A match
// stops at a tag, since a reply may happen to begin with the word that followed its quotation.
// Each match ends after the one before it.
pub fn Source.copies(self, text: [Word], runs: [Run], hidden: [Hidden]) -> List<Match> {
  claim every each in result { each.is_real(text, @words) and each.size >= 8 }
  claim if are_in_order(hidden) {
    every each in result {
      every stretch in hidden { confirms_no_guess(each, stretch) }
    }
  }

  @grow(text, runs, hidden, guesses.run_positions(self, hidden))
}

// The hashes of the runs that are in the text's matches. `first_runs` has the first of the text's
// runs with each hash. The work depends on the source's size, and not on the text's.
pub fn Source.matchable_runs(
  self,
  text: [Word],
  first_runs: Map<u64, Run>,
  hidden: [Hidden],
) -> Set<u64> {
  first_at = guesses.run_positions(self, hidden)
  runs = first_at.filter_map((hash, _) => first_runs.get(hash)).sorted_by(run => run.start)
  Set.of(
    @grow(text, runs, hidden, first_at)
      .flat_map(found => words.runs(text[found.start..][..found.size]))
  )
}

fn Source.grow(
  self,
  text: [Word],
  runs: [Run],
  hidden: [Hidden],
  first_at: Map<u64, Int>,
) -> List<Match> {
  claim every each in result { each.is_real(text, @words) and each.size >= 8 }
  claim if are_in_order(hidden) {
    every each in result {
      every stretch in hidden { confirms_no_guess(each, stretch) }
    }
  }

  var found = List<Match>()
  for Run { start, size, hash, from, to } in runs {
    if found.last() is some(last) and start + size <= last.start + last.size { continue }
    source_start = first_at.get(hash) else continue
    after = common_size(text[start..to], @words[source_start..])
    before = common_ending_size(text[from..start], @words[..source_start])
    whole = Match {
      start: start - before,
      source_start: source_start - before,
      size: before + after,
    }

    known = guesses.without_guesses(whole, self, hidden, source_start)

    // Two different runs may have the same hash.
    if known.size >= words.run_size and known.covers(start, size) { found.push(known) }
  }

  found
}

pub fn Match.covers(self, start: Int, size: Int) -> Bool {
  @start <= start and start + size <= @start + @size
}

// How many words both lists begin with.
pub fn common_size(a: [Word], b: [Word]) -> Int {
  claim 0 <= result <= min(a.size, b.size) and every at in 0..result { a[at].key == b[at].key }
  claim result == min(a.size, b.size) or a[result].key != b[result].key

  var size = 0
  while size < a.size and size < b.size and a[size].key == b[size].key { size += 1 }
  size
}

fn common_ending_size(a: [Word], b: [Word]) -> Int {
  claim 0 <= result <= min(a.size, b.size)
    and every at in a.size - result..a.size { a[at].key == b[at - a.size + b.size].key }

  var size = 0
  while size < min(a.size, b.size) and a[a.size - 1 - size].key == b[b.size - 1 - size].key {
    size += 1
  }

  size
}
