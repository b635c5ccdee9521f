// Finds where the words of a new text come from in an earlier one, which is called its source.
import ./credit { Credits, Recredit }
import ./pieces { Piece }
import ./words { Word }

// Part of a quotation is recognized if it has this many of the source's words in a row.
const shortest_excerpt = 4

// An unmarked match with this many of one member's words and letters is surely a copy. The letters
// keep a row of numbers, or a stock phrase in a script where each letter counts as a word, from
// being one.
const long_copy_words = 16
const long_copy_letters = 50

pub fn is_long_copy(word_count: Int, letter_count: Int) -> Bool {
  word_count >= long_copy_words and letter_count >= long_copy_letters
}

// The fewest of the first words that are enough for a long copy, which are called a long run.
pub fn long_run_size(text: [Word]) -> Int? {
  claim if result is some(size) { 16 <= size <= text.size }

  var letters = 0
  for at, word in text {
    letters += word.letters
    if is_long_copy(at + 1, letters) { return at + 1 }
  }

  none
}

pub type Source {
  pub readonly author: Text,
  pub readonly pieces: List<Piece>,
  recredits: List<List<Recredit>>,   // for each piece, or else empty
  pub readonly words: List<Word>,    // Their offsets are within their own pieces.
  pub readonly piece_of: List<Int>,  // for each word
}

pub fn Source.new(
  author: Str,
  take pieces: List<Piece>,
  take recredits: List<List<Recredit>> = [],
) -> Source {
  var all_words = List<Word>(), piece_of = List<Int>()
  for position, piece in pieces {
    if piece is :passage(text, _) { all_words.append(words.split(text)) }
    piece_of.grow_to(all_words.size, position)
  }

  Source { author, pieces, recredits, words: all_words, piece_of }
}

pub fn Source.runs(self) -> List<u64> { words.runs(@words) }

// The credits of the word at this position.
pub fn Source.credits_at(self, position: Int) -> Credits { @credits_of(@piece_of[position]) }

// Who first wrote the word at this position.
pub fn Source.first_writer_at(self, position: Int) -> Str { @first_writer_of(@piece_of[position]) }

// What follows the word at this position in its passage.
pub fn Source.rest_after(self, position: Int) -> Str {
  :passage(text, _) = @pieces[@piece_of[position]] else panic("words are only in passages")
  text[@words[position].end..]
}

// These two take the position of a piece.
fn Source.credits_of(self, at: Int) -> Credits {
  :passage(_, stored) = @pieces[at] else panic("only passages have credits")
  Credits { stored, recredits: @recredits.get(at) else [] }
}

fn Source.first_writer_of(self, at: Int) -> Str {
  :passage(_, stored) = @pieces[at] else panic("only passages have credits")
  if @recredits.is_empty() {
    stored.first_writer()
  } else {
    credit.first_writer_of(stored, @recredits[at])
  }
}

// Finds text that has no words, such as an emoji. The source's author is preferred to those whom
// they quote.
pub fn Source.credits_for_symbols(self, symbols: Str) -> Credits? {
  var found: Credits? = none
  for at, piece in @pieces {
    if piece is :passage(text, _) and text.contains(symbols) {
      if @first_writer_of(at) == @author { return @credits_of(at) }
      if found is none { found = @credits_of(at) }
    }
  }

  found
}

// The source's words in `start..end` are hidden, and `writer` wrote all of them first.
pub type Hidden { start: Int, end: Int, writer: Text }

spec fn are_in_order(hidden: [Hidden]) -> Bool {
  every j in 0..hidden.size {
    hidden[j].start <= hidden[j].end and every i in 0..j { hidden[i].end <= hidden[j].start }
  }
}

// `shown` is the source's pieces as readers see them. A hidden emoji has no words, but it parts the
// shown words around it as any hidden passage does.
pub fn Source.hidden(self, shown: [Piece]) -> List<Hidden> {
  claim are_in_order(result)

  var found = List<Hidden>(), end = 0
  for position, piece in @pieces {
    start = end
    while @piece_of.get(end) == position { end += 1 }
    if piece is not :passage(_, _) or shown[position] is not :removed { continue }

    writer = @first_writer_of(position)
    if found.last() is some(last) and last.end == start and last.writer == writer {
      found[found.size - 1].end = end
    } else {
      found.push(Hidden { start, end, writer })
    }
  }

  found
}

// `size` words, which begin at `start` in the new text and at `source_start` in the source.
pub data Match { start: Int, source_start: Int, size: Int }

// Both texts have these words, in this order.
spec fn Match.is_real(self, text: [Word], source: [Word]) -> Bool {
  0 <= @start <= text.size - @size
    and 0 <= @source_start <= source.size - @size
    and every at in @start..@start + @size {
      text[at].key == source[at - @start + @source_start].key
    }
}

// Trimming a match only takes words from its ends.
spec fn Match.is_part_of(self, whole: Match) -> Bool {
  whole.start <= @start
    and @start + @size <= whole.start + whole.size
    and @source_start - @start == whole.source_start - whole.start
}

// It has at least 16 of these hidden words, or none.
spec fn Match.confirms_no_guess(self, stretch: Hidden) -> Bool {
  shared = min(stretch.end, @source_start + @size) - max(stretch.start, @source_start)
  shared <= 0 or shared >= 16
}

// A writer's own sentence may begin, by chance, with the words that came next in what they pasted,
// or end with those that came before. So this drops up to three words at either end of a match if
// their clause goes on outside it. `begins_clause` is about the new text.
pub fn Match.without_stray_words(self, begins_clause: [Bool]) -> Match {
  claim result.is_part_of(self)
  claim result.start <= @start + 3 and result.start + result.size >= @start + @size - 3

  end = @start + @size
  var lead = 0, trail = 0
  while lead < shortest_excerpt and not is_break(begins_clause, @start + lead) { lead += 1 }
  while trail < shortest_excerpt and not is_break(begins_clause, end - trail) { trail += 1 }

  if lead == shortest_excerpt { lead = 0 }
  if trail == shortest_excerpt { trail = 0 }
  Match { start: @start + lead, source_start: @source_start + lead, size: @size - lead - trail }
}

fn is_break(begins_clause: [Bool], at: Int) -> Bool {
  at == begins_clause.size or begins_clause[at]
}

// The part of the match that's whole clauses of the source, which may be nothing.
pub fn Match.whole_clauses(self, source: Source) -> Match {
  claim result.is_part_of(self)

  var lead = 0, end = @size
  while lead < end and not source.has_break_at(@source_start + lead) { lead += 1 }
  while lead < end and not source.has_break_at(@source_start + end) { end -= 1 }
  Match { start: @start + lead, source_start: @source_start + lead, size: end - lead }
}

pub fn Source.has_break_at(self, position: Int) -> Bool {
  if position == 0 or position == @words.size { return true }
  if @piece_of[position - 1] != @piece_of[position] { return true }
  rest = @rest_after(position - 1)
  words.ends_clause(rest[..@words[position].start - @words[position - 1].end])
}

// A run of the new text, or a long one. It begins at `start`, in the words `from..to` that lie
// between two tags.
pub data Run { start: Int, size: Int, hash: u64, from: Int, to: Int }

pub fn Run.is_long(self) -> Bool { @size > words.run_size }

// The runs of both sizes in the words `from..to`, in order.
pub fn runs_in(text: [Word], from: Int, to: Int) -> List<Run> {
  var runs = List<Run>()
  for offset, hash in words.runs(text[from..to]) {
    start = from + offset
    if long_run_size(text[start..to]) is some(size) {
      runs.push(Run { start, size, hash: words.hash_of(text[start..][..size]), from, to })
    }

    runs.push(Run { start, size: words.run_size, hash, from, to })
  }

  runs
}

pub fn Match.runs(self, text: [Word]) -> List<Run> { runs_in(text, @start, @start + @size) }

// Where a match may be grown from: the first place of each run of shown words, and of each long run
// of one member's hidden words.
fn Source.run_positions(self, hidden: [Hidden]) -> Map<u64, Int> {
  var first_at = Map<u64, Int>(), shown_end = @words.size
  for Hidden { start, end, .. } in reverse hidden {
    for offset, hash in reverse words.runs(@words[end..shown_end]) { first_at[hash] = end + offset }
    for at in reverse start..end {
      size = long_run_size(@words[at..end]) else continue
      first_at[words.hash_of(@words[at..][..size])] = at
    }

    shown_end = start
  }

  for position, hash in reverse words.runs(@words[..shown_end]) { first_at[hash] = position }
  first_at
}

// Grows each of these runs, which are in order, into the whole match that it's part of. A match
// stops at a tag, since a reply may happen to begin with the word that followed its quotation.
// Each match ends after the one before it.
pub fn Source.copies(self, text: [Word], runs: [Run], hidden: [Hidden]) -> List<Match> {
  claim every each in result { each.is_real(text, @words) and each.size >= 8 }
  claim if are_in_order(hidden) {
    every each in result {
      every stretch in hidden { each.confirms_no_guess(stretch) }
    }
  }

  @grow(text, runs, hidden, @run_positions(hidden))
}

// The hashes of the runs that are in the text's matches. `first_runs` has the first of the text's
// runs with each hash. The work depends on the source's size, and not on the text's.
pub fn Source.matchable_runs(
  self,
  text: [Word],
  first_runs: Map<u64, Run>,
  hidden: [Hidden],
) -> Set<u64> {
  first_at = @run_positions(hidden)
  runs = first_at.filter_map((hash, _) => first_runs.get(hash)).sorted_by(run => run.start)
  Set.of(
    @grow(text, runs, hidden, first_at)
      .flat_map(found => words.runs(text[found.start..][..found.size]))
  )
}

fn Source.grow(
  self,
  text: [Word],
  runs: [Run],
  hidden: [Hidden],
  first_at: Map<u64, Int>,
) -> List<Match> {
  claim every each in result { each.is_real(text, @words) and each.size >= 8 }
  claim if are_in_order(hidden) {
    every each in result {
      every stretch in hidden { each.confirms_no_guess(stretch) }
    }
  }

  var found = List<Match>()
  for Run { start, size, hash, from, to } in runs {
    if found.last() is some(last) and start + size <= last.start + last.size { continue }
    source_start = first_at.get(hash) else continue
    after = common_size(text[start..to], @words[source_start..])
    before = common_ending_size(text[from..start], @words[..source_start])
    whole = Match {
      start: start - before,
      source_start: source_start - before,
      size: before + after,
    }

    known = whole.without_guesses(self, hidden, source_start)

    // Two different runs may have the same hash.
    if known.size >= words.run_size and known.covers(start, size) { found.push(known) }
  }

  found
}

pub fn Match.covers(self, start: Int, size: Int) -> Bool {
  @start <= start and start + size <= @start + @size
}

// Too few hidden words for a long copy may be a guess, so the match ends at them just as it would
// at a wrong one. This keeps the part that has the source's word at `around`.
fn Match.without_guesses(self, source: Source, hidden: [Hidden], around: Int) -> Match {
  claim result.is_part_of(self)
  claim if are_in_order(hidden) {
    every stretch in hidden { result.confirms_no_guess(stretch) }
  }

  (first, last) = (@source_start, @source_start + @size)
  var from = first, to = last
  for done, stretch in hidden {
    // So far each stretch is cut away or is long and untouched, and no cut reaches a later one.
    invariant if are_in_order(hidden) {
      every i in 0..done {
        min(hidden[i].end, to) <= max(hidden[i].start, from)
          or min(hidden[i].end, to) - max(hidden[i].start, from) >= 16
      }
        and every i in done..hidden.size {
          from <= max(hidden[i].start, first) and (to == last or to <= max(hidden[i].start, first))
        }
    }

    (start, end) = (max(stretch.start, first), min(stretch.end, last))
    if start > end or long_run_size(source.words[start..end]) is not none { continue }
    if end <= around { from = max(from, end) } else { to = min(to, start) }
  }

  Match { start: @start + from - first, source_start: from, size: to - from }
}

// Finds the parts of a quotation, which is the words of `text` in `start..end`. One that's shorter
// than an excerpt has to be there whole.
pub fn Source.excerpts(self, text: [Word], start: Int, end: Int) -> List<Match> {
  claim every each in result {
    each.is_real(text, @words)
      and start <= each.start <= end - each.size
      and (each.size >= 4 or each.size == end - start)
  }

  var found = List<Match>(), at = start
  while at < end {
    best = @longest_match(text[..end], at)
    if best.size >= min(shortest_excerpt, end - start) {
      found.push(best)
      at += best.size
    } else {
      at += 1
    }
  }

  found
}

// If the source has the words twice, a quotation of it means its author's own.
fn Source.longest_match(self, text: [Word], start: Int) -> Match {
  claim result.start == start and result.size >= 0 and result.is_real(text, @words)

  var best = Match { start, source_start: 0, size: 0 }, is_own = false
  key = text[start].key
  for source_start, word in @words {
    if word.key != key { continue }
    size = common_size(text[start..], @words[source_start..])
    if size > best.size or (size == best.size and not is_own and @is_own(source_start)) {
      best = Match { start, source_start, size }
      is_own = @is_own(source_start)
    }
  }

  best
}

fn Source.is_own(self, position: Int) -> Bool { @first_writer_at(position) == @author }

// How many words both lists begin with.
fn common_size(a: [Word], b: [Word]) -> Int {
  claim 0 <= result <= min(a.size, b.size) and every at in 0..result { a[at].key == b[at].key }
  claim result == min(a.size, b.size) or a[result].key != b[result].key

  var size = 0
  while size < a.size and size < b.size and a[size].key == b[size].key { size += 1 }
  size
}

fn common_ending_size(a: [Word], b: [Word]) -> Int {
  claim 0 <= result <= min(a.size, b.size)
    and every at in a.size - result..a.size { a[at].key == b[at - a.size + b.size].key }

  var size = 0
  while size < min(a.size, b.size) and a[a.size - 1 - size].key == b[b.size - 1 - size].key {
    size += 1
  }

  size
}
