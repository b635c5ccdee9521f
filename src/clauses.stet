// What a text may match of a message that its author can't read: whole clauses, with a long copy of
// the sender's own words. A preview shows its member which of their words someone else wrote first,
// so with any less they could read a message by guessing one word after another.
//
// Messages are indexed by just those stretches. So a guess reads none of them, however many have
// its words.
import ./matching { Match, Run, Source }
import ./state { State }
import ./words { Hashes, Word }

// What a stretch of whole clauses is indexed by. A text may have other punctuation, so it looks up
// the opening to learn which sizes to try. Keys are sorted by their fields, in this order.
pub data Key {
  opening: u64,  // the hash of its first long run
  size: Int,     // in words
  hash: u64,     // of all its words
}

pub Key is Ordered

// ## What may be matched

// What's allowed of these matches with a message.
pub fn allowed(message: Source, matches: [Match]) -> List<Match> {
  own = OwnWords(message)
  matches
    .map(found => whole_clauses(message, found))
    .filter(found => own.are_enough(found.source_start, found.source_start + found.size))
}

// The part of the match that's whole clauses of the message, which may be nothing.
fn whole_clauses(message: Source, found: Match) -> Match {
  claim result.is_part_of(found)

  Match { start, source_start, size } = found
  var lead = 0, end = size
  while lead < end and not has_break_at(message, source_start + lead) { lead += 1 }
  while lead < end and not has_break_at(message, source_start + end) { end -= 1 }
  Match { start: start + lead, source_start: source_start + lead, size: end - lead }
}

// Whether a clause begins with the word at this position, or the message ends there.
fn has_break_at(message: Source, position: Int) -> Bool {
  if position == 0 or position == message.words.size { return true }
  if message.piece_of[position - 1] != message.piece_of[position] { return true }
  rest = message.rest_after(position - 1)
  words.ends_clause(rest[..message.words[position].start - message.words[position - 1].end])
}

// How many of the sender's own words and letters come before each position. An index can't see
// disputes, so this goes by the stored credits.
type OwnWords { words: List<Int> = [0], letters: List<Int> = [0] }

fn OwnWords.new(message: Source) -> OwnWords {
  var own = OwnWords {}
  for at, word in message.words {
    is_own = message.credits_at(at).stored.first_writer() == message.author
    own.words.push(own.words[at] + if is_own { 1 } else { 0 })
    own.letters.push(own.letters[at] + if is_own { word.letters } else { 0 })
  }

  own
}

// Whether the words `from..to` have enough of them for a long copy. If they do, so does any stretch
// around them, which is what lets the searches below be binary.
fn OwnWords.are_enough(self, from: Int, to: Int) -> Bool {
  matching.is_long_copy(@words[to] - @words[from], @letters[to] - @letters[from])
}

// ## Indexing a message

// The shortest stretches that may be matched around each run, going forward from its clauses and
// going back. So every run of a match that's allowed is in one of these that the match has whole.
pub fn keys(message: Source) -> List<Key> {
  own = OwnWords(message)
  breaks = List.filled_by(message.words.size + 1, at => at).filter(at => has_break_at(message, at))
  var stretches = Set<(Int, Int)>()
  for start in 0..=message.words.size - words.run_size {
    (from, to) = clauses_around(breaks, start, start + words.run_size)
    if nearest_end(breaks, own, from, to) is some(end) { stretches.add((from, end)) }
    if nearest_start(breaks, own, from, to) is some(first) { stretches.add((first, to)) }
  }

  hashes = Hashes(message.words)
  stretches.map(((from, to)) => {
    run_size = matching.long_run_size(message.words[from..to]) else panic("it has a long copy")
    opening = hashes.between(from, from + run_size)
    Key { opening, size: to - from, hash: hashes.between(from, to) }
  })
}

// The last break that isn't after `start`, and the first that isn't before `end`. The breaks are in
// order, and include both ends of the message.
fn clauses_around(breaks: [Int], start: Int, end: Int) -> (Int, Int) {
  from = breaks[breaks.partition_point(at => at <= start) - 1]
  (from, breaks[breaks.partition_point(at => at < end)])
}

// Adds clauses after `from..to` until it has enough of the sender's words, if it ever does.
fn nearest_end(breaks: [Int], own: OwnWords, from: Int, to: Int) -> Int? {
  breaks.get(breaks.partition_point(end => end < to or not own.are_enough(from, end)))
}

// The same, with clauses before it.
fn nearest_start(breaks: [Int], own: OwnWords, from: Int, to: Int) -> Int? {
  breaks.get(breaks.partition_point(start => start <= from and own.are_enough(start, to)) - 1)
}

// ## Looking up a new text

// The stretches of the text that some message has as whole clauses, each with where it begins.
pub fn indexed_in(state: State, text: [Word], runs: [Run]) -> Map<Key, Int> {
  hashes = Hashes(text)
  var sizes_by_opening = Map<u64, List<Int>>(), tried = Set<Key>(), found = Map<Key, Int>()
  for Run { start, hash: opening, to, .. } in runs.filter(run => run.is_long()) {
    sizes = sizes_by_opening.get_or_insert_by(opening, () => indexed_sizes(state, opening))
    for size in reverse sizes[..sizes.partition_point(size => start + size <= to)] {
      key = Key { opening, size, hash: hashes.between(start, start + size) }
      if not tried.add(key) { break }  // The text repeats this stretch, and so the shorter ones.
      if state.writings.count_by(it => it.private_clauses, key) > 0 { found[key] = start }
    }
  }

  found
}

// The sizes of the indexed stretches that have this opening, in order. Many may have one size, so
// each step skips to the next.
fn indexed_sizes(state: State, opening: u64) -> List<Int> {
  var sizes = List<Int>()
  loop {
    least = Key { opening, size: (sizes.last() else 0) + 1, hash: 0 }
    rows = state.writings.all_by(it => it.private_clauses).from(least)
    next = rows.limit(1).map(row => row.walk_key()).first() else return sizes
    if next.opening != opening { return sizes }
    sizes.push(next.size)
  }
}
