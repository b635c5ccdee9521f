// What a text may match of a message that its author can't read: whole clauses, with a long copy of
// the sender's own words. A preview shows its member which of their words someone else wrote first,
// so with any less they could read a message by guessing one word after another.
//
// Messages are indexed by just those stretches. So a guess reads none of them, however many have
// its words.
import ./matching { Match, Source }
import ./words { Hashes }

// The hash of a stretch's first long run, its number of words, and the hash of all of them. A text
// may have other punctuation, so it looks up the first part to learn which sizes to try.
pub type Key = (u64, Int, u64)

// The shortest stretches that may be matched around each run, going forward from its clauses and
// going back. So every run of a match that's allowed is in one of these that the match has whole.
pub fn keys(message: Source) -> List<Key> {
  own = OwnWords(message)
  breaks = List.filled_by(message.words.size + 1, at => at).filter(at => message.has_break_at(at))
  var stretches = Set<(Int, Int)>()
  for start in 0..=message.words.size - words.run_size {
    from = breaks[breaks.partition_point(at => at <= start) - 1]
    to = breaks[breaks.partition_point(at => at < start + words.run_size)]
    later = breaks.partition_point(at => at < to or not own.are_enough(from, at))
    earlier = breaks.partition_point(at => at <= from and own.are_enough(at, to)) - 1
    if later < breaks.size { stretches.add((from, breaks[later])) }
    if earlier >= 0 { stretches.add((breaks[earlier], to)) }
  }

  hashes = Hashes(message.words)
  stretches.map(((from, to)) => {
    opening = matching.long_run_size(message.words[from..to]) else panic("it has a long copy")
    (hashes.between(from, from + opening), to - from, hashes.between(from, to))
  })
}

// What's allowed of these matches with a message.
pub fn allowed(message: Source, matches: [Match]) -> List<Match> {
  own = OwnWords(message)
  matches
    .map(found => found.whole_clauses(message))
    .filter(found => own.are_enough(found.source_start, found.source_start + found.size))
}

// How many of the sender's own words and letters come before each position. An index can't see
// disputes, so this goes by the stored credits.
type OwnWords { words: List<Int> = [0], letters: List<Int> = [0] }

fn OwnWords.new(message: Source) -> OwnWords {
  var own = OwnWords {}
  for at, word in message.words {
    is_own = message.credits_at(at).stored.first_writer() == message.author
    own.words.push(own.words[at] + if is_own { 1 } else { 0 })
    own.letters.push(own.letters[at] + if is_own { word.letters } else { 0 })
  }

  own
}

fn OwnWords.are_enough(self, from: Int, to: Int) -> Bool {
  matching.is_long_copy(@words[to] - @words[from], @letters[to] - @letters[from])
}
