// Chooses the earlier writings that a new text is matched with. Each run of the text is followed in
// the oldest writing that can match it, and in the oldest that its author may read.
//
// Hidden words and other people's messages can be matched only by a long copy. A writing that has
// the run but can't match it is passed over. If it took the place of a later one, that alone would
// tell a right guess at its words from a wrong one.
import ./access
import ./matching { Hidden, Match, Run, Source }
import ./parts { Parts }
import ./state { State }
import ./words { Word }

pub type Sources {
  author: Text,
  runs: List<Run>,            // all of the text's, of both sizes
  first_runs: Map<u64, Run>,  // the first of those with each hash

  // These are by the ids of writings. The second has each one that was looked at.
  followed: Map<Int, List<Run>> = Map(),
  secrets: Map<Int, Secrets?> = Map(),
}

// What the author can't read of a writing, and the hashes of the text's runs that it can match in
// spite of that.
type Secrets { hidden: List<Hidden>, is_private: Bool, matchable: Set<u64> = Set() }

// Each run is looked up once, and each writing is read once, however often the text repeats a run.
// Otherwise a guess could be repeated until a right one took too long, and was refused.
pub fn Sources.new(state: State, author: Str, text: [Word], take runs: List<Run>) -> Sources {
  var first_runs = Map<u64, Run>()
  for run in reverse runs { first_runs[run.hash] = run }
  var sources = Sources { author, runs, first_runs }

  // These are by the hashes of short runs. An id of `unwritten` means that no writing has the run.
  unwritten = state.writings.size() + 1
  var readable = Map<u64, Int>()
  for run in runs.filter(run => not run.is_long()) {
    _ = readable.get_or_insert_by(run.hash, () => {
      oldest_readable(state, author, run.hash, id => sources.can_match(state, text, id, [run.hash]))
        else unwritten
    })
  }

  var oldest = copy readable
  for run in first_runs.values().filter(run => run.is_long()) {
    hashes = words.runs(text[run.start..][..run.size])
    end = hashes.map(hash => oldest[hash]).max() else panic("a long run has short ones")
    id = sources.oldest_private(state, text, hashes, end) else continue
    for hash in hashes { oldest[hash] = min(oldest[hash], id) }
  }

  for run in runs.filter(run => not run.is_long()) {
    (first, own) = (oldest[run.hash], readable[run.hash])
    if first < own { sources.followed.get_or_insert(first, []).push(run) }
    if own < unwritten { sources.followed.get_or_insert(own, []).push(run) }
  }

  sources
}

// Whether a writing that has these runs can match them.
fn Sources.can_match(edit self, state: State, text: [Word], id: Int, hashes: [u64]) -> Bool {
  if not @secrets.has(id) { @secrets[id] = @find_secrets(state, text, id) }
  @may_match(id, hashes)
}

// The same, but it's true of a writing that hasn't been read.
fn Sources.may_match(self, id: Int, hashes: [u64]) -> Bool {
  some(some(secrets)) = @secrets.get(id) else return true
  hashes.all(hash => secrets.matchable.has(hash))
}

fn Sources.find_secrets(self, state: State, text: [Word], id: Int) -> Secrets? {
  cut = Parts(state, id)
  (shown, is_private) = (cut.shown(state), not access.may_read_id(state, @author, id))
  if shown == cut.pieces and not is_private { return none }

  source = cut.source(state)
  var secrets = Secrets { hidden: source.hidden(shown), is_private }
  for found in secrets.allowed(source, source.first_copies(text, @first_runs, secrets.hidden)) {
    secrets.matchable.extend(words.runs(text[found.start..][..found.size]))
  }

  secrets
}

// A preview shows its member which of their words someone else wrote first. So a match with other
// people's messages counts only for whole clauses, with a long copy of the sender's own words.
// Otherwise anyone could read a message by guessing one word after another.
fn Secrets.allowed(self, source: Source, take matches: List<Match>) -> List<Match> {
  if not @is_private { return matches }
  matches
    .map(found => found.whole_clauses(source))
    .filter(found => found.copied_writers(source, _ => true).has(source.author))
}

pub fn Sources.ids(self) -> List<Int> { @followed.keys() }
pub fn Sources.has(self, id: Int) -> Bool { @followed.has(id) }

// Whether the text's word at this position is followed in that writing, or in an older one.
pub fn Sources.has_word_by(self, at: Int, id: Int) -> Bool {
  @followed.any((other, runs) => {
    next = runs.partition_point(run => run.start + run.size <= at)
    other <= id and runs.get(next) is some(run) and run.start <= at
  })
}

// The matches that are followed in one of the sources.
pub fn Sources.matches(self, id: Int, source: Source, text: [Word]) -> List<Match> {
  secrets = @secrets[id] else return source.copies(text, @followed[id], [])

  // A match with hidden words is grown from a long run, so it takes all the runs to find them.
  all = source.copies(text, @runs, secrets.hidden)
  var matches = @followed[id].filter_map(run => match_with(all, run))
  matches.dedup()
  secrets.allowed(source, matches)
}

fn match_with(matches: [Match], run: Run) -> Match? {
  at = matches.partition_point(found => found.start + found.size < run.start + run.size)
  found = try matches.get(at)
  if found.covers(run.start, run.size) { found } else { none }
}

// The oldest post or title that has this run and `counts`, or an older message of the member's.
fn oldest_readable(state: State, member: Str, hash: u64, counts: fn(Int) -> Bool) -> Int? {
  var public: Int? = none
  for row in state.writings.all_with_key(it => it.public_run, hash) {
    if counts(row.key()) {
      public = row.key()
      break
    }
  }

  // A run may be in thousands of other people's messages, so this doesn't visit each one. It skips
  // to the member's next message, and from there to the next that has the run, until the two meet.
  end = public else (state.writings.size() + 1)
  var from = 1
  loop {
    id = next_message_with(state, hash, from, end, other => {
      not access.may_read_id(state, member, other) or counts(other)
    }) else return public

    from = state.writings.all_with_key(it => it.party, member).from(id).limit(1).keys().first()
      else return public
    if from == id { return id }
  }
}

// The oldest of other people's messages before `end` that can match a long run, whose short runs
// are `hashes`. A message is read only if it has the first, middle and last of those, so this skips
// any number that merely share a phrase with the text.
fn Sources.oldest_private(edit self, state: State, text: [Word], hashes: [u64], end: Int) -> Int? {
  var from = 1
  loop {
    id = try next_message_with(state, hashes[0], from, end, other => @may_match(other, hashes))
    from = try next_message_with(state, hashes[hashes.size - 1], id, end, _ => true)
    from = try next_message_with(state, hashes[hashes.size / 2], from, end, _ => true)
    if from > id { continue }
    if not access.may_read_id(state, @author, id) and @can_match(state, text, id, hashes) {
      return id
    }

    from += 1
  }
}

// The first message in `from..end` that has this run.
fn next_message_with(
  state: State,
  hash: u64,
  from: Int,
  end: Int,
  counts: fn(Int) -> Bool,
) -> Int? {
  for row in state.writings.all_with_key(it => it.private_run, hash).from(from).before(end) {
    if counts(row.key()) { return row.key() }
  }

  none
}
