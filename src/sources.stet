// Chooses the earlier writings that a new text is matched with. Each run of the text is followed in
// the oldest writing that can match it, and in the oldest that its author may read.
//
// Hidden words and other people's messages can be matched only by a long copy. A writing that has
// the run but can't match it is passed over. If it took the place of a later one, that alone would
// tell a right guess at its words from a wrong one.
import ./access
import ./clauses
import ./guesses { Hidden }
import ./matching { Match, Run, Source }
import ./parts { Parts }
import ./state { State }
import ./words { Word }

pub type Sources {
  author: Text,
  runs: List<Run>,            // all of the text's, of both sizes
  first_runs: Map<u64, Run>,  // the first of those with each hash

  // These are by the ids of writings. The second has each one that was looked at.
  followed: Map<Int, List<Run>> = Map(),
  hidden: Map<Int, PartlyHidden?> = Map(),
}

// A writing's hidden words, and the hashes of the text's runs that it can match in spite of them.
type PartlyHidden { stretches: List<Hidden>, matchable: Set<u64> }

// Each run is looked up once, and each writing is read once, however often the text repeats a run.
// Otherwise a guess could be repeated until a right one took too long, and was refused.
pub fn Sources.new(state: State, author: Str, text: [Word], take runs: List<Run>) -> Sources {
  var first_runs = Map<u64, Run>()
  for run in reverse runs { first_runs[run.hash] = run }
  short_runs = runs.filter(run => not run.is_long())
  var sources = Sources { author, runs, first_runs }

  // These two are by the hashes of short runs, and have `unwritten` if no writing can match one.
  unwritten = state.writings.size() + 1
  var readable = Map<u64, Int>()
  for Run { hash, .. } in short_runs {
    if readable.has(hash) { continue }
    found = oldest_readable(state, author, hash, id => sources.can_match(state, text, id, [hash]))
    readable[hash] = found else unwritten
  }

  var oldest = copy readable
  for key, start in clauses.indexed_in(state, text, sources.runs) {
    hashes = words.runs(text[start..][..key.size])
    end = hashes.map(hash => oldest[hash]).max() else panic("whole clauses have runs")
    for row in state.writings.all_with_key(it => it.private_clauses, key).before(end) {
      if not sources.can_match(state, text, row.key(), hashes) { continue }
      for hash in hashes { oldest[hash] = min(oldest[hash], row.key()) }
      break
    }
  }

  for run in short_runs {
    (first, own) = (oldest[run.hash], readable[run.hash])
    if first < own { sources.followed.get_or_insert(first, []).push(run) }
    if own < unwritten { sources.followed.get_or_insert(own, []).push(run) }
  }

  sources
}

// Whether a writing that has these runs can match them, in spite of any hidden words.
fn Sources.can_match(edit self, state: State, text: [Word], id: Int, hashes: [u64]) -> Bool {
  if not @hidden.has(id) { @hidden[id] = partly_hidden(state, id, text, @first_runs) }
  part = @hidden[id] else return true
  hashes.all(hash => part.matchable.has(hash))
}

fn partly_hidden(state: State, id: Int, text: [Word], first_runs: Map<u64, Run>) -> PartlyHidden? {
  cut = Parts(state, id)
  shown = cut.shown(state)
  if shown == cut.pieces { return none }
  source = cut.source(state)
  stretches = guesses.hidden_in(source, shown)
  PartlyHidden { stretches, matchable: source.matchable_runs(text, first_runs, stretches) }
}

pub fn Sources.ids(self) -> List<Int> { @followed.keys() }
pub fn Sources.has(self, id: Int) -> Bool { @followed.has(id) }

// Whether the text's word at this position is followed in that writing, or in an older one.
pub fn Sources.has_word_by(self, at: Int, id: Int) -> Bool {
  @followed.any((other, runs) => {
    next = runs.partition_point(run => run.start + run.size <= at)
    other <= id and runs.get(next) is some(run) and run.start <= at
  })
}

// The matches that are followed in one of the sources.
pub fn Sources.matches(self, state: State, id: Int, source: Source, text: [Word]) -> List<Match> {
  matches = @whole_matches(id, source, text)
  if access.may_read_id(state, @author, id) { matches } else { clauses.allowed(source, matches) }
}

fn Sources.whole_matches(self, id: Int, source: Source, text: [Word]) -> List<Match> {
  part = @hidden[id] else return source.copies(text, @followed[id], [])

  // A match with hidden words is grown from a long run, so it takes all the runs to find them.
  all = source.copies(text, @runs, part.stretches)
  var matches = @followed[id].filter_map(run => match_with(all, run))
  matches.dedup()
  matches
}

fn match_with(matches: [Match], run: Run) -> Match? {
  at = matches.partition_point(found => found.start + found.size < run.start + run.size)
  found = try matches.get(at)
  if found.covers(run.start, run.size) { found } else { none }
}

// The oldest post or title that has this run and `counts`, or an older message of the member's.
fn oldest_readable(state: State, member: Str, hash: u64, counts: fn(Int) -> Bool) -> Int? {
  var public: Int? = none
  for row in state.writings.all_with_key(it => it.public_run, hash) {
    if counts(row.key()) {
      public = row.key()
      break
    }
  }

  // A run may be in thousands of other people's messages, so this doesn't visit each one. It skips
  // to the member's next message, and from there to the next that has the run, until the two meet.
  end = public else (state.writings.size() + 1)
  var from = 1
  loop {
    id = next_message_with(state, hash, from, end, other => {
      not access.may_read_id(state, member, other) or counts(other)
    }) else return public

    from = state.writings.all_with_key(it => it.party, member).from(id).limit(1).keys().first()
      else return public
    if from == id { return id }
  }
}

// The first message in `from..end` that has this run.
fn next_message_with(
  state: State,
  hash: u64,
  from: Int,
  end: Int,
  counts: fn(Int) -> Bool,
) -> Int? {
  for row in state.writings.all_with_key(it => it.private_run, hash).from(from).before(end) {
    if counts(row.key()) { return row.key() }
  }

  none
}
