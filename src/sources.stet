// Chooses the earlier writings that a new text is matched with. Each run of the text is followed in
// the oldest writing that can match it, and in the oldest that its author may read.
//
// Hidden words and other people's messages can be matched only by a long copy. A writing that has
// the run but can't match it is passed over. If it took the place of a later one, that alone would
// tell a right guess at its words from a wrong one.
import ./access
import ./clauses
import ./guesses { Hidden }
import ./matching { Match, Run, Source }
import ./parts { Parts }
import ./state { State }
import ./words { Word }

pub type Sources {
  author: Text,
  runs: List<Run>,            // all of the text's, of both sizes
  first_runs: Map<u64, Run>,  // the first of those with each hash

  // By the id of a writing, the runs that are followed in it.
  followed: Map<Int, List<Run>> = Map(),

  // By the id of each writing that was looked at. It's none if nothing there is hidden.
  hidden: Map<Int, PartlyHidden?> = Map(),
}

// A writing's hidden words, and the hashes of the text's runs that it can match in spite of them.
type PartlyHidden { stretches: List<Hidden>, matchable: Set<u64> }

// Each run is looked up once, and each writing is read once, however often the text repeats a run.
// Otherwise a guess could be repeated until a right one took too long, and was refused.
pub fn Sources.new(state: State, author: Str, text: [Word], take runs: List<Run>) -> Sources {
  var first_runs = Map<u64, Run>()
  for run in reverse runs { first_runs[run.hash] = run }
  short_runs = runs.filter(run => not run.is_long())
  var sources = Sources { author, runs, first_runs }

  in_readable = sources.search_readable(state, text, short_runs)
  in_others_messages = sources.search_others_messages(state, text, in_readable)
  for run in short_runs {
    if in_others_messages.get(run.hash) is some(id) { sources.follow(run, id) }
    if in_readable[run.hash] is some(id) { sources.follow(run, id) }
  }

  sources
}

fn Sources.follow(edit self, run: Run, id: Int) { @followed.get_or_insert(id, []).push(run) }

// For each run's hash, the oldest writing that can match it of those that the author may read.
fn Sources.search_readable(edit self, state: State, text: [Word], runs: [Run]) -> Map<u64, Int?> {
  author = copy @author
  var found = Map<u64, Int?>()
  for Run { hash, .. } in runs {
    if found.has(hash) { continue }
    found[hash] = oldest_readable(state, author, hash, id => @can_match(state, text, id, [hash]))
  }

  found
}

// For each run's hash, the oldest message that can match it as part of whole clauses. It has only
// those that are older than the writing in `in_readable`, which are other people's.
fn Sources.search_others_messages(
  edit self,
  state: State,
  text: [Word],
  in_readable: Map<u64, Int?>,
) -> Map<u64, Int> {
  var found = Map<u64, Int>()
  for key, start in clauses.indexed_in(state, text, @runs) {
    hashes = words.runs(text[start..][..key.size])
    so_far = hashes.map(hash => found.get(hash) else in_readable[hash])
    id = oldest_with_clauses(state, key, so_far, each => @can_match(state, text, each, hashes))
      else continue
    for at, hash in hashes {
      if so_far[at] is some(known) and known <= id { continue }
      found[hash] = id
    }
  }

  found
}

// Whether a writing that has these runs can match them, in spite of any hidden words.
fn Sources.can_match(edit self, state: State, text: [Word], id: Int, hashes: [u64]) -> Bool {
  if not @hidden.has(id) { @hidden[id] = partly_hidden(state, id, text, @first_runs) }
  part = @hidden[id] else return true
  hashes.all(hash => part.matchable.has(hash))
}

fn partly_hidden(state: State, id: Int, text: [Word], first_runs: Map<u64, Run>) -> PartlyHidden? {
  cut = Parts(state, id)
  shown = cut.shown(state)
  if shown == cut.pieces { return none }
  source = cut.source(state)
  stretches = guesses.hidden_in(source, shown)
  PartlyHidden { stretches, matchable: source.matchable_runs(text, first_runs, stretches) }
}

pub fn Sources.ids(self) -> List<Int> { @followed.keys() }
pub fn Sources.has(self, id: Int) -> Bool { @followed.has(id) }

// Whether the text's word at this position is followed in that writing, or in an older one.
pub fn Sources.has_word_by(self, at: Int, id: Int) -> Bool {
  @followed.any((other, runs) => {
    next = runs.partition_point(run => run.start + run.size <= at)
    other <= id and runs.get(next) is some(run) and run.start <= at
  })
}

// The matches that are followed in one of the sources.
pub fn Sources.matches(self, state: State, id: Int, source: Source, text: [Word]) -> List<Match> {
  matches = @whole_matches(id, source, text)
  if access.may_read_id(state, @author, id) { matches } else { clauses.allowed(source, matches) }
}

fn Sources.whole_matches(self, id: Int, source: Source, text: [Word]) -> List<Match> {
  part = @hidden[id] else return source.copies(text, @followed[id], [])

  // A match with hidden words is grown from a long run, so it takes all the runs to find them.
  all = source.copies(text, @runs, part.stretches)
  var matches = @followed[id].filter_map(run => match_with(all, run))
  matches.dedup()
  matches
}

fn match_with(matches: [Match], run: Run) -> Match? {
  at = matches.partition_point(found => found.start + found.size < run.start + run.size)
  found = try matches.get(at)
  if found.covers(run.start, run.size) { found } else { none }
}

// ## Walking the indexes

// The oldest post or title that has this run and `counts`, or an older message of the member's.
fn oldest_readable(state: State, member: Str, hash: u64, counts: fn(Int) -> Bool) -> Int? {
  var public: Int? = none
  for row in state.writings.all_with_key(it => it.public_run, hash) {
    if counts(row.key()) {
      public = row.key()
      break
    }
  }

  // A run may be in thousands of other people's messages, so this doesn't visit each one. It skips
  // to the member's next message, and from there to the next that has the run, until the two meet.
  end = public else (state.writings.size() + 1)
  var from = 1
  loop {
    id = next_message_with(state, hash, from, end, other => {
      not access.may_read_id(state, member, other) or counts(other)
    }) else return public

    from = state.writings.all_with_key(it => it.party, member).from(id).limit(1).keys().first()
      else return public
    if from == id { return id }
  }
}

// The first message in `from..end` that has this run.
fn next_message_with(
  state: State,
  hash: u64,
  from: Int,
  end: Int,
  counts: fn(Int) -> Bool,
) -> Int? {
  for row in state.writings.all_with_key(it => it.private_run, hash).from(from).before(end) {
    if counts(row.key()) { return row.key() }
  }

  none
}

// The oldest message that has these clauses and `counts`. `so_far` has the writing that each of
// their runs has been found in, and a message that's newer than all of those is of no use.
fn oldest_with_clauses(
  state: State,
  key: clauses.Key,
  so_far: [Int?],
  counts: fn(Int) -> Bool,
) -> Int? {
  var rows = state.writings.all_with_key(it => it.private_clauses, key)
  if not so_far.has(none) {
    rows = rows.before(so_far.filter_map(id => id).max() else panic("whole clauses have runs"))
  }

  for row in take rows {
    if counts(row.key()) { return row.key() }
  }

  none
}
