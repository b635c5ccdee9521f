// Chooses the earlier writings that a new text is matched with. Each run of the text is followed in
// the oldest writing that has it, and in the oldest that its author may read.
//
// A writing that has the run only as a short match with hidden words is passed over. If it took the
// place of a later one, that alone would tell a right guess at those words from a wrong one.
import ./matching { Hidden, Match, Run, Source }
import ./parts { Parts }
import ./state { State }
import ./words { Word }

pub type Sources {
  runs: List<Run>,  // all of the text's, of both sizes

  // These are by the ids of writings. The second has each one that was looked at.
  followed: Map<Int, List<Run>>,
  hidden: Map<Int, PartlyHidden?>,
}

// A writing's hidden words, and the hashes of the text's runs that it can match in spite of them.
type PartlyHidden { stretches: List<Hidden>, matchable: Set<u64> }

// Each run is looked up once, and each writing is read once, however often the text repeats a run.
// Otherwise a guess could be repeated until a right one took too long, and was refused.
pub fn Sources.new(state: State, author: Str, text: [Word], take runs: List<Run>) -> Sources {
  var followed = Map<Int, List<Run>>(), hidden = Map<Int, PartlyHidden?>()
  var first_runs = Map<u64, Run>(), ids_by_hash = Map<u64, List<Int>>()
  for run in reverse runs { first_runs[run.hash] = run }

  for run in runs {
    if run.size != words.run_size { continue }  // Long runs aren't indexed.
    edit ids = ids_by_hash.get_or_insert_by(run.hash, () => {
      sources_of(state, author, run.hash, id => {
        edit found = hidden.get_or_insert_by(id, () => partly_hidden(state, id, text, first_runs))
        if found is some(part) { part.matchable.has(run.hash) } else { true }
      })
    })

    for id in ids { followed.get_or_insert(id, []).push(run) }
  }

  Sources { runs, followed, hidden }
}

fn partly_hidden(state: State, id: Int, text: [Word], first_runs: Map<u64, Run>) -> PartlyHidden? {
  cut = Parts(state, id)
  shown = cut.shown(state)
  if shown == cut.pieces { return none }
  source = Source(state.author_of(id), cut.pieces, cut.recredits)
  stretches = source.hidden(shown)
  PartlyHidden { stretches, matchable: source.matchable_runs(text, first_runs, stretches) }
}

pub fn Sources.ids(self) -> List<Int> { @followed.keys() }
pub fn Sources.has(self, id: Int) -> Bool { @followed.has(id) }

// The matches that are followed in one of the sources.
pub fn Sources.matches(self, id: Int, source: Source, text: [Word]) -> List<Match> {
  part = @hidden[id] else return source.copies(text, @followed[id], [])

  // A match with hidden words is grown from a long run, so it takes all the runs to find them.
  all = source.copies(text, @runs, part.stretches)
  var matches = @followed[id].filter_map(run => match_with(all, run))
  matches.dedup()
  matches
}

fn match_with(matches: [Match], run: Run) -> Match? {
  at = matches.partition_point(found => found.start + found.size < run.start + run.size)
  found = try matches.get(at)
  if found.covers(run.start, run.size) { found } else { none }
}

// The earliest writing that has this run, and the earliest that the member may read.
fn sources_of(state: State, member: Str, hash: u64, counts: fn(Int) -> Bool) -> List<Int> {
  var public = List<Int>()
  for row in state.writings.all_with_key(it => it.public_run, hash) {
    if counts(row.key()) {
      public.push(row.key())
      break
    }
  }

  end = public.first() else (state.writings.size() + 1)
  earliest = next_message_with(state, hash, 1, end, counts) else return public
  own = first_own_message_with(state, member, hash, earliest, end, counts)
    else return [earliest] + public
  if own == earliest { [own] } else { [earliest, own] }
}

// A run may be in thousands of other people's messages, so this doesn't visit each one. It skips to
// the member's next message, and from there to the next that has the run, until the two meet.
fn first_own_message_with(
  state: State,
  member: Str,
  hash: u64,
  from: Int,
  end: Int,
  counts: fn(Int) -> Bool,
) -> Int? {
  var id = from
  loop {
    own = try state.writings.all_with_key(it => it.party, member).from(id).limit(1).keys().first()
    id = try next_message_with(state, hash, own, end, counts)
    if id == own { return id }
  }
}

// The first message in `from..end` that has this run.
fn next_message_with(
  state: State,
  hash: u64,
  from: Int,
  end: Int,
  counts: fn(Int) -> Bool,
) -> Int? {
  for row in state.writings.all_with_key(it => it.private_run, hash).from(from).before(end) {
    if counts(row.key()) { return row.key() }
  }

  none
}
