// Whether a word that matches an earlier one was surely copied from it. That's what decides if it's
// erased unasked, or put before a moderator.
//
// A word that's found in the text that its quotation names is always sure. For any other match,
// `weigh` sees whose words it has a long copy of, and `Evidence.certainty` judges each word by
// that. `revision` says what a later source changes.
import unicode
import ./credit { Credits }
import ./draft { Draft }
import ./findings { Findings }
import ./matching { Match, Source }
import ./parts { Parts }
import ./sources { Sources }
import ./state { State }
import ./words

pub type Certainty =
  | sure
  // It's in a long copy, but too little of that is from long lines.
  | short_lines
  // The source has it in an altered quotation, and there's a long copy of the quoted member's
  // words.
  | among_quoted
  | doubtful

// What one match is a copy of.
pub type Evidence {
  source_author: Text,
  long: Set<Text>,     // the members whose words it has a long copy of
  certain: Set<Text>,  // those of them for whom enough of it is from long lines
  vouches: Bool,       // whether it's also a certain copy of whatever the source quotes
}

// A match that's being weighed, and the two texts that have it.
type Paste { draft: read Draft, source: read Source, found: Match }

// `is_long` is the source's `long_lines`, and `findings` has what older sources were matched with.
pub fn weigh(
  state: State,
  draft: Draft,
  findings: Findings,
  source: Source,
  is_long: [Bool],
  found: Match,
) -> Evidence {
  (paste, source_author) = (Paste { draft, source, found }, source.author)
  long = paste.copied_anywhere()

  // Lines make no difference inside a marked quotation, even one that names some other text.
  if draft.is_quoted(found.start) {
    return Evidence { source_author, long, certain: long, vouches: long.has(source_author) }
  }

  var certain = paste.copied_from_long_lines(is_long)
  if paste.relies_on_repeats(findings, certain) {
    certain = paste.copied_from_long_originals(state, is_long)
  }

  vouches = certain.has(source_author) and paste.copied_anew(findings).has(source_author)
  Evidence { source_author, long, certain, vouches }
}

// How surely the match's word that has these credits in the source was copied.
pub fn Evidence.certainty(self, credits: Credits) -> Certainty {
  writer = credits.first_writer()
  if @vouches or @certain.has(writer) { return :sure }
  if @long.has(writer) or @long.has(@source_author) { return :short_lines }
  if credits.stored.misquoted() is some((quoted, _)) and @long.has(quoted) { return :among_quoted }
  :doubtful
}

// What becomes of a word's finding when a later source has it from the same first writer.
pub type Revision = keep | make_sure | replace

// `is_original` says that the later source is that writer's own. The oldest long copy gives the
// credit, and nobody else's repeat of it ends the doubt about its short lines.
pub table revision(earlier: Certainty, later: Certainty, is_original: Bool) -> Revision {
  :short_lines               | :sure                 | true => :make_sure
  :among_quoted or :doubtful | :sure or :short_lines | _    => :replace
  _                          | _                     | _    => :keep
}

// ## Which words count toward a long copy
// Each `copied_` function returns the members who first wrote enough of the words that it counts.

fn Paste.copied_anywhere(self) -> Set<Text> { @copied(_ => true) }

// Two members can fill in a form's short lines alike.
fn Paste.copied_from_long_lines(self, is_long: [Bool]) -> Set<Text> { @copied(at => is_long[at]) }

// Anyone can run short lines together. So if the source only repeats a word, its line has to be
// long in its writer's own text too.
fn Paste.copied_from_long_originals(self, state: State, is_long: [Bool]) -> Set<Text> {
  originals = @long_originals(state)
  @copied(at => {
    credits = @source.credits_at(at)
    first = credits.stored.first_writer()
    is_own = first == @source.author or credits.first_writer() == @source.author
    is_long[at] and (is_own or originals.has((@draft_position(at), first)))
  })
}

// Words that an older text has too may be a form's questions, which were pasted from there.
fn Paste.copied_anew(self, findings: Findings) -> Set<Text> {
  @copied(at => findings.words[@draft_position(at)] is none)
}

// Each member is counted apart, since two answers to the same pasted question may agree by chance.
// `counts` takes the position of a word in the source.
fn Paste.copied(self, counts: fn(Int) -> Bool) -> Set<Text> {
  var word_counts = Map<Text, Int>(), letter_counts = Map<Text, Int>(), writers = Set<Text>()
  for at in @found.source_start..@found.source_start + @found.size {
    if not counts(at) { continue }
    writer = @source.first_writer_at(at)
    word_counts.increment(writer)
    letter_counts.get_or_insert(writer, 0) += @source.words[at].letters
  }

  for writer, count in word_counts {
    if matching.is_long_copy(count, letter_counts[writer]) { writers.add(writer) }
  }

  writers
}

fn Paste.draft_position(self, source_position: Int) -> Int {
  source_position - @found.source_start + @found.start
}

// ## Lines

// A line with fewer words than this may be part of a form.
const long_line_words = 8

// For each word, whether its line is a long one.
pub fn long_lines(source: Source) -> List<Bool> {
  var is_long = List<Bool>(), passed = 0
  for position, piece in source.pieces {
    :passage(text, _) | :layout(text) = piece else continue
    for (at, c) in unicode.char_indices(text) {
      if source.piece_of.get(passed) == position and source.words[passed].start == at {
        passed += 1
      }

      if words.is_line_break(c) {
        is_long.grow_to(passed, passed - is_long.size >= long_line_words)
      }
    }
  }

  is_long.grow_to(passed, passed - is_long.size >= long_line_words)
  is_long
}

// Whether the source only repeats one of these writers, in words that no long copy has been found
// of yet. Looking for the originals is slow, and usually a match with them has settled those words.
fn Paste.relies_on_repeats(self, findings: Findings, writers: Set<Text>) -> Bool {
  for at in @found.source_start..@found.source_start + @found.size {
    if findings.words[@draft_position(at)]?.certainty is some(:sure | :short_lines) { continue }
    writer = @source.first_writer_at(at)
    if writer != @source.author and writers.has(writer) { return true }
  }

  false
}

// The draft's positions of the words that someone has on a long line, each with who that is. This
// looks in the texts that the source's author could have taken them from.
fn Paste.long_originals(self, state: State) -> Set<(Int, Text)> {
  var found = Set<(Int, Text)>()
  (copier, text) = (@source.author, @draft.words)
  origins = Sources(state, copier, text, @found.runs(text))
  for id in origins.ids().filter(id => state.author_of(id) != copier) {
    origin = Parts(state, id).source(state)
    is_long = long_lines(origin)
    for Match { start, source_start, size } in origins.matches(state, id, origin, text) {
      for offset in 0..size {
        if is_long[source_start + offset] { found.add((start + offset, origin.author)) }
      }
    }
  }

  found
}
