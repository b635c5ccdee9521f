// Works out whose words a new text has. That's done once, as it's written, so a departure has
// nothing to search for.
//
// Each word that matches one in an earlier writing inherits that word's credit. So credit follows
// words through any number of quotations, back to whoever wrote them first.
import ./access
import ./credit { Credit, Credits, Recredit }
import ./markup { Quoted, Stretch }
import ./matching { Match, Run, Source }
import ./naming { Naming }
import ./parts { Parts }
import ./pieces { Builder, Traced }
import ./sources { Sources }
import ./state { State }
import ./words { Word }

// The text quotes something that doesn't exist, or that its author may not read.
pub data UnknownSource {}

// The text quotes a writing that has hidden words, and has some that may be guesses at them.
pub data HiddenSource {}

// A stretch of the text. Its words are those in `start..end`, and their offsets are within it.
// If it has none, `symbols` has the credits that were found for it as a whole.
type Section {
  text: Text,
  kind: markup.Kind,
  start: Int,
  end: Int,
  symbols: Credits? = none,
  must_be_found: Bool = false,
}

fn Section.has_word(self, at: Int) -> Bool { @start <= at < @end }

// A word that was found in a source. It has its credits there, and the number of bytes of
// punctuation that follow it in both. `copied_from` is the source's id, unless it's quoted from it.
type Finding { credits: Credits, certainty: Certainty, copied_from: Int?, shared_tail: Int }

// Whether a word was surely copied.
type Certainty =
  | sure
  // It's in a long copy, but too little of that is from long lines.
  | short_lines
  // The source has it in an altered quotation, and there's a long copy of the quoted member's
  // words.
  | among_quoted
  | doubtful

type Draft {
  author: Text,
  naming: Naming,
  sections: List<Section> = [],

  // These have an item for each word. A tail is the text between a word and the next word or tag.
  words: List<Word> = [],
  tails: List<Text> = [],
  begins_clause: List<Bool> = [],
  findings: List<Finding?> = [],
  was_surely_found: List<Bool> = [],  // in any source, even one that came too late to credit it
}

pub fn trace(state: State, author: Str, text: Str) -> Traced {
  var draft = Draft { author, naming: Naming(author) }
  for stretch in markup.parse(text) { draft.add_section(state, stretch) }

  // The oldest source comes first, and only one that's quoted can take its words away.
  runs = draft.sections.flat_map(section => draft.runs_in(section))
  (quotations, copied) = (draft.quotations(state), Sources(state, author, draft.words, runs))
  for id in Set.of(quotations.keys() + copied.ids()).keys().sorted() {
    (cut, quoting) = (Parts(state, id), quotations.get(id) else [])
    source = cut.source(state)
    if not quoting.is_empty() { draft.find_quotations(state, cut, source, quoting) }
    if not copied.has(id) { continue }
    long_lines = source.long_lines()
    for found in copied.matches(state, id, source, draft.words) {
      if quoting.any(position => draft.sections[position].has_word(found.start)) { continue }
      draft.add_copy(state, id, found, source, long_lines)
    }
  }

  if draft.sections.any(section => section.must_be_found and not draft.was_found(section)) {
    fail HiddenSource {}
  }

  traced = draft.cut(state)
  if pieces.render(traced.pieces) != text { panic("the pieces don't add up to the text") }
  traced
}

fn Draft.runs_in(self, section: Section) -> List<Run> {
  matching.runs_in(@words, section.start, section.end)
}

fn Draft.add_section(edit self, state: State, stretch: Stretch) {
  found = if stretch.kind is :tag { List<Word>() } else { words.split(stretch.text) }
  start = @words.size
  for position, word in found {
    @begins_clause.push(position == 0 or words.ends_clause(@tails[@tails.size - 1]))
    @words.push(word)
    @tails.push(stretch.text[word.end..found.get(position + 1)?.start else stretch.text.size])
    @findings.push(none)
    @was_surely_found.push(false)
  }

  var kind = stretch.kind
  if kind is :quoted(quoted) {
    kind = :quoted(@naming.sources(state, quoted) else fail UnknownSource {})
  }

  @sections.push(Section { text: stretch.text, kind, start, end: @words.size })
}

// The sections to look for in each source. A nested quotation is also looked for in the outer
// source, whose author may have altered it, and only there if the inner one can't be read.
fn Draft.quotations(self, state: State) -> Map<Int, List<Int>> {
  var by_source = Map<Int, List<Int>>()
  for position, section in @sections {
    :quoted(Quoted { inner, outer }) = section.kind else continue
    by_source.get_or_insert(outer, []).push(position)
    if inner != outer and access.may_read_id(state, @author, inner) {
      by_source.get_or_insert(inner, []).push(position)
    }
  }

  by_source
}

fn Draft.add_copy(
  edit self,
  state: State,
  id: Int,
  found: Match,
  source: Source,
  long_lines: [Bool],
) {
  writers = found.copied_writers(source, _ => true)
  section = @sections[@sections.partition_point(each => each.end <= found.start)]
  is_quoted = section.kind is :quoted(_)
  certain = if is_quoted {
    copy writers
  } else {
    @certain_writers(state, found, source, long_lines)
  }

  // A copy of the source's own words vouches for whatever it quotes, too. Words that an older text
  // has don't, since they may be a form's questions, pasted from there.
  shift = found.start - found.source_start
  vouches = certain.has(source.author)
    and (is_quoted
      or found.copied_writers(source, at => @findings[at + shift] is none).has(source.author))
  @inherit(found.without_stray_words(@begins_clause), source, id, writer => {
    if certain.has(writer) or vouches { return :sure }
    if writers.has(writer) or writers.has(source.author) { :short_lines } else { :doubtful }
  })
}

// Those whose words an unmarked match has a long copy of, from long lines. If the source only
// repeats a word, its line has to be long in its writer's own text too, since anyone can run short
// lines together.
fn Draft.certain_writers(
  self,
  state: State,
  found: Match,
  source: Source,
  long_lines: [Bool],
) -> Set<Text> {
  writers = found.copied_writers(source, at => long_lines[at])
  shift = found.start - found.source_start

  // Looking for those texts is slow, and usually a match with them has settled their words already.
  var unsettled = Set<Text>()
  for at in found.start..found.start + found.size {
    if @findings[at]?.certainty is some(:sure | :short_lines) { continue }
    unsettled.add(source.credits_at(at - shift).first_writer())
  }

  if not unsettled.any(writer => writer != source.author and writers.has(writer)) { return writers }
  originals = @on_long_lines(state, found, source.author)
  found.copied_writers(source, at => {
    credits = source.credits_at(at)
    first = credits.stored.first_writer()
    long_lines[at]
      and (first == source.author
        or credits.first_writer() == source.author
        or originals.has((at + shift, first)))
  })
}

// The positions in the match of the words that someone has on a long line, each with who that is.
// This looks in the texts that the `copier` could have taken them from.
fn Draft.on_long_lines(self, state: State, found: Match, copier: Str) -> Set<(Int, Text)> {
  var on_long_lines = Set<(Int, Text)>()
  origins = Sources(state, copier, @words, found.runs(@words))
  for id in origins.ids().filter(id => state.author_of(id) != copier) {
    origin = Parts(state, id).source(state)
    is_long = origin.long_lines()
    for Match { start, source_start, size } in origins.matches(state, id, origin, @words) {
      for offset in 0..size {
        if is_long[source_start + offset] { on_long_lines.add((start + offset, origin.author)) }
      }
    }
  }

  on_long_lines
}

// Anyone could read hidden words by quoting guesses, if a right one were treated any differently
// from a wrong one. So a quotation is looked for only in what's shown, and both are refused.
// A long copy of hidden words is no guess, and is found as it would be anywhere else.
fn Draft.find_quotations(edit self, state: State, cut: Parts, whole: Source, sections: [Int]) {
  shown = cut.shown(state)
  runs = sections.flat_map(position => @runs_in(@sections[position]))
  copies = if runs.is_empty() {
    List<Match>()
  } else {
    whole.copies(@words, runs, whole.hidden(shown))
  }

  for found in copies { @forget_repeats(state, found, whole) }

  has_hidden_words = shown != cut.pieces
  source = if has_hidden_words { Source(whole.author, shown, cut.recredits) } else { whole }
  for position in sections {
    if has_hidden_words { @sections[position].must_be_found = true }
    @find_quotation(position, source)
  }

  for found in copies { @inherit(found, whole, none, _ => :sure) }
}

// An older text may itself be a repeat of a message that this draft's author can't read. The quoted
// text was credited with both in view, so its first writer replaces the older text's. The exception
// is a long copy of a message that's older than anything the quoted text could be matched with.
fn Draft.forget_repeats(edit self, state: State, found: Match, quoted: Source) {
  var origins: Sources? = none
  for offset in 0..found.size {
    at = found.start + offset
    earlier = @findings[at] else continue
    older = earlier.copied_from else continue
    first = quoted.credits_at(found.source_start + offset).stored.first_writer()
    if earlier.credits.stored.first_writer() == first { continue }

    if earlier.certainty is :sure and not access.may_read_id(state, quoted.author, older) {
      if origins is none {
        origins = Sources(state, quoted.author, @words, found.runs(@words))
      }

      if not (origins is some(known) and known.has_word_by(at, older)) { continue }
    }

    @findings[at] = none
  }
}

// A short match with some other text doesn't count, or a guess could be posted and then quoted.
fn Draft.was_found(self, section: Section) -> Bool {
  if section.start == section.end {
    return section.symbols is not none or section.text.is_blank()
  }

  not @was_surely_found[section.start..section.end].has(false)
}

fn Draft.find_quotation(edit self, position: Int, source: Source) {
  edit section = @sections[position]
  if section.start == section.end {
    section.symbols = section.symbols else source.credits_for_symbols(section.text.trim())
    return
  }

  for excerpt in source.excerpts(@words, section.start, section.end) {
    @inherit(excerpt, source, none, _ => :sure)
  }
}

// A word keeps the first writer that it was given. A later source can only remove the doubt that
// it was copied. `certainty_of` says how surely the match is a copy of a member's words.
fn Draft.inherit(
  edit self,
  found: Match,
  source: Source,
  copied_from: Int?,
  certainty_of: fn(Str) -> Certainty,
) {
  claim @findings.size == (old @findings).size and every at in 0..@findings.size {
    keeps_first_writer((old @findings)[at], @findings[at])
      and (found.start <= at < found.start + found.size or @findings[at] == (old @findings)[at])
  }

  for offset in 0..found.size {
    at = found.start + offset
    if @findings[at] is some(earlier) and earlier.certainty is :sure { continue }
    credits = source.credits_at(found.source_start + offset)
    var certainty = certainty_of(credits.first_writer())
    if certainty is :doubtful
        and credits.stored.misquoted() is some((quoted, _))
        and certainty_of(quoted) is not :doubtful {
      certainty = :among_quoted
    }

    if certainty is not :doubtful { @was_surely_found[at] = true }
    if edit @findings[at] is some(earlier) {
      if earlier.credits.first_writer() != credits.first_writer() { continue }
      if certainty is :among_quoted | :doubtful { continue }
      if earlier.certainty is :short_lines {
        // The oldest long copy gives the credit, and nobody else's repeat of it ends the doubt.
        if source.author == credits.first_writer() { earlier.certainty = certainty }
        continue
      }
    }

    rest = source.rest_after(found.source_start + offset)
    @findings[at] = Finding {
      credits,
      certainty,
      copied_from,
      shared_tail: @tails[at].common_prefix(rest).size,
    }
  }
}

spec fn keeps_first_writer(was: Finding?, now: Finding?) -> Bool {
  earlier = was else return true
  now is some(later) and later.credits.first_writer() == earlier.credits.first_writer()
}

fn Draft.cut(self, state: State) -> Traced {
  var builder = Builder()
  for section in @sections {
    match section.kind {
      :tag => builder.add_tag(section.text)
      :plain => @cut_section(edit builder, section, none, :sure(@author))
      :quoted(Quoted { inner, .. }) => {
        quoted = state.author_of(inner)
        @cut_section(edit builder, section, quoted, credit.misquote_by(@author, quoted, inner))
      }
    }
  }

  builder.finish()
}

// Returns none if the word is to count as not found. Words that are marked as `quoted`'s, or copied
// among theirs, may still be theirs, even if an earlier quotation was altered in the same way.
fn Draft.credit_for(self, finding: Finding, quoted: Text?) -> Credit? {
  match (finding.certainty, finding.credits.stored.misquoted()) {
    (:sure, _) => finding.credits.stored
    (:short_lines, _) => finding.credits.stored.with_doubt(@author)
    (_, some((member, _))) if quoted == member => none
    (:among_quoted, some((member, source))) => credit.misquote_by(@author, member, source)
    else => finding.credits.stored.echoed_by(@author)
  }
}

// A copy takes on its source's disputes, so that it goes the same way when they're discarded. They
// give it a doubt wherever a stored credit would.
fn Draft.credits_for(self, finding: Finding, quoted: Text?, unfound: Credit) -> Credits {
  stored = @credit_for(finding, quoted) else unfound
  recredits = finding.credits.recredits.filter_map(each => {
    if stored.is_suspect(each.member) { return none }
    some(if finding.certainty is :sure { each } else { Recredit { ..each, writer: @author } })
  })

  Credits { stored, recredits }
}

// `unfound` is the credit for what no source has. Punctuation that was added goes with the words
// around it, unless it's at the edge of an unmarked copy, where it's the author's own. What opens
// the word after a copy isn't part of it, even if the source went on with the same mark.
fn Draft.cut_section(
  self,
  edit builder: Builder,
  section: Section,
  quoted: Text?,
  unfound: Credit,
) {
  own = Credits { stored: unfound }
  if section.start == section.end { return builder.add(section.text, section.symbols else own) }

  credits = @findings[section.start..section.end].map(finding => {
    @credits_for(finding else return own, quoted, unfound)
  })

  is_quoted = quoted is not none
  opening = section.text[..@words[section.start].start]
  builder.add(opening, if is_quoted { credits[0] } else { own })

  for position, credit in credits {
    at = section.start + position
    (word, tail) = (@words[at], @tails[at][..])
    next = credits.get(position + 1)
    var shared = @findings[at]?.shared_tail else tail.size
    if @findings[at] is not none and next is some(other) and other != credit {
      shared = min(shared, words.opening_at(tail))
    }

    builder.add(section.text[word.start..word.end + shared], credit)

    added_by = if is_quoted or next == some(credit) { next else credit } else { own }
    builder.add(tail[shared..], added_by)
  }
}
