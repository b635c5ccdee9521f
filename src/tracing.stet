// Works out whose words a new text has. That's done once, as it's written, so a departure has
// nothing to search for.
//
// Each word that matches one in an earlier writing inherits that word's credit. So credit follows
// words through any number of quotations, back to whoever wrote them first.
import ./cutting
import ./draft { Draft }
import ./findings { Findings }
import ./matching { Match, Source }
import ./parts { Parts }
import ./pieces { Traced }
import ./quotations { Quotations }
import ./sources { Sources }
import ./state { State }

pub fn trace(state: State, author: Str, text: Str) -> Traced {
  draft = Draft(state, author, text)
  copied = Sources(state, author, draft.words, draft.runs())
  var quoted = Quotations(state, draft), findings = Findings(draft)

  // The oldest source comes first, and only one that's quoted can take its words away.
  for id in Set.of(quoted.ids() + copied.ids()).keys().sorted() {
    parts = Parts(state, id)
    source = parts.source(state)
    quoted.find_in(state, draft, edit findings, parts, source)
    if not copied.has(id) { continue }

    long_lines = source.long_lines()
    for found in copied.matches(state, id, source, draft.words) {
      if quoted.has_word(draft, id, found.start) { continue }
      add_copy(draft, edit findings, state, id, found, source, long_lines)
    }
  }

  quoted.refuse_guesses(draft, findings)
  traced = cutting.cut(state, draft, findings)
  if pieces.render(traced.pieces) != text { panic("the pieces don't add up to the text") }
  traced
}

fn add_copy(
  draft: Draft,
  edit findings: Findings,
  state: State,
  id: Int,
  found: Match,
  source: Source,
  long_lines: [Bool],
) {
  writers = found.copied_writers(source, _ => true)
  is_quoted = draft.is_quoted(found.start)
  certain = if is_quoted {
    copy writers
  } else {
    certain_writers(draft, findings, state, found, source, long_lines)
  }

  // A copy of the source's own words vouches for whatever it quotes, too. Words that an older text
  // has don't, since they may be a form's questions, pasted from there.
  shift = found.start - found.source_start
  vouches = certain.has(source.author)
    and (is_quoted
      or found.copied_writers(source, at => findings.words[at + shift] is none).has(source.author))
  findings.inherit(
    draft,
    found.without_stray_words(draft.begins_clause),
    source,
    :copied(id),
    writer => {
      if certain.has(writer) or vouches { return :sure }
      if writers.has(writer) or writers.has(source.author) { :short_lines } else { :doubtful }
    },
  )
}

// Those whose words an unmarked match has a long copy of, from long lines. If the source only
// repeats a word, its line has to be long in its writer's own text too, since anyone can run short
// lines together.
fn certain_writers(
  draft: Draft,
  findings: Findings,
  state: State,
  found: Match,
  source: Source,
  long_lines: [Bool],
) -> Set<Text> {
  writers = found.copied_writers(source, at => long_lines[at])
  shift = found.start - found.source_start

  // Looking for those texts is slow, and usually a match with them has settled their words already.
  var unsettled = Set<Text>()
  for at in found.start..found.start + found.size {
    if findings.words[at]?.certainty is some(:sure | :short_lines) { continue }
    unsettled.add(source.credits_at(at - shift).first_writer())
  }

  if not unsettled.any(writer => writer != source.author and writers.has(writer)) { return writers }
  originals = originals_on_long_lines(draft, state, found, source.author)
  found.copied_writers(source, at => {
    credits = source.credits_at(at)
    first = credits.stored.first_writer()
    long_lines[at]
      and (first == source.author
        or credits.first_writer() == source.author
        or originals.has((at + shift, first)))
  })
}

// The positions in the match of the words that someone has on a long line, each with who that is.
// This looks in the texts that the `copier` could have taken them from.
fn originals_on_long_lines(
  draft: Draft,
  state: State,
  found: Match,
  copier: Str,
) -> Set<(Int, Text)> {
  var on_long_lines = Set<(Int, Text)>()
  origins = Sources(state, copier, draft.words, found.runs(draft.words))
  for id in origins.ids().filter(id => state.author_of(id) != copier) {
    origin = Parts(state, id).source(state)
    is_long = origin.long_lines()
    for Match { start, source_start, size } in origins.matches(state, id, origin, draft.words) {
      for offset in 0..size {
        if is_long[source_start + offset] { on_long_lines.add((start + offset, origin.author)) }
      }
    }
  }

  on_long_lines
}
