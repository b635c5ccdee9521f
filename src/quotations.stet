// Looks for a draft's marked quotations in the writings that they name.
import ./access
import ./draft { Draft }
import ./excerpts
import ./findings { Findings }
import ./guesses
import ./markup { Quoted }
import ./matching { Match, Source }
import ./parts { Parts }
import ./state { State }

// The text quotes a writing that has hidden words, and has some that may be guesses at them.
pub data HiddenSource {}

// These have the positions of the draft's sections.
pub type Quotations {
  by_source: Map<Int, List<Int>> = Map(),
  must_be_found: List<Int> = [],  // those that quote a writing with hidden words
}

// A nested quotation is also looked for in the outer source, whose author may have altered it, and
// only there if the inner one can't be read.
pub fn Quotations.new(state: State, draft: Draft) -> Quotations {
  var by_source = Map<Int, List<Int>>()
  for position, section in draft.sections {
    :quoted(Quoted { inner, outer }) = section.kind else continue
    by_source.get_or_insert(outer, []).push(position)
    if inner != outer and access.may_read_id(state, draft.author, inner) {
      by_source.get_or_insert(inner, []).push(position)
    }
  }

  Quotations { by_source }
}

pub fn Quotations.ids(self) -> List<Int> { @by_source.keys() }

// Whether the draft's word at this position is looked for in that writing.
pub fn Quotations.has_word(self, draft: Draft, id: Int, at: Int) -> Bool {
  sections = @by_source.get(id) else return false
  sections.any(position => draft.sections[position].has_word(at))
}

// Anyone could read hidden words by quoting guesses, if a right one were treated any differently
// from a wrong one. So a quotation is looked for only in what's shown, and both are refused.
// A long copy of hidden words is no guess, and is found as it would be anywhere else.
pub fn Quotations.find_in(
  edit self,
  state: State,
  draft: Draft,
  edit findings: Findings,
  parts: Parts,
  whole: Source,
) {
  sections = @by_source.get(parts.id) else return
  shown = parts.shown(state)
  runs = sections.flat_map(position => draft.runs_in(draft.sections[position]))
  copies = if runs.is_empty() {
    List<Match>()
  } else {
    whole.copies(draft.words, runs, guesses.hidden_in(whole, shown))
  }

  for found in copies { findings.defer_to_quoted(state, draft, found, whole) }

  has_hidden_words = shown != parts.pieces
  if has_hidden_words { @must_be_found.extend(sections) }
  source = if has_hidden_words { Source(whole.author, shown, parts.recredits) } else { whole }
  for position in sections { find_section(draft, edit findings, position, source) }
  for found in copies { findings.inherit(draft, found, whole, :quoted, _ => :sure) }
}

fn find_section(draft: Draft, edit findings: Findings, position: Int, source: Source) {
  section = draft.sections[position]
  if not section.has_words() { return findings.inherit_symbols(draft, position, source) }
  for excerpt in excerpts.find(source, draft.words, section.start, section.end) {
    findings.inherit(draft, excerpt, source, :quoted, _ => :sure)
  }
}

// This comes once every source has been searched, since any of them may have a section's words.
pub fn Quotations.refuse_guesses(self, draft: Draft, findings: Findings) {
  if not @must_be_found.all(position => findings.has_all_of(draft, position)) {
    fail HiddenSource {}
  }
}
