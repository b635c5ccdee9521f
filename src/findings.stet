// What has been found of a draft's words so far, and which source has the say when several have the
// same word. Sources are searched in order of age, and the oldest says who wrote a word first
// (`inherit`), unless the text that its quotation names says otherwise (`defer_to_quoted`).
import ./access
import ./certainty { Certainty, revision }
import ./credit { Credits }
import ./draft { Draft }
import ./excerpts
import ./matching { Match, Source }
import ./sources { Sources }
import ./state { State }

// Whether a word's source is one that its quotation names, or some other writing that it matches.
pub type Origin = quoted | copied(id: Int)

// A word that was found in a source. It has its credits there, and the number of bytes of
// punctuation that follow it in both.
pub data Finding { credits: Credits, certainty: Certainty, origin: Origin, shared_tail: Int }

pub type Findings {
  // These have an item for each of the draft's words.
  pub readonly words: List<Finding?>,
  was_surely_found: List<Bool>,  // in any source, even one that came too late to credit it

  // The credits of the quoted sections that have no words, by their positions.
  pub readonly symbols: Map<Int, Credits> = Map(),
}

pub fn Findings.new(draft: Draft) -> Findings {
  size = draft.words.size
  Findings { words: List.filled(size, none), was_surely_found: List.filled(size, false) }
}

// A word keeps the first writer that it was given. A later source can only remove the doubt that
// it was copied. `certainty_of` says how surely a word with those credits was.
pub fn Findings.inherit(
  edit self,
  draft: Draft,
  found: Match,
  source: Source,
  origin: Origin,
  certainty_of: fn(Credits) -> Certainty,
) {
  claim @words.size == (old @words).size and every at in 0..@words.size {
    keeps_first_writer((old @words)[at], @words[at])
      and (found.start <= at < found.start + found.size or @words[at] == (old @words)[at])
  }

  for offset in 0..found.size {
    at = found.start + offset
    if @words[at] is some(earlier) and earlier.certainty is :sure { continue }
    credits = source.credits_at(found.source_start + offset)
    certainty = certainty_of(credits)
    if certainty is not :doubtful { @was_surely_found[at] = true }
    if edit @words[at] is some(earlier) {
      writer = credits.first_writer()
      if earlier.credits.first_writer() != writer { continue }
      match revision(earlier.certainty, certainty, is_original: source.author == writer) {
        :keep => continue
        :make_sure => {
          earlier.certainty = :sure
          continue
        }
        :replace => {}
      }
    }

    rest = source.rest_after(found.source_start + offset)
    @words[at] = Finding {
      credits,
      certainty,
      origin,
      shared_tail: draft.tails[at].common_prefix(rest).size,
    }
  }
}

spec fn keeps_first_writer(was: Finding?, now: Finding?) -> Bool {
  earlier = was else return true
  now is some(later) and later.credits.first_writer() == earlier.credits.first_writer()
}

// Clears the words of this match that an older text gave to someone else than the quoted one does,
// so that they can inherit from it. The older text may itself be a repeat of a message that the
// draft's author can't read, and the quoted text was credited with both in view.
//
// That isn't so if the words are a long copy of a message that's older than anything the quoted
// text could be matched with, and then they stay as they are.
pub fn Findings.defer_to_quoted(
  edit self,
  state: State,
  draft: Draft,
  found: Match,
  quoted: Source,
) {
  var in_messages = List<Rival>()
  for rival in @rivals(found, quoted) {
    if rival.is_sure and not access.may_read_id(state, quoted.author, rival.id) {
      in_messages.push(rival)
    } else {
      @words[rival.at] = none
    }
  }

  if in_messages.is_empty() { return }
  in_view = Sources(state, quoted.author, draft.words, found.runs(draft.words))
  for rival in in_messages {
    if in_view.has_word_by(rival.at, rival.id) { @words[rival.at] = none }
  }
}

// The draft's word at this position was copied from the writing `id`, where it has another first
// writer than in the text that's quoted.
type Rival { at: Int, id: Int, is_sure: Bool }

fn Findings.rivals(self, found: Match, quoted: Source) -> List<Rival> {
  var rivals = List<Rival>()
  for offset in 0..found.size {
    at = found.start + offset
    earlier = @words[at] else continue
    :copied(id) = earlier.origin else continue
    credits = quoted.credits_at(found.source_start + offset)
    if earlier.credits.stored.first_writer() != credits.stored.first_writer() {
      rivals.push(Rival { at, id, is_sure: earlier.certainty is :sure })
    }
  }

  rivals
}

// Looks for a section that has no words, such as an emoji. The oldest source to have it has the
// say.
pub fn Findings.inherit_symbols(edit self, draft: Draft, section_at: Int, source: Source) {
  if @symbols.has(section_at) { return }
  symbols = draft.sections[section_at].text.trim()
  @symbols[section_at] = excerpts.credits_for_symbols(source, symbols) else return
}

// A short match with some other text doesn't count, or a guess could be posted and then quoted.
pub fn Findings.has_all_of(self, draft: Draft, section_at: Int) -> Bool {
  section = draft.sections[section_at]
  if not section.has_words() { return @symbols.has(section_at) or section.text.is_blank() }
  not @was_surely_found[section.start..section.end].has(false)
}
