// What has been found of a draft's words so far, and which source has the say when several have the
// same word.
import ./access
import ./certainty { Certainty, revision }
import ./credit { Credits }
import ./draft { Draft }
import ./matching { Match, Source }
import ./sources { Sources }
import ./state { State }

// Whether a word's source is one that its quotation names, or some other writing that it matches.
pub type Origin = quoted | copied(id: Int)

// A word that was found in a source. It has its credits there, and the number of bytes of
// punctuation that follow it in both.
pub data Finding { credits: Credits, certainty: Certainty, origin: Origin, shared_tail: Int }

pub type Findings {
  // These have an item for each of the draft's words.
  pub readonly words: List<Finding?>,
  was_surely_found: List<Bool>,  // in any source, even one that came too late to credit it

  // The credits of the quoted sections that have no words, by their positions.
  pub readonly symbols: Map<Int, Credits> = Map(),
}

pub fn Findings.new(draft: Draft) -> Findings {
  size = draft.words.size
  Findings { words: List.filled(size, none), was_surely_found: List.filled(size, false) }
}

// A word keeps the first writer that it was given. A later source can only remove the doubt that
// it was copied. `certainty_of` says how surely a word with those credits was.
pub fn Findings.inherit(
  edit self,
  draft: Draft,
  found: Match,
  source: Source,
  origin: Origin,
  certainty_of: fn(Credits) -> Certainty,
) {
  claim @words.size == (old @words).size and every at in 0..@words.size {
    keeps_first_writer((old @words)[at], @words[at])
      and (found.start <= at < found.start + found.size or @words[at] == (old @words)[at])
  }

  for offset in 0..found.size {
    at = found.start + offset
    if @words[at] is some(earlier) and earlier.certainty is :sure { continue }
    credits = source.credits_at(found.source_start + offset)
    certainty = certainty_of(credits)
    if certainty is not :doubtful { @was_surely_found[at] = true }
    if edit @words[at] is some(earlier) {
      writer = credits.first_writer()
      if earlier.credits.first_writer() != writer { continue }
      match revision(earlier.certainty, certainty, is_original: source.author == writer) {
        :keep => continue
        :make_sure => {
          earlier.certainty = :sure
          continue
        }
        :replace => {}
      }
    }

    rest = source.rest_after(found.source_start + offset)
    @words[at] = Finding {
      credits,
      certainty,
      origin,
      shared_tail: draft.tails[at].common_prefix(rest).size,
    }
  }
}

spec fn keeps_first_writer(was: Finding?, now: Finding?) -> Bool {
  earlier = was else return true
  now is some(later) and later.credits.first_writer() == earlier.credits.first_writer()
}

// An older text may itself be a repeat of a message that this draft's author can't read. The quoted
// text was credited with both in view, so its first writer replaces the older text's. The exception
// is a long copy of a message that's older than anything the quoted text could be matched with.
pub fn Findings.forget_repeats(
  edit self,
  state: State,
  draft: Draft,
  found: Match,
  quoted: Source,
) {
  var origins: Sources? = none
  for offset in 0..found.size {
    at = found.start + offset
    earlier = @words[at] else continue
    :copied(older) = earlier.origin else continue
    first = quoted.credits_at(found.source_start + offset).stored.first_writer()
    if earlier.credits.stored.first_writer() == first { continue }

    if earlier.certainty is :sure and not access.may_read_id(state, quoted.author, older) {
      if origins is none {
        origins = Sources(state, quoted.author, draft.words, found.runs(draft.words))
      }

      if not (origins is some(known) and known.has_word_by(at, older)) { continue }
    }

    @words[at] = none
  }
}

// Looks for a section that has no words, such as an emoji. The oldest source to have it has the
// say.
pub fn Findings.inherit_symbols(edit self, draft: Draft, section_at: Int, source: Source) {
  if @symbols.has(section_at) { return }
  symbols = draft.sections[section_at].text.trim()
  @symbols[section_at] = source.credits_for_symbols(symbols) else return
}

// A short match with some other text doesn't count, or a guess could be posted and then quoted.
pub fn Findings.has_all_of(self, draft: Draft, section_at: Int) -> Bool {
  section = draft.sections[section_at]
  if not section.has_words() { return @symbols.has(section_at) or section.text.is_blank() }
  not @was_surely_found[section.start..section.end].has(false)
}
