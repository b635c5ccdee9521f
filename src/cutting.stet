// Cuts a draft into the pieces that are stored, and gives each its credit, by what was found of its
// words.
import ./credit { Credit, Credits, Recredit }
import ./draft { Draft }
import ./findings { Finding, Findings }
import ./markup { Quoted }
import ./pieces { Builder, Traced }
import ./state { State }
import ./words

pub fn cut(state: State, draft: Draft, findings: Findings) -> Traced {
  var builder = Builder()
  for at, section in draft.sections {
    match section.kind {
      :tag => builder.add_tag(section.text)
      :plain => add_section(edit builder, draft, findings, at, none, :sure(draft.author))
      :quoted(Quoted { inner, .. }) => {
        quoted = state.author_of(inner)
        altered = credit.misquote_by(draft.author, quoted, inner)
        add_section(edit builder, draft, findings, at, quoted, altered)
      }
    }
  }

  builder.finish()
}

// Returns none if the word is to count as not found. Words that are marked as `quoted`'s, or copied
// among theirs, may still be theirs, even if an earlier quotation was altered in the same way.
fn credit_for(author: Str, finding: Finding, quoted: Text?) -> Credit? {
  match (finding.certainty, finding.credits.stored.misquoted()) {
    (:sure, _) => finding.credits.stored
    (:short_lines, _) => finding.credits.stored.with_doubt(author)
    (_, some((member, _))) if quoted == member => none
    (:among_quoted, some((member, source))) => credit.misquote_by(author, member, source)
    else => finding.credits.stored.echoed_by(author)
  }
}

// A copy takes on its source's disputes, so that it goes the same way when they're discarded. They
// give it a doubt wherever a stored credit would.
fn credits_for(author: Str, finding: Finding, quoted: Text?, unfound: Credit) -> Credits {
  stored = credit_for(author, finding, quoted) else unfound
  recredits = finding.credits.recredits.filter_map(each => {
    if stored.is_suspect(each.member) { return none }
    some(if finding.certainty is :sure { each } else { Recredit { ..each, writer: author } })
  })

  Credits { stored, recredits }
}

// `unfound` is the credit for what no source has. Punctuation that was added goes with the words
// around it, unless it's at the edge of an unmarked copy, where it's the author's own. What opens
// the word after a copy isn't part of it, even if the source went on with the same mark.
fn add_section(
  edit builder: Builder,
  draft: Draft,
  findings: Findings,
  section_at: Int,
  quoted: Text?,
  unfound: Credit,
) {
  (section, own) = (draft.sections[section_at], Credits { stored: unfound })
  if not section.has_words() {
    return builder.add(section.text, findings.symbols.get(section_at) else own)
  }

  credits = findings.words[section.start..section.end].map(finding => {
    credits_for(draft.author, finding else return own, quoted, unfound)
  })

  is_quoted = quoted is not none
  opening = section.text[..draft.words[section.start].start]
  builder.add(opening, if is_quoted { credits[0] } else { own })

  for position, credit in credits {
    at = section.start + position
    (word, tail) = (draft.words[at], draft.tails[at][..])
    next = credits.get(position + 1)
    var shared = findings.words[at]?.shared_tail else tail.size
    if findings.words[at] is not none and next is some(other) and other != credit {
      shared = min(shared, words.opening_at(tail))
    }

    builder.add(section.text[word.start..word.end + shared], credit)

    added_by = if is_quoted or next == some(credit) { next else credit } else { own }
    builder.add(tail[shared..], added_by)
  }
}
