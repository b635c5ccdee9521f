// Works out whose words a new text has. That's done once, as it's written, so a departure has
// nothing to search for.
//
// Each word that matches one in an earlier writing inherits that word's credit. So credit follows
// words through any number of quotations, back to whoever wrote them first.
import ./certainty
import ./cutting
import ./draft { Draft }
import ./findings { Findings }
import ./parts { Parts }
import ./pieces { Traced }
import ./quotations { Quotations }
import ./sources { Sources }
import ./state { State }

pub fn trace(state: State, author: Str, text: Str) -> Traced {
  draft = Draft(state, author, text)
  copied = Sources(state, author, draft.words, draft.runs())
  var quoted = Quotations(state, draft), findings = Findings(draft)

  // The oldest source comes first, and only one that's quoted can take its words away.
  for id in Set.of(quoted.ids() + copied.ids()).keys().sorted() {
    parts = Parts(state, id)
    source = parts.source(state)
    quoted.find_in(state, draft, edit findings, parts, source)
    if not copied.has(id) { continue }

    long_lines = certainty.long_lines(source)
    for found in copied.matches(state, id, source, draft.words) {
      if quoted.has_word(draft, id, found.start) { continue }
      evidence = certainty.weigh(state, draft, findings, source, long_lines, found)
      taken = draft.without_stray_words(found)
      findings.inherit(draft, taken, source, :copied(id), credits => evidence.certainty(credits))
    }
  }

  quoted.refuse_guesses(draft, findings)
  traced = cutting.cut(state, draft, findings)
  if pieces.render(traced.pieces) != text { panic("the pieces don't add up to the text") }
  traced
}
