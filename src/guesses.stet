// What a text may match of hidden words: only a long copy of one member's. Anything less has to be
// treated just as a wrong guess is, or those words could be read by trying one after another.
import ./matching { long_run_size, Match, Source }
import ./pieces { Piece }
import ./words

// The source's words in `start..end` are hidden, and `writer` wrote all of them first.
pub data Hidden { start: Int, end: Int, writer: Text }

pub spec fn are_in_order(hidden: [Hidden]) -> Bool {
  every j in 0..hidden.size {
    hidden[j].start <= hidden[j].end and every i in 0..j { hidden[i].end <= hidden[j].start }
  }
}

// `shown` is the source's pieces as readers see them. A hidden emoji has no words, but it parts the
// shown words around it as any hidden passage does.
pub fn hidden_in(source: Source, shown: [Piece]) -> List<Hidden> {
  claim are_in_order(result)

  var found = List<Hidden>(), end = 0
  for position, piece in source.pieces {
    start = end
    while source.piece_of.get(end) == position { end += 1 }
    if piece is not :passage(_, _) or shown[position] is not :removed { continue }

    writer = source.first_writer_of(position)
    if found.last() is some(last) and last.end == start and last.writer == writer {
      found[found.size - 1].end = end
    } else {
      found.push(Hidden { start, end, writer })
    }
  }

  found
}

// The match has at least 16 of these hidden words, or none.
pub spec fn confirms_no_guess(found: Match, stretch: Hidden) -> Bool {
  shared =
    min(stretch.end, found.source_start + found.size) - max(stretch.start, found.source_start)
  shared <= 0 or shared >= 16
}

// Too few hidden words for a long copy may be a guess, so the match ends at them just as it would
// at a wrong one. This keeps the part that has the source's word at `around`.
pub fn without_guesses(found: Match, source: Source, hidden: [Hidden], around: Int) -> Match {
  claim result.is_part_of(found)
  claim if are_in_order(hidden) {
    every stretch in hidden { confirms_no_guess(result, stretch) }
  }

  (first, last) = (found.source_start, found.source_start + found.size)
  var from = first, to = last
  for done, stretch in hidden {
    // So far each stretch is cut away or is long and untouched, and no cut reaches a later one.
    invariant if are_in_order(hidden) {
      every i in 0..done {
        min(hidden[i].end, to) <= max(hidden[i].start, from)
          or min(hidden[i].end, to) - max(hidden[i].start, from) >= 16
      }
        and every i in done..hidden.size {
          from <= max(hidden[i].start, first) and (to == last or to <= max(hidden[i].start, first))
        }
    }

    (start, end) = (max(stretch.start, first), min(stretch.end, last))
    if start > end or long_run_size(source.words[start..end]) is not none { continue }
    if end <= around { from = max(from, end) } else { to = min(to, start) }
  }

  Match { start: found.start + from - first, source_start: from, size: to - from }
}

// Where a match may be grown from: the first place of each run of shown words, and of each long run
// of one member's hidden words.
pub fn run_positions(source: Source, hidden: [Hidden]) -> Map<u64, Int> {
  text = source.words
  var first_at = Map<u64, Int>(), shown_end = text.size
  for Hidden { start, end, .. } in reverse hidden {
    for offset, hash in reverse words.runs(text[end..shown_end]) { first_at[hash] = end + offset }
    for at in reverse start..end {
      size = long_run_size(text[at..end]) else continue
      first_at[words.hash_of(text[at..][..size])] = at
    }

    shown_end = start
  }

  for position, hash in reverse words.runs(text[..shown_end]) { first_at[hash] = position }
  first_at
}
