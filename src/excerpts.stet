// Finds the parts of a marked quotation in the text that it names. They can be shorter than an
// unmarked match, since the tags already say where they're from.
import ./credit { Credits }
import ./matching { common_size, Match, Source }
import ./words { Word }

// Part of a quotation is recognized if it has this many of the source's words in a row.
const shortest_excerpt = 4

// Finds the parts of a quotation, which is the words of `text` in `start..end`. One that's shorter
// than an excerpt has to be there whole.
pub fn find(source: Source, text: [Word], start: Int, end: Int) -> List<Match> {
  claim every each in result {
    each.is_real(text, source.words)
      and start <= each.start <= end - each.size
      and (each.size >= 4 or each.size == end - start)
  }

  var found = List<Match>(), at = start
  while at < end {
    best = longest_match(source, text[..end], at)
    if best.size >= min(shortest_excerpt, end - start) {
      found.push(best)
      at += best.size
    } else {
      at += 1
    }
  }

  found
}

// If the source has the words twice, a quotation of it means its author's own.
fn longest_match(source: Source, text: [Word], start: Int) -> Match {
  claim result.start == start and result.size >= 0 and result.is_real(text, source.words)

  var best = Match { start, source_start: 0, size: 0 }, is_own = false
  key = text[start].key
  for source_start, word in source.words {
    if word.key != key { continue }
    size = common_size(text[start..], source.words[source_start..])
    if size > best.size
        or (size == best.size and not is_own and is_by_author(source, source_start)) {
      best = Match { start, source_start, size }
      is_own = is_by_author(source, source_start)
    }
  }

  best
}

fn is_by_author(source: Source, position: Int) -> Bool {
  source.first_writer_at(position) == source.author
}

// Finds text that has no words, such as an emoji. The source's author is preferred to those whom
// they quote.
pub fn credits_for_symbols(source: Source, symbols: Str) -> Credits? {
  var found: Credits? = none
  for at, piece in source.pieces {
    if piece is :passage(text, _) and text.contains(symbols) {
      if source.first_writer_of(at) == source.author { return source.credits_of(at) }
      if found is none { found = source.credits_of(at) }
    }
  }

  found
}
