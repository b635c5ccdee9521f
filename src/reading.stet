// A writing as a claimant reads it, and which of its stored words a claim's text covers. Hidden
// words are left out before anything is compared, so no claim can confirm a guess at them.
import ./access
import ./credit { Credits }
import ./disputes { Occurrence, Point }
import ./hiding
import ./holes { Span }
import ./markup
import ./parts { Parts }
import ./pieces { Piece }
import ./state { State }
import ./words

pub type Reading {
  member: Text,
  parts: Parts,
  shown: List<Piece>,         // for each part
  claimed: List<List<Bool>>,  // for each stored piece and byte, whether the member has claimed it
}

// `staying` is the State as it would be if the member stayed.
pub fn Reading.new(staying: State, member: Str, id: Int) -> Reading {
  (parts, stored, disputed) =
    (Parts(staying, id), staying.writing(id).pieces, staying.disputes_in(id))
  claimed = List.filled_by(stored.size, position => {
    :passage(text, _) = stored[position] else return []
    own = disputed.at(position).covers.filter(cover => cover.member == member)
    holes.in_any(own.flat_map(cover => cover.spans), text.size)
  })

  Reading { member, shown: parts.shown(staying), parts, claimed }
}

// `spans` is by the position of a passage, and `owners` is the others whose words those may be.
pub data Covering {
  occurrences: List<Occurrence> = [],
  spans: Map<Int, List<Span>> = Map(),
  owners: Set<Text> = Set(),
}

// Returns none if the text covers no word.
pub fn Reading.cover(self, text: Str) -> Covering? {
  // `is_free` says which bytes of the whole text may be claimed, and `starts` where each part is.
  var whole = "", is_free = List<Bool>(), starts = List<Int>()
  for at, piece in @shown {
    starts.push(whole.size)
    whole.add(piece.spelling())
    if @credits_at(at) is some(credits) and not credits.may_be_by(@member) {
      (position, offset) = @parts.starts[at]
      for is_claimed in @claimed[position][offset..][..whole.size - starts[at]] {
        is_free.push(not is_claimed)
      }
    }

    is_free.grow_to(whole.size, false)
  }

  var covering = Covering {}, is_covered = List.filled(whole.size, false), done = 0, noted = 0
  for start in places_of(text, whole) {
    (from, end) = (max(start, done), start + text.size)
    for at in from..end { is_covered[at] = is_free[at] }
    done = end
    if start < noted or not is_covered[start..end].has(true) { continue }

    (first, last) =
      (starts.partition_point(at => at <= start) - 1, starts.partition_point(at => at < end) - 1)
    covering.occurrences.push(Occurrence {
      from: @point(first, start - starts[first]),
      to: @point(last, end - starts[last]),
    })

    noted = end
  }

  var has_word = false
  for at, piece in @shown {
    credits = @credits_at(at) else continue
    (position, offset) = @parts.starts[at]
    passage = piece.spelling()
    for span in trimmed_spans(passage, is_covered[starts[at]..][..passage.size]) {
      covering.spans.get_or_insert(position, [])
        .push(Span { start: offset + span.start, end: offset + span.end })
      if words.split(passage[span.start..span.end]).is_empty() { continue }
      has_word = true
      covering.owners.extend(credits.parties().filter(owner => owner != @member))
    }
  }

  if has_word { covering } else { none }
}

// Returns none unless the part is a passage that's shown.
fn Reading.credits_at(self, at: Int) -> Credits? {
  :passage(_, stored) = @shown[at] else return none
  Credits { stored, recredits: @parts.recredits[at] }
}

fn Reading.point(self, at: Int, offset: Int) -> Point {
  (position, start) = @parts.starts[at]
  (position, start + offset)
}

// Each offset at which `whole` has the text between its tags, without a word being cut. So a text
// that has a tag or a placeholder is nowhere.
fn places_of(text: Str, whole: Str) -> List<Int> {
  var found = List<Int>(), passed = 0
  if text.is_empty() { return found }
  for stretch in markup.parse(whole) catch _ { panic("tags are never hidden") } {
    start = passed
    passed += stretch.text.size
    if stretch.kind is :tag { continue }

    var cuts_word = List.filled(stretch.text.size + 1, false)
    for word in words.split(stretch.text) { cuts_word[word.start + 1..word.end].fill(true) }
    for at in 0..=stretch.text.size - text.size {
      if cuts_word[at] or cuts_word[at + text.size] { continue }
      if stretch.text.bytes[at..].starts_with(text) { found.push(start + at) }
    }
  }

  found
}

// Each row of covered bytes, without the spaces at its ends.
fn trimmed_spans(passage: Str, is_covered: [Bool]) -> List<Span> {
  var spans = List<Span>(), end = 0
  for row in is_covered.chunks_by(each => each) {
    end += row.size
    if not row[0] { continue }
    covered = passage[end - row.size..end].trim_start()
    start = end - covered.size
    if not covered.is_empty() {
      spans.push(Span { start, end: start + covered.trim_end().size })
    }
  }

  spans
}

// A claim's text, from whichever of its places has the most left to read.
pub fn Reading.text_at(self, occurrences: [Occurrence]) -> Text {
  var best: Text = markup.placeholder, most = 0
  for occurrence in occurrences {
    seen = @between(occurrence.from, occurrence.to)
    if not seen.has(:removed) { return pieces.render(seen) }
    size = seen.sum(piece => piece.size())
    if size > most { (best, most) = (pieces.render(seen), size) }
  }

  best
}

fn Reading.between(self, from: Point, to: Point) -> List<Piece> {
  first = @parts.starts.partition_point(start => start <= from) - 1
  end = @parts.starts.partition_point(start => start < to)
  List.filled_by(end - first, i => {
    (offset, piece) = (@parts.starts[first + i].1, @shown[first + i])
    text = piece.spelling()
    start = if i == 0 { from.1 - offset } else { 0 }
    stop = if first + i == end - 1 { to.1 - offset } else { text.size }
    match piece {
      :passage(_, credit) => :passage(text[start..stop], credit)
      :layout(_) => :layout(text[start..stop])
      :removed => :removed
    }
  })
}

// Whether one of the owner's texts before this id has all of the text's words in a row, where the
// reader can read them.
pub fn wrote_earlier(staying: State, reader: Str, owner: Str, before: Int, text: Str) -> Bool {
  wanted = keys_of([:passage(text, :sure(owner))])
  for row in staying.writings.all_with_key(it => it.author, owner).before(before) {
    if access.may_read(reader, row.value())
        and keys_of(pieces.opened(hiding.shown(staying, row.key()))).contains(wanted) {
      return true
    }
  }

  false
}

// The words' keys as bytes, so that a row of them is quick to search for. A placeholder has one
// too.
fn keys_of(shown: [Piece]) -> List<u8> {
  var keys = List<u8>()
  for piece in shown {
    if piece.is_placeholder() { keys.put_be64(0) }
    :passage(text, _) = piece else continue
    for word in words.split(text) { keys.put_be64(word.key) }
  }

  keys
}
