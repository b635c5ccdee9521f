// A slow, plain model of whose each word is, written from NOTES.md. It compares a new text with
// every earlier one, a word at a time, and shares no code with the server.
//
// Words are spelled so that they never coincide, and no text has one twice. So a word's spelling
// says where it is in a source. tracing.tests has texts that repeat themselves.

pub type Member = ann | bo | cy | di

pub type Owner =
  | sure(writer: Member)
  | echo(first: Member, writer: Member)
  | misquote(writer: Member, quoted: Member, source: Int)
  | echoed_misquote(first: Member, writer: Member, quoted: Member, source: Int)

pub const placeholder = "[removed]"

// A dispute has made a word this member's, or a doubt between them and `writer`. `claimed` is the
// number of the claim that did so, if it wasn't an objection.
pub data Taken { by: Member, writer: Member? = none, claimed: Int? = none }

// A claim that covers a word, and its verdict.
pub data Claimed { number: Int, by: Member, is_kept: Bool? = none }

pub data Word {
  spelling: Text,          // It ends with a period if it ends a sentence.
  gap: Text = " ",         // the space or the line break before it
  quotes: List<Int> = [],  // the ids of the quotations around it, from the outside in

  // These are filled in as it's written. Only a placeholder has no owner.
  owner: Owner? = none,
  passage: Int = 0,  // Neighbors share this number if they have one owner and no tag between.
  is_kept: Map<Member, Bool> = Map(),  // the moderator's verdict for each suspect
  is_erased: Bool = false,

  taken: List<Taken> = [],
  objected_to: Set<Member> = Set(),
  claims: List<Claimed> = [],
  is_gap_erased: Bool = false,
  follows_erased: Bool = false,  // This is filled in only for a source.
}

fn Word.first_writer(self) -> Member { @taken.last()?.by else first_writer(@stored_owner()) }

pub fn Word.is_stored(self) -> Bool { @owner is not none and not @is_erased }

// `to` is none unless it's a message.
pub data Writing { author: Member, to: Member?, words: List<Word> }

fn Writing.stored_words(self) -> List<Word> { @words.filter(word => word.is_stored()) }

pub fn Writing.may_be_read_by(self, member: Member) -> Bool {
  @to is none or @to == member or @author == member
}

// The text with its tags, and a placeholder for each group of words that isn't shown.
pub fn spell(words: [Word], is_shown: fn(Word) -> Bool) -> Text {
  var text = "", open = List<Int>()
  for at, word in words {
    spelling = if is_shown(word) { word.spelling } else { placeholder }
    if spelling == placeholder and text.ends_with(placeholder) and word.quotes == open { continue }
    while word.quotes.first_items(open.size) != open {
      _ = open.pop()
      text.add("[/quote]")
    }

    if at > 0 { text.add(word.gap) }
    for id in word.quotes[open.size..] { text.add("[quote={id}]") }
    open = word.quotes
    text.add(spelling)
  }

  text + "[/quote]".repeat(open.size)
}

// The writing with id 1 is the first of `earlier`, and `shown` has the words that readers get of
// each.
pub data Context { earlier: List<Writing>, shown: List<List<Word>> }

// Returns the draft with an owner for each word, or none if it may be a guess at hidden words.
pub fn credited(context: Context, author: Member, draft: [Word]) -> List<Word>? {
  var words = List<Word>()
  for section in draft.chunks_by(word => (word.quotes, word.spelling == placeholder)) {
    if section[0].spelling == placeholder {
      words.extend(section)
      continue
    }

    for at, (owner, taken) in try owners(context, author, section) {
      passage = if at > 0
          and words[words.size - 1].owner == owner
          and words[words.size - 1].taken == taken {
        words[words.size - 1].passage
      } else {
        words.size
      }

      words.push(Word { ..section[at], owner, taken, passage })
    }
  }

  words
}

// `word` is the word as its source has it. `is_sure` leaves lines out of account.
type Found {
  word: Word,
  is_sure: Bool,
  has_16_by_quoted: Bool = false,
  lacks_long_lines: Bool = false,
  is_repeated: Bool = false,  // Its source's author didn't write it first.
  copied_from: Int? = none,   // the index of its source, unless the quotation names that
}

// A section is the words between two tags.
fn owners(context: Context, author: Member, section: [Word]) -> List<(Owner, List<Taken>)>? {
  earlier = context.earlier
  outer = section[0].quotes.first()
  var inner = section[0].quotes.last()
  if (inner, outer) is (some(id), some(around))
      and not earlier[id - 1].may_be_read_by(author)
      and not quotes(earlier, around, id) {
    inner = outer
  }

  var found = List<Found?>.filled(section.size, none), has_hidden_source = false
  var may_be_guess = List.filled(section.size, true)
  for index, writing in earlier {
    source = writing.stored_words()
    is_quoted = (inner == index + 1 or outer == index + 1) and writing.may_be_read_by(author)
    if is_quoted {
      forget_repeats(edit found, context, index, section)
      quotable = context.shown[index]
      if quotable.size < source.size { has_hidden_source = true }
      for shared in shared_runs(section, quotable).filter(run => run.size >= min(4, section.size)) {
        for offset in 0..shared.size {
          word = quotable[shared.source_start + offset]
          record(edit found[shared.start + offset], Found { word, is_sure: true })
          may_be_guess[shared.start + offset] = false
        }
      }
    }

    copies = if is_quoted {
      long_enough(context, index, section)
    } else {
      followed(context, author, index, section)
    }

    for shared in copies {
      (from, to) = if is_quoted { (0, shared.size) } else { unmarked_copy(shared, section) }

      matched = source[shared.source_start..][..shared.size]
      in_long_lines = from_long_lines(context, writing, matched)
      new = List
        .filled_by(shared.size, offset => offset)
        .filter(offset => found[shared.start + offset] is none)
      vouches = has_16_by(in_long_lines, writing.author)
        and has_16_by(new.map(offset => matched[offset]), writing.author)
      for offset in from..to {
        (owner, first) = (matched[offset].stored_owner(), matched[offset].first_writer())
        is_sure = is_quoted or has_16_by(matched, writing.author) or has_16_by(matched, first)
        has_16_by_quoted = misquoted(owner) is some((member, _)) and has_16_by(matched, member)
        lacks_long_lines = outer is none and not vouches and not has_16_by(in_long_lines, first)
        record(edit found[shared.start + offset], Found {
          word: matched[offset],
          is_sure,
          has_16_by_quoted,
          lacks_long_lines,
          is_repeated: first != writing.author,
          copied_from: if is_quoted { none } else { index },
        })

        if is_sure or has_16_by_quoted { may_be_guess[shared.start + offset] = false }
      }
    }
  }

  if has_hidden_source and may_be_guess.has(true) { return none }

  unfound: Owner = if inner is some(id) and earlier[id - 1].author != author {
    :misquote(author, earlier[id - 1].author, id)
  } else {
    :sure(author)
  }

  quoted = inner.map(id => earlier[id - 1].author)
  found.map(each => {
    copied = each else return (unfound, [])
    owner = owner_of_copy(copied, author, quoted) else unfound

    // A copy is disputed as its source is, and is in doubt unless it's certain.
    is_certain = copied.is_sure and not copied.lacks_long_lines
    taken = copied.word.taken
      .filter(was => not suspects_of(owner).has(was.by))
      .map(was => if is_certain { was } else { Taken { ..was, writer: author } })
    (owner, taken)
  })
}

fn long_enough(context: Context, index: Int, section: [Word]) -> List<Shared> {
  matches(context, index, section).filter(shared => shared.size >= 8)
}

// Where a quotation has 8 words in a row of the text that it names, that text says who wrote them
// first. Only a long copy of a message that's older than any that its author could match outranks
// it.
fn forget_repeats(edit found: List<Found?>, context: Context, named: Int, section: [Word]) {
  writing = context.earlier[named]
  for Shared { start, source_start, size } in long_enough(context, named, section) {
    words = writing.stored_words()[source_start..][..size]
    for offset, word in words {
      before = found[start + offset] else continue
      older = before.copied_from else continue
      if first_writer(before.word.stored_owner()) == first_writer(word.stored_owner()) { continue }

      was_in_view = List.filled_by(older + 1, index => index).any(index => {
        followed(context, writing.author, index, words)
          .any(shared => shared.start <= offset < shared.start + shared.size)
      })

      if was_in_view
          or not before.is_sure
          or context.earlier[older].may_be_read_by(writing.author) {
        found[start + offset] = none
      }
    }
  }
}

// Whether a writing quotes a message that its author could read, or a text that quotes it in turn.
fn quotes(earlier: [Writing], id: Int, message: Int) -> Bool {
  Writing { author, words, .. } = earlier[id - 1]
  outermost = Set.of(words.filter(word => word.quotes.has(message)).map(word => word.quotes[0]))
  outermost.any(outer => {
    earlier[message - 1].may_be_read_by(author)
      or (earlier[outer - 1].may_be_read_by(author) and quotes(earlier, outer, message))
  })
}

fn owner_of_copy(found: Found, author: Member, quoted: Member?) -> Owner? {
  Found { word, is_sure, has_16_by_quoted, lacks_long_lines, .. } = found
  owner = word.stored_owner()
  first = first_writer(owner)
  if is_sure and (not lacks_long_lines or first == author) { return owner }
  if misquoted(owner) is some((member, source)) {
    if is_sure { return :echoed_misquote(first, author, member, source) }
    if quoted == member { return none }
    if has_16_by_quoted and member == author { return :sure(author) }
    if has_16_by_quoted { return :misquote(author, member, source) }
  }

  if first == author { :sure(author) } else { :echo(first, author) }
}

pub fn suspects_of(owner: Owner) -> List<Member> {
  match owner {
    :sure(_) => []
    :echo(member, _) | :misquote(_, member, _) => [member]
    :echoed_misquote(first, _, quoted, _) => [first, quoted]
  }
}

// The oldest source says who wrote a word first. A later one can only make its copying certain.
fn record(edit found: Found?, new: Found) {
  if edit found is some(before) {
    if not new.is_sure or before.word.first_writer() != new.word.first_writer() { return }
    if not new.lacks_long_lines and not new.is_repeated { before.lacks_long_lines = false }
    if before.is_sure { return }
  }

  found = new
}

pub fn first_writer(owner: Owner) -> Member {
  match owner {
    :sure(first) | :echo(first, _) | :misquote(first, _, _) => first
    :echoed_misquote(first, _, _, _) => first
  }
}

fn misquoted(owner: Owner) -> (Member, Int)? {
  :misquote(_, quoted, source) | :echoed_misquote(_, _, quoted, source) = owner else return none
  (quoted, source)
}

// Those of a writing's words that are on a long line there, and in a text of their writer's if its
// author only repeated them.
fn from_long_lines(context: Context, writing: Writing, words: [Word]) -> List<Word> {
  var originals = Set<Text>()
  for index, origin in context.earlier {
    for shared in followed(context, writing.author, index, words) {
      for word in words[shared.start..][..shared.size] {
        if origin.author == first_writer(word.stored_owner()) and origin.line_size(word) >= 8 {
          originals.add(word.spelling)
        }
      }
    }
  }

  words.filter(word => {
    is_own = [word.first_writer(), first_writer(word.stored_owner())].has(writing.author)
    writing.line_size(word) >= 8 and (is_own or originals.has(word.spelling))
  })
}

// How many words are on this one's line. The line breaks inside a passage are erased with it.
fn Writing.line_size(self, word: Word) -> Int {
  var size = 0, has_word = false
  for other in @words {
    if other.gap == "\n" and not other.is_gap_erased {
      if has_word { break }
      size = 0
    }

    if other.is_stored() { size += 1 }
    if other.is_stored() and other.spelling == word.spelling { has_word = true }
  }

  size
}

fn Word.stored_owner(self) -> Owner { @owner else panic("it's stored") }

fn has_16_by(words: [Word], member: Member) -> Bool {
  words.count(word => word.first_writer() == member) >= 16
}

type Shared { start: Int, source_start: Int, size: Int }

// Each longest run of words that both have.
fn shared_runs(section: [Word], source: [Word]) -> List<Shared> {
  positions = Map.of_pairs(List.filled_by(source.size, at => (source[at].spelling, at)))
  var runs = List<Shared>()
  for start, word in section {
    source_start = positions.get(word.spelling) else continue
    if runs.last() is some(last)
        and (last.start + last.size, last.source_start + last.size) == (start, source_start) {
      runs[runs.size - 1].size += 1
    } else {
      runs.push(Shared { start, source_start, size: 1 })
    }
  }

  runs
}

// The runs that a section shares with an earlier writing. A hidden word is part of one only if it's
// among 16 in a row that are hidden, and were first written by one member.
fn matches(context: Context, index: Int, section: [Word]) -> List<Shared> {
  source = context.earlier[index].stored_words()
  var runs = List<Shared>()
  for shared in shared_runs(section, source) {
    hidden_writers = source[shared.source_start..][..shared.size].map(word => {
      is_shown = context.shown[index].any(other => other.spelling == word.spelling)
      if is_shown { none } else { some(word.first_writer()) }
    })

    runs.push(Shared { ..shared, size: 0 })
    var offset = 0
    for group in hidden_writers.chunks_by(writer => writer) {
      offset += group.size
      if group[0] is none or group.size >= 16 {
        runs[runs.size - 1].size += group.size
      } else {
        runs.push(Shared {
          start: shared.start + offset,
          source_start: shared.source_start + offset,
          size: 0,
        })
      }
    }
  }

  runs
}

// What counts of a run for this author. With other people's messages, that's only whole clauses
// that have 16 of the sender's own words. The edges of claims may end those clauses.
fn allowed(shared: Shared, writing: Writing, author: Member, ends_at_claims: Bool) -> Shared? {
  if writing.may_be_read_by(author) { return shared }
  source = writing.stored_words()
  breaks = List
    .filled_by(shared.size + 1, offset => shared.source_start + offset)
    .filter(
      at => begins_clause(source, at)
        or (ends_at_claims and source[at - 1].taken != source[at].taken)
    )
  (first, last) = (try breaks.first(), try breaks.last())
  own = source[first..last].count(word => first_writer(word.stored_owner()) == writing.author)
  if own < 16 { return none }
  Shared {
    start: shared.start + first - shared.source_start,
    source_start: first,
    size: last - first,
  }
}

// The runs that have 8 words in a row that no older writing can match, or none that the author may
// read, if they may read this one.
fn followed(context: Context, author: Member, index: Int, section: [Word]) -> List<Shared> {
  writing = context.earlier[index]
  matches(context, index, section).filter_map(shared => {
    var known = List<Shared>()
    for other, older in context.earlier[..index] {
      if writing.may_be_read_by(author) and not older.may_be_read_by(author) { continue }
      known.append(
        matches(context, other, section)
          .filter_map(run => allowed(run, older, author, ends_at_claims: false))
      )
    }

    if not has_new_run(try allowed(shared, writing, author, ends_at_claims: false), known) {
      return none
    }

    allowed(shared, writing, author, ends_at_claims: true)
  })
}

// Whether some 8 words in a row of this run are in none of the `known` ones.
fn has_new_run(shared: Shared, known: [Shared]) -> Bool {
  for start in shared.start..shared.start + shared.size - 7 {
    if not known.any(run => run.start <= start and start + 8 <= run.start + run.size) {
      return true
    }
  }

  false
}

// Which part of a shared run counts as copied.
fn unmarked_copy(shared: Shared, section: [Word]) -> (Int, Int) {
  breaks = List
    .filled_by(shared.size + 1, offset => offset)
    .filter(offset => { begins_clause(section, shared.start + offset) })

  (first, last) = (breaks.first() else shared.size, breaks.last() else 0)
  from = if first <= 3 { first } else { 0 }
  to = if shared.size - last <= 3 { last } else { shared.size }
  (from, to)
}

fn begins_clause(words: [Word], at: Int) -> Bool {
  at == 0
    or at == words.size
    or words[at].gap == "\n"
    or words[at - 1].spelling.ends_with(".")
    or words[at - 1].passage != words[at].passage
    or words[at].follows_erased
}
