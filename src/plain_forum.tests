// A plain model of the writings, departures and verdicts, which also draws texts to try them with.
import random
import ./plain_text { Claimed, Context, Member, Owner, placeholder, spell, Taken, Word, Writing }

pub data Forum {
  writings: List<Writing> = [],  // The first has id 1.
  away: Set<Member> = Set(),     // This includes those who have gone.
  gone: Set<Member> = Set(),
  word_count: Int = 0,
  claims: List<Claim> = [],             // by number, including those that have ended
  decided: List<(Member, Doubt)> = [],  // each verdict, for each member that it went for
}

// Its text is the words `from..to` of a writing.
pub data Claim { by: Member, id: Int, from: Int, to: Int, source: Int }

// Returns the new writing's id, or none if it's refused.
pub fn Forum.write(edit self, author: Member, to: Member?, draft: [Word]) -> Int? {
  if @away.has(author) or (to is some(recipient) and @away.has(recipient)) { return none }
  for word in draft {
    id = word.quotes.first() else continue
    if word.spelling != placeholder and not @writings[id - 1].may_be_read_by(author) { return none }
  }

  earlier = @writings.map(writing => as_source(writing))
  shown = earlier.map(writing => writing.words.filter(word => is_shown(word, @away)))
  context = Context { earlier, shown }
  words = try plain_text.credited(context, author, draft)
  for word in words {
    if word.owner is some(:misquote(writer, quoted, _)) and writer == author and @gone.has(quoted) {
      return none
    }
  }

  @writings.push(Writing { author, to, words })
  @writings.size
}

// After `remove`, a claim's words are its member's in every way.
fn as_source(take writing: Writing) -> Writing {
  var follows_erased = false
  for edit word in writing.words {
    for each in word.claims.filter(each => each.is_kept == false) {
      word.taken.push(Taken { by: each.by, claimed: each.number })
    }

    word.follows_erased = follows_erased
    follows_erased = word.is_erased
  }

  writing
}

// Whether a word goes along with these members. `goes_if_undecided` is about a doubtful one.
fn goes_with(word: Word, members: Set<Member>, goes_if_undecided: Bool) -> Bool {
  is_removed = suspects(word).any(suspect => {
    members.has(suspect)
      and if word.is_kept.get(suspect) is some(is_kept) { not is_kept } else { goes_if_undecided }
  })

  is_claimed = word.claims.any(each => members.has(each.by) and each.is_kept == false)
  is_taken = word.taken.any(each => members.has(each.by) and members.has(each.writer else each.by))
  if is_removed or is_claimed or is_taken { return true }

  match word.owner else return false {
    :sure(writer) if word.taken.any(each => each.by == writer) => false
    :sure(writer) | :misquote(writer, _, _) => members.has(writer)
    :echo(first, writer) | :echoed_misquote(first, writer, _, _) =>
      members.has(first) and members.has(writer)
  }
}

pub fn is_shown(word: Word, away: Set<Member>) -> Bool {
  word.is_stored() and not goes_with(word, away, goes_if_undecided: true)
}

pub fn Forum.shown(self, id: Int) -> Text {
  spell(@writings[id - 1].words, word => is_shown(word, @away))
}

pub fn Forum.stored(self, id: Int) -> Text {
  spell(@writings[id - 1].words, word => word.is_stored())
}

fn suspects(word: Word) -> List<Member> {
  if not word.is_stored() { return [] }
  plain_text.suspects_of(word.owner else panic("it's stored"))
    + word.taken.filter(each => each.writer is not none).map(each => each.by)
}

pub fn Forum.cancel(edit self, member: Member) {
  @away.retain(other => other != member)
  @decided.retain(((other, _)) => other != member)
  for edit writing in @writings {
    for edit word in writing.words {
      _ = word.is_kept.swap_remove(member)
      word.taken.retain(each => each.by != member)
      word.claims.retain(each => each.by != member)
      word.objected_to.retain(other => other != member)
    }
  }
}

// A dispute is final once its member has gone, and its doubt ends if the writer goes first.
fn settle_disputes(edit word: Word, gone: Set<Member>) {
  if word.taken.any(each => gone.has(each.by)) and not word.is_erased {
    final = word.taken.filter(each => gone.has(each.by))
    word.is_erased = final.any(each => {
      gone.has(each.writer else each.by) or word.is_kept.get(each.by) == false
    })

    word.owner = :echo(final[0].by, final[0].writer else final[0].by)
  }

  word.taken.retain(each => not gone.has(each.by))
  for each in copy word.taken {
    if not (each.writer is some(writer) and gone.has(writer)) { continue }
    _ = word.is_kept.swap_remove(each.by)
    word.objected_to.retain(other => other != each.by)
  }

  word.taken = word.taken.filter_map(each => {
    if not (each.writer is some(writer) and gone.has(writer)) { return some(each) }
    if each.claimed is none { none } else { some(Taken { ..each, writer: none }) }
  })
}

// The space before a word is erased if it's inside a passage or a claim that is.
fn erase_gaps(edit words: List<Word>, gone: Set<Member>) {
  for at in 1..words.size {
    (before, word) = (words[at - 1], words[at])
    if not word.is_erased or not before.is_erased or before.passage != word.passage { continue }
    if words.all(other => other.is_erased or other.owner is none or other.passage != word.passage)
        or word.claims.any(
          each => gone.has(each.by) and each.is_kept == false and before.claims.has(each)
        ) {
      words[at].is_gap_erased = true
    }
  }
}

// Erases whatever is due, for everyone who has gone.
pub fn Forum.erase(edit self) {
  for edit writing in @writings {
    for edit word in writing.words {
      settle_disputes(edit word, @gone)
      if word.owner is some(:echoed_misquote(first, writer, quoted, source))
          and not goes_with(word, @gone, goes_if_undecided: false) {
        if @gone.has(writer) {
          word.owner = :misquote(first, quoted, source)
        } else if @gone.has(quoted) and word.is_kept.has(quoted) {
          word.owner = :echo(first, writer)
        } else if @gone.has(first) and word.is_kept.has(first) {
          word.owner = if quoted == writer {
            :sure(writer)
          } else {
            :misquote(writer, quoted, source)
          }
        }
      }

      if goes_with(word, @gone, goes_if_undecided: false) {
        word.is_erased = true
      } else if word.owner is some(:echo(first, writer)) and @gone.has(writer) {
        word.owner = :sure(first)
      } else if word.owner is some(:echo(suspect, writer)) | some(:misquote(writer, suspect, _))
          and @gone.has(suspect)
          and word.is_kept.get(suspect) == true {
        word.owner = :sure(writer)
      }
    }

    erase_gaps(edit writing.words, @gone)
    for edit word in writing.words {
      word.claims.retain(each => not @gone.has(each.by) or each.is_kept is none)
    }
  }
}

// `claimed` is a claim's number, and then `passage` is unused.
pub data Doubt { id: Int, passage: Int, claimed: Int?, reason: Text, text: Text, is_kept: Bool? }

pub fn untagged(words: [Word], is_seen: fn(Word) -> Bool) -> Text {
  spell(words.map(word => Word { ..word, quotes: [] }), is_seen)
}

// The doubtful passages and claims that this member's departure puts before a moderator, in order.
pub fn Forum.doubts(self, member: Member) -> List<Doubt> {
  var doubts = List<Doubt>()
  for index, writing in @writings {
    for words in writing.words.chunks_by(word => (word.passage, word.owner is none)) {
      word = words.first_where(each => suspects(each).has(member)) else continue
      is_misquoted = word.owner is some(:misquote(_, quoted, _))
          | some(:echoed_misquote(_, _, quoted, _))
        and quoted == member
      doubts.push(Doubt {
        id: index + 1,
        passage: word.passage,
        claimed: none,
        reason: if is_misquoted {
          "altered_quote"
        } else if word.objected_to.has(member) {
          "objection"
        } else {
          "short_match"
        },
        text: untagged(words, each => each.is_stored()),
        is_kept: word.is_kept.get(member),
      })
    }

    doubts.append(@claims_by(member).filter(doubt => doubt.id == index + 1))
  }

  doubts
}

// The claims that still cover a word, oldest first.
pub fn Forum.claims_by(self, member: Member) -> List<Doubt> {
  var doubts = List<Doubt>()
  for number, made in @claims {
    if made.by != member { continue }
    words = @writings[made.id - 1].words[made.from..made.to]
    covering = words.filter(word => word.is_stored()).flat_map(word => word.claims)
    is_kept = (covering.first_where(each => each.number == number) else continue).is_kept
    text = untagged(words, word => is_shown(word, @staying(member)))
    doubts.push(Doubt { id: made.id, passage: 0, claimed: number, reason: "claim", text, is_kept })
  }

  doubts
}

// The same doubt as it is now for this member, or none if they don't have it or aren't away.
pub fn Forum.standing(self, member: Member, doubt: Doubt) -> Doubt? {
  if not @away.has(member) { return none }
  @doubts(member).first_where(
    each => (each.id, each.passage, each.claimed) == (doubt.id, doubt.passage, doubt.claimed)
  )
}

// This member's record, as a moderator reads it. `reader` is none for one who has no messages.
pub fn Forum.record(self, member: Member, reader: Member?) -> List<Doubt> {
  @decided
    .filter(((other, _)) => other == member)
    .map(((_, doubt)) => Doubt { ..doubt, text: @recorded_text(doubt, reader) })
}

fn Forum.recorded_text(self, doubt: Doubt, reader: Member?) -> Text {
  for member in @away {
    if @standing(member, doubt) is some(listed) { return listed.text }
  }

  writing = @writings[doubt.id - 1]
  if writing.to is not none and reader != writing.to and reader != writing.author {
    return placeholder
  }

  if doubt.claimed is some(number) {
    Claim { by, from, to, .. } = @claims[number]
    return untagged(writing.words[from..to], word => is_shown(word, @staying(by)))
  }

  words = writing.words.filter(word => word.owner is not none and word.passage == doubt.passage)
  untagged(words, word => is_shown(word, @away))
}

pub fn Forum.decide(edit self, doubt: Doubt, is_kept: Bool) {
  for member in Member.all {
    listed = @standing(member, doubt) else continue
    @decided.push((member, Doubt { ..listed, is_kept }))
  }

  if doubt.claimed is some(number) {
    @decide_claim(number, is_kept)
    return @erase()
  }

  for edit word in @writings[doubt.id - 1].words {
    if word.passage != doubt.passage { continue }
    for suspect in suspects(word) {
      if @away.has(suspect) { word.is_kept[suspect] = is_kept }
    }
  }

  @erase()
}

// After `keep`, the words are as before, in copies too.
fn Forum.decide_claim(edit self, number: Int, is_kept: Bool) {
  member = @claims[number].by
  for edit writing in @writings {
    for edit word in writing.words {
      for edit each in word.claims {
        if each.number == number { each.is_kept = is_kept }
      }

      if not is_kept or not word.taken.any(each => each.claimed == number) { continue }
      word.taken.retain(each => each.claimed != number)
      word.objected_to.retain(other => other != member)
      _ = word.is_kept.swap_remove(member)
    }
  }
}

// ## Disputes
// These return the status, and the error's code if that's 409.

// Who would be away if this member stayed.
fn Forum.staying(self, member: Member) -> Set<Member> { @away.difference(Set.of([member])) }

fn Forum.is_in_grace(self, member: Member) -> Bool { @away.has(member) and not @gone.has(member) }

pub fn Forum.claim_text(self, made: Claim) -> Text {
  untagged(@writings[made.id - 1].words[made.from..made.to], _ => true)
}

pub fn Forum.add_claim(edit self, made: Claim) -> Text {
  Claim { by, id, from, to, source } = made
  if not @is_in_grace(by) { return "409 not_leaving" }
  if not @writings[id - 1].may_be_read_by(by) or @writings[source - 1].author != by { return "404" }

  (words, staying) = (@writings[id - 1].words[from..to], @staying(by))
  covered = words.filter(word => is_free_to_claim(word, by))
  is_there = words.all(word => is_shown(word, staying) and word.quotes == words[0].quotes)
  if not is_there or covered.is_empty() { return "400" }

  (owners, wanted) = (covered.flat_map(word => parties(word)), words.map(word => word.spelling))
  is_older = @writings[..source - 1].any(writing => {
    read = writing.words.map(word => if is_shown(word, staying) { word.spelling } else { "" })
    writing.author != by
      and owners.has(writing.author)
      and writing.may_be_read_by(by)
      and " {read.join(" ")} ".contains(" {wanted.join(" ")} ")
  })

  if source >= id or is_older { return "409 not_first" }
  for edit word in @writings[id - 1].words[from..to] {
    if is_free_to_claim(word, by) { word.claims.push(Claimed { number: @claims.size, by }) }
  }

  @claims.push(made)
  "201"
}

fn is_free_to_claim(word: Word, member: Member) -> Bool {
  plain_text.first_writer(word.owner else return false) != member
    and not suspects(word).has(member)
    and not word.taken.any(each => each.by == member)
    and not word.claims.any(each => each.by == member)
}

fn parties(word: Word) -> List<Member> {
  named: List<Member> = match word.owner else return [] {
    :sure(writer) => [writer]
    :echo(other, writer) | :misquote(writer, other, _) => [other, writer]
    :echoed_misquote(first, writer, quoted, _) => [first, writer, quoted]
  }

  named + word.taken.flat_map(each => [each.by, each.writer else each.by])
}

// The members in their grace period whose this word certainly is, if it's outside quote tags.
pub fn Forum.takers(self, word: Word) -> List<Member> {
  if not word.is_stored() or not word.quotes.is_empty() { return [] }
  Member.all.filter(member => {
    is_theirs = word.owner == some(:sure(member)) or word.taken.any(each => each.by == member)
    is_theirs and @is_in_grace(member) and not suspects(word).has(member)
  })
}

pub fn Forum.object(edit self, member: Member, id: Int) -> Text {
  if @away.has(member) { return "409 leaving" }
  if @writings[id - 1].author != member { return "404" }
  takers = @writings[id - 1].words.map(word => @takers(word))
  if takers.all(members => members.is_empty()) { return "409 nothing_to_dispute" }

  for at, edit word in @writings[id - 1].words {
    for taker in takers[at] {
      if not word.taken.any(each => each.by == taker) { word.taken.insert(0, Taken { by: taker }) }
      for edit each in word.taken {
        if each.by == taker { each.writer = member }
      }

      _ = word.objected_to.add(taker)
      _ = word.is_kept.swap_remove(taker)
    }
  }

  "201"
}

// ## Drawing texts

pub fn draw<T: Copy>(edit rng: random.Rng, choices: [T]) -> T { choices[rng.below(choices.size)] }

// These are on both sides of each threshold.
const sizes: List<Int> = [1, 3, 4, 7, 8, 9, 12, 15, 16, 17, 24, 60]

// Up to three parts, each of which is new, or is pasted or quoted from part of an earlier writing.
pub fn Forum.draw_text(edit self, edit rng: random.Rng, author: Member) -> List<Word> {
  var draft = List<Word>()
  for _ in 0..=rng.below(3) {
    size = draw(edit rng, sizes)
    var part = if @writings.is_empty() or rng.below(4) == 0 {
      List.filled_by(min(size, 30), _ => @new_word(edit rng, author))
    } else {
      @draw_copy(edit rng, author, size)
    }

    if rng.below(3) == 0 {
      line_size = draw(edit rng, [3, 7, 8, 60])
      for at, edit word in part {
        word.gap = if at % line_size == 0 { "\n" } else { " " }
      }
    }

    part[0].gap = draw(edit rng, [" ", "\n"])
    is_repeat = part.any(word => draft.any(other => other.spelling == word.spelling))
    if not is_repeat { draft.append(part) }
  }

  draft
}

fn Forum.new_word(edit self, edit rng: random.Rng, author: Member) -> Word {
  @word_count += 1
  Word { spelling: "{author}{@word_count}word{if rng.below(8) == 0 { "." } else { "" }}" }
}

// Anyone may have saved a copy of anything: a message, hidden words, or words that were erased.
fn Forum.draw_copy(edit self, edit rng: random.Rng, author: Member, size: Int) -> List<Word> {
  id = 1 + rng.below(@writings.size)
  source = @writings[id - 1].words
  start = rng.below(max(source.size - size, 0) + 1)
  (is_old_copy, is_marked, keeps_tags) = (rng.below(4) == 0, rng.below(2) == 0, rng.below(2) == 0)
  named = if rng.below(8) == 0 { 1 + rng.below(@writings.size) } else { id }

  var part = List<Word>()
  for word in source[start..].first_items(size) {
    spelling = if word.is_erased and not is_old_copy { placeholder } else { word.spelling }
    var quotes = if keeps_tags { word.quotes } else { List<Int>() }
    if is_marked { quotes.insert(0, named) }
    if part.last()?.spelling != spelling { part.push(Word { spelling, gap: word.gap, quotes }) }
  }

  if rng.below(3) == 0 {
    altered = rng.below(part.size)
    part[altered].spelling = @new_word(edit rng, author).spelling
  }

  part
}

// Part of any writing, which may be hidden or erased. The source is usually the member's first
// text.
pub fn Forum.draw_claim(self, edit rng: random.Rng, by: Member) -> Claim {
  (id, size) = (1 + rng.below(@writings.size), draw(edit rng, sizes))
  words = @writings[id - 1].words
  from = if rng.below(2) == 0 { 0 } else { rng.below(words.size) }
  var to = min(from + size, words.size)
  if rng.below(4) > 0 {
    to = from + words[from..to].chunks_by(word => word.quotes).list()[0].size
  }

  first = @writings.find_where(writing => writing.author == by)
  source = if first is some(at) and rng.below(4) > 0 { at } else { rng.below(@writings.size) }
  Claim { by, id, from, to, source: source + 1 }
}

// The writing of one of the claims, pasted whole, so that claimed words are often copied.
pub fn Forum.draw_claimed_text(self, edit rng: random.Rng) -> List<Word>? {
  if @claims.is_empty() { return none }
  words = @writings[draw(edit rng, @claims).id - 1].words.filter(word => word.owner is not none)
  has_short_lines = rng.below(4) == 0
  words.map(word => Word {
    spelling: word.spelling,
    gap: if has_short_lines { "\n" } else { word.gap },
  })
}
