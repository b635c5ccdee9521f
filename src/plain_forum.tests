// A plain model of the writings, departures and verdicts, which also draws texts to try them with.
import random
import ./plain_text { Context, Member, Owner, placeholder, spell, Word, Writing }

pub data Forum {
  writings: List<Writing> = [],  // The first has id 1.
  away: Set<Member> = Set(),     // This includes those who have gone.
  gone: Set<Member> = Set(),
  word_count: Int = 0,
}

// Returns the new writing's id, or none if it's refused.
pub fn Forum.write(edit self, author: Member, to: Member?, draft: [Word]) -> Int? {
  if @away.has(author) or (to is some(recipient) and @away.has(recipient)) { return none }
  for word in draft {
    id = word.quotes.first() else continue
    if word.spelling != placeholder and not @writings[id - 1].may_be_read_by(author) { return none }
  }

  shown = @writings.map(writing => writing.words.filter(word => is_shown(word, @away)))
  context = Context { earlier: @writings, shown }
  words = try plain_text.credited(context, author, draft)
  for word in words {
    if word.owner is some(:misquote(writer, quoted, _)) and writer == author and @gone.has(quoted) {
      return none
    }
  }

  @writings.push(Writing { author, to, words })
  @writings.size
}

// Whether a word goes along with these members. `goes_if_undecided` is about a doubtful one.
fn goes_with(word: Word, members: Set<Member>, goes_if_undecided: Bool) -> Bool {
  is_removed = suspects(word).any(suspect => {
    members.has(suspect)
      and if word.is_kept.get(suspect) is some(is_kept) { not is_kept } else { goes_if_undecided }
  })

  is_removed or match word.owner else return false {
    :sure(writer) | :misquote(writer, _, _) => members.has(writer)
    :echo(first, writer) | :echoed_misquote(first, writer, _, _) =>
      members.has(first) and members.has(writer)
  }
}

pub fn is_shown(word: Word, away: Set<Member>) -> Bool {
  word.is_stored() and not goes_with(word, away, goes_if_undecided: true)
}

pub fn Forum.shown(self, id: Int) -> Text {
  spell(@writings[id - 1].words, word => is_shown(word, @away))
}

pub fn Forum.stored(self, id: Int) -> Text {
  spell(@writings[id - 1].words, word => word.is_stored())
}

fn suspects(word: Word) -> List<Member> {
  match word.owner {
    _ if word.is_erased => []
    some(:echo(member, _)) | some(:misquote(_, member, _)) => [member]
    some(:echoed_misquote(first, _, quoted, _)) => [first, quoted]
    else => []
  }
}

pub fn Forum.cancel(edit self, member: Member) {
  @away.retain(other => other != member)
  for edit writing in @writings {
    for edit word in writing.words { _ = word.is_kept.swap_remove(member) }
  }
}

// Erases whatever is due, for everyone who has gone.
pub fn Forum.erase(edit self) {
  for edit writing in @writings {
    for edit word in writing.words {
      if word.owner is some(:echoed_misquote(first, writer, quoted, source))
          and not goes_with(word, @gone, goes_if_undecided: false) {
        if @gone.has(writer) {
          word.owner = :misquote(first, quoted, source)
        } else if @gone.has(quoted) and word.is_kept.has(quoted) {
          word.owner = :echo(first, writer)
        } else if @gone.has(first) and word.is_kept.has(first) {
          word.owner = if quoted == writer {
            :sure(writer)
          } else {
            :misquote(writer, quoted, source)
          }
        }
      }

      if goes_with(word, @gone, goes_if_undecided: false) {
        word.is_erased = true
      } else if word.owner is some(:echo(first, writer)) and @gone.has(writer) {
        word.owner = :sure(first)
      } else if word.owner is some(:echo(suspect, writer)) | some(:misquote(writer, suspect, _))
          and @gone.has(suspect)
          and word.is_kept.get(suspect) == true {
        word.owner = :sure(writer)
      }
    }
  }
}

pub data Doubt { id: Int, passage: Int, text: Text, is_kept: Bool? }

// The doubtful passages that this member's departure puts before a moderator, in order.
pub fn Forum.doubts(self, member: Member) -> List<Doubt> {
  var doubts = List<Doubt>()
  for index, writing in @writings {
    doubtful = writing.words.filter(word => suspects(word).has(member))
    for words in doubtful.chunks_by(word => word.passage) {
      text = spell(words.map(word => Word { ..word, quotes: [] }), _ => true)
      doubts.push(Doubt {
        id: index + 1,
        passage: words[0].passage,
        text,
        is_kept: words[0].is_kept.get(member),
      })
    }
  }

  doubts
}

pub fn Forum.decide(edit self, doubt: Doubt, is_kept: Bool) {
  for edit word in @writings[doubt.id - 1].words {
    if word.passage != doubt.passage { continue }
    for suspect in suspects(word) {
      if @away.has(suspect) { word.is_kept[suspect] = is_kept }
    }
  }

  @erase()
}

// ## Drawing texts

pub fn draw<T: Copy>(edit rng: random.Rng, choices: [T]) -> T { choices[rng.below(choices.size)] }

// These are on both sides of each threshold.
const sizes: List<Int> = [1, 3, 4, 7, 8, 9, 12, 15, 16, 17, 24, 60]

// Up to three parts, each of which is new, or is pasted or quoted from part of an earlier writing.
pub fn Forum.draw_text(edit self, edit rng: random.Rng, author: Member) -> List<Word> {
  var draft = List<Word>()
  for _ in 0..=rng.below(3) {
    size = draw(edit rng, sizes)
    var part = if @writings.is_empty() or rng.below(4) == 0 {
      List.filled_by(min(size, 30), _ => @new_word(edit rng, author))
    } else {
      @draw_copy(edit rng, author, size)
    }

    if rng.below(3) == 0 {
      line_size = draw(edit rng, [3, 7, 8, 60])
      for at, edit word in part {
        word.gap = if at % line_size == 0 { "\n" } else { " " }
      }
    }

    part[0].gap = draw(edit rng, [" ", "\n"])
    is_repeat = part.any(word => draft.any(other => other.spelling == word.spelling))
    if not is_repeat { draft.append(part) }
  }

  draft
}

fn Forum.new_word(edit self, edit rng: random.Rng, author: Member) -> Word {
  @word_count += 1
  Word { spelling: "{author}{@word_count}word{if rng.below(8) == 0 { "." } else { "" }}" }
}

// Anyone may have saved a copy of anything: a message, hidden words, or words that were erased.
fn Forum.draw_copy(edit self, edit rng: random.Rng, author: Member, size: Int) -> List<Word> {
  id = 1 + rng.below(@writings.size)
  source = @writings[id - 1].words
  start = rng.below(max(source.size - size, 0) + 1)
  (is_old_copy, is_marked, keeps_tags) = (rng.below(4) == 0, rng.below(2) == 0, rng.below(2) == 0)
  named = if rng.below(8) == 0 { 1 + rng.below(@writings.size) } else { id }

  var part = List<Word>()
  for word in source[start..].first_items(size) {
    spelling = if word.is_erased and not is_old_copy { placeholder } else { word.spelling }
    var quotes = if keeps_tags { word.quotes } else { List<Int>() }
    if is_marked { quotes.insert(0, named) }
    if part.last()?.spelling != spelling { part.push(Word { spelling, gap: word.gap, quotes }) }
  }

  if rng.below(3) == 0 {
    altered = rng.below(part.size)
    part[altered].spelling = @new_word(edit rng, author).spelling
  }

  part
}
