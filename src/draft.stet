// A new text, split into the sections and words that are looked for in earlier ones.
import ./markup
import ./matching { Match, Run }
import ./naming { Naming }
import ./state { State }
import ./words { Word }

// The text quotes something that doesn't exist, or that its author may not read.
pub data UnknownSource {}

// One tag, or the text between two. Its words are the draft's in `start..end`, and their offsets
// are within its own text.
pub data Section { text: Text, kind: markup.Kind, start: Int, end: Int }

pub fn Section.has_words(self) -> Bool { @start < @end }
pub fn Section.has_word(self, at: Int) -> Bool { @start <= at < @end }

pub data Draft {
  author: Text,
  sections: List<Section> = [],

  // These have an item for each word. A tail is the text between a word and the next word or tag.
  words: List<Word> = [],
  tails: List<Text> = [],
  begins_clause: List<Bool> = [],
}

pub fn Draft.new(state: State, author: Str, text: Str) -> Draft {
  var draft = Draft { author }, naming = Naming(author)
  for stretch in markup.parse(text) {
    var kind = stretch.kind
    if kind is :quoted(quoted) {
      kind = :quoted(naming.sources(state, quoted) else fail UnknownSource {})
    }

    draft.add_section(stretch.text, kind)
  }

  draft
}

fn Draft.add_section(edit self, text: Str, kind: markup.Kind) {
  found = if kind is :tag { List<Word>() } else { words.split(text) }
  start = @words.size
  for position, word in found {
    @begins_clause.push(position == 0 or words.ends_clause(@tails[@tails.size - 1]))
    @words.push(word)
    @tails.push(text[word.end..found.get(position + 1)?.start else text.size])
  }

  @sections.push(Section { text, kind, start, end: @words.size })
}

pub fn Draft.runs(self) -> List<Run> { @sections.flat_map(section => @runs_in(section)) }

pub fn Draft.runs_in(self, section: Section) -> List<Run> {
  matching.runs_in(@words, section.start, section.end)
}

// Whether the word at this position is inside a marked quotation.
pub fn Draft.is_quoted(self, at: Int) -> Bool {
  @sections[@sections.partition_point(section => section.end <= at)].kind is :quoted(_)
}

const most_stray_words = 3

// A writer's own sentence may begin, by chance, with the words that came next in what they pasted,
// or end with those that came before. So this drops up to three words at either end of a match if
// their clause goes on outside it.
pub fn Draft.without_stray_words(self, found: Match) -> Match {
  claim result.is_part_of(found)
  claim result.start <= found.start + 3
    and result.start + result.size >= found.start + found.size - 3

  Match { start, source_start, size } = found
  var lead = 0, trail = 0
  while lead <= most_stray_words and not @has_break_at(start + lead) { lead += 1 }
  while trail <= most_stray_words and not @has_break_at(start + size - trail) { trail += 1 }

  if lead > most_stray_words { lead = 0 }
  if trail > most_stray_words { trail = 0 }
  Match { start: start + lead, source_start: source_start + lead, size: size - lead - trail }
}

fn Draft.has_break_at(self, at: Int) -> Bool { at == @begins_clause.size or @begins_clause[at] }
