// Whose words a passage is. People are named by their member ids.

pub type Credit =
  // There's no doubt that `writer` wrote it first.
  | sure(writer: Text)
  // `writer` repeats a few words that `first` wrote first, which may be a coincidence.
  | echo(first: Text, writer: Text)
  // `writer` marked it as a quotation of `source`, which `quoted` wrote, but it isn't there.
  | misquote(writer: Text, quoted: Text, source: Int)
  // `writer` echoes a misquotation by `first`. It has both doubts, and each takes its own verdict.
  | echoed_misquote(first: Text, writer: Text, quoted: Text, source: Int)

pub fn Credit.first_writer(self) -> Str {
  match self {
    :sure(writer) | :misquote(writer, _, _) => writer
    :echo(first, _) | :echoed_misquote(first, _, _, _) => first
  }
}

// Whose own words these are, if they aren't a suspect's.
pub fn Credit.writer(self) -> Str {
  match self {
    :sure(writer) | :echo(_, writer) | :misquote(writer, _, _) => writer
    :echoed_misquote(_, writer, _, _) => writer
  }
}

// The members whose departure puts it before a moderator.
pub fn Credit.suspects(self) -> List<Text> {
  claim every member: Text { result.has(member) == @is_suspect(member) }

  match self {
    :sure(_) => []
    :echo(suspect, _) | :misquote(_, suspect, _) => [suspect]
    :echoed_misquote(first, _, quoted, _) => [quoted, first]
  }
}

pub fn Credit.is_suspect(self, member: Str) -> Bool {
  match self {
    :sure(_) => false
    :echo(suspect, _) | :misquote(_, suspect, _) => suspect == member
    :echoed_misquote(first, _, quoted, _) => first == member or quoted == member
  }
}

// If these words were marked as a quotation that doesn't have them, its author and its id.
pub fn Credit.misquoted(self) -> (Str, Int)? {
  match self {
    :sure(_) | :echo(_, _) => none
    :misquote(_, quoted, source) | :echoed_misquote(_, _, quoted, source) => (quoted, source)
  }
}

// The credit for words that `writer` marks as a quotation of `source`, which doesn't have them.
pub fn misquote_by(writer: Str, quoted: Str, source: Int) -> Credit {
  if quoted == writer { :sure(writer) } else { :misquote(writer, quoted, source) }
}

// The credit for these words when `writer` repeats too few of them to be sure that it's a copy.
pub fn Credit.echoed_by(self, writer: Str) -> Credit {
  claim result.first_writer() == @first_writer()

  first = @first_writer()
  if first == writer { :sure(writer) } else { :echo(first, writer) }
}

// The credit for these words when `writer` repeats enough of them for a copy, but from short lines.
// It adds a doubt, and takes none away.
pub fn Credit.with_doubt(self, writer: Str) -> Credit {
  claim result.first_writer() == @first_writer()

  first = @first_writer()
  if first == writer { return self }
  (quoted, source) = @misquoted() else return :echo(first, writer)
  :echoed_misquote(first, writer, quoted, source)
}

// A credit that a dispute adds to a passage, for as long as `member` is away. The passage is surely
// theirs, unless there's a `writer` whose own words it may be. `claimed_at` is the position of the
// upheld claim that it comes from, if it doesn't come from an objection.
pub data Recredit { member: Text, writer: Text?, claimed_at: Int? = none }

pub fn Recredit.credit(self) -> Credit {
  if @writer is some(writer) { :echo(@member, writer) } else { :sure(@member) }
}

pub fn Recredit.parties(self) -> List<Text> {
  if @writer is some(writer) { [@member, writer] } else { [@member] }
}

// All that's said of whose a passage is.
pub data Credits { stored: Credit, recredits: List<Recredit> = [] }

pub fn Credits.first_writer(self) -> Str { first_writer_of(@stored, @recredits) }

// Whether the passage is already this member's, or in doubt for them.
pub fn Credits.may_be_by(self, member: Str) -> Bool {
  @stored.first_writer() == member
    or @stored.is_suspect(member)
    or @recredits.any(each => each.member == member)
}

// Everyone whose words it may be.
pub fn Credits.parties(self) -> List<Text> {
  var named = @stored.suspects() + @recredits.flat_map(each => each.parties())
  named.push(@stored.writer())
  named
}

// The latest dispute has the last word.
pub fn first_writer_of(stored: Credit, recredits: [Recredit]) -> Str {
  if recredits.is_empty() { stored.first_writer() } else { recredits[recredits.size - 1].member }
}
