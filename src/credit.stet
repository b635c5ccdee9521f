// Whose words a passage is. People are named by their member ids.

pub type Credit =
  // There's no doubt that `writer` wrote it first.
  | sure(writer: Text)
  // `writer` repeats a few words that `first` wrote first, which may be a coincidence.
  | echo(first: Text, writer: Text)
  // `writer` marked it as a quotation of `source`, which `quoted` wrote, but it isn't there.
  | misquote(writer: Text, quoted: Text, source: Int)

pub fn Credit.first_writer(self) -> Str {
  match self {
    :sure(writer) | :misquote(writer, _, _) => writer
    :echo(first, _) => first
  }
}

// Whose own words these are, if they aren't a suspect's.
pub fn Credit.writer(self) -> Str {
  match self {
    :sure(writer) | :echo(_, writer) | :misquote(writer, _, _) => writer
  }
}

// If there's a doubt, the member whose departure puts it before a moderator.
pub fn Credit.suspect(self) -> Str? {
  match self {
    :sure(_) => none
    :echo(suspect, _) | :misquote(_, suspect, _) => suspect
  }
}

pub fn Credit.is_suspect(self, member: Str) -> Bool {
  @suspect() is some(suspect) and suspect == member
}

// The credit for these words when `writer` repeats too few of them to be sure that it's a copy.
pub fn Credit.echoed_by(self, writer: Str) -> Credit {
  claim result.first_writer() == @first_writer()

  first = @first_writer()
  if first == writer { :sure(writer) } else { :echo(first, writer) }
}
