// The markup in a member's text: `[quote=ID]…[/quote]`, which may be nested, and the placeholder
// that they may have copied along with a quotation. Anything else is ordinary text.

pub const placeholder = "[removed]"

// The ids that the closest and the farthest quotation around a text name. They're the same unless
// quotations are nested.
pub data Quoted { inner: Int, outer: Int }

pub type Kind = tag | plain | quoted(Quoted)

// One tag, or all of the text between two.
pub data Stretch { text: Text, kind: Kind }

pub data Unbalanced {}

type Tag = open(Int) | close | placeholder

// Returns the tag that the bytes begin with, and its size.
fn tag_at(rest: [u8]) -> (Tag, Int)? {
  if rest.starts_with("[/quote]") { return (:close, "[/quote]".size) }
  if rest.starts_with(placeholder) { return (:placeholder, placeholder.size) }

  after = try rest.strip_prefix("[quote=")
  digits = after[..after.find_where(byte => not byte.is_digit()) else after.size]
  if not after[digits.size..].starts_with("]") { return none }
  (:open(try digits.to_int()), "[quote=]".size + digits.size)
}

// The stretches add up to the text.
pub fn parse(text: Str) -> List<Stretch> {
  var stretches = List<Stretch>(), open = List<Int>(), start = 0, at = 0
  while at < text.size {
    (tag, size) = tag_at(text.bytes[at..]) else {
      at += 1
      continue
    }

    if start < at {
      stretches.push(Stretch { text: text[start..at], kind: kind_inside(open) })
    }

    stretches.push(Stretch { text: text[at..at + size], kind: :tag })
    at += size
    start = at

    match tag {
      :open(id) => open.push(id)
      :close => if open.pop() is none { fail Unbalanced {} }
      :placeholder => {}
    }
  }

  if not open.is_empty() { fail Unbalanced {} }
  if start < text.size {
    stretches.push(Stretch { text: text[start..], kind: :plain })
  }

  stretches
}

// Each quotation that these tags open, even one with nothing in it. Whatever isn't a tag is
// skipped.
pub fn quotations(tags: [Str]) -> List<Quoted> {
  var found = List<Quoted>(), open = List<Int>()
  for text in tags {
    (tag, _) = tag_at(text.trim_start().bytes) else continue
    match tag {
      :open(id) => {
        open.push(id)
        found.push(Quoted { inner: id, outer: open[0] })
      }
      :close => _ = open.pop()
      :placeholder => {}
    }
  }

  found
}

fn kind_inside(open: [Int]) -> Kind {
  inner = open.last() else return :plain
  :quoted(Quoted { inner, outer: open[0] })
}
