fn kinds(text: Str) -> List<Kind> { parse(text).map(stretch => stretch.kind) }

test "text is quoted from the closest and the farthest quotation around it" {
  expect kinds("[quote=7][quote=2]é[/quote]b[removed][/quote]c") == [
    :tag,
    :tag,
    :quoted(Quoted { inner: 2, outer: 7 }),
    :tag,
    :quoted(Quoted { inner: 7, outer: 7 }),
    :tag,
    :tag,
    :plain,
  ]
}

expect kinds("[quote] [quote=] [quote=ann] [quote=1 [quote=99999999999999999999]") == [:plain]
expect parse("[quote=1]a") fails Unbalanced {}
expect parse("a[/quote][quote=1]") fails Unbalanced {}

type Part = text(Text) | open(u8) | close | placeholder

test "the stretches add up to the text" (parts: List<Part>) {
  text = parts
    .map(part => match part {
      :text(words) => words
      :open(id) => "[quote={id}]"
      :close => "[/quote]"
      :placeholder => placeholder
    })
    .join("")

  stretches = parse(text) catch _ { return }
  expect stretches.map(stretch => stretch.text).join("") == text
}
