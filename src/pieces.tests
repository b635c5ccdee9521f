test "removed passages share a placeholder unless something is left between them" {
  kept = Piece.passage("a", :sure("bo"))
  expect render([:removed, :layout(" "), :removed, :layout("\n"), kept, :removed])
    == "[removed]\na[removed]"
  expect render([:removed, :layout("[/quote]"), :removed]) == "[removed][/quote][removed]"
}

test "a placeholder that was copied is shared too, but only with a removed passage" {
  copied = Piece.layout(" [removed]")
  expect render([copied, :layout(" "), :removed, copied]) == " [removed]"
  expect render([copied, copied]) == " [removed] [removed]"
}
