test "removed passages share a placeholder unless something is left between them" {
  kept = Piece.passage("a", :sure("bo"))
  expect render([:removed, :layout(" "), :removed, :layout("\n"), kept, :removed])
    == "[removed]\na[removed]"
  expect render([:removed, :layout("[/quote]"), :removed]) == "[removed][/quote][removed]"
}
