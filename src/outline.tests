fn leads_to_content(entries: [Entry], id: Int) -> Bool {
  entries[id].has_content
    or entries.any(entry => entry.reply_to == some(id) and leads_to_content(entries, entry.id))
}

test "a post is shown only if it or a reply below it has content" (posts: List<(u8, Bool)>) {
  entries = List.filled_by(posts.size, id => {
    (choice, has_content) = posts[id]
    Entry { id, reply_to: if id == 0 { none } else { Int(choice) % id }, has_content }
  })

  needed = entries.filter(entry => leads_to_content(entries, entry.id)).map(entry => entry.id)
  expect with_ancestors(entries) == Set.of(needed)
}
