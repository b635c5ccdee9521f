# Notes

## Open questions about the spec
The spec is a short brief. These are the choices that the owner is most likely to want a say in.

1. **How long is a "long" copy, and what is "doubtful"?** A match of 16 words and 50 letters is a
   copy. A match of 8 words or more that falls short of that is doubtful, and so are the words in a
   marked quotation that its source doesn't have. An unmarked match of under 8 words is ignored.
2. **How long is the grace period?** 14 days, unless the operator sets another.
3. **What if no moderator has decided when the grace period ends?** Everything certain is erased
   on time. A doubtful passage stays hidden, and on the disk, until a moderator decides it.
4. **What about other people's words inside the departing member's posts?** They stay, between
   placeholders, since someone else wrote them first.
5. **Who wrote a text "first"?** Whoever first put it on this forum, in public or in private. So
   a long passage from elsewhere, such as an error message, goes with the first member who pasted it.
6. **Is a text matched against messages that its writer can't read?** Only for a long copy of whole
   clauses. A preview tells its member what someone else wrote first, so finer matching would let
   anyone read a message by guessing word after word. Someone who already has 16 words of a message
   can still confirm a guess at the whole of its next clause.
7. **What about backups?** The server erases only its own data folder.

## Rules that must always hold
1. Once I've asked to leave, nobody reads my words: not in my posts, in quotations, in copies or in
   inboxes. Only a moderator sees a doubtful passage, and the post of mine that it claims to quote.
2. When someone else leaves, my own words stay exactly as I wrote them, and replies stay in order.
3. What I wrote first is never removed because someone who repeated it leaves.
4. A doubtful passage in my post is erased for someone else's departure only if a moderator says so.
5. If I cancel during the grace period, everything is back as it was.
6. After the grace period, no stored file has my removed passages.
7. My private messages are read only by me and the person I sent them to, apart from a doubtful
   passage that a moderator has to decide.
