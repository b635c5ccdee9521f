# Reviews

## 2027-01-09, of commit 2da536e
Five bugs, each seen through the built server. I also tried the following, and found nothing else:
- 700 random forums with mixed scripts, odd punctuation and overlapping claims, objections and
  departures. No request got a 5xx, and every departure finished. In a few, erasure brought a stray
  Unicode space back on view. In one it changed a post in a way that I couldn't repeat or identify.
- Eight callers giving verdicts through eight kills. All 2,024 that were accepted were on the record
  once, with their times in order.
- Data from before there were records, a store cut short, and the only moderator leaving. No file
  kept the erased words.
- Strangers and members on the moderators' routes, and extreme ids and cursors.
- A whole 10 MB in Latin, Cyrillic and Chinese letters. Quoting or pasting from up to 400 of its
  posts took at most 0.4 s, and erasing it about 14 s at most.

I didn't try digests, which take a day.

Each case begins on a fresh forum, where a thread's title is text 1 and its first post is 2.
- G is "Welcome to the forum, I am sorry that you have had to find us but you are in the right
  place."
- S is "I relapsed last Tuesday after the funeral and have not told my wife or my sponsor anything
  about it yet."
- R is "I slipped up on Tuesday following the funeral and haven't said a word to my wife or to my
  sponsor so far."

### Bugs, worst first

#### 1. My answers to a form are erased unasked if I send them twice
- **Input.** Cy starts a thread with the five lines "Country:", "Current medication:", "Any side
  effects:", "Seen a specialist:" and "How long since diagnosis:". Ann's post 3 has them with an
  answer on each line: England, none, no, not yet, six months. Bo's post 4 is the same but for "two
  years", and has a sixth line, "I have been reading here for a long while and thought it was time
  that I said hello to everyone." Bo posts that again as 5, and sends it to Cy as 6. Ann leaves, the
  moderator keeps every doubt, and the grace period ends.
- **Right answer.** 4, 5 and 6 are each a doubt, and end up as Bo wrote them. All that they share
  with Ann is her short lines, so rule 9 of NOTES.md applies.
- **What it did.** Only 4 was a doubt. Ann was `erased`, and 5 and 6 begin "[removed] two years" for
  good. They were in Bo's `/removals`, but nobody is told to look there.
- **Bo needn't repeat himself.** After Ann's post 3, Cy posts the form with Bo's answers, all on one
  line. Bo then posts his five short lines once. Cy's post is a doubt, and Bo's is erased unasked.
  README.md's limit is about lines that the departing member ran together, and Ann didn't.

#### 2. A copy of an upheld claim's words stays on view, if an older message has them
- **Input.** Ann starts a thread with S. Bo sends Dee R, which is 3, and then posts R as 4. Ann asks
  to leave and claims R in 4, from source 2. (She can't read 3, so claiming that gets 404.) The
  moderator says `remove`. Cy then posts R, and `[quote=4]R[/quote]`. The grace period ends.
- **Right answer.** Both of Cy's posts are hidden, and are erased with Ann. NOTES.md says "A long
  copy of an upheld claim's words is hidden as the claimant's", and rules 1 and 6 apply.
- **What it did.** Post 4 is `[removed]`, but both of Cy's posts were accepted, and have all of R on
  view after Ann is `erased`. Neither was a doubt.

#### 3. A doubt about me vanishes, and its words come back, when someone else is erased
- **Input.** Ann starts a thread with S. Bo's post 3 is R, with a line break in place of the space
  after "Tuesday", "haven't" and "wife". Ann asks to leave and claims all of 3, from source 2, and
  the moderator says `remove`. Cy pastes those four lines as 4, which is a doubt for Ann, and the
  moderator keeps it. Bo then asks to leave, so 4 is hidden again, and is an undecided doubt in his
  list. Ann's grace period ends, and then Bo's.
- **Right answer.** 4 stays hidden, and Bo is `awaiting_review` until a moderator decides it for
  him. NOTES.md says that a doubtful passage stays hidden until it's decided, and that claimed words
  "are still hidden and erased with whoever had them, whatever the verdict". README.md called it
  proved that such a passage "has to be kept for each one who is away".
- **What it did.** As soon as Ann was erased, 4 was on view in full and Bo's doubt was gone. He was
  then `erased` with an empty record, and the words are still on view and on the disk. If the
  moderator hasn't yet decided 4 for Ann, it stays hidden, but Bo's doubt still vanishes.

#### 4. A whole quotation of words that a moderator kept for me is erased unasked
- **Input.** Ann starts a thread with G. Bo's post 3 is G followed by " Ask us anything." Ann asks
  to leave, Bo objects, and the moderator keeps it, so 3 is on view. Bo or Cy then posts
  `[quote=3]G[/quote]`, and the grace period ends.
- **Right answer.** The quotation is a doubt. NOTES.md says "A quotation that takes its words from a
  passage that I objected to is a `short_match` doubt", and rule 3 says that the verdict settles who
  wrote it first. A quotation of just its first 14 words is indeed a doubt.
- **What it did.** It raised no doubt, and is `[quote=3][removed][/quote]` for good, below the post
  that has those words. It wasn't in its writer's `/removals`, and objecting got 409
  `nothing_to_dispute`.

#### 5. A record shows my hidden words after the doubt has ended
- **Input.** Ann starts a thread with S. Cy's post 3 is "I am terrified.", and Bo's post 4 is
  "Terrified. " followed by S. Cy asks to leave, and claims "Terrified." in 4, from source 3. Later
  Ann asks to leave, and claims all of 4, from source 2. The moderator keeps Ann's claim, and says
  `remove` for Cy's. Cy's grace period ends, and Ann's is still running.
- **Right answer.** Ann's claim is dropped, so her entry's `text` is `[removed]`. README.md and
  NOTES.md both say that once a doubt has ended, its entry has `[removed]` for hidden words.
- **What it did.** She has no doubts, and post 4 is `[removed]`, but the entry's `text` is
  "[removed] " followed by all of S. Only moderators see it.

### Named gaps that could hurt a member, for the owner to decide
I tried each of these, and it's as README.md or NOTES.md says.
- **The record can't say what was removed.** Once a `remove` is carried out, its entry's `text` is
  `[removed]`, though the ticket wanted to see what was decided. That's NOTES.md's open question.
- **Words that outlast an erasure.** 15 words of S that were posted during Ann's grace period
  stayed. So did a copy with every eighth word changed in other people's messages, which she can't
  claim. So did a nine-word sentence in her own post, since someone else had once written it too. In
  Thai a phrase as common as "don't know what to do" is enough for that.
- **Guessing.** Someone who knew 15 of S's hidden words could tell the next from a wrong one. A
  stranger who knew that a private message began with G could confirm "I relapsed." as the rest, by
  their own preview.
- **Forms.** Bo's answers were erased unasked when Ann had put the same ones on one line. A marked
  quotation of his answers was erased unasked too, even though a moderator kept them in his post.
- **Losses that I can't object to.** An upheld claim, and a pasted copy of an altered quotation,
  were each erased from Cy's posts. Neither was in his `/removals`. The last ticket accepts both.
