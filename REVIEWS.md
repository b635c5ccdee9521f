# Reviews

## 2027-01-09, of commit 2da536e
Five bugs, each seen through the built server. I also tried the following, and found nothing else:
- 700 random forums with mixed scripts, odd punctuation and overlapping claims, objections and
  departures. No request got a 5xx, and every departure finished. In a few, erasure brought a stray
  Unicode space back on view. In one it changed a post in a way that I couldn't repeat or identify.
- Eight callers giving verdicts through eight kills. All 2,024 that were accepted were on the record
  once, with their times in order.
- Data from before there were records, a store cut short, and the only moderator leaving. No file
  kept the erased words.
- Strangers and members on the moderators' routes, and extreme ids and cursors.
- A whole 10 MB in Latin, Cyrillic and Chinese letters. Quoting or pasting from up to 400 of its
  posts took at most 0.4 s, and erasing it about 14 s at most.

I didn't try digests, which take a day.

Each case begins on a fresh forum, where a thread's title is text 1 and its first post is 2.
- G is "Welcome to the forum, I am sorry that you have had to find us but you are in the right
  place."
- S is "I relapsed last Tuesday after the funeral and have not told my wife or my sponsor anything
  about it yet."
- R is "I slipped up on Tuesday following the funeral and haven't said a word to my wife or to my
  sponsor so far."

### Bugs, worst first

#### 1. My answers to a form are erased unasked if I send them twice
- **Input.** Cy starts a thread with the five lines "Country:", "Current medication:", "Any side
  effects:", "Seen a specialist:" and "How long since diagnosis:". Ann's post 3 has them with an
  answer on each line: England, none, no, not yet, six months. Bo's post 4 is the same but for "two
  years", and has a sixth line, "I have been reading here for a long while and thought it was time
  that I said hello to everyone." Bo posts that again as 5, and sends it to Cy as 6. Ann leaves, the
  moderator keeps every doubt, and the grace period ends.
- **Right answer.** 4, 5 and 6 are each a doubt, and end up as Bo wrote them. All that they share
  with Ann is her short lines, so rule 9 of NOTES.md applies.
- **What it did.** Only 4 was a doubt. Ann was `erased`, and 5 and 6 begin "[removed] two years" for
  good. They were in Bo's `/removals`, but nobody is told to look there.
- **Bo needn't repeat himself.** After Ann's post 3, Cy posts the form with Bo's answers, all on one
  line. Bo then posts his five short lines once. Cy's post is a doubt, and Bo's is erased unasked.
  README.md's limit is about lines that the departing member ran together, and Ann didn't.

#### 2. A copy of an upheld claim's words stays on view, if an older message has them
- **Input.** Ann starts a thread with S. Bo sends Dee R, which is 3, and then posts R as 4. Ann asks
  to leave and claims R in 4, from source 2. (She can't read 3, so claiming that gets 404.) The
  moderator says `remove`. Cy then posts R, and `[quote=4]R[/quote]`. The grace period ends.
- **Right answer.** Both of Cy's posts are hidden, and are erased with Ann. NOTES.md says "A long
  copy of an upheld claim's words is hidden as the claimant's", and rules 1 and 6 apply.
- **What it did.** Post 4 is `[removed]`, but both of Cy's posts were accepted, and have all of R on
  view after Ann is `erased`. Neither was a doubt.

#### 3. A doubt about me vanishes, and its words come back, when someone else is erased
- **Input.** Ann starts a thread with S. Bo's post 3 is R, with a line break in place of the space
  after "Tuesday", "haven't" and "wife". Ann asks to leave and claims all of 3, from source 2, and
  the moderator says `remove`. Cy pastes those four lines as 4, which is a doubt for Ann, and the
  moderator keeps it. Bo then asks to leave, so 4 is hidden again, and is an undecided doubt in his
  list. Ann's grace period ends, and then Bo's.
- **Right answer.** 4 stays hidden, and Bo is `awaiting_review` until a moderator decides it for
  him. NOTES.md says that a doubtful passage stays hidden until it's decided, and that claimed words
  "are still hidden and erased with whoever had them, whatever the verdict". README.md called it
  proved that such a passage "has to be kept for each one who is away".
- **What it did.** As soon as Ann was erased, 4 was on view in full and Bo's doubt was gone. He was
  then `erased` with an empty record, and the words are still on view and on the disk. If the
  moderator hasn't yet decided 4 for Ann, it stays hidden, but Bo's doubt still vanishes.

#### 4. A whole quotation of words that a moderator kept for me is erased unasked
- **Input.** Ann starts a thread with G. Bo's post 3 is G followed by " Ask us anything." Ann asks
  to leave, Bo objects, and the moderator keeps it, so 3 is on view. Bo or Cy then posts
  `[quote=3]G[/quote]`, and the grace period ends.
- **Right answer.** The quotation is a doubt. NOTES.md says "A quotation that takes its words from a
  passage that I objected to is a `short_match` doubt", and rule 3 says that the verdict settles who
  wrote it first. A quotation of just its first 14 words is indeed a doubt.
- **What it did.** It raised no doubt, and is `[quote=3][removed][/quote]` for good, below the post
  that has those words. It wasn't in its writer's `/removals`, and objecting got 409
  `nothing_to_dispute`.

#### 5. A record shows my hidden words after the doubt has ended
- **Input.** Ann starts a thread with S. Cy's post 3 is "I am terrified.", and Bo's post 4 is
  "Terrified. " followed by S. Cy asks to leave, and claims "Terrified." in 4, from source 3. Later
  Ann asks to leave, and claims all of 4, from source 2. The moderator keeps Ann's claim, and says
  `remove` for Cy's. Cy's grace period ends, and Ann's is still running.
- **Right answer.** Ann's claim is dropped, so her entry's `text` is `[removed]`. README.md and
  NOTES.md both say that once a doubt has ended, its entry has `[removed]` for hidden words.
- **What it did.** She has no doubts, and post 4 is `[removed]`, but the entry's `text` is
  "[removed] " followed by all of S. Only moderators see it.

### Named gaps that could hurt a member, for the owner to decide
I tried each of these, and it's as README.md or NOTES.md says.
- **The record can't say what was removed.** Once a `remove` is carried out, its entry's `text` is
  `[removed]`, though the ticket wanted to see what was decided. That's NOTES.md's open question.
- **Words that outlast an erasure.** 15 words of S that were posted during Ann's grace period
  stayed. So did a copy with every eighth word changed in other people's messages, which she can't
  claim. So did a nine-word sentence in her own post, since someone else had once written it too. In
  Thai a phrase as common as "don't know what to do" is enough for that.
- **Guessing.** Someone who knew 15 of S's hidden words could tell the next from a wrong one. A
  stranger who knew that a private message began with G could confirm "I relapsed." as the rest, by
  their own preview.
- **Forms.** Bo's answers were erased unasked when Ann had put the same ones on one line. A marked
  quotation of his answers was erased unasked too, even though a moderator kept them in his post.
- **Losses that I can't object to.** An upheld claim, and a pasted copy of an altered quotation,
  were each erased from Cy's posts. Neither was in his `/removals`. The last ticket accepts both.

## 2027-01-09, a second review, of commit b24a17b
Six more bugs, each seen through the built server. They're numbered on from the five above, which I
didn't try again. I also tried the following, and found nothing else:
- Digests, on the tests' simulated clock: subscribing twice, days that are skipped, a clock that's
  set back, and a subscriber or an author who leaves.
- Many small texts: 42,000 threads, 85,000 messages, and a thread of 100,000 posts. No list or
  preview took over 0.2 s, before, during or after a departure.
- A server whose memory was too full for a long post. Leaving, canceling, disputes, verdicts and
  erasure all still worked.
- 174 strangers who piled claims onto texts that quote a member. Her erasure wasn't held up.
- Repeats with an idempotency key, a name that's taken again after an erasure, odd tags and control
  characters, and quotations three deep. Neither the files nor the log kept the erased member's name
  or words.

Each case begins on a fresh forum, and S is as above.

### Bugs, worst first

#### 6. A stranger can read a private message, word by word, from any seven of its words
- **Input.** Bo sends Cy "I have not told him that the pills are in the car." A stranger joins as X,
  Y and Z, and guesses that "I have not told him that the" goes on with "pills". T is "alpha bravo
  charlie delta echo foxtrot golf hotel". Each account sends one message to itself, in this order:
  - X sends "have not told him that the pills " followed by T.
  - Y sends "I have not told him that the pills " followed by T.
  - Z sends the same as Y, and gets `/departure/preview`.
- **Right answer.** Z's preview is the same for a right guess as for a wrong one, by rule 7 of
  NOTES.md. README.md says that no route gives away a message, even by a count. Its one exception
  takes 16 of the sender's words, and a guess at a whole clause.
- **What it did.** `own_writings` was 1 for "pills", and 0 with "money" in its place.
- **That reads a whole message.** Ann starts a thread with S. Bo sends Cy `[quote=2]S[/quote]`
  followed by "my husband does not know that I keep the pills in the car." Knowing only Ann's public
  post, and with a list of 5,000 words, I read all 13 of Bo's words in 6 s. That took 894 messages
  from six accounts. Each had 120 guesses with `[removed]` between them, and a different T for each
  guess. Nobody was leaving, and nothing was sent to Bo or Cy. Hidden words didn't give way to this.

#### 7. A shortened quotation of my private message outlasts me, with no doubt
- **Input.** Cy starts a thread. Ann sends Bo "I have relapsed. I was drunk. My wife knows.", which
  is 3. Bo's post 4 quotes all of it as `[quote=3]…[/quote]`, and adds "What do I tell her?" Cy
  posts `[quote=4][quote=3]I have relapsed. [...] My wife knows.[/quote][/quote] Ring her.` Ann
  leaves, and the grace period ends.
- **Right answer.** The words in Cy's post are hidden, and are an `altered_quote` doubt for Ann,
  since they're marked as hers. NOTES.md says that what isn't recognized in a marked quotation is
  doubtful, and rules 1 and 6 apply. That's just what happens if her text is a post.
- **What it did.** Her preview didn't count Cy's post, and there was no doubt. She was `erased`, and
  it's still on view in full and on the disk, marked as her message. README.md's limit is about
  three words that are marked only as someone else's.

#### 8. The first words of my own sentence are erased with what I pasted above it
- **Input.** Ann starts a thread with S followed by " Don't, please, tell him." Bo's post 3 is "> "
  and S, a blank line, and "Don't drink tonight." Ann leaves, and the grace period ends.
- **Right answer.** Bo's sentence stays whole. NOTES.md says that up to three words at the edge of
  an unmarked copy stay "if they're part of the writer's own clause", and rule 2 applies. It does
  stay if Ann's post ends "Don't tell him."
- **What it did.** His post is "> [removed] drink tonight." for good, and there was no doubt. It was
  in his `/removals`, but nobody is told to look there.
- **A signature does it too.** Ann posts S, a blank line and "Ann". Bo pastes only S, and after a
  blank line writes "Ann you are not alone." His post becomes "[removed] you are not alone."

#### 9. A paste of a shortened quotation of me stays on view, with no doubt
- **Input.** Ann starts a thread with "I have relapsed. It was Tuesday. I was drunk. It was bad. My
  wife knows." Q is "I have relapsed. [...] I was drunk. [...] My wife knows." Bo posts
  `[quote=2]Q[/quote] Ring me.` Cy then posts Q followed by " Oh no.", unmarked. Ann leaves.
- **Right answer.** Q is hidden and in doubt in both posts. Cy's is a match of nine words, all of
  them Ann's. NOTES.md says that if I paste a member's words with the changes that someone else's
  quotation made, they "are doubtful if that member leaves".
- **What it did.** Only Bo's was a doubt. Cy's was still on view in full after her grace period.

#### 10. A marked quotation of my post goes with someone who only repeated me
- **Input.** Cy starts a thread. Ann sends Dee S, which is 3. F is S without " about it yet.". Bo,
  who can't read 3 but has heard it elsewhere, posts F as 4. Ann posts S as 5. Cy posts
  `[quote=5]F[/quote] Sorry.` Then either Ann leaves, or Bo does.
- **Right answer.** The quotation goes with Ann, as her post 5 does. It's marked as hers, and she
  wrote it first. Rules 1 and 3 apply.
- **What it did.** When Ann was erased, post 5 was gone and the quotation was still on view in full.
  When Bo was erased instead, post 5 stayed and the quotation became `[quote=5][removed][/quote]`.
  Neither raised a doubt. Bo's own post being his is as NOTES.md says.

#### 11. Words can still be marked as mine once I'm hidden or erased
- **Input.** Ann starts a thread with "I have relapsed." Bo's post 3 is the two lines "> I have
  relapsed." and "Ring your doctor." Ann asks to leave. Cy posts
  `[quote=3][quote=2]I have relapsed.[/quote][/quote]`, and posts it again once she is `erased`.
- **Right answer.** 409 `quotes_hidden` and then 409 `author_gone`, as he gets without the outer
  tags. NOTES.md refuses a quotation "that marks words as those of someone who has been erased".
  README.md's limit is about part of a long copy, and this is three words.
- **What it did.** Both were accepted, raised no doubt, and are on view for good.

### Gaps that could hurt a member, for the owner to decide
I tried each of these. README.md or NOTES.md allows it, though neither gives its cost.
- **A moderator can read a hidden post at will.** In Ann's grace period the moderator posted
  `[quote=2]`, a no-break space and `[/quote] x`. That made an `altered_quote` doubt, whose
  `original` was all of her hidden post. With a letter in place of the space it gets 409.
- **A preview tells me when a phrase is sent in private.** A stranger posted "I have decided to leave
  my husband this week". When Bo later sent Cy those words, the stranger's `others_private` went
  from 0 to 1. It doesn't say who sent them.
- **Four or more words at the edge of a paste are lost.** Ann's post went on "I do not know what to
  do." Bo pasted the sentence before that, and wrote "I do not know what to say." on a line of his
  own. He was left with "> [removed] say."
- **An answer that's an emoji is lost.** Bo pasted Ann's two questions, with 👍 on a line after the
  first and 👎 after the second. He was left with "> [removed]" and 👎.
- **Keeping my words doesn't keep earlier quotations of them.** Cy quoted Bo's G before Ann asked to
  leave. Bo objected and was upheld, and Cy's quotation of him was still erased with Ann, unasked.
- **A departing member's posts use up a digest.** Cy posted "I need help tonight.", and Ann then
  posted ten goodbyes and asked to leave. Bo's inbox had no digest for that day, then or later.
