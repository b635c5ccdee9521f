# Notes

## Rules that must always hold
README.md explains the terms, and lists the known faults that still break some of these.

1. Once I've asked to leave, nobody reads my words: not in my posts, in quotations, in copies or in
   inboxes. Only a moderator sees a doubtful passage or my claim's text, and the text of mine that
   it's said to come from. The exceptions are a short copy that's written once they're hidden, which
   is its writer's own, and a copy that was missed, until my claim to it is upheld.
2. When someone else leaves, my own words stay exactly as I wrote them, and replies stay in order.
3. What I wrote first is never removed because someone who repeated it leaves. If that's disputed,
   a moderator's verdict settles who wrote it first.
4. A doubtful passage in my post is erased for someone else's departure only if a moderator says so.
5. If I cancel during the grace period, everything is back as it was.
6. After the grace period, no stored file has my removed passages, apart from those exceptions.
7. My private messages are read only by me and the person I sent them to, apart from a doubtful
   passage that a moderator has to decide.
8. Someone who doesn't already know 15 of my hidden words in a row learns none of them by guessing,
   unless they hit on 16 at once.
9. What I write, unmarked, is never erased without a moderator's say merely because it matches short
   lines by someone who leaves, whoever else has repeated them. The exception is a short quotation
   inside a paste. If I paste 16 of someone's new words along with a few that they quoted, all of it
   is a copy, whatever the quoted lines were.
10. No claim or objection, by itself, hides a word of any title, post or message, shows one or
    erases one. Only a moderator's verdict does.
11. No dispute, or its refusal, tells me a word that I couldn't already read.
12. Once my claim is upheld and I'm erased, no stored file keeps that copy of my words, even in the
    claim.
13. Every accepted verdict is on its departure's record once, in order, under the moderator who gave
    it. The exception is a verdict from before there were records.
14. No entry is dropped from a record unless that departure is canceled.
15. Someone who can't read a message that I've sent, and doesn't already know 15 of my own words in
    it, learns none of its words by guessing, unless they hit on 16 at once. There are two
    exceptions:
    - What's written after the guess isn't covered. If a stranger writes 8 words and I later repeat
      them in a message, they're still credited to him, and his preview counts that message, without
      saying whose it is. A later repeat by someone who can read my message can tell him too.
    - A message that quotes mine is guarded by its own sender's words, as any message is. So someone
      who knows 16 of those can confirm a guess at a whole clause of mine beside them.

## Other rules that a user would notice

### Writing and quoting
- Nothing can be edited or deleted, except by leaving.
- A title is at most 300 bytes, a body 20,000, and all that one member writes 10 MB.
- A quotation is refused if its tags don't pair up, or if it has text and its writer can't read its
  outermost source. So is one that marks words as those of someone who has been erased.
- If a text has hidden words, a quotation of it gets 409 `quotes_hidden` if it has words that are
  neither shown there nor part of a long copy, since they may be guesses. That goes for a reply that
  was begun before the member asked to leave, too.
- A digest has the day's ten newest posts by other people. The first comes a day after subscribing.

### Whose words a text has
- Whoever first put a text on this forum, in public or in private, wrote it "first". So a long
  passage from elsewhere, such as an error message, goes with the first member who pasted it.
- A text is credited once, as it's written, and only a dispute corrects that. It keeps its credits
  when the rules change.
- Matching ignores case, spacing and punctuation. In a script without spaces, such as Chinese, each
  letter counts as a word. A paraphrase or a translation isn't found, and a name in someone else's
  sentence is their own word.
- An unmarked match ends at a tag or a placeholder. It's followed only in the oldest text that can
  match some 8 of its words in a row, and in the oldest that its writer may read. So a long copy of
  a text that only repeats older ones counts as the shorter matches with those.
- A long copy of a member's words is also one of whatever they quoted beside them, and the rest of
  the match is doubtful. If the copy is unmarked, what they quoted is certain only if 16 of their
  words aren't found in an older text too, as a form's questions would be.
- **Short lines.** An unmarked copy is certain only if its 16 words and 50 letters come from lines
  that have at least 8 words in the earlier text, and its short lines then go with it. Words that
  the earlier text only repeats need such a line in their writer's own text too, found by a match of
  8 words or more. Any other long copy is a `short_match` doubt, whatever it shares with anyone
  else's text, and is hidden whenever a certain copy would be. If its lines were an altered
  quotation, it's in doubt both for whoever altered it and for the member it quotes. A line ends at
  any of Unicode's line breaks. Every word on it counts, whoever wrote it and even if it's hidden,
  but tags and placeholders don't. Lines make no difference inside a marked quotation.
- **Hidden words.** A new text is matched with hidden words only where it has 16 of them in a row,
  with 50 letters, all first written by one member, and that copy is hidden. Shown words and another
  member's hidden words don't count toward that, and each such stretch needs its own 16. Fewer are
  treated just as a wrong guess would be, and make no difference to the shown words beside them.
  Unmarked, they're their writer's own: they stay on view and raise no doubt, whether the departure
  ends in erasure or is canceled.
- **Other people's messages.** A text is matched with a message that its writer can't read only for
  whole clauses, with a long copy of the sender's own words. Anything less is treated just as a
  wrong guess would be, and makes no difference to which other texts it's matched with. Disputes
  don't change which words count as the sender's own.
- **The edges of a copy.** Punctuation that was added inside a copy or a quotation goes with it, but
  a bullet, a bracket or a sign that opens the writer's next word stays with the writer. So do up to
  three words at either edge of an unmarked copy if, in that writer's text, their clause goes on
  outside the copy. The earlier text's punctuation makes no difference, and those words still count
  toward the length of the copy.
- Inside a marked quotation, four words in a row are recognized, and so is a shorter whole
  quotation. The rest is doubtful.
- Where a quotation has 8 words in a row of the text that it names, they go with whoever wrote them
  first in that text, even if an older one has them as someone else's. The exception is a long copy
  of a message that's older than anything with those words that the named text could be matched
  with. So if I can read Ann's message, my quotation of someone who repeated it is still hers.
- If I quote or paste a member's words with the same changes that someone else's quotation made, the
  changes count as mine, and are doubtful if that member leaves. They count as the other person's if
  I also quote that person, or copy 16 of their words.
- If I quote a text's quotation of a message that I can't read, the words are looked for only in
  that text, and the rest are an altered quotation of the message's sender. A text quotes a message
  only if its writer could read it, or was quoting a text that does. A tag that names any other
  message is ignored, so its words are a quotation of the outermost text.

### Leaving
- When I leave, other people's words in my posts stay, between placeholders, even if my copy of them
  is only doubtful. Words that I altered in a quotation go.
- A departing author is shown as null. Their post is dropped unless a shown post replies to it or
  someone else's words are in it. A thread or an inbox item with nothing left is dropped.
- A departing member's reactions aren't counted, their posts show no reactions, and nothing of
  theirs counts as unread.
- During the grace period a member can log in, read, claim and cancel. They can't post, send or be
  sent a message, add a reaction, object or give a verdict.
- A preview counts the messages between other people that would change, and doesn't show them. Its
  `doubtful` has objections, but not claims, whose words aren't hidden until they're decided. Its
  count of doubtful passages has both.
- Erasure frees the member's name. It keeps their posts' times and places under an id that no longer
  has an account, and no trace of their words. So text that's pasted in afterward counts as new.

### Disputes and verdicts
- A claim covers each place where its text occurs without cutting a word or a tag, even places that
  overlap. It leaves out what's already mine, in doubt for me or claimed by me.
- A claim gets `not_first` for an older text by anyone whom its words are credited to or in doubt
  for. That text is compared as matching does it, and a placeholder breaks a row of words.
- A claim's `text` is read from the place where most of it is left, so it has the parts that were
  already mine until they're erased. A claim that's dropped no longer counts toward my 500.
- A long copy of an upheld claim's words is hidden as the claimant's. If the verdict is changed to
  `keep`, that copy goes back too, and needs its own claim even if the verdict is changed again.
- Words that I've claimed are still hidden and erased with whoever had them, whatever the verdict,
  since they go back to that member if I cancel. Two members may claim the same words.
- A quotation that takes its words from a passage that I objected to is a `short_match` doubt, until
  that departure is canceled. My objection lapses if I'm erased first.
- While I'm leaving, my removals list my own words too.
- A moderator decides each copy of a doubtful passage separately, and can change a verdict until
  it's carried out. One that comes after the grace period is carried out at once. A passage that's
  kept is its writer's from then on.
- If a passage is in doubt for two members, a verdict goes for each of them who is away at the time,
  and keeping it for one doesn't end the doubt for the other. It's in the record of each, with the
  reason that the doubt then had for that member.
- A request that's repeated with its idempotency key is one verdict.
- **An entry's `text`** is read when the record is. It's what a list of doubts has, for as long as
  one has it. After that a passage is as readers see it, and a claim's text is what's left of it. So
  it has `[removed]` for words that are erased or hidden, even those that were kept if their writer
  then leaves, and for all of a message that the moderator isn't party to. The rest of the entry
  stays.
- An entry's `moderator` is null while that moderator is leaving, and once they've gone.
