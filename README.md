# Leaving a Forum Cleanly

This is an HTTP server for a support forum that a member can leave without leaving their words
behind. It removes those words from posts, nested quotations, pasted copies, private messages and
digests, and keeps everyone else's conversations readable. Anyone can join, and only members can
read it.

## How it works

As each title, post or message is written, the server works out who first wrote each passage of it.
That's called the passage's *credit*. A marked quotation says where its words are from, and a paste
is found by matching it with earlier texts:
- A match that has 16 of one member's words, with at least 50 letters, is a *long copy*. Those words
  are certainly that member's, unless they come from short lines, as a form's answers do.
- A shorter match of 8 words or more may be a coincidence, so it's a *doubt*: a passage whose writer
  a moderator has to decide if that member leaves. So is a long copy of short lines, or a quotation
  that was altered.
- An unmarked match of under 8 words is ignored.

A member can preview their removal, and then ask to leave. Their words and the doubts about them are
*hidden* at once, so that readers get `[removed]` in their place, and a grace period begins. During
it, they can cancel, or *claim* words of theirs that were missed. Others can *object* to losing
words that they say are their own. Each claim or objection becomes a doubt too, and a moderator's
*verdict* on a doubt is `keep` or `remove`. A claim is *upheld* if that's `remove`, and each
departure has a *record* of its verdicts.

When the grace period ends, the member's account and all that's certainly theirs are *erased* from
the server's files. A doubt stays on the disk until it has a verdict. NOTES.md has the exact rules.

## Running it

Build the server, and start it with a moderator:

    stet build
    MODERATOR_NAME=mod MODERATOR_PASSWORD='a long secret' tmp/main

In another shell, have Ann post and Bo quote her. She then previews her removal, leaves and cancels.
The ids here are those of a new forum.

    api=127.0.0.1:8080
    join() { curl -s $api/join -d "name=$1&password=a+long+password" | sed 's/.*"token":"\([^"]*\)".*/\1/'; }
    ann="Authorization: Bearer $(join ann)" bo="Authorization: Bearer $(join bo)"

    curl $api/threads -H "$ann" --json '{"title": "Sleep", "body": "I lie awake."}'
    curl $api/threads/1/posts -H "$bo" --json '{"body": "[quote=2]I lie awake.[/quote] Try tea."}'
    curl $api/departure/preview/changes -H "$ann"
    curl $api/departure -H "$ann" --json '{"password": "a long password"}'
    curl $api/threads/1 -H "$bo"               # Bo's post is "[quote=2][removed][/quote] Try tea."
    curl $api/departure -H "$ann" -X DELETE    # Everything is back.

The server takes these settings from its environment:

| Setting | Default | |
|-|-|-|
| `HOST`, `PORT` | 127.0.0.1, 8080 | Where it listens |
| `DATA` | data | The folder for its data |
| `GRACE_PERIOD` | 14 days | Such as `48h`, from a second to ten years. A change affects only later departures |
| `MODERATOR_NAME`, `MODERATOR_PASSWORD` | | Adds a moderator. To add another, restart with a new name |

## Routes

Bodies are JSON. Every route but `/join`, `/login` and `/healthz` needs a bearer token. A list takes
`?limit=`, from 1 to 200, and `?from=`, which is the `next` of the page before. In a text,
`[quote=ID]…[/quote]` quotes a title, a post or a message, and may be nested. "I" and "my" mean the
member who is calling.

| Route | Body | |
|-|-|-|
| `POST /join`, `POST /login` | `name`, `password` | Returns a `token`, which `POST /logout` ends |
| `GET /threads` | | Newest first, with counts of posts and of unread posts |
| `POST /threads` | `title`, `body` | Returns its `id`, and its first `post` |
| `GET /threads/:id` | | Its posts in order, each with `reply_to` and its reaction totals |
| `POST /threads/:id/posts` | `body`, `reply_to` | Without `reply_to`, it replies to the first post |
| `PUT /threads/:id/read` | `through` | Marks it read up to that post |
| `PUT`, `DELETE /posts/:id/reactions/:kind` | | `like`, `thanks` or `hug` |
| `POST /messages` | `to`, `body` | Sends a private message to the member with that name |
| `GET /inbox`, `GET /sent` | | The inbox has messages and digests, and a count of unread items |
| `PUT /inbox/:id/read` | | Marks that item read |
| `PUT`, `DELETE /digest` | | Starts or stops a daily digest |
| `GET /departure/preview` | | Counts what leaving would remove |
| `GET /departure/preview/changes` | | Each text `before` and `after`, with its `doubtful` passages |
| `POST /departure` | `password` | Starts the grace period |
| `GET`, `DELETE /departure` | | Says when the grace period ends, or cancels |
| `POST /departure/claims` | `id`, `text`, `source` | Says that `id` has this `text` of mine, from my earlier `source` |
| `GET /departure/claims` | | Oldest first, each with its `id`, `text` and `verdict` |
| `GET /removals` | | My texts that will lose an unquoted passage unasked, each with its `body` and `grace_ends` |
| `POST /objections` | `id` | Puts those passages of that text before a moderator |

A claim's `text` is matched exactly with what I'd read if I stayed. Its words stay on view until a
moderator says `remove`. It's refused for the first of these that applies:
- 409 `not_leaving` outside my grace period.
- 404 if I can't read `id`, or didn't write `source`.
- 400 if `text` has a tag or a placeholder, or covers no word.
- 409 `not_first` if `source` isn't older than `id`, or if a member whose words it covers has all of
  its words in a row, where I can read them, in a text that's older than `source`.
- 409 `too_many` if I have 500 claims.

What I object to stays hidden until a moderator says `keep`, and on the disk until it's decided. An
objection gets 409 `leaving` if I'm leaving, 404 if the text isn't mine, or 409
`nothing_to_dispute`.

These routes are for moderators:

| Route | Body | |
|-|-|-|
| `GET /departures` | | Each is in `grace`, `erasing`, `awaiting_review` or `erased` |
| `GET /departures/:member/doubts` | | Each has an `id`, a `position` and a `reason`: `short_match`, `altered_quote`, `claim` or `objection` |
| `GET /doubts/:id/:position` | | One, with its `context` and the `original` that it's said to come from |
| `PUT /doubts/:id/:position` | `verdict` | `keep` as its writer's own words, or `remove` |
| `GET /departures/:member/verdicts` | | Each verdict as it was given, oldest first. It's still there once they're `erased` |

An entry in that record has the doubt's `id`, `position`, `reason` and `text`, the `verdict`, its
`moderator` and the time, `at`. It keeps no copy of the words, so once a `remove` is carried out, it
says who decided and where, but not what was removed.

## What can hurt a member

### Known faults
These are known, and haven't been fixed.
- A copy of an upheld claim's words stays on view, and outlasts the claimant, if an older message
  has those words.
- A doubt can vanish when a claimant is erased. A copy of their claimed words then stops being in
  doubt for whoever had them before, and can come back on view without a verdict.
- A quotation of words that a moderator kept after an objection can be erased unasked, whether it
  was written before the verdict or after.
- When a claim is dropped because the words that it covers were erased, its entry in the record can
  show moderators the claimant's hidden words.
- A paste of a shortened quotation can stay on view, with no doubt, when the quoted member leaves.
- Nested tags get past the refusals `quotes_hidden` and `author_gone`. So a few words that are in
  someone else's post can still be marked as a member's once that member is hidden or erased.
- A moderator can read a hidden post by quoting a no-break space from it. That makes a doubt, whose
  `original` is the whole post.
- An emoji that a member puts between two pasted lines goes with those lines, even if it was their
  own answer.
- A departing member's posts use up a digest's ten places, so other people's posts can be left out.

### My words can outlast me
- A copy of under 16 words that's written after I ask to leave stays for good. So does a whole text
  that's pasted then with every sixteenth word changed, or broken up with tags.
- A paste with every eighth word changed is never found, and stays unless I claim it. Each text
  needs its own claim, and I can't claim a copy in other people's messages.
- Up to three of my words may stay at each edge of a paste, if the paster's clause goes on outside
  it. So may three that are cut from someone's quotation of me, and marked only as that person's.
- A quotation of my post that has under 8 of my words in a row can go with someone who repeated me
  before I posted it.
- A real copy of a poem or a list is on the disk until a moderator decides it. So is a paste of a
  quotation that was cut into parts of under 8 words.
- The server erases only its own data folder, and not backups.

### I can lose my words when someone else leaves
- My answers to a form are erased unasked if the same ones in an earlier text are part of 16 words
  from lines of 8 words or more. Its writer may have run the lines together, answered beside long
  questions, or been the first to post those questions.
- My answers aren't protected if they're inside a marked quotation, if they were stored before the
  rule on short lines, or if they're a short quotation within 16 new words that I pasted.
- If four or more of my words beside a paste agree with how its source went on, they go with it.
- Nobody is told of a removal or a claim, so I have to look at `/removals` during the grace period.
  That doesn't list an upheld claim or my paste of an altered quotation, and I can't object to
  either. A moderator can still change the verdict on a claim.
- A claimant can dodge `not_first` by claiming one more word. The moderator isn't shown the earlier
  text, and has to judge whether the claimant's source really has the words.

### Someone can guess at my hidden or private words
- Someone who knows 15 of my hidden words in a row, such as a signature or a form's questions, can
  confirm a guess at the next, and read on from there. Anyone can confirm a guess at 16 whole words.
- Someone who knows 16 of a sender's own words in a message can confirm a guess at the whole clause
  next to them, even if it quotes someone else. Those 16 may be a signature, words that the sender
  also posted, or short questions that they pasted.
- A stranger who writes 8 words can tell from his preview if they're later sent in a message. If
  someone who can read a message repeats his guess at it, that can show that he was right.
- Once a post quotes a message, anyone can mark words as that message's, and see that they're hidden
  when its sender leaves.
- A short copy of my hidden words can be shown as a quotation of me, if it's part of a long copy of
  a text that's shown. A copy of the shown words beside them can tell if their line has 8 words.
- A right guess gets the same reply as a wrong one, but can take up to about a second longer.

## Limits for whoever runs it
- Neither joining nor the rate of writing is limited, beyond the library's limit on sign-ups.
  Entries in a record aren't limited either, and claims don't count toward a member's 10 MB.
- A request's body is limited to 128 KiB. The store's limit of 64 MiB on one change is off for every
  write, since canceling can need more.
- Verdicts from before there were records have no entries.
- Everything is kept in memory. When it was measured, 50,000 posts took 300 MB, and one account
  could take 110 MB, or 370 MB with crafted messages.
- Writers wait for each other. A write is stopped after about 1 s, but a cancellation or a verdict
  is allowed 60 s. Canceling a record of 1,760,000 entries took 6 s.
- Each verdict that comes after the grace period rewrites the whole store.

## What's proved, and what's only tested

`stet prove` checks the proofs, and `stet test --scripts` runs the tests. Below, a member is *away*
from when they ask to leave, unless they cancel, and has *gone* once their erasure has begun.

### Proved
**Giving the credits, and finding what a claim covers, is only tested,** apart from the last two
items here. So a wrong credit can hide, show or erase the wrong words with every proof intact, as in
several of the known faults. A copy of claimed words also loses its earlier credit once the claimant
has gone, and the proofs then no longer protect whoever had them. Which items a page lists, their
order, and the words in a claim's `text` are only tested too. The proofs are about calls that
return, and trust the store's tables. With those gaps, this is proved:

- **What's hidden.** A passage that's certainly a member's is hidden exactly while they're away. A
  doubtful one is hidden while any member that it's in doubt for is away, until it's kept for each
  of them. Whatever the verdict, a repeat is hidden while its first writer and its repeater are both
  away, and an altered quotation while whoever altered it is. An upheld claim hides just what it
  covers, while its member is away. Everything else is shown, though telling whether a claim has
  left more than spaces is only tested.
- **What readers get.** A text has every shown passage and tag, byte for byte and in order, and
  `[removed]` for the rest, whatever that said. Neighboring placeholders may be merged. That goes
  for threads, inboxes, digests, sent messages and removals, and a preview has only texts that its
  member may read. Cutting a passage around a claim's placeholders is only tested.
- **What moderators get.** Their doubts are only the doubtful passages and claims of members who are
  away. A `context` or an `original` comes only from a text that the moderator may read.
- **Disputes.** A claim is accepted only in its member's grace period, about a text that they may
  read, from an older one of theirs. An objection is accepted only from a text's author, who is
  staying. Neither changes a stored text or a verdict. The other refusals, and that a fair dispute
  is accepted, are only tested.
- **What's erased.** Nothing removes a passage, or part of one, unless its first writer has gone, or
  a moderator said to remove it for someone who has. Erasing a doubt for a member always takes that
  verdict, unless its writer has gone too. No stored word is altered, and no post moves.
- **Erasure misses no text.** Once it has been through the texts, all that's still credited to the
  member is undecided doubts, and every verdict on their claims has been carried out. This holds for
  a store that began empty, and relies on the first of the checks below. That erasure finishes, and
  that the words then leave the files, is only tested.
- **Canceling** succeeds exactly while the grace period runs. It removes that member's departure,
  claims and record, and the objections and verdicts about them, and changes nothing else. That its
  route does just that is only tested.
- **Verdicts.** Only a moderator gives one, and nothing discards it while its doubt and its
  departure stand. Each one adds an entry, with the verdict, the caller and the time, to the end of
  the record of each member who is away and has that doubt. No entry is altered, or dropped while
  its departure stands. An entry's `reason`, and that the route accepts and gives the verdict that
  was sent, are only tested.
- **Reading a record.** A page has only that member's entries, without the name of a moderator who
  is away. Once a doubt has ended, its entry has words only from a text that this moderator may
  read, and a passage is as readers see it. **That a claim's entry leaves out hidden words isn't
  proved,** and is a known fault. That words and names are shown when they may be is only tested.
- **Counts.** A post's totals count each staying member's reactions once, and a departing member's
  post has none. A thread's unread count is the posts after the reader's mark by other members who
  are staying. The counts in an inbox and a preview are only tested.
- **Repairing a thread,** given its posts in order, keeps each one that has content, and the parent
  of each one that it keeps. A page has only that thread's posts, each with its real parent and
  without a departing author's name. Which posts have content, and that the rest are dropped, is
  only tested.
- **Matching.** Each match has the same words in both texts, going by their hashes: at least 8 if
  it's unmarked, and 4 or the whole quotation if it's marked. Adding a match never changes who wrote
  a word first, though a quoted text can clear that beforehand. An unmarked match that reaches into
  hidden words has at least 16 of them, before its writer's clauses take up to three from each edge.
  The rest of matching is only tested, including which words are taken as hidden, what's matched of
  other people's messages, that every match is found, and whether it's certain.
- **Doubting a copy of short lines** leaves it hidden exactly when a certain copy would be, until
  there's a verdict. It isn't erased without one unless its own writer has gone. Which copies are
  doubted is only tested.

### Checked on every write
- No new text or dispute credits a passage to someone whose erasure has been through the texts.
- A new text is stored just as it was sent.
- A claim or an objection leaves its text just as readers saw it.
- A departure is canceled only by its member, and erasure doesn't begin before the grace period
  ends.
- An inbox has only what its member may read, a member's reactions are theirs to change, and nobody
  goes over their quota.

### Only tested
- **Crediting** is compared word by word with a plain model (src/crediting.tests), whose words never
  coincide and are plain ASCII. Repeated words, forms, the edges of pastes and altered quotations
  have random tests of their own. Other scripts have only examples.
- **The whole server** is compared with that model, in its replies and its files, while several
  members leave, dispute, cancel and are erased (src/together.tests). Other tests add races, crashes
  and disk faults.
- **That no route gives away a message or a departing member's words,** even by a count or a
  refusal, is tested with right and wrong guesses (src/guessing.tests). That leaves out the known
  faults and the guesses that are listed above.
