# Leaving a Forum Cleanly

This is an HTTP server for a support forum that a member can leave without leaving their words
behind. It removes those words from posts, nested quotations, pasted copies, private messages and
digests, and keeps everyone else's conversations readable. Anyone can join, and only members can
read it.

## How it works

As each title, post or message is written, the server works out who first wrote each passage of it.
That's called the passage's *credit*. A marked quotation says where its words are from, and a paste
is found by matching it with earlier texts:
- A match that has 16 of one member's words, with at least 50 letters, is a *long copy*. Those words
  are certainly that member's, unless they come from short lines, as a form's answers do.
- A shorter match of 8 words or more may be a coincidence, so it's a *doubt*: a passage whose writer
  a moderator has to decide if that member leaves. So is a long copy of short lines, or a quotation
  that was altered.
- An unmarked match of under 8 words is ignored.

A member can preview their removal, and then ask to leave. Their words and the doubts about them are
*hidden* at once, so that readers get `[removed]` in their place, and a grace period begins. During
it, they can cancel, or *claim* words of theirs that were missed. Others can *object* to losing
words that they say are their own. Each claim or objection becomes a doubt too, and a moderator's
*verdict* on a doubt is `keep` or `remove`.

When the grace period ends, the member's account and all that's certainly theirs are *erased* from
the server's files. A doubt stays on the disk until it has a verdict. NOTES.md has the exact rules.

## Running it

    stet build
    MODERATOR_NAME=mod MODERATOR_PASSWORD='a long secret' tmp/main

| Setting | Default | |
|-|-|-|
| `HOST`, `PORT` | 127.0.0.1, 8080 | Where it listens |
| `DATA` | data | The folder for its data |
| `GRACE_PERIOD` | 14 days | Such as `48h` or `30s` |
| `MODERATOR_NAME`, `MODERATOR_PASSWORD` | | Adds a moderator. To add another, restart with a new name |

In another shell:

    api=127.0.0.1:8080
    join() { curl -s $api/join -d "name=$1&password=a+long+password" | sed 's/.*"token":"\([^"]*\)".*/\1/'; }
    ann="Authorization: Bearer $(join ann)" bo="Authorization: Bearer $(join bo)"

    curl $api/threads -H "$ann" --json '{"title": "Sleep", "body": "I lie awake."}'
    curl $api/threads/1/posts -H "$bo" --json '{"body": "[quote=2]I lie awake.[/quote] Try tea."}'
    curl $api/departure/preview/changes -H "$ann"
    curl $api/departure -H "$ann" --json '{"password": "a long password"}'
    curl $api/threads/1 -H "$bo"               # Bo's post is "[quote=2][removed][/quote] Try tea."
    curl $api/departure -H "$ann" -X DELETE    # Everything is back.

## Routes

Bodies are JSON. All but `/join`, `/login` and `/healthz` need a bearer token. A list takes
`?limit=` and `?from=`, which is the `next` of the page before. In a text, `[quote=ID]…[/quote]`
quotes a title, a post or a message, and may be nested.

| Route | Body | |
|-|-|-|
| `POST /join`, `POST /login` | `name`, `password` | Returns a `token`, which `POST /logout` ends |
| `GET /threads` | | Newest first, with counts of posts and of unread posts |
| `POST /threads` | `title`, `body` | Returns its `id`, and its first `post` |
| `GET /threads/:id` | | Its posts in order, each with `reply_to` and its reaction totals |
| `POST /threads/:id/posts` | `body`, `reply_to` | Without `reply_to`, it replies to the first post |
| `PUT /threads/:id/read` | `through` | Marks it read up to that post |
| `PUT`, `DELETE /posts/:id/reactions/:kind` | | `like`, `thanks` or `hug` |
| `POST /messages` | `to`, `body` | Sends a private message to the member with that name |
| `GET /inbox`, `GET /sent` | | The inbox has messages and digests, and a count of unread items |
| `PUT /inbox/:id/read` | | |
| `PUT`, `DELETE /digest` | | Starts or stops a daily digest |
| `GET /departure/preview` | | Counts what leaving would remove |
| `GET /departure/preview/changes` | | Each text `before` and `after`, with its `doubtful` passages |
| `POST /departure` | `password` | Starts the grace period |
| `GET`, `DELETE /departure` | | Says when the grace period ends, or cancels |
| `POST /departure/claims` | `id`, `text`, `source` | Says that `id` has this `text` of mine, from my earlier `source` |
| `GET /departure/claims` | | Oldest first, each with its `id`, `text` and `verdict` |
| `GET /removals` | | My texts that will lose an unquoted passage unasked, each with its `body` and `grace_ends` |
| `POST /objections` | `id` | Puts those passages of that text before a moderator |

A claim's `text` is matched exactly with what I'd read if I stayed. Its words stay on view until a
moderator says `remove`. It's refused for the first of these that applies:
- 409 `not_leaving` outside my grace period.
- 404 if I can't read `id`, or didn't write `source`.
- 400 if `text` has a tag or a placeholder, or covers no word.
- 409 `not_first` if `source` isn't older than `id`, or if a member whose words it covers has all of
  its words in a row, where I can read them, in a text that's older than `source`.
- 409 `too_many` if I have 500 claims.

What I object to stays hidden until a moderator says `keep`, and on the disk until it's decided. An
objection gets 409 `leaving` if I'm leaving, 404 if the text isn't mine, or 409
`nothing_to_dispute`.

For moderators:

| Route | Body | |
|-|-|-|
| `GET /departures` | | Each is in `grace`, `erasing`, `awaiting_review` or `erased` |
| `GET /departures/:member/doubts` | | Each has an `id`, a `position` and a `reason`: `short_match`, `altered_quote`, `claim` or `objection` |
| `GET /doubts/:id/:position` | | One, with its `context` and the `original` that it's said to come from |
| `PUT /doubts/:id/:position` | `verdict` | `keep` as its writer's own words, or `remove` |
| `GET /departures/:member/verdicts` | | Each verdict as it was given, oldest first. It's still there once they're `erased` |

An entry in that record has the doubt's `id`, `position`, `reason` and `text`, the `verdict`, its
`moderator` and the time, `at`. Once the doubt has ended, its `text` has `[removed]` for words that
are erased or hidden, or are in other people's messages.

## Limits

### Guessing at hidden words
A new text is matched with hidden words only where it has 16 of one member's in a row, with 50
letters. That still lets these through:
- A shorter copy that's written after I ask to leave stays on view and on the disk for good. So does
  a whole text that's pasted with every sixteenth word changed, or broken up with tags.
- Someone who knows 15 of my hidden words in a row can confirm a guess at the next, and read on from
  there. Those may be a signature, or a form's questions that count as mine. Anyone can confirm a
  guess at 16 whole words.
- A short copy can be shown as a quotation of me, if it's part of a long copy of a text that's
  shown.
- Hidden words count toward the length of their line, so a copy of the shown words beside them can
  tell whether that line has 8 words, though not what they are.
- A right guess gets the same reply as a wrong one, but not in the same time. The server reads each
  text in which 8 of the guessed words in a row are wholly or partly hidden. With one account's
  whole 10 MB of those, a write took 0.1 to 0.2 s, and up to 0.9 s if each letter was a word.

### Guessing at messages
A text is matched with other people's messages only for whole clauses, with 16 of the sender's own
words and 50 letters. That still lets these through:
- Someone who knows 16 of the sender's words in a message can confirm a guess at the whole of the
  clause next to them, even if it quotes someone else. Those may be a signature, words that the
  sender also posted, or short questions that they pasted.
- If someone repeats 8 of a stranger's words in a message after he wrote them, his preview counts
  it. And if someone who can read a message repeats his guess at it, that can show it was right.
- Once a post quotes a message, anyone can mark words as that message's, and see that they're hidden
  when its sender leaves.

### Forms, and other words that agree by chance
An unmarked copy is certain only if its 16 words and 50 letters come from lines that have at least 8
words, both in the earlier text and where they were first written. That still lets these through:
- If the earlier member's words on such lines come to 16, the same words of mine are erased with
  them unasked, along with the short lines in the same match. They may have run a form's lines
  together, answered on the same lines as long questions, or been the first to post those questions.
- Answers that I put inside a marked quotation aren't protected, and nor is a text that was stored
  before this rule.
- If I paste 16 of someone's own words from long lines, a short quotation among them is certain too,
  whatever its lines were. Words that an older text has too, such as a form's, don't count for that.
- A real copy of a poem or a list takes a moderator's verdict, and is on the disk until then. So
  does a paste of a quotation that was cut into parts of under 8 words.

### Disputes
- I can claim only what I can read, so not a copy in other people's messages. Each text needs its
  own claim, and the moderator has to judge whether my source really has the words.
- I can't object to a claim that was upheld in my own text, and I'm not told of it. A moderator can
  still change that verdict, and I can object to a long copy that I made after it.
- I can't object to losing a pasted copy of an altered quotation. It isn't certainly by whoever
  altered it, so it isn't in my removals, though it's erased with them.
- Nobody is told of a removal or a claim. They have to look at `/removals` during the grace period.
- `not_first` takes an earlier text that has all of the claim's words, so it can be dodged by
  claiming one more word. The moderator isn't shown that earlier text.
- A claim searches the older texts of each member whose words it covers. That took 0.1 s for one
  account's whole 10 MB, and doesn't hold up other writers.
- Canceling discards every dispute at once, while other writers wait. With 440,000 objections, which
  is eight accounts' whole 10 MB, that took 3 s. It's allowed 60 s, and so is a verdict.
- Claims don't count toward my 10 MB. A server with 200 claims of 4,000 places each took 100 MB.

### The record of verdicts
- It keeps no copy of a doubt's words. So once a `remove` is carried out, it says who decided and
  where, but not what the words were.
- Verdicts from before there were records have no entries.
- A page of 200 entries about the largest claims took 0.4 s.
- Entries aren't limited, and take about 100 bytes of memory each. Canceling discards them while
  other writers wait, which took 6 s for 1,760,000, out of the 60 s that it's allowed.

### Other limits
- Nobody can always tell whose the words at the edge of a paste are, if the paster's clause goes on
  outside it. So up to three of mine may stay on view at each edge when I leave. If four or more of
  the paster's own words agree with how my text went on, they're still erased with me.
- A pasted copy with every eighth word changed isn't found at all, and stays on view unless it's
  claimed.
- Up to three words of mine stay on view if they're cut from someone's quotation of me, and marked
  only as a quotation of that person.
- A quotation of my post can still go with someone who repeated me before I posted it, if it has
  under 8 of my words in a row.
- The store's limit of 64 MiB on one change is off for every write. Canceling can need more, and the
  store has only one setting for all changes. A request's body is still limited to 128 KiB.
- The server erases only its own data folder, and not backups.
- Neither joining nor the rate of writing is limited, beyond the library's limit on sign-ups. A 20
  KB quotation that's crafted to be slow holds up other writers for 0.2 s, and the server stops a
  slower write at about 1 s.
- Everything is kept in memory, at about 50 bytes a word. 50,000 posts took 300 MB, and one account
  can take up about 110 MB, or 370 MB with messages in which each letter is a clause.
- Each verdict that comes after the grace period rewrites the whole store. 1,000 of them on a 15 MB
  store wrote 15 GB.

## What's proved, and what's only tested

### Proved
A passage's *credit* says whose words it is. A member is *away* from when they ask to leave, unless
they cancel, and has *gone* once their erasure has begun.

These gaps apply to the whole list:
- **Giving the credits, and finding what a claim covers, is only tested,** apart from the last two
  items. So a wrong credit can hide, show or erase the wrong words with every proof intact, as in
  bugs 2, 4 and 9 of REVIEWS.md.
- **A copy of claimed words loses its earlier credit once the claimant has gone.** The proofs then
  no longer protect whoever had those words before. Their doubt can vanish without a verdict, and
  the words can come back on view (bug 3).
- Which items a page lists, and in what order, is only tested. So are the words in a claim's `text`.
- The proofs are about calls that return, and take the store's word for what its tables do.

With those gaps, this is proved:
- **What's hidden.** A passage that's surely a member's is hidden exactly while they're away. One
  that's in doubt for them, or has been objected to, is hidden while they're away unless a moderator
  keeps it for a writer who is staying. If it's in doubt for two members, it has to be kept for each
  one who is away. An altered quotation is also hidden while whoever altered it is away. An upheld
  claim hides just the bytes that it covers, while its member is away. Everything else is shown.
  Telling whether a claim has left more than spaces is only tested.
- **The text that a reader gets** has every shown passage and tag, byte for byte and in order, and
  `[removed]` for the rest. Placeholders with only spaces between them may be merged into one. The
  text doesn't depend on what the hidden passages say. Cutting a passage at the placeholders that a
  claim left in it is only tested.
- **The routes.** Each title and body in the list of threads, a thread, the inbox with its digests,
  the sent messages and the removals is that text. The preview has only texts that its member may
  read, as they'd be if that member alone stayed or left. A moderator's doubts have only the
  doubtful passages and the claims of members who are away. A doubt's `context` and `original` come
  only from texts that the moderator may read. The first is as readers see it, and the second as if
  its author had stayed.
- **Disputes.** A claim is accepted only in its member's grace period, about a text that they may
  read, from an older one of theirs. An objection is accepted only from a text's own author, who is
  staying. Neither changes a stored text or a verdict. The other refusals, and that a fair dispute
  is accepted, are only tested.
- **What's erased.** No route or job removes a passage, or part of one, unless the member who is
  credited with writing it first has gone, or a moderator said to remove it for someone who has. If
  it's in doubt for a member and its writer hasn't gone, it always takes that verdict to be erased
  for them. No stored word is ever altered, and no post ever moves.
- **That erasure misses no text.** Once a member's erasure has been through the texts, all that's
  still credited to them is undecided doubts, whatever others do meanwhile or later. Every verdict
  on their claims has then been carried out. This holds for a store that began empty, and relies on
  the first of the checks below. That erasure does finish, and that the erased words then leave the
  files, is only tested.
- **Canceling** succeeds exactly when the grace period is still running. It removes that member's
  departure, claims and record, and the objections and verdicts about them, in copies too. It
  changes nothing else, including the disputes, verdicts and records about anyone else. That its
  route does just that is only tested.
- **Verdicts.** Only a moderator gives one. No route or job discards one while its doubt and its
  departure stand.
- **The record.** Each verdict that's accepted, even the same one again, adds one entry for each
  member who is away and has that doubt, and no others. It's numbered next in their record, and has
  the verdict, the caller and the time. No route or job gives or changes a verdict without an entry,
  alters an entry, or drops one while its departure stands. An entry's `reason`, and that the route
  accepts and gives the verdict that was sent, are only tested.
- **Reading a record.** A page has only that member's entries, without the name of a moderator who
  is away. Once a doubt has ended, its entry has words only from a text that this moderator may
  read, and a passage is as readers see it. **That a claim's entry leaves out hidden words isn't
  proved,** and it can show them (bug 5). That words are shown when they may be, and the moderator's
  name, are only tested.
- **Counts.** A post's totals count each reaction by a staying member once, and a departing member's
  post has none. A thread's unread count is the posts after the reader's mark by other members who
  are staying. The inbox's unread count, and the preview's counts, are only tested.
- **Repairing a thread,** given its posts in order, keeps each one that has content, and the parent
  of each one that it keeps. A page of a thread has only its own posts, each with its real parent
  and without a departing author's name. Which posts have content, and that the rest are dropped, is
  only tested.
- **Matching.** Each match that's found has the same words in both texts, going by their hashes: at
  least 8 if it's unmarked, and 4 or the whole quotation if it's marked. Adding a match never
  changes who wrote a word first, but a quoted text can clear that beforehand, and when it does is
  only tested. An unmarked match that reaches into a stretch of hidden words has at least 16 of
  them, before its writer's own clauses take at most three from each edge. Only tested are which
  stretches are taken as hidden, the 50 letters, what's matched of other people's messages, that
  quoting a guess confirms nothing, that every match is found, and whether it counts as certain or
  doubtful.
- **Doubting a copy of short lines** leaves it hidden exactly when a certain copy would be, until
  there's a verdict. It isn't erased without one unless its own writer has gone. Which copies are
  doubted is only tested.

### Checked on every write
- No new text or dispute credits a passage to someone whose erasure has been through the texts.
- A new text is stored just as it was sent.
- A claim or an objection leaves its text just as readers saw it.
- A departure is canceled only by its member, and erasure doesn't begin before the grace period
  ends.
- An inbox has only what its member may read, a member's reactions are theirs to change, and nobody
  goes over their quota.

### Only tested
- **Crediting** is compared word by word with a plain model (src/crediting.tests), on parts of
  posts, altered and nested quotations, matches on both sides of each threshold, short lines, late
  copies, messages, verdicts, claims and objections. The model's words never coincide and are plain
  ASCII. Repeated words, forms, answers that agree by chance, quotations that are altered in the
  same way, a writer's own punctuation and sentences, other people's repeats and quotations of
  messages have drawn tests of their own. Other scripts have only examples.
- **The whole server** is compared with that model while several members leave, cancel and are
  erased (src/together.tests). That covers placeholders, counts, inboxes, digests, previews, doubts,
  disputes, records and what's in the files. Other tests add races, crashes and disk faults.
- **That no route gives away a message or a departing member's words,** even by a count, a refusal,
  a claim or what's stored for a guess at them (src/guessing.tests). That leaves out the guesses
  that the limits above let through, and the time that a write takes.
