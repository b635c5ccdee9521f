# Leaving a Forum Cleanly

An HTTP forum that removes a departing member's words from posts, nested quotations, pasted copies,
messages and digests, and keeps everyone else's conversations readable.

As each text is written, the server works out who first wrote each part of it. A member can preview
their removal. Asking to leave hides their words at once, and sends doubtful passages to a
moderator. They can cancel during the grace period. After it, their account and words are erased
from the server's files. NOTES.md has the details, and the open questions.

## Running it

    stet build
    MODERATOR_NAME=mod MODERATOR_PASSWORD='a long secret' tmp/main

| Setting | Default | |
|-|-|-|
| `HOST`, `PORT` | 127.0.0.1, 8080 | Where it listens |
| `DATA` | data | The folder for its data |
| `GRACE_PERIOD` | 14 days | Such as `48h` or `30s` |
| `MODERATOR_NAME`, `MODERATOR_PASSWORD` | | Adds a moderator. To add another, restart with a new name |

In another shell:

    api=127.0.0.1:8080
    join() { curl -s $api/join -d "name=$1&password=a+long+password" | sed 's/.*"token":"\([^"]*\)".*/\1/'; }
    ann="Authorization: Bearer $(join ann)" bo="Authorization: Bearer $(join bo)"

    curl $api/threads -H "$ann" --json '{"title": "Sleep", "body": "I lie awake."}'
    curl $api/threads/1/posts -H "$bo" --json '{"body": "[quote=2]I lie awake.[/quote] Try tea."}'
    curl $api/departure/preview/changes -H "$ann"
    curl $api/departure -H "$ann" --json '{"password": "a long password"}'
    curl $api/threads/1 -H "$bo"               # Bo's post is "[quote=2][removed][/quote] Try tea."
    curl $api/departure -H "$ann" -X DELETE    # Everything is back.

## Routes

Bodies are JSON. All but `/join`, `/login` and `/healthz` need a bearer token. A list takes
`?limit=` and `?from=`, which is the `next` of the page before. In a text, `[quote=ID]…[/quote]`
quotes a title, a post or a message, and may be nested.

| Route | Body | |
|-|-|-|
| `POST /join`, `POST /login` | `name`, `password` | Returns a `token`, which `POST /logout` ends |
| `GET /threads` | | Newest first, with counts of posts and of unread posts |
| `POST /threads` | `title`, `body` | Returns its `id`, and its first `post` |
| `GET /threads/:id` | | Its posts in order, each with `reply_to` and its reaction totals |
| `POST /threads/:id/posts` | `body`, `reply_to` | Without `reply_to`, it replies to the first post |
| `PUT /threads/:id/read` | `through` | Marks it read up to that post |
| `PUT`, `DELETE /posts/:id/reactions/:kind` | | `like`, `thanks` or `hug` |
| `POST /messages` | `to`, `body` | Sends a private message to the member with that name |
| `GET /inbox`, `GET /sent` | | The inbox has messages and digests, and a count of unread items |
| `PUT /inbox/:id/read` | | |
| `PUT`, `DELETE /digest` | | Starts or stops a daily digest |
| `GET /departure/preview` | | Counts what leaving would remove |
| `GET /departure/preview/changes` | | Each text `before` and `after`, with its `doubtful` passages |
| `POST /departure` | `password` | Starts the grace period |
| `GET`, `DELETE /departure` | | Says when the grace period ends, or cancels |

For moderators:

| Route | Body | |
|-|-|-|
| `GET /departures` | | Each is in `grace`, `erasing`, `awaiting_review` or `erased` |
| `GET /departures/:member/doubts` | | Its doubtful passages, each with an `id` and a `position` |
| `GET /doubts/:id/:position` | | One, with its `context` and the `original` that it claims to quote |
| `PUT /doubts/:id/:position` | `verdict` | `keep` as its writer's own words, or `remove` |

Everything is kept in memory, at about 50 bytes a word. 50,000 posts took 300 MB.

## What's proved, and what's only tested

### Proved
All of this starts from the credits that say whose each passage is. **Giving those credits is only
tested,** apart from the last item. So a wrong credit can hide or erase the wrong words with every
proof intact. The proofs are about calls that return, and take the store's word for what its tables
do.

- **What's hidden.** A passage that's surely a member's is hidden exactly while that member is
  leaving or gone. A doubtful one is hidden if they wrote it first or it claims to quote them, unless
  a moderator keeps it for a writer who is staying. Every other passage is shown.
- **The text that a reader gets** has every shown passage and tag, byte for byte and in order, and
  `[removed]` for the rest. All that's left out is spaces and placeholders that run from one
  placeholder through another. No such text depends on what a departing member's hidden words are.
- **The routes.** Each title and body in the list of threads, a thread, the inbox with its digests,
  and the sent messages is that text. The preview has only texts that its member may read, as they'd
  be if that member alone stayed or left. A moderator gets the doubtful passages of members who are
  away. If they may read them, they also get the text around one as readers see it, and the text that
  it misquotes as if its author had stayed. Which items a page lists is only tested.
- **What's erased.** No route or job removes a passage unless its first writer has gone, or a
  moderator said to remove it for someone who has. A doubtful one whose writer hasn't gone always
  takes that verdict. No stored word is ever altered, and no post ever moves.
- **That erasure misses no text.** Once a member's sweep is over, all that any stored text has of
  theirs is undecided doubts, whatever others write, decide, cancel or erase, meanwhile or later. This
  holds for a store that began empty, and relies on the first check below. That a sweep does end, and
  that the old rows then leave the files, is only tested.
- **Canceling** succeeds exactly when the grace period is still running. It removes that member's
  departure and verdicts, and changes nothing else, including the verdicts about anyone else. That its
  route does just that is only tested. No route or job discards a verdict while its doubt and its
  departure stand, and only a moderator gives one.
- **Counts.** A post's totals count each reaction by a staying member once, and a departing member's
  post has none. A thread's unread count is the posts after the reader's mark by other members who
  are staying. The inbox's unread count, and the preview's counts, are only tested.
- **Repairing a thread,** given its posts in order, keeps each one that has content, and the parent of
  each one that it keeps. A page of a thread has only its own posts, each with its real parent and
  without a departing author's name. Which posts have content is only tested.
- **Matching.** Each match that's found has the same words in both texts, going by their hashes: at
  least 8 if it's unmarked, and 4 or the whole quotation if it's marked. A later match never changes
  who wrote a word first. That every match is found, and what credit it leads to, is only tested.

### Checked on every write
- A new text has no passage of someone whose sweep is over, and its pieces add up to just what was
  sent.
- A departure is canceled only by its member, and erasure doesn't begin before the grace period ends.
- An inbox has only what its member may read, a member's reactions are theirs to change, and nobody
  goes over their quota.

### Only tested
- **Crediting** is compared word by word with a plain model (src/crediting.tests), on parts of posts,
  altered and nested quotations, matches on both sides of each threshold, messages and verdicts. The
  model's words never coincide and are plain ASCII. Repeated words, answers that agree by chance,
  quotations that are altered in the same way and a writer's own punctuation have drawn tests of their
  own. Other scripts have only examples.
- **The whole server** is compared with that model while several members leave, cancel and are erased
  (src/together.tests). That covers placeholders, counts, inboxes, digests, previews, doubts and what's
  in the files. Other tests add races, crashes and disk faults.
- **That no route gives away a message or a departing member's words,** even by a count, a refusal or
  what's stored for a guess at them (src/guessing.tests). That leaves out a guess beside enough known
  words to make a long copy, which can be confirmed.
