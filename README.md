# Leaving a Forum Cleanly

An HTTP forum that removes a departing member's words from posts, nested quotations, pasted copies,
messages and digests, and keeps everyone else's conversations readable.

As each text is written, the server works out who first wrote each part of it. A member can preview
their removal. Asking to leave hides their words at once, and sends doubtful passages to a
moderator. They can cancel during the grace period. After it, their account and words are erased
from the server's files. NOTES.md has the details, and the open questions.

## Running it

    stet build
    MODERATOR_NAME=mod MODERATOR_PASSWORD='a long secret' tmp/main

| Setting | Default | |
|-|-|-|
| `HOST`, `PORT` | 127.0.0.1, 8080 | Where it listens |
| `DATA` | data | The folder for its data |
| `GRACE_PERIOD` | 14 days | Such as `48h` or `30s` |
| `MODERATOR_NAME`, `MODERATOR_PASSWORD` | | Adds a moderator. To add another, restart with a new name |

In another shell:

    api=127.0.0.1:8080
    join() { curl -s $api/join -d "name=$1&password=a+long+password" | sed 's/.*"token":"\([^"]*\)".*/\1/'; }
    ann="Authorization: Bearer $(join ann)" bo="Authorization: Bearer $(join bo)"

    curl $api/threads -H "$ann" --json '{"title": "Sleep", "body": "I lie awake."}'
    curl $api/threads/1/posts -H "$bo" --json '{"body": "[quote=2]I lie awake.[/quote] Try tea."}'
    curl $api/departure/preview/changes -H "$ann"
    curl $api/departure -H "$ann" --json '{"password": "a long password"}'
    curl $api/threads/1 -H "$bo"               # Bo's post is "[quote=2][removed][/quote] Try tea."
    curl $api/departure -H "$ann" -X DELETE    # Everything is back.

## Routes

Bodies are JSON. All but `/join`, `/login` and `/healthz` need a bearer token. A list takes
`?limit=` and `?from=`, which is the `next` of the page before. In a text, `[quote=ID]…[/quote]`
quotes a title, a post or a message, and may be nested.

| Route | Body | |
|-|-|-|
| `POST /join`, `POST /login` | `name`, `password` | Returns a `token`, which `POST /logout` ends |
| `GET /threads` | | Newest first, with counts of posts and of unread posts |
| `POST /threads` | `title`, `body` | Returns its `id`, and its first `post` |
| `GET /threads/:id` | | Its posts in order, each with `reply_to` and its reaction totals |
| `POST /threads/:id/posts` | `body`, `reply_to` | Without `reply_to`, it replies to the first post |
| `PUT /threads/:id/read` | `through` | Marks it read up to that post |
| `PUT`, `DELETE /posts/:id/reactions/:kind` | | `like`, `thanks` or `hug` |
| `POST /messages` | `to`, `body` | Sends a private message to the member with that name |
| `GET /inbox`, `GET /sent` | | The inbox has messages and digests, and a count of unread items |
| `PUT /inbox/:id/read` | | |
| `PUT`, `DELETE /digest` | | Starts or stops a daily digest |
| `GET /departure/preview` | | Counts what leaving would remove |
| `GET /departure/preview/changes` | | Each text `before` and `after`, with its `doubtful` passages |
| `POST /departure` | `password` | Starts the grace period |
| `GET`, `DELETE /departure` | | Says when the grace period ends, or cancels |

For moderators:

| Route | Body | |
|-|-|-|
| `GET /departures` | | Each is in `grace`, `erasing`, `awaiting_review` or `erased` |
| `GET /departures/:member/doubts` | | Its doubtful passages, each with an `id` and a `position` |
| `GET /doubts/:id/:position` | | One, with its `context` and the `original` that it claims to quote |
| `PUT /doubts/:id/:position` | `verdict` | `keep` as its writer's own words, or `remove` |

Everything is kept in memory, at about 50 bytes a word. 50,000 posts took 300 MB.

## What's proved, and what's only tested

These are proved of the passages as they've been credited. **Crediting them, by finding quotations
and copies, is only tested,** with examples and against a model.
- A passage that's surely a member's is hidden exactly while that member is leaving or gone. A
  doubtful one is hidden if they wrote it first or it claims to quote them, unless a moderator keeps
  it for a writer who is staying. Every other passage is shown unchanged and in its place.
- Erasing a text removes a passage only if its first writer has gone, or a moderator said to remove
  it for someone who has. A doubtful one whose writer hasn't gone always takes that verdict. All that
  it leaves of someone who has gone is undecided doubts.
- Canceling succeeds exactly when the grace period is still running. It removes that member's
  departure and verdicts, and touches no other table.
- Given a thread's posts in order, repairing it keeps each one that has content, and the parent of
  each one that it keeps. Which posts have content is only tested.

These are checked on every write: a text's passages add up to just what was sent, posts never move,
a stored passage changes only if it credits someone who has gone, and an inbox has only what its
member may read.

The rest is only tested. That includes placeholders, the preview, reaction totals, unread counts,
digests, who may read what, and that erasure reaches every text and every file, even through crashes
and disk faults.
