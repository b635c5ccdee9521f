import tasks
import server/scenarios { day, kill, start, stored_rows, TestClient, wait }
import ./scene {
  bodies, departure_state, long_passage, message, moderator, reply, send_verdict, sign_up,
  start_leaving, start_thread, with_server,
}

with scenarios

test "leaving hides a member's words everywhere, and canceling brings them back" {
  with_server(() => {
    (ann, bo, cy) = (sign_up("ann"), sign_up("bo"), sign_up("cy"))
    (thread, first) = start_thread(ann, "Can't sleep", "Help! {long_passage}")
    quoting = "[quote={first}]Help![/quote] Try  tea."
    second = reply(bo, thread, quoting)
    _ = reply(cy, thread, "[quote={second}]{quoting}[/quote]\nShe said \"{long_passage}\" too")
    before = cy.get("/threads/{thread}").body

    start_leaving(ann)
    kill()
    start([])
    hidden = "[quote={first}][removed][/quote] Try  tea."
    expect bodies(cy, thread)
      == ["[removed]", hidden, "[quote={second}]{hidden}[/quote]\nShe said \"[removed]\" too"]
    for path in ["/threads", "/threads/{thread}"] {
      expect not cy.get(path).contains("sleep") and not cy.get(path).body.contains("ann")
    }

    wait(day * 13)
    expect ann.get("/departure").text_at("grace_ends").starts_with("2027-03-15T09:00")
    expect ann.delete("/departure").status() == 204
    expect cy.get("/threads/{thread}").body == before
    expect ann.get("/departure").status() == 404 and ann.delete("/departure").status() == 404
  })
}

test "what someone else wrote first stays, even in the departing member's post" {
  with_server(() => {
    (ann, bo) = (sign_up("ann"), sign_up("bo"))
    (thread, first) = start_thread(bo, "Tips", "Walk daily. {long_passage}")
    _ = reply(ann, thread, "[quote={first}]Walk daily.[/quote] And: {long_passage} Thanks!")

    start_leaving(ann)
    expect bodies(bo, thread) == [
      "Walk daily. {long_passage}",
      "[quote={first}]Walk daily.[/quote] [removed] {long_passage} [removed]",
    ]
  })
}

test "a copy that's made during the grace period is hidden too" {
  with_server(() => {
    (ann, bo) = (sign_up("ann"), sign_up("bo"))
    _ = start_thread(ann, "Hi", long_passage)
    start_leaving(ann)
    (thread, _) = start_thread(bo, "Saved", "Look: {long_passage}")
    expect bodies(bo, thread) == ["Look: [removed]"]

    expect ann.delete("/departure").status() == 204
    expect bodies(bo, thread) == ["Look: {long_passage}"]
  })
}

test "leaving takes the password, happens once, and stops the member from writing" {
  with_server(() => {
    ann = sign_up("ann")
    expect ann.post("/departure", `{"password":"a wrong guess"}`).status() == 403
    start_leaving(ann)
    expect ann.post("/departure", `{"password":"ann password"}`).text_at("error") == "leaving"
    expect ann.post("/threads", `{"title":"Bye","body":"Bye"}`).text_at("error") == "leaving"
  })
}

test "a grace period that has begun isn't changed by a restart with another setting" {
  with_server(() => {
    start(["GRACE_PERIOD=1h"])
    ann = sign_up("ann")
    start_leaving(ann)
    grace_ends = ann.get("/departure").text_at("grace_ends")

    start(["GRACE_PERIOD=1s"])
    wait(2s)
    expect departure_state() == "grace"
      and ann.get("/departure").text_at("grace_ends") == grace_ends
    expect ann.delete("/departure").status() == 204
  })
}

test "a departing member's post stays as a placeholder only where a reply needs it" {
  with_server(() => {
    (ann, bo) = (sign_up("ann"), sign_up("bo"))
    (thread, _) = start_thread(bo, "Hi", "one")
    unanswered = reply(ann, thread, "two")
    _ = reply(ann, thread, "three", to: unanswered)
    answered = reply(ann, thread, "five", to: reply(ann, thread, "four"))
    _ = reply(bo, thread, "six", to: answered)
    (alone, _) = start_thread(ann, "Anyone?", "seven")

    start_leaving(ann)
    expect bodies(bo, thread) == ["one", "[removed]", "[removed]", "six"]
    shown = bo.get("/threads/{thread}")
    expect shown.int_at("posts.3.reply_to") == answered and shown.int_at("posts.2.id") == answered
    expect shown.json_at("posts.2.author") == "null"

    listed = bo.get("/threads")
    expect listed.int_at("threads.size") == 1 and listed.int_at("threads.0.posts") == 4
    expect bo.get("/threads/{alone}").status() == 404
  })
}

test "a thread stays if its title has someone else's words" {
  with_server(() => {
    (ann, bo) = (sign_up("ann"), sign_up("bo"))
    _ = start_thread(bo, "Hi", long_passage)
    (thread, _) = start_thread(ann, "Re: {long_passage}", "Same here")
    start_leaving(ann)
    expect bo.get("/threads/{thread}").text_at("title") == "[removed] {long_passage}"
  })
}

// Every reply that these members and a moderator can get about thread 1.
fn all_replies(clients: [TestClient]) -> List<Text> {
  paths = ["/threads", "/threads/1", "/inbox", "/sent", "/departure/preview/changes"]
  clients.flat_map(client => paths.map(path => client.get(path).body))
    + [moderator().get("/departures").body]
}

test "canceling restores every reply, and leaves another departure and its verdicts alone" {
  with_server(() => {
    (ann, bo, cy) = (sign_up("ann"), sign_up("bo"), sign_up("cy"))
    (thread, first) = start_thread(ann, "Hi", long_passage)
    second = reply(bo, thread, "[quote={first}]Altered[/quote] Mine.")
    third = reply(cy, thread, "[quote={second}]Changed[/quote] [quote={first}]Edited[/quote]")
    for client in [ann, bo, cy] {
      _ = message(client, "cy", long_passage)
      expect client.put("/posts/{third}/reactions/hug", "").status() == 204
    }

    start_leaving(bo)
    expect send_verdict(moderator(), "/doubts/{third}/1", "keep") == 204
    before = all_replies([ann, bo, cy])

    start_leaving(ann)
    expect send_verdict(moderator(), "/doubts/{third}/4", "remove") == 204
    expect bodies(cy, thread)[1]
      == "[quote={second}]Changed[/quote] [quote={first}][removed][/quote]"
    expect ann.delete("/departure").status() == 204
    expect all_replies([ann, bo, cy]) == before
  })
}

test "a verdict that races with a cancellation is never left behind" {
  with_server(() => {
    (ann, bo, cy, mod) = (sign_up("ann"), sign_up("bo"), sign_up("cy"), moderator())
    (thread, first) = start_thread(ann, "Hi", "Hello")
    post = reply(cy, thread, "[quote={first}]Altered[/quote]")
    start_leaving(ann)

    requests = [
      ann.new_request("DELETE", "/departure", ""),
      mod.new_request("PUT", "/doubts/{post}/1", `{"verdict":"remove"}`),
      bo.new_request("POST", "/departure", `{"password":"bo password"}`),
    ]

    statuses = simulate(only: [], () => tasks.map_index(3, i => requests[i].send().status()))
    expect statuses is [204, 204 | 404, 201] and stored_rows("verdicts").is_empty()
    expect stored_rows("records").is_empty()
    expect bodies(cy, thread) == ["Hello", "[quote={first}]Altered[/quote]"]
  })
}
