import json
import server/scenarios {
  anonymous, checkpoint, count_files_containing, day, kill, move_clock, start, stored_rows, wait,
}
import ./scene {
  bodies, departure_state, end_grace_period, judge, long_passage, message, reply, short_passage,
  sign_up, start_leaving, start_thread, with_server,
}

with scenarios

test "after the grace period no file has the member's words or name, and readers see no change" {
  with_server(() => {
    since = checkpoint()
    (ann, bo) = (sign_up("annabel"), sign_up("bo"))
    body = json.object().put("title", "Insomnia").put("body", "Terrified. {long_passage}").finish()
    thread = ann.with_header("idempotency-key", "k").post("/threads", body).int_at("id")
    _ = reply(bo, thread, "[quote=2]Terrified.[/quote] Chamomile helps. {long_passage}")
    start_leaving(ann)
    during = bo.get("/threads/{thread}").body
    secrets = ["annabel", "Insomnia", "Terrified", "diagnosis"]
    expect secrets.all(text => count_files_containing(text) > 0)
    expect departure_state() == "grace"

    end_grace_period()
    expect departure_state() == "erased"
    expect secrets.all(text => count_files_containing(text) == 0 and not since.was_logged(text))
    expect count_files_containing("Chamomile helps.") > 0
    expect ann.delete("/departure").status() == 401

    kill()
    start([])
    expect bo.get("/threads/{thread}").body == during

    // Someone who takes the name doesn't get the posts.
    _ = sign_up("annabel")
    expect bo.get("/threads/{thread}").body == during
  })
}

test "a doubtful passage waits for a moderator, even after the grace period" {
  with_server(() => {
    (ann, bo) = (sign_up("ann"), sign_up("bo"))
    (thread, first) = start_thread(ann, "Hi", "Awful day. {short_passage}")
    _ = reply(bo, thread, "[quote={first}]Dreadful time.[/quote] {short_passage}")
    start_leaving(ann)
    end_grace_period()
    expect departure_state() == "awaiting_review"
    expect bodies(bo, thread)[1] == "[quote={first}][removed][/quote] [removed]"
    expect count_files_containing("Awful") == 0 and count_files_containing("Dreadful") > 0

    judge(["remove", "keep"])
    wait(10s)
    expect departure_state() == "erased" and count_files_containing("Dreadful") == 0
    expect bodies(bo, thread)[1] == "[quote={first}][removed][/quote] {short_passage}"

    // What was kept is Bo's now, so it goes when he does.
    start_leaving(bo)
    end_grace_period()
    expect count_files_containing("my family") == 0
  })
}

test "a member who has many copies is swept in batches, and stays gone if the clock goes back" {
  with_server(() => {
    (ann, bo) = (sign_up("ann"), sign_up("bo"))
    (thread, _) = start_thread(ann, "Hi", long_passage)
    for _ in 0..8 { _ = reply(bo, thread, "{long_passage} {"-".repeat(19_000)}") }
    start_leaving(ann)
    end_grace_period()
    expect count_files_containing("diagnosis") == 0

    move_clock(-48h)
    expect anonymous().post("/login", "name=ann&password=ann+password", :form).status() == 401
    expect departure_state() == "erased"
  })
}

test "whatever fails during erasure, it finishes, and other people's words are kept" {
  set_time_limit(5m)
  with_server(() => {
    (ann, bo) = (sign_up("ann"), sign_up("bo"))
    (thread, _) = start_thread(ann, "Hi", long_passage)
    _ = reply(bo, thread, "Before. {long_passage} After.")
    start_leaving(ann)

    simulate(() => end_grace_period())
    expect scenarios.becomes_true(15m, () => count_files_containing("diagnosis") == 0)
    expect bodies(bo, thread) == ["[removed]", "Before. [removed] After."]
  })
}

test "two members who each have several batches of rows are erased together" {
  set_time_limit(120s)
  with_server(() => {
    (ann, bo, cy) = (sign_up("ann"), sign_up("bo"), sign_up("cy"))
    (thread, first) = start_thread(ann, "Hi", "Terrified.")
    second = reply(bo, thread, "[quote={first}]Terrified.[/quote] Sleepless.")
    for i in 0..=batch_rows {
      post = reply(cy, thread, "[quote={second}]Terrified. Sleepless.[/quote] Tea {i}")
      for client in [ann, bo] {
        expect client.put("/posts/{post}/reactions/hug", "").status() == 204
        _ = message(cy, client.name, "Stay")
      }
    }

    for client in [ann, bo] { start_leaving(client) }
    during = cy.get("/threads/{thread}?limit=200").body
    end_grace_period()
    expect count_files_containing("Terrified") + count_files_containing("Sleepless") == 0
    expect stored_rows("reactions").is_empty() and stored_rows("inboxes").is_empty()
    expect cy.get("/threads/{thread}?limit=200").body == during
  })
}

test "whatever fails while two members are erased, their verdicts are carried out" {
  set_time_limit(5m)
  with_server(() => {
    (ann, bo, cy) = (sign_up("ann"), sign_up("bo"), sign_up("cy"))
    (thread, first) = start_thread(ann, "Hi", "Terrified. {short_passage}")
    second = reply(bo, thread, "Sleepless. {short_passage}")
    _ = reply(cy, thread, "[quote={first}]Dreadful[/quote] [quote={second}]Sleepless.[/quote]")
    _ = reply(cy, thread, "[quote={first}]Chamomile[/quote]")
    start_leaving(ann)
    judge(["keep", "remove", "keep"])
    start_leaving(bo)

    simulate(() => end_grace_period())
    secrets = ["Terrified", "Sleepless", "Dreadful", "my family"]
    expect scenarios.becomes_true(15m, () => secrets.all(text => count_files_containing(text) == 0))
    expect bodies(cy, thread) == [
      "[removed]",
      "[quote={first}][removed][/quote] [quote={second}][removed][/quote]",
      "[quote={first}]Chamomile[/quote]",
    ]
  })
}
