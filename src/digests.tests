import server/scenarios { count_files_containing, day, move_clock, stored_rows, wait }
import ./scene {
  end_grace_period, message, reply, sign_up, start_leaving, start_thread, with_server,
}

with scenarios

fn next_day() {
  move_clock(day)
  wait(5s)
}

test "a digest has the day's ten newest posts by other people" {
  with_server(() => {
    (ann, bo) = (sign_up("ann"), sign_up("bo"))
    (thread, _) = start_thread(ann, "Hi", "Before")
    expect bo.put("/digest", "").status() == 204
    for i in 1..=11 { _ = reply(ann, thread, "Post {i}") }
    _ = reply(bo, thread, "Mine")
    _ = message(ann, "ann", "Private")

    next_day()
    next_day()
    shown = bo.get("/inbox")
    expect shown.int_at("items.size") == 1 and shown.int_at("items.0.entries.size") == 10
    expect shown.text_at("items.0.entries.0.body") == "Post 2"
    expect shown.text_at("items.0.entries.9.body") == "Post 11"
    expect shown.int_at("items.0.entries.0.thread") == thread

    expect bo.delete("/digest").status() == 204
    _ = reply(ann, thread, "After")
    next_day()
    expect bo.get("/inbox").body == shown.body
  })
}

test "a departing member's words leave old digests, and one that had nothing else is dropped" {
  with_server(() => {
    (ann, bo, cy) = (sign_up("ann"), sign_up("bo"), sign_up("cy"))
    for client in [ann, cy] { _ = client.put("/digest", "") }
    (thread, first) = start_thread(ann, "Hi", "Terrified.")
    _ = reply(bo, thread, "[quote={first}]Terrified.[/quote] Call me.")
    next_day()
    _ = reply(ann, thread, "Thanks.")

    // This digest is sent during the grace period.
    start_leaving(ann)
    next_day()
    during = cy.get("/inbox")
    expect during.int_at("unread") == 1 and during.int_at("items.size") == 1
    expect during.int_at("items.0.entries.size") == 1
    expect during.text_at("items.0.entries.0.body") == "[quote={first}][removed][/quote] Call me."

    _ = ann.delete("/departure")
    expect cy.get("/inbox").int_at("unread") == 2
    expect cy.get("/inbox").text_at("items.0.entries.0.body") == "Thanks."

    start_leaving(ann)
    end_grace_period()
    expect cy.get("/inbox").body == during.body and count_files_containing("Terrified") == 0
    expect stored_rows("subscriptions").size == 1
  })
}
