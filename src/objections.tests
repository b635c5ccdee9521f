import server/scenarios { day, move_clock, TestClient }
import ./scene {
  end_grace_period, greeting, long_passage, message, reply, short_passage, sign_up, start_leaving,
  start_thread, with_server,
}

with scenarios

// The id and the body of each.
fn removals(client: TestClient) -> List<(Int, Text)> {
  listed = client.get("/removals")
  List.filled_by(listed.int_at("removals.size"), i => {
    (listed.int_at("removals.{i}.id"), listed.text_at("removals.{i}.body"))
  })
}

test "my removals are my texts with a certain, unquoted passage of someone in their grace period" {
  with_server(() => {
    (ann, bo, cy) = (sign_up("ann"), sign_up("bo"), sign_up("cy"))
    _ = start_thread(ann, "Hi", "{greeting} {short_passage}")
    post = reply(bo, 1, "[quote=2]Welcome[/quote] Hello. {greeting}")
    (title, _) = start_thread(bo, greeting, short_passage)
    sent = message(bo, "cy", "Look: {greeting}")
    _ = reply(cy, 1, "[quote={post}][quote=2]Welcome[/quote] Hello. {greeting}[/quote]")
    expect removals(bo).is_empty()

    start_leaving(ann)
    expect removals(bo) == [
      (post, "[quote=2][removed][/quote] Hello. [removed]"),
      (title, "[removed]"),
      (sent, "Look: [removed]"),
    ]
    expect removals(cy).is_empty()

    first = bo.get("/removals?limit=2")
    rest = bo.get("/removals?limit=2&from={first.text_at("next")}")
    expect first.int_at("removals.size") == 2 and rest.int_at("removals.0.id") == sent
    expect rest.json_at("next") == "null"

    end_grace_period()
    expect removals(bo).is_empty()
  })
}

test "a removal has the earliest of its grace periods" {
  with_server(() => {
    (ann, bo, cy) = (sign_up("ann"), sign_up("bo"), sign_up("cy"))
    _ = start_thread(ann, "Hi", greeting)
    _ = reply(cy, 1, long_passage)
    _ = reply(bo, 1, "{greeting} And: {long_passage}")
    start_leaving(cy)
    move_clock(day)
    start_leaving(ann)

    expect bo.get("/removals").text_at("removals.0.grace_ends")
      == cy.get("/departure").text_at("grace_ends")
    expect cy.delete("/departure").status() == 204
    expect bo.get("/removals").text_at("removals.0.grace_ends")
      == ann.get("/departure").text_at("grace_ends")
  })
}
