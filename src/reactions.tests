import server/scenarios { stored_rows }
import ./scene { end_grace_period, reply, sign_up, start_leaving, start_thread, with_server }

with scenarios

test "a member gives each reaction once, and can take it back" {
  with_server(() => {
    (ann, bo) = (sign_up("ann"), sign_up("bo"))
    (thread, post) = start_thread(ann, "Hi", "Hello")
    for client in [ann, bo, bo] {
      expect client.put("/posts/{post}/reactions/hug", "").status() == 204
    }

    expect bo.get("/threads/{thread}").json_at("posts.0.reactions") == `{"hug":2}`

    expect bo.delete("/posts/{post}/reactions/hug").status() == 204
    expect bo.get("/threads/{thread}").json_at("posts.0.reactions") == `{"hug":1}`
    expect bo.put("/posts/{post}/reactions/boo", "").status() == 404
    expect bo.put("/posts/{thread}/reactions/hug", "").status() == 404
  })
}

test "totals leave out a departing member, and their post shows none" {
  with_server(() => {
    (ann, bo) = (sign_up("ann"), sign_up("bo"))
    (thread, first) = start_thread(ann, "Hi", "Hello")
    second = reply(bo, thread, "Welcome")
    _ = bo.put("/posts/{first}/reactions/like", "")
    for client in [ann, bo] { _ = client.put("/posts/{second}/reactions/like", "") }
    before = bo.get("/threads/{thread}").body

    start_leaving(ann)
    during = bo.get("/threads/{thread}")
    expect during.json_at("posts.0.reactions") == `{}`
      and during.int_at("posts.1.reactions.like") == 1
    expect ann.put("/posts/{second}/reactions/hug", "").status() == 409
    expect bo.put("/posts/{first}/reactions/hug", "").status() == 404
    _ = ann.delete("/departure")
    expect bo.get("/threads/{thread}").body == before

    start_leaving(ann)
    end_grace_period()
    expect bo.get("/threads/{thread}").body == during.body and stored_rows("reactions").size == 2
  })
}
