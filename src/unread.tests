import server/scenarios { TestClient, stored_rows }
import ./scene { end_grace_period, reply, sign_up, start_leaving, start_thread, with_server }

with scenarios

fn unread(client: TestClient) -> Int { client.get("/threads").int_at("threads.0.unread") }

fn read_through(client: TestClient, thread: Int, post: Int) -> Int {
  client.put("/threads/{thread}/read", json.object().put("through", post).finish()).status()
}

test "unread counts follow a departure and its cancellation" {
  with_server(() => {
    (ann, bo, cy) = (sign_up("ann"), sign_up("bo"), sign_up("cy"))
    (thread, first) = start_thread(ann, "Hi", "one")
    _ = reply(bo, thread, "two")
    _ = reply(ann, thread, "three")
    expect (unread(ann), unread(bo), unread(cy)) == (1, 2, 3)
    expect read_through(cy, thread, first) == 204 and read_through(ann, thread, first) == 204
    expect read_through(cy, thread, 99) == 400 and unread(cy) == 2

    start_leaving(ann)
    expect (unread(bo), unread(cy)) == (0, 1)
    _ = ann.delete("/departure")
    expect (unread(bo), unread(cy)) == (2, 2)

    start_leaving(ann)
    end_grace_period()
    expect (unread(bo), unread(cy)) == (0, 1) and stored_rows("read_marks").size == 1
  })
}

test "a mark can be moved back" {
  with_server(() => {
    (ann, bo) = (sign_up("ann"), sign_up("bo"))
    _ = start_thread(ann, "Hi", "one")
    expect (reply(ann, 1, "two"), reply(ann, 1, "three")) == (3, 4)
    expect read_through(bo, 1, 4) == 204 and unread(bo) == 0
    expect read_through(bo, 1, 2) == 204 and unread(bo) == 2
  })
}
