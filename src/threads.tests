import server/scenarios { anonymous, kill, start }
import ./scene { sign_up, start_thread, with_server }

with scenarios

test "a thread needs a member, a title and a body, and survives a crash" {
  with_server(() => {
    ann = sign_up("ann")
    expect anonymous().post("/threads", `{"title":"Hi","body":"Hello"}`).status() == 401
    expect ann.post("/threads", `{"title":" ","body":"Hello"}`).status() == 400
    expect ann.post("/threads", `{"title":"Hi","body":""}`).status() == 400
    expect start_thread(ann, "Hi", "Hello") == (1, 2)

    kill()
    start([])
    expect start_thread(ann, "Hi", "Hello again") == (3, 4)
  })
}
