import server/scenarios { anonymous, kill, start }
import ./scene { bodies, reply, sign_up, start_leaving, start_thread, with_server }

with scenarios

test "a thread needs a member, a title and a body, and survives a crash" {
  with_server(() => {
    ann = sign_up("ann")
    expect anonymous().post("/threads", `{"title":"Hi","body":"Hello"}`).status() == 401
    expect ann.post("/threads", `{"title":" ","body":"Hello"}`).status() == 400
    expect ann.post("/threads", `{"title":"Hi","body":""}`).status() == 400
    expect start_thread(ann, "Hi", "Hello") == (1, 2)

    kill()
    start([])
    expect start_thread(ann, "Hi again", "Hello again") == (3, 4)
    expect bodies(ann, 1) == ["Hello"]
    expect ann.get("/threads").json_at("threads.0.title") == `"Hi again"`
    expect anonymous().get("/threads/1").status() == 401
  })
}

test "replies are listed in the order that they were written, a page at a time" {
  with_server(() => {
    (ann, bo) = (sign_up("ann"), sign_up("bo"))
    (thread, first) = start_thread(ann, "Hi", "one")
    second = reply(bo, thread, " two\n")
    _ = reply(ann, thread, "three", to: second)
    expect bodies(bo, thread) == ["one", " two\n", "three"]
    expect bo.get("/threads").int_at("threads.0.posts") == 3

    page = bo.get("/threads/{thread}?limit=2")
    expect page.text_at("posts.1.author") == "bo" and page.int_at("posts.1.reply_to") == first
    rest = bo.get("/threads/{thread}?from={page.text_at("next")}")
    expect rest.int_at("posts.size") == 1 and rest.int_at("posts.0.reply_to") == second
  })
}

test "a reply has to be to a post in its own thread" {
  with_server(() => {
    ann = sign_up("ann")
    (thread, _) = start_thread(ann, "Hi", "one")
    expect start_thread(ann, "Other", "two") == (3, 4)
    expect ann.post("/threads/{thread}/posts", `{"body":"a","reply_to":4}`).status() == 400
    expect ann.post("/threads/4/posts", `{"body":"a"}`).status() == 404
  })
}

test "a quotation is shown as it was written, and needs a source and an end" {
  with_server(() => {
    ann = sign_up("ann")
    (thread, first) = start_thread(ann, "Hi", "one")
    _ = reply(ann, thread, "[quote={first}] One! [/quote]\ntwo")
    expect bodies(ann, thread)[1] == "[quote={first}] One! [/quote]\ntwo"

    for body in [`{"body":"[quote=99]one[/quote]"}`, `{"body":"[quote=2]one"}`] {
      expect ann.post("/threads/{thread}/posts", body).text_at("error") == "bad_quote"
    }
  })
}

test "the sizes of a title and a body are in bytes" {
  with_server(() => {
    ann = sign_up("ann")
    for (extra, status) in [("", 201), ("x", 400)] {
      long_title = json.object().put("title", "é".repeat(150) + extra).put("body", "Hello")
      long_body = json.object().put("title", "Hi").put("body", "é".repeat(10_000) + extra)
      expect ann.post("/threads", long_title.finish()).status() == status
      expect ann.post("/threads", long_body.finish()).status() == status
    }
  })
}

test "a refused thread takes no id, and a first post may quote its own title" {
  with_server(() => {
    (ann, bo) = (sign_up("ann"), sign_up("bo"))
    refusal = ann.post("/threads", `{"title":"Hi","body":"[quote=9]x[/quote]"}`)
    expect refusal.status() == 400 and refusal.text_at("error") == "bad_quote"
    expect start_thread(ann, "Sleep", "[quote=1]Sleep[/quote] badly") == (1, 2)
    _ = reply(bo, 1, "[quote=1]Sleep[/quote] Me too.")

    start_leaving(ann)
    expect bo.get("/threads/1").text_at("title") == "[removed]"
    expect bodies(bo, 1)
      == ["[quote=1][removed][/quote] [removed]", "[quote=1][removed][/quote] Me too."]
  })
}
