import server/scenarios { count_files_containing, stored_rows, TestClient, wait }
import ./scene {
  bodies, departure_state, doubt_reasons, end_grace_period, judge, long_passage, message, moderator,
  reply, sign_up, start_leaving, start_thread, with_server,
}

with scenarios

test "a message reaches only its recipient, and is unread until they mark it" {
  with_server(() => {
    (ann, bo, cy) = (sign_up("ann"), sign_up("bo@home"), sign_up("cy"))
    id = message(ann, "bo@home", "Psst")
    inbox = bo.get("/inbox")
    expect inbox.int_at("unread") == 1 and inbox.text_at("items.0.entries.0.body") == "Psst"
    expect ann.get("/sent").text_at("messages.0.to") == "bo@home"
    expect not cy.get("/inbox").contains("Psst") and not cy.get("/sent").contains("Psst")
    expect cy.post("/threads", `{"title":"a","body":"[quote=1]Psst[/quote]"}`).status() == 400
    expect cy.get("/threads/{id}").status() == 404 and cy.put("/inbox/1/read", "").status() == 404

    expect bo.put("/inbox/1/read", "").status() == 204 and bo.get("/inbox").int_at("unread") == 0
    expect ann.post("/messages", `{"to":"nobody","body":"a"}`).status() == 404
  })
}

test "a departing member's words leave other people's inboxes, and the replies to them stay" {
  with_server(() => {
    (ann, bo, cy) = (sign_up("ann"), sign_up("bo"), sign_up("cy"))
    id = message(ann, "bo", "Terrified. {long_passage}")
    _ = message(bo, "ann", "[quote={id}]Terrified.[/quote] Call me.")
    _ = message(bo, "cy", "She wrote: {long_passage}")
    before = bo.get("/inbox").body

    start_leaving(ann)
    expect bo.get("/inbox").body == `{"unread":0,"items":[],"next":null}`
    expect bo.post("/messages", `{"to":"ann","body":"a"}`).status() == 404
    _ = ann.delete("/departure")
    expect bo.get("/inbox").body == before

    start_leaving(ann)
    end_grace_period()
    expect cy.get("/inbox").text_at("items.0.entries.0.body") == "She wrote: [removed]"
    sent = bo.get("/sent")
    expect sent.text_at("messages.1.body") == "[quote={id}][removed][/quote] Call me."
    expect sent.json_at("messages.1.to") == "null" and stored_rows("inboxes").size == 2
    expect count_files_containing("Terrified") + count_files_containing("diagnosis") == 0
  })
}

test "a post that quotes a message can be quoted by someone who can't read the message" {
  with_server(() => {
    (ann, bo, cy) = (sign_up("ann"), sign_up("bo"), sign_up("cy"))
    quoting = "[quote={message(ann, "bo", "Psst")}]Psst[/quote] she said"
    (thread, post) = start_thread(bo, "Hi", quoting)
    _ = reply(cy, thread, "[quote={post}]{quoting}[/quote]")
    start_leaving(ann)
    expect bodies(cy, thread)[1] == "[quote={post}][quote=1][removed][/quote] she said[/quote]"
    expect moderator().get("/departures").int_at("departures.0.undecided") == 0
  })
}

// Ann's message to Bo is 3, and he quotes all of it in post 4. Returns Ann and Cy.
fn publish_a_message() -> (TestClient, TestClient) {
  (ann, bo, cy) = (sign_up("ann"), sign_up("bo"), sign_up("cy"))
  text = "I have relapsed. I was drunk. My wife knows."
  _ = start_thread(cy, "Hi", "Hello.")
  _ = message(ann, "bo", text)
  _ = reply(bo, 1, "[quote=3]{text}[/quote] What do I tell her?")
  (ann, cy)
}

test "a shortened quotation of my message is in doubt, though its writer can't read the message" {
  with_server(() => {
    (ann, cy) = publish_a_message()
    shortened = "I have relapsed. [...] My wife knows."
    _ = reply(cy, 1, "[quote=4][quote=3]{shortened}[/quote][/quote] Ring her.")
    preview = ann.get("/departure/preview")
    expect preview.int_at("others_writings") == 2 and preview.int_at("doubtful_passages") == 1

    start_leaving(ann)
    expect bodies(cy, 1).last() == "[quote=4][quote=3][removed][/quote][/quote] Ring her."
    expect doubt_reasons() == [(5, "altered_quote")]
    expect moderator().get("/doubts/5/2").json_at("original") == "null"

    end_grace_period()
    expect departure_state() == "awaiting_review"
    judge(["remove"])
    wait(10s)
    expect departure_state() == "erased" and count_files_containing("My wife knows") == 0
  })
}

test "once I've gone, words can't be put into a quotation of my message either" {
  with_server(() => {
    (ann, cy) = publish_a_message()
    start_leaving(ann)
    body = `{"body":"[quote=4][quote=3]I have relapsed.[/quote][/quote]"}`
    expect cy.post("/threads/1/posts", body).text_at("error") == "quotes_hidden"
    end_grace_period()
    expect cy.post("/threads/1/posts", body).text_at("error") == "author_gone"
  })
}

test "naming a message that the outer text doesn't quote says nothing about who sent it" {
  with_server(() => {
    (ann, cy) = publish_a_message()
    _ = sign_up("dee")
    _ = message(ann, "dee", "See you on Monday.")
    text = "[quote=4][quote=5]Anything at all.[/quote][/quote] Ring her."
    _ = reply(cy, 1, text)
    start_leaving(ann)
    expect bodies(cy, 1).last() == text and doubt_reasons().is_empty()

    end_grace_period()
    expect bodies(cy, 1).last() == text and departure_state() == "erased"
  })
}

test "a moderator sees a doubtful passage in a message, and nothing else of it" {
  with_server(() => {
    (ann, bo) = (sign_up("ann"), sign_up("bo"))
    first = message(ann, "bo", "Terrified.")
    id = message(bo, "ann", "[quote={first}]Scared.[/quote] Call me.")
    start_leaving(ann)
    details = moderator().get("/doubts/{id}/1")
    expect details.text_at("doubt.text") == "Scared."
    expect details.json_at("context") == "null" and details.json_at("original") == "null"
  })
}
