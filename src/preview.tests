import server/scenarios { day }
import ./scene {
  bodies, long_passage, message, reply, short_passage, sign_up, start_leaving, start_thread,
  with_server,
}

with scenarios

test "the preview changes nothing, and shows what leaving then does" {
  with_server(() => {
    (ann, bo, _) = (sign_up("ann"), sign_up("bo"), sign_up("cy"))
    (thread, _) = start_thread(ann, "Hi", "{long_passage} {short_passage}")
    text = "{short_passage} Same here. {long_passage}"
    post = reply(bo, thread, text)
    _ = reply(bo, thread, "Nothing of hers")
    _ = message(bo, "cy", "Between us: {long_passage}")
    _ = ann.put("/posts/{post}/reactions/hug", "")

    expect ann.get("/departure/preview").body
      == `{"own_writings":2,"others_writings":1,"others_private":1,"doubtful_passages":1,"reactions":1}`
    changes = ann.get("/departure/preview/changes")
    expect changes.int_at("changes.size") == 3 and not changes.contains("Between us")
    expect changes.text_at("changes.2.before") == text and bodies(bo, thread)[1] == text
    expect changes.text_at("changes.2.after") == "[removed] Same here. [removed]"
    expect changes.text_at("changes.2.doubtful.0") == short_passage

    start_leaving(ann)
    expect bodies(bo, thread)[1] == changes.text_at("changes.2.after")
    expect ann.get("/departure/preview/changes").body == changes.body
  })
}

test "a preview doesn't show the hidden words of someone else who is leaving" {
  with_server(() => {
    (ann, bo) = (sign_up("ann"), sign_up("bo"))
    (thread, first) = start_thread(ann, "Hi", "Awful day.")
    _ = reply(bo, thread, "[quote={first}]Awful day.[/quote][quote={first}]Secret[/quote] Secret")
    start_leaving(bo)
    changes = ann.get("/departure/preview/changes")
    expect changes.int_at("changes.size") == 3 and not changes.contains("Secret")
  })
}

test "the preview's changes come in pages" {
  with_server(() => {
    ann = sign_up("ann")
    _ = start_thread(ann, "Hi", "one")
    _ = reply(ann, 1, "two")

    first = ann.get("/departure/preview/changes?limit=2")
    rest = ann.get("/departure/preview/changes?limit=1&from={first.text_at("next")}")
    expect first.int_at("changes.size") == 2 and rest.text_at("changes.0.before") == "two"
    expect rest.json_at("next") == "null"
    expect ann.get("/departure/preview/changes?limit=2&from=junk").body == first.body
  })
}

test "large changes end a page early" {
  with_server(() => {
    ann = sign_up("ann")
    _ = start_thread(ann, "Hi", "one")
    for _ in 0..60 { _ = reply(ann, 1, "-".repeat(20_000)) }

    first = ann.get("/departure/preview/changes?limit=200")
    rest = ann.get("/departure/preview/changes?limit=200&from={first.text_at("next")}")
    expect first.int_at("changes.size") + rest.int_at("changes.size") == 62
  })
}
