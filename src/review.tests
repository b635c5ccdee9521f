import server/scenarios { count_files_containing }
import ./scene {
  bodies, departure_path, departure_state, doubt_reasons, end_grace_period, judge, moderator, reply,
  send_verdict, short_passage, sign_up, sixteen_words, start_leaving, start_thread, with_server,
}

with scenarios

test "doubtful passages are hidden, until a moderator keeps them" {
  with_server(() => {
    (ann, bo, mod) = (sign_up("ann"), sign_up("bo"), moderator())
    (thread, first) = start_thread(ann, "Hi", "Awful day. {short_passage}")
    post = reply(bo, thread, "[quote={first}]Bad day.[/quote] Honestly, {short_passage}")
    expect mod.get("/doubts/{post}/1").status() == 404

    start_leaving(ann)
    expect bodies(bo, thread)[1] == "[quote={first}][removed][/quote] Honestly, [removed]"
    listed = mod.get("/departures")
    expect listed.text_at("departures.0.name") == "ann"
      and listed.int_at("departures.0.undecided") == 2

    doubts = mod.get("/departures/{listed.text_at("departures.0.member")}/doubts")
    expect doubts.text_at("doubts.0.reason") == "altered_quote"
    expect doubts.text_at("doubts.1.reason") == "short_match"
    expect doubts.text_at("doubts.1.text") == short_passage

    details = mod.get("/doubts/{post}/{doubts.int_at("doubts.0.position")}")
    expect details.text_at("original") == "Awful day. {short_passage}"
    expect details.text_at("context") == bodies(bo, thread)[1]

    judge(["remove", "keep"])
    expect bodies(bo, thread)[1] == "[quote={first}][removed][/quote] Honestly, {short_passage}"
    judge(["keep", "remove"])
    expect bodies(bo, thread)[1] == "[quote={first}]Bad day.[/quote] Honestly, [removed]"
    expect mod.get("/departures").int_at("departures.0.undecided") == 0
  })
}

test "canceling undoes the verdicts too" {
  with_server(() => {
    (ann, bo) = (sign_up("ann"), sign_up("bo"))
    (thread, _) = start_thread(ann, "Hi", short_passage)
    _ = reply(bo, thread, short_passage)
    start_leaving(ann)
    judge(["remove"])

    expect ann.delete("/departure").status() == 204
    expect bodies(bo, thread) == [short_passage, short_passage]
    start_leaving(ann)
    expect moderator().get("/departures").int_at("departures.0.undecided") == 1
  })
}

test "only a moderator who is staying decides, and only about a doubtful passage" {
  with_server(() => {
    (ann, bo, mod) = (sign_up("ann"), sign_up("bo"), moderator())
    (thread, first) = start_thread(ann, "Hi", short_passage)
    post = reply(bo, thread, "{short_passage} Truly.")
    start_leaving(ann)

    expect bo.get("/departures").status() == 403 and bo.get("/doubts/{post}/0").status() == 403
    expect send_verdict(ann, "/doubts/{post}/0", "remove") == 403
    for other in ["{first}/0", "{post}/1", "{post}/2", "{post}/3", "{post}/-1", "99/0"] {
      expect send_verdict(mod, "/doubts/{other}", "remove") == 404
    }

    start_leaving(mod)
    expect send_verdict(mod, "/doubts/{post}/0", "remove") == 409
  })
}

test "a copy of an altered quotation's short lines is in doubt for each member who leaves" {
  with_server(() => {
    (ann, bo, cy, mod) = (sign_up("ann"), sign_up("bo"), sign_up("cy"), moderator())
    (thread, first) = start_thread(ann, "Hi", "Awful day.")
    lines = sixteen_words.replace(" March ", " March\n").replace(" ashamed ", " ashamed\n")
    _ = reply(bo, thread, "[quote={first}]{lines}[/quote]")
    post = reply(cy, thread, lines)
    doubt = "/doubts/{post}/0"

    start_leaving(bo)
    expect bodies(cy, thread).last() == "[removed]" and doubt_reasons() == [(post, "short_match")]
    expect mod.get(doubt).json_at("original") == "null"
    judge(["keep"])
    expect bodies(cy, thread).last() == lines

    start_leaving(ann)
    expect bodies(cy, thread).last() == "[removed]"
    details = mod.get(doubt)
    expect details.text_at("doubt.reason") == "altered_quote"
    expect details.text_at("original") == "Awful day."

    // One verdict goes for everyone who is away, and outlasts the other's canceling.
    expect send_verdict(mod, doubt, "remove") == 204
    expect ann.delete("/departure").status() == 204
    end_grace_period()
    expect departure_state() == "erased" and count_files_containing("tablets") == 0
  })
}

test "a page of doubts has all of those in each text that it lists" {
  with_server(() => {
    (ann, bo, cy, mod) = (sign_up("ann"), sign_up("bo"), sign_up("cy"), moderator())
    _ = start_thread(ann, "Hi", "Hello.")
    _ = reply(bo, 1, "[quote=2]One[/quote] and [quote=2]Two[/quote]")
    _ = reply(cy, 1, "[quote=2]Three[/quote]")
    start_leaving(ann)

    path = "{departure_path()}/doubts"
    first = mod.get("{path}?limit=1")
    expect first.int_at("doubts.size") == 2
    expect first.text_at("doubts.0.text") == "One" and first.text_at("doubts.1.text") == "Two"
    rest = mod.get("{path}?limit=1&from={first.text_at("next")}")
    expect rest.int_at("doubts.size") == 1 and rest.text_at("doubts.0.text") == "Three"
    expect rest.json_at("next") == "null"
    for limit in [0, 201] { expect mod.get("{path}?limit={limit}").status() == 400 }
  })
}
