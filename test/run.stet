// Takes the built server through a departure, with the largest texts that it accepts, a kill in the
// middle, and a search of its real files afterward. Then it copies the largest hidden texts and
// messages, disputes the largest texts, and reads the record of those verdicts.
//
// This starts in an empty folder, with the program's path in PROGRAM and its address in URL.
import exec
import io
import json { Json }
import settings
import tasks
import web

data Login is Json { name: Text, password: Text }
data Joined is Json { token: Text }
data Draft is Json { title: Text?, body: Text }
data Saved is Json { id: Int, post: Int? }
data Post is Json { body: Text }
data Thread is Json { posts: List<Post> }
data NewClaim is Json { id: Int, text: Text, source: Int }
data Disputed is Json { id: Int }
data Departure is Json { member: Text, name: Text? }
data Departures is Json { departures: List<Departure> }
data Doubt is Json { id: Int, position: Int, reason: Text, text: Text }
data Doubts is Json { doubts: List<Doubt> }
data Record is Json { verdicts: List<Doubt>, next: Text? }
data Message is Json { to: Text, body: Text }
data Preview is Json { own_writings: Int }
data Leaving is Json { grace_ends: Text }

const longest_text = 20_000

// Starts the server, and waits until it says that it's ready.
fn start(grace_period: Setting) -> exec.Child {
  program = settings.program("PROGRAM") else panic("PROGRAM isn't set")
  options = exec.Start {
    output: :pipe,
    error: :inherit,
    settings: [
      exec.EnvVar { name: "GRACE_PERIOD", value: grace_period },
      exec.EnvVar { name: "MODERATOR_NAME", value: "mod" },
      exec.EnvVar { name: "MODERATOR_PASSWORD", value: "a long password" },
    ],
    overrides: exec.any_environment(),
  }

  :started(server) = exec.start(program, options) else panic("the server didn't start")
  if Exec.stream(server, :output)?.next() is none { panic("the server didn't start") }
  server
}

fn join(name: Str) -> web.Client { sign_in("/join", name) }

fn sign_in(route: Url, name: Str) -> web.Client {
  url = settings.url("URL") else panic("URL isn't set")
  var api = web.Client { site: web.site(url) }
  token =
    api.post_json<Joined>(route, json.encode(Login { name, password: "a long password" })).token
  api.auth = web.bearer_from_secret(copy token, url)
  api
}

fn is_on_disk(text: Str) -> Bool {
  for name in io.list_names("data") {
    // A scrub may remove a file after it's been listed.
    contents = io.read("data/{name}") catch e {
      if e.reason is :missing { continue }
      fail e
    }

    if contents.contains(text) { return true }
  }

  false
}

// Each text is pasted whole, which hides it, and in parts that are just too short for that.
fn copy_hidden_texts(leaver: web.Client, copier: web.Client) {
  short_lines = List.filled_by(1998, i => "fear{i.zero_pad(5)}").join("\n")
  repeated = "b ".repeat(longest_text / 2).trim_end()
  for body in [short_lines[..], repeated] {
    _ = leaver.post_json<Saved>("/threads", json.encode(Draft { title: "Bye", body }))
  }

  _ = leaver.post_json<Leaving>("/departure", `{"password":"a long password"}`)
  in_parts: List<Text> = [
    short_lines.lines().chunks(16).map(lines => lines.first_items(15).join("\n")).join("\nand\n"),
    "{"b ".repeat(49)}c ".repeat(longest_text / 100),
  ]
  for body in in_parts + [short_lines, repeated] {
    saved = copier.post_json<Saved>("/threads", json.encode(Draft { title: "Saved", body }))
    shown = copier.get_json<Thread>("/threads/{saved.id}").posts[0].body
    if shown != if in_parts.has(body) { body[..] } else { "[removed]" } {
      panic("a late copy is shown wrongly")
    }
  }
}

// The first has the most clauses, and the second is all one. A stranger's copy of that is his own
// if it lacks a word. Whole copies are the sender's, and so add nothing to his preview.
fn copy_messages(sender: web.Client, stranger: web.Client) {
  most_clauses = "g,".repeat(longest_text / 2)
  one_clause = List.filled_by(1818, i => "secret{i.zero_pad(4)}").join(" ")
  for body in [most_clauses, one_clause] {
    for _ in 0..20 { send(sender, "ed", body) }
  }

  copies = [(most_clauses[..], 0), (one_clause.trim_suffix(" secret1817"), 1), (one_clause[..], 1)]
  for (body, own_writings) in copies {
    send(stranger, "flo", body)
    if stranger.get_json<Preview>("/departure/preview").own_writings != own_writings {
      panic("a copy of a message is credited wrongly")
    }
  }
}

fn send(client: web.Client, to: Str, body: Str) {
  _ = client.post_json<Saved>("/messages", json.encode(Message { to, body }))
}

fn post(client: web.Client, body: Str) -> Saved {
  client.post_json<Saved>("/threads", json.encode(Draft { title: "Saved", body }))
}

fn read_record(mod: web.Client, member: Str) -> List<Doubt> {
  var entries = List<Doubt>(), from = ""
  loop {
    page = mod.get_json<Record>("/departures/{member}/verdicts?limit=200&from={from}")
    entries.extend(page.verdicts)
    from = page.next else return entries
  }
}

// The claims are the slowest to find, the one with the most places, and as many more as are
// allowed.
fn dispute_texts(leaver: web.Client, other: web.Client) {
  mod = sign_in("/login", "mod")
  greeting = List.filled_by(16, i => "hello{i}").join(" ")
  source = post(leaver, greeting).id + 1
  greetings = "{greeting} and ".repeat(longest_text / (greeting.size + 5)).trim_end()
  numbers = List.filled_by(3500, i => "n{i}")
  bodies: List<Text> = [
    "d ".repeat(longest_text / 2).trim_end(),
    "e f ".repeat(longest_text / 4).trim_end(),
    numbers.join(" "),
    greetings,
  ]
  threads = bodies.map(body => post(other, body).id)

  _ = leaver.post_json<Leaving>("/departure", `{"password":"a long password"}`)
  _ = other.post_json<Disputed>("/objections", json.encode(Disputed { id: threads[3] + 1 }))
  for at, text in [bodies[0][..longest_text / 2 - 1], "e"].map(text => "{text}") + numbers[..498] {
    new = NewClaim { id: threads[min(at, 2)] + 1, text, source }
    _ = leaver.post_json<Disputed>("/departure/claims", json.encode(new))
  }

  departures = mod.get_json<Departures>("/departures").departures
  member = departures.first_where(each => each.name == "di")?.member else panic("Di isn't leaving")
  doubts = mod.get_json<Doubts>("/departures/{member}/doubts").doubts
  for doubt in doubts {
    verdict = if doubt.reason == "claim" { `{"verdict":"remove"}` } else { `{"verdict":"keep"}` }
    _ = mod.request("/doubts/{doubt.id}/{doubt.position}", web.Request {
      method: "PUT",
      body: :bytes("application/json", verdict),
    })
  }

  if read_record(mod, member) != doubts { panic("the record doesn't have each verdict") }

  expected: List<Text> = [
    "[removed]",
    bodies[1].replace("e", "[removed]"),
    "[removed] {numbers[498..].join(" ")}",
    greetings,
  ]
  if threads.map(id => other.get_json<Thread>("/threads/{id}").posts[0].body) != expected {
    panic("the verdicts aren't shown")
  }

  _ = leaver.request("/departure", web.Request { method: "DELETE" })
  if threads.map(id => other.get_json<Thread>("/threads/{id}").posts[0].body) != bodies {
    panic("canceling didn't give the words back")
  }
}

fn main() {
  var server = start("2s")
  (ann, bo) = (join("ann"), join("bo"))

  // One word over and over is the slowest text to match.
  repeated = "Insomnia{" a".repeat((longest_text - 8) / 2)}"
  distinct = List.filled_by(1998, i => "worry{i.zero_pad(4)}").join(" ")
  started = ann.post_json<Saved>("/threads", json.encode(Draft { title: "Hello", body: repeated }))
  first = started.post else panic("the thread has no post")
  (thread, posts): (Url, Url) = ("/threads/{started.id}", "/threads/{started.id}/posts")
  _ = ann.post_json<Saved>(posts, json.encode(Draft { title: none, body: distinct }))
  for body in [
    "[quote={first}]{repeated[..longest_text - 30]}[/quote] Chamomile",
    "Before {distinct} after.",
  ] {
    _ = bo.post_json<Saved>(posts, json.encode(Draft { title: none, body }))
  }

  _ = ann.post_json<Leaving>("/departure", `{"password":"a long password"}`)
  if not is_on_disk("Insomnia") { panic("the search of the files finds nothing") }
  _ = exec.stop(server, :kill, 0s)
  server = start("2s")

  deadline = Clock.monotonic() + 1m
  while is_on_disk("Insomnia") or is_on_disk("worry0123") or not is_on_disk("Chamomile") {
    if Clock.monotonic() > deadline { panic("the files don't have just the words that remain") }
    _ = tasks.sleep(200ms)
  }

  expected: List<Text> = [
    "[removed]",
    "[quote={first}][removed][/quote] Chamomile",
    "Before [removed] after.",
  ]
  if bo.get_json<Thread>(thread).posts.map(post => post.body) != expected {
    panic("the thread wasn't repaired")
  }

  if exec.stop(server, :term, 10s) is not :exited(0) { panic("the server didn't stop cleanly") }

  server = start("1h")
  copy_hidden_texts(join("cy"), bo)
  copy_messages(join("ed"), join("flo"))
  dispute_texts(join("di"), bo)
  if exec.stop(server, :term, 10s) is not :exited(0) { panic("the server didn't stop cleanly") }
}
