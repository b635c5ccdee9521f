// Helpers for the tests that run the real server on a simulated network, disk and clock.
import json
import server/scenarios { TestClient, anonymous, as_user, day, move_clock, Reply, wait }
import ./main

pub fn with_server(scene: fn()) {
  scenarios.run(
    main.main,
    settings: ["MODERATOR_NAME=mod", "MODERATOR_PASSWORD=mod password"],
    scene,
  )
}

pub fn sign_up(name: Str) -> TestClient {
  as_user(name).with_login(anonymous().post("/join", "name={name}&password={name}+password", :form))
}

pub fn log_in(name: Str) -> TestClient {
  as_user(name)
    .with_login(anonymous().post("/login", "name={name}&password={name}+password", :form))
}

// Returns the ids of the thread and of its first post.
pub fn start_thread(client: TestClient, title: Str, body: Str) -> (Int, Int) {
  started = client.post("/threads", json.object().put("title", title).put("body", body).finish())
  (started.int_at("id"), started.int_at("post"))
}

// Returns the id of the new post.
pub fn reply(client: TestClient, thread: Int, body: Str, to: Int? = none) -> Int {
  var fields = json.object().put("body", body)
  if to is some(parent) { fields = fields.put("reply_to", parent) }
  client.post("/threads/{thread}/posts", fields.finish()).int_at("id")
}

// Returns the id of the new message.
pub fn message(client: TestClient, to: Str, body: Str) -> Int {
  client.post("/messages", json.object().put("to", to).put("body", body).finish()).int_at("id")
}

// The bodies of a thread's posts, as this client is shown them.
pub fn bodies(client: TestClient, thread: Int) -> List<Text> {
  shown = client.get("/threads/{thread}?limit=200")
  List.filled_by(shown.int_at("posts.size"), i => shown.text_at("posts.{i}.body"))
}

pub fn start_leaving(client: TestClient) {
  expect client.post("/departure", "\{\"password\":\"{client.name} password\"}").status() == 201
}

// The response's status, and its error code if that's 409.
pub fn outcome(response: Reply) -> Text {
  if response.status() == 409 { "409 {response.text_at("error")}" } else { "{response.status()}" }
}

pub fn claim_words(client: TestClient, id: Int, text: Str, source: Int) -> Text {
  fields = json.object().put("id", id).put("text", text).put("source", source)
  outcome(client.post("/departure/claims", fields.finish()))
}

pub fn object(client: TestClient, id: Int) -> Text {
  outcome(client.post("/objections", json.object().put("id", id).finish()))
}

// It's long enough that an unmarked copy is surely one.
pub const long_passage =
  "Since the diagnosis I lie awake every night, counting the hours until the nurses change shifts."

// An unmarked copy of this is doubtful.
pub const short_passage = "I really do not know what to tell my family."

// This has just enough words for an unmarked copy to be certain.
pub const sixteen_words =
  "I stopped taking the tablets in March and told nobody because I was ashamed of it."

// All 20 of its words are in one clause.
pub const confession = "I relapsed last Tuesday after the funeral and have not told my wife or my sponsor anything about it yet."

pub const greeting =
  "Welcome to the forum, I am sorry that you have had to find us but you are in the right place."

pub fn moderator() -> TestClient { log_in("mod") }

fn doubts_path(mod: TestClient) -> Text {
  "/departures/{mod.get("/departures").text_at("departures.0.member")}/doubts"
}

// For each doubt about the only departure, the id of its writing and its reason.
pub fn doubt_reasons() -> List<(Int, Text)> {
  mod = moderator()
  doubts = mod.get(doubts_path(mod))
  List.filled_by(doubts.int_at("doubts.size"), i => {
    (doubts.int_at("doubts.{i}.id"), doubts.text_at("doubts.{i}.reason"))
  })
}

// The path of one of the doubts about the only departure.
pub fn doubt_path(index: Int) -> Text {
  mod = moderator()
  doubts = mod.get(doubts_path(mod))
  "/doubts/{doubts.int_at("doubts.{index}.id")}/{doubts.int_at("doubts.{index}.position")}"
}

// Has the moderator decide each doubt about the only departure, in order.
pub fn judge(verdicts: [Str]) {
  mod = moderator()
  doubts = mod.get(doubts_path(mod))
  expect doubts.int_at("doubts.size") == verdicts.size
  for i, verdict in verdicts {
    path = "/doubts/{doubts.int_at("doubts.{i}.id")}/{doubts.int_at("doubts.{i}.position")}"
    expect mod.put(path, json.object().put("verdict", verdict).finish()).status() == 204
  }
}

// Goes to the end of the grace period, and gives the server time to erase.
pub fn end_grace_period() {
  move_clock(day * 14)
  wait(10s)
}

pub fn departure_state() -> Text { moderator().get("/departures").text_at("departures.0.state") }
