// Helpers for the tests that run the real server on a simulated network, disk and clock.
import json { Json }
import server/scenarios { TestClient, anonymous, as_user, day, move_clock, Reply, wait }
import ./main

pub fn with_server(scene: fn()) {
  scenarios.run(
    main.main,
    settings: ["MODERATOR_NAME=mod", "MODERATOR_PASSWORD=mod password"],
    scene,
  )
}

pub fn sign_up(name: Str) -> TestClient {
  as_user(name).with_login(anonymous().post("/join", "name={name}&password={name}+password", :form))
}

pub fn log_in(name: Str) -> TestClient {
  as_user(name)
    .with_login(anonymous().post("/login", "name={name}&password={name}+password", :form))
}

// Returns the ids of the thread and of its first post.
pub fn start_thread(client: TestClient, title: Str, body: Str) -> (Int, Int) {
  started = client.post("/threads", json.object().put("title", title).put("body", body).finish())
  (started.int_at("id"), started.int_at("post"))
}

// Returns the id of the new post.
pub fn reply(client: TestClient, thread: Int, body: Str, to: Int? = none) -> Int {
  var fields = json.object().put("body", body)
  if to is some(parent) { fields = fields.put("reply_to", parent) }
  client.post("/threads/{thread}/posts", fields.finish()).int_at("id")
}

// Returns the id of the new message.
pub fn message(client: TestClient, to: Str, body: Str) -> Int {
  client.post("/messages", json.object().put("to", to).put("body", body).finish()).int_at("id")
}

// The bodies of a thread's posts, as this client is shown them.
pub fn bodies(client: TestClient, thread: Int) -> List<Text> {
  shown = client.get("/threads/{thread}?limit=200")
  List.filled_by(shown.int_at("posts.size"), i => shown.text_at("posts.{i}.body"))
}

pub fn start_leaving(client: TestClient) {
  expect client.post("/departure", "\{\"password\":\"{client.name} password\"}").status() == 201
}

// The response's status, and its error code if that's 409.
pub fn outcome(response: Reply) -> Text {
  if response.status() == 409 { "409 {response.text_at("error")}" } else { "{response.status()}" }
}

pub fn claim_words(client: TestClient, id: Int, text: Str, source: Int) -> Text {
  fields = json.object().put("id", id).put("text", text).put("source", source)
  outcome(client.post("/departure/claims", fields.finish()))
}

pub fn object(client: TestClient, id: Int) -> Text {
  outcome(client.post("/objections", json.object().put("id", id).finish()))
}

// It's long enough that an unmarked copy is surely one.
pub const long_passage =
  "Since the diagnosis I lie awake every night, counting the hours until the nurses change shifts."

// An unmarked copy of this is doubtful.
pub const short_passage = "I really do not know what to tell my family."

// This has just enough words for an unmarked copy to be certain.
pub const sixteen_words =
  "I stopped taking the tablets in March and told nobody because I was ashamed of it."

// All 20 of its words are in one clause.
pub const confession = "I relapsed last Tuesday after the funeral and have not told my wife or my sponsor anything about it yet."

pub const greeting =
  "Welcome to the forum, I am sorry that you have had to find us but you are in the right place."

// Goes to the end of the grace period, and gives the server time to erase.
pub fn end_grace_period() {
  move_clock(day * 14)
  wait(10s)
}

// The first page of a list, at its longest.
pub fn read_list<T: Json + Owned>(client: TestClient, path: Str) -> T {
  json.decode<T>(client.get("{path}?limit=200").body)
}

// ## What a moderator does

pub fn moderator() -> TestClient { log_in("mod") }

pub data Departure { member: Text, name: Text?, state: Text, undecided: Int }
data Departures is Json { departures: List<Departure> }

pub fn list_departures(mod: TestClient) -> List<Departure> {
  read_list<Departures>(mod, "/departures").departures
}

// The departure of the member who has this name, or without one, the only departure.
pub fn find_departure(mod: TestClient, name: Str? = none) -> Departure {
  list_departures(mod).first_where(each => name is none or each.name == name)
    else panic("they aren't leaving")
}

// The start of the routes about that departure.
pub fn departure_path(name: Str? = none) -> Text { find_departure(moderator(), name).path() }

pub fn Departure.path(self) -> Text { "/departures/{@member}" }

pub fn departure_state() -> Text { find_departure(moderator()).state }

pub data Doubt { id: Int, position: Int, reason: Text, text: Text, verdict: Text? }
data Doubts is Json { doubts: List<Doubt> }

pub fn Doubt.path(self) -> Text { "/doubts/{@id}/{@position}" }

// `departure` is its path.
pub fn doubts_about(mod: TestClient, departure: Str) -> List<Doubt> {
  read_list<Doubts>(mod, "{departure}/doubts").doubts
}

// Returns the status. `doubt` is its path.
pub fn send_verdict(client: TestClient, doubt: Str, verdict: Str) -> Int {
  client.put(doubt, json.object().put("verdict", verdict).finish()).status()
}

// The rest of these are about the only departure.
fn only_doubts(mod: TestClient) -> List<Doubt> { doubts_about(mod, find_departure(mod).path()) }

// For each doubt, the id of its writing and its reason.
pub fn doubt_reasons() -> List<(Int, Text)> {
  only_doubts(moderator()).map(doubt => (doubt.id, doubt.reason))
}

pub fn doubt_path(index: Int) -> Text { only_doubts(moderator())[index].path() }

// Has the moderator decide each doubt, in order.
pub fn judge(verdicts: [Str]) {
  mod = moderator()
  doubts = only_doubts(mod)
  expect doubts.size == verdicts.size
  for i, verdict in verdicts { expect send_verdict(mod, doubts[i].path(), verdict) == 204 }
}
