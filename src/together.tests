// Has several members leave, dispute, cancel and be erased at overlapping times, and compares the
// real server's replies and files with plain_site.tests.
import json { Json }
import random
import server/scenarios { count_files_containing, day, kill, move_clock, start, TestClient, wait }
import ./main
import ./plain_forum { draw }
import ./plain_site {
  Changes, Claims, Delivery, Inbox, Place, Preview, Removals, Sent, Site, Thread, Threads, verdict,
}
import ./plain_text { Member, spell, Word }
import ./scene {
  claim_words, Departure, Doubt, doubts_about, find_departure, list_departures, moderator, object,
  read_list, send_verdict, sign_up, start_leaving,
}

with scenarios

const grace_days = 2

type Run {
  rng: random.Rng,
  clients: List<TestClient>,
  mod: TestClient,
  member_ids: Map<Member, Text> = Map(),  // These are learned as members leave.
  site: Site = Site {},
}

fn Run.client(self, member: Member) -> TestClient { @clients[Int(member)] }

fn text_of(draft: [Word]) -> Text { spell(draft, _ => true) }

// Returns whether the model accepts it.
fn Run.add(edit self, author: Member, to: Member?, place: Place, draft: [Word]) -> Bool {
  if @site.forum.write(author, to, draft) is none { return false }
  @site.places.push(place)
  true
}

fn Run.start_thread(edit self, author: Member) {
  var title = @site.forum.draw_text(edit @rng, author)
  while text_of(title).size > 300 { _ = title.pop() }
  body = @site.forum.draw_text(edit @rng, author)
  fields = json.object().put("title", text_of(title)).put("body", text_of(body))

  before = copy @site
  is_saved =
    @add(author, none, :title, title) and @add(author, none, :post(@site.places.size, none), body)
  if not is_saved { @site = before }
  expect (@client(author).post("/threads", fields.finish()).status() == 201) == is_saved
}

fn Run.draw_post(edit self) -> (Int, Int) {
  thread = draw(edit @rng, @site.ids_where(place => place is :title))
  (thread, draw(edit @rng, @site.posts_in(thread)))
}

fn Run.reply(edit self, author: Member) {
  ((thread, parent), body) = (@draw_post(), @site.forum.draw_text(edit @rng, author))
  fields = json.object().put("body", text_of(body)).put("reply_to", parent)
  expect (@client(author).post("/threads/{thread}/posts", fields.finish()).status() == 201)
    == @add(author, none, :post(thread, parent), body)
}

fn Run.send(edit self, author: Member) {
  (to, body) = (draw(edit @rng, Member.all), @site.forum.draw_text(edit @rng, author))
  fields = json.object().put("to", to.name).put("body", text_of(body))
  is_saved = @add(author, to, :message, body)
  if is_saved {
    @site.deliveries.push(Delivery { to, ids: [@site.places.size] })
  }

  expect (@client(author).post("/messages", fields.finish()).status() == 201) == is_saved
}

fn Run.react(edit self, member: Member) {
  ((_, post), kind) = (@draw_post(), draw(edit @rng, ["like", "hug"]))
  is_saved = not @site.forum.away.has(member) and not @site.is_by_leaver(post)
  if is_saved { _ = @site.reactions.add((post, kind, member)) }
  expect (@client(member).put("/posts/{post}/reactions/{kind}", "").status() == 204) == is_saved
}

fn Run.mark_read(edit self, member: Member) {
  (thread, post) = @draw_post()
  mark = json.object().put("through", post).finish()
  expect @client(member).put("/threads/{thread}/read", mark).status() == 204
  @site.marks[(member, thread)] = post

  first = @site.deliveries.find_where(delivery => delivery.to == member)
  expect (@client(member).put("/inbox/1/read", "").status() == 204) == (first is not none)
  if first is some(at) { @site.deliveries[at].is_read = true }
}

fn Run.leave_or_cancel(edit self, member: Member) {
  if @site.forum.away.add(member) {
    start_leaving(@client(member))
    @site.days_left[member] = grace_days
    @member_ids[member] = find_departure(@mod, member.name).member
  } else {
    expect @client(member).delete("/departure").status() == 204
    @site.forum.cancel(member)
    _ = @site.days_left.swap_remove(member)
  }
}

data Record is Json { verdicts: List<Doubt> }

fn Run.doubts(self, member: Member) -> List<Doubt> {
  doubts_about(@mod, "/departures/{@member_ids[member]}")
}

// Everyone who can tries some claims and objections.
fn Run.dispute(edit self) {
  for member in Member.all.filter(member => not @site.forum.gone.has(member)) {
    for _ in 0..4 {
      made = @site.forum.draw_claim(edit @rng, member)
      expect claim_words(@client(member), made.id, @site.forum.claim_text(made), made.source)
        == @site.forum.add_claim(made)
      expect object(@client(member), made.id) == @site.forum.object(member, made.id)
    }
  }
}

// Decides about half of the doubts of each member who is away.
fn Run.decide(edit self) {
  for member in @site.forum.away.keys() {
    planned = @site.forum.doubts(member)
    for at, doubt in @doubts(member) {
      if @rng.below(2) == 0 { continue }
      is_kept = @rng.below(2) == 0
      status = send_verdict(@mod, doubt.path(), verdict(is_kept))

      // Keeping a claim that was upheld ends the doubts in its copies.
      is_open = @site.forum.standing(member, planned[at]) is not none
      expect status == if is_open { 204 } else { 404 }
      if is_open { @site.forum.decide(planned[at], is_kept) }
    }

    wait(10s)  // Carrying these out may settle another member's doubts too.
  }
}

fn Run.compare_replies(self, reader: Member) {
  client = @client(reader)
  expect read_list<Threads>(client, "/threads") == @site.threads(reader)
  expect read_list<Inbox>(client, "/inbox") == @site.inbox(reader)
  expect read_list<Removals>(client, "/removals") == @site.removals(reader)
  expect read_list<Claims>(client, "/departure/claims") == @site.claims(reader)
  expect read_list<Sent>(client, "/sent") == @site.sent(reader)
  expect (
    read_list<Preview>(client, "/departure/preview"),
    read_list<Changes>(client, "/departure/preview/changes"),
  ) == @site.preview(reader)
}

fn expect_same(listed: [Doubt], planned: [plain_forum.Doubt]) {
  expect listed.map(doubt => (doubt.id, doubt.reason, doubt.text, doubt.verdict))
    == planned.map(doubt => (doubt.id, doubt.reason, doubt.text, doubt.is_kept.map(verdict)))
}

fn Run.compare(self) {
  for member in Member.all {
    if not @site.forum.gone.has(member) { @compare_replies(member) }
  }

  for id in @site.ids_where(place => place is :title) {
    if @site.thread(id) is some(thread) {
      expect read_list<Thread>(@mod, "/threads/{id}") == thread
    } else {
      expect @mod.get("/threads/{id}").status() == 404
    }
  }

  listed = list_departures(@mod)
  expect listed.size == @site.forum.away.size
  for member in @site.forum.away {
    doubts = @site.forum.doubts(member)
    expect_same(@doubts(member), doubts)
    record = read_list<Record>(@mod, "/departures/{@member_ids[member]}/verdicts")
    expect_same(record.verdicts, @site.forum.record(member, reader: none))

    undecided = doubts.count(doubt => doubt.is_kept is none)
    is_gone = @site.forum.gone.has(member)
    expect listed.has(Departure {
      member: @member_ids[member],
      name: if is_gone { none } else { member.name },
      state: if not is_gone {
        "grace"
      } else if undecided > 0 {
        "awaiting_review"
      } else {
        "erased"
      },
      undecided,
    })
  }
}

// A word is in some file only if a text still has it. This looks for each erased passage's first.
fn Run.search_files(self) {
  words = @site.forum.writings.flat_map(writing => writing.words)
  stored = Set.of(words.filter(word => word.is_stored()).map(word => word.spelling))
  for passage in words.filter(word => word.is_erased).chunks_by(word => word.passage) {
    first = passage[0].spelling
    expect (count_files_containing(first) > 0) == stored.has(first)
  }
}

fn Run.take_step(edit self, choice: Int) {
  member = draw(edit @rng, Member.all)
  match choice {
    0 => {
      move_clock(day)
      wait(10s)
      @site.next_day()
      @search_files()
    }
    1 => {
      @decide()
      @search_files()
    }
    _ if @site.forum.gone.has(member) => expect @client(member).get("/inbox").status() == 401
    2 | 3 => @leave_or_cancel(member)
    4 => @start_thread(member)
    5 | 6 | 7 => @reply(member)
    8 => @send(member)
    9 | 10 => @react(member)
    else => @mark_read(member)
  }
}

test "with several members leaving at once, every reply and file is as the model says" (seed: u64) {
  set_time_limit(120s)
  settings: List<Text> = [
    "MODERATOR_NAME=mod",
    "MODERATOR_PASSWORD=mod password",
    "GRACE_PERIOD={grace_days * 24}h",
  ]
  scenarios.run(main.main, settings: settings, () => {
    clients = Member.all.map(member => sign_up(member.name))
    var run = Run { rng: random.new(seed), clients, mod: moderator() }
    for member in [Member.ann, :cy, :di] {
      expect run.client(member).put("/digest", "").status() == 204
      run.site.subscribers[member] = 0
    }

    // There's a conversation, and then Ann and Bo leave. Anything may come next.
    while run.site.places.is_empty() { run.start_thread(:ann) }
    for _ in 0..24 { run.take_step(4 + run.rng.below(8)) }
    run.leave_or_cancel(:ann)
    if run.rng.below(2) == 0 { run.take_step(0) }
    run.leave_or_cancel(:bo)
    for _ in 0..10 {
      if run.rng.below(3) == 0 { run.dispute() }
      run.compare()
      run.take_step(run.rng.below(if run.rng.below(2) == 0 { 4 } else { 12 }))
    }

    for choice in [0, 1, 0] { run.take_step(choice) }
    kill()
    start([])
    run.compare()
  })
}
