import ./samples { hall_entry }

const inquiry = Inquiry { asker: 7, partner: 7 }

// E is a newcomer, whose serial is 7.
type Scene { repair: Repair = Repair.new(:e, 7), log: Log = Log.new() }

// Returns what it says in reply.
fn Scene.hears(edit self, sender: Server, term: Term, body: RepairBody) -> List<RepairBody> {
  var out = Outbox {}
  @repair.receive(sender, term, body, edit @log, edit out)
  out.messages.filter_map(((_, message)) => if message.body is :repair(said) { said } else { none })
}

fn Scene.hears_leader(edit self, sender: Server, term: Term, size: Size) {
  _ = @hears(sender, term, :status(@repair.inquiry, Tip { term, size }))
}

fn Scene.hears_followers(edit self, senders: [Server], term: Term) {
  for sender in senders { _ = @hears(sender, term, :status(@repair.inquiry, none)) }
}

fn Scene.term_to_join(self) -> Term? { @repair.term_to_join(@log) }

// Its size is odd, so that its fragments are padded.
fn roof(term: Term) -> Entry { hall_entry(term, "a roof!") }

// Returns a server's log, in which this many updates are committed and the first is settled.
fn log_of(server: Server, term: Term, size: Size) -> Log {
  var log = Log.new()
  for _ in 0..size { log.append(roof(term).cut_for(server)) }
  log.commit(size)
  log.settle(1, server)
  log
}

fn Scene.copies_from(edit self, senders: [Server], term: Term, size: Size) {
  request = RepairBody.request_entries(@log.size())
  for sender in senders {
    reply = answer(request, log_of(sender, term, size), is_leader: false) else panic("it has more")
    _ = @hears(sender, term, reply)
  }
}

// Returns a newcomer that has all of the log of A, which leads term 3.
fn caught_up() -> Scene {
  var scene = Scene {}
  scene.hears_leader(:a, term: 3, size: 2)
  scene.copies_from([:b, :c], term: 3, size: 2)
  scene
}

test "a newcomer keeps its own fragment of a settled entry, and a full copy of any other" {
  var scene = Scene {}
  scene.hears_leader(:a, term: 3, size: 2)
  (one, other) = (each(Server.a, :b), each(Server.c, :d))
  scene.copies_from([one, other], term: 3, size: 2)
  expect scene.log.entries == [roof(3).cut_for(:e), roof(3)] and scene.log.committed == 2
}

test "one server's pieces, however often they come, rebuild nothing" {
  var scene = Scene {}
  scene.hears_leader(:a, term: 3, size: 2)
  scene.copies_from([:b, :b, :b], term: 3, size: 2)
  expect scene.log.size() == 0
}

test "a newcomer only joins once it has heard from all four servers" {
  var scene = caught_up()
  last = each(Server.b, :c, :d)
  scene.hears_followers([Server.b, :c, :d].filter(server => server != last), term: 3)
  expect scene.term_to_join() is none
  scene.hears_followers([last], term: 2)
  expect scene.term_to_join() == 3
}

test "a newcomer needs all that the leader had when it first replied, and nothing after that" {
  var scene = Scene {}
  scene.hears_leader(:a, term: 3, size: 3)
  scene.hears_followers([:b, :c, :d], term: 3)
  scene.copies_from([:b, :c], term: 3, size: 2)
  expect scene.term_to_join() is none

  scene.hears_leader(:a, term: 3, size: 9)
  scene.copies_from([:b, :c], term: 3, size: 3)
  expect scene.term_to_join() == 3
}

test "a server in a later term than the leader's holds a repair up, until there's a newer leader" {
  var scene = caught_up()
  scene.hears_followers([:b, :c], term: 3)
  scene.hears_followers([:d], term: 4)
  expect scene.term_to_join() is none

  scene.hears_leader(:d, term: 4, size: 3)
  expect scene.term_to_join() is none
  scene.copies_from([:b, :c], term: 4, size: 3)
  expect scene.term_to_join() == 4
}

test "a newcomer ignores answers to an earlier machine with its letter" {
  var scene = caught_up()
  scene.hears_followers([:b, :c], term: 3)
  _ = scene.hears(:d, 3, :status(Inquiry { asker: 6, partner: 6 }, none))
  _ = scene.hears(:d, 0, :under_repair(6, 5))
  expect scene.term_to_join() is none and scene.repair.inquiry == inquiry
}

test "after a newcomer hears of another, the other three have to answer again" {
  var scene = caught_up()
  scene.hears_followers([:b, :c], term: 3)
  _ = scene.hears(:d, 0, :under_repair(7, 8))
  for sender in [Server.a, :b, :c] { _ = scene.hears(sender, 3, :status(inquiry, none)) }
  expect scene.term_to_join() is none

  scene.hears_followers([:a, :b, :c], term: 3)
  _ = scene.hears(:d, 0, :under_repair(7, 8))
  expect scene.term_to_join() == 3
}

test "a newcomer tells another only that it's under repair" {
  var scene = caught_up()
  expect scene.hears(:d, 0, :inquire(Inquiry { asker: 8, partner: 8 })) == [:under_repair(8, 7)]
  expect scene.hears(:d, 0, :request_entries(0)) == []
}

test "a server only offers entries that it knows to be committed" {
  var log = log_of(:a, term: 1, size: 1)
  log.append(Entry { term: 1 })
  expect answer(:request_entries(0), log, is_leader: true)
    == :entries(Batch { start: 0, entries: log.entries[..1], settled: 1 })
  expect answer(:request_entries(1), log, is_leader: true) is none
}
