import ./node { commit_early, damage_node, shrink_early }
import ./samples { tile_of }
import ./servers { ServerSet }

fn Cluster.run_for(edit self, ms: Int) {
  for _ in 0..ms { @run_one_ms() }
}

// Returns a cluster in which A has just been elected.
fn led_by_a(seed: Int) -> Cluster {
  var cluster = Cluster.new(seed)
  cluster.start_election(:a)
  cluster.run_for(100)
  _ = cluster.take_records()
  cluster
}

test "five servers elect a leader by themselves, and keep it" (seed: Int) {
  var cluster = Cluster.new(seed)
  cluster.run_for(3000)
  expect cluster.leader() is not none
  _ = cluster.take_records()
  cluster.run_for(2000)
  expect cluster.take_records().is_empty()
}

test "three servers can elect a leader, and two can't" (seed: Int) {
  var cluster = led_by_a(seed)
  for server in [Server.a, :b, :c] { cluster.crash(server) }
  cluster.run_for(2000)
  expect cluster.leader() is none

  cluster.restart(:c)
  cluster.run_for(3000)
  expect cluster.leader() is not none
}

test "a leader that was cut off gives way to its successor" (seed: Int) {
  var cluster = led_by_a(seed)
  cluster.split(ServerSet.of([:a]))
  cluster.run_for(3000)
  expect cluster.nodes.count(node => node.is_leader()) == 2

  cluster.heal()
  cluster.run_for(100)
  expect cluster.nodes.count(node => node.is_leader()) == 1 and cluster.leader() != :a
}

const hall = "the town hall's roof"  // 20 bytes

fn Cluster.put(edit self, tile_name: Str, text: Str) -> EntryId {
  leader = @leader() else panic("there's no leader")
  @submit(leader, tile_name, tile_of(text)) else panic("the leader isn't ready")
}

// Lets time pass, expects the audit to find nothing, and returns the events since the last call.
fn Cluster.events_within(edit self, ms: Int) -> List<Event> {
  @run_for(ms)
  @audit_logs()
  expect @audit.violations == []
  @take_records().map(record => record.event)
}

// How many bytes of an entry each server has.
fn Cluster.bytes_held(self, id: EntryId) -> List<Int> {
  @nodes.map(node => node.log.find(id)?.update.map(update => update.piece.stored_size()) else 0)
}

test "an update is acknowledged, and each follower gets a fragment of half its size" (seed: Int) {
  var cluster = led_by_a(seed)
  id = cluster.put("hall", hall)
  expect cluster.events_within(30) == [:committed(id)]
  expect cluster.bytes_held(id) == [20, 10, 10, 10, 10]
}

test "four servers are enough for fragments, and the fifth catches up later" (seed: Int) {
  var cluster = led_by_a(seed)
  cluster.crash(:e)
  id = cluster.put("hall", hall)
  expect cluster.events_within(1000) == [:committed(id)]
  expect cluster.bytes_held(id) == [20, 10, 10, 10, 0]

  cluster.restart(:e)
  cluster.run_for(100)
  expect cluster.bytes_held(id)[4] == 10
}

test "fragments on three servers aren't acknowledged" (seed: Int) {
  var cluster = led_by_a(seed)
  for server in [Server.d, :e] { cluster.crash(server) }
  id = cluster.put("hall", hall)
  expect cluster.events_within(100) == []
  expect cluster.bytes_held(id) == [20, 10, 10, 0, 0]
}

test "when only three servers answer, their fragments are replaced by full copies" (seed: Int) {
  var cluster = led_by_a(seed)
  for server in [Server.d, :e] { cluster.crash(server) }
  id = cluster.put("hall", hall)
  expect cluster.events_within(300) == [:switched_to(:full_copies), :committed(id)]
  expect cluster.bytes_held(id) == [20, 20, 20, 0, 0]
}

test "when a fourth server answers again, the leader goes back to fragments" (seed: Int) {
  var cluster = led_by_a(seed)
  for server in [Server.d, :e] { cluster.crash(server) }
  first = cluster.put("hall", hall)
  _ = cluster.events_within(300)

  cluster.restart(:d)
  expect cluster.events_within(100) == [:switched_to(:fragments)]
  second = cluster.put("hall", hall)
  expect cluster.events_within(30) == [:committed(second)]
  expect cluster.bytes_held(first) == [20, 20, 20, 10, 0]
  expect cluster.bytes_held(second) == [20, 10, 10, 10, 0]
}

test "full copies on two servers aren't acknowledged, until a third returns" (seed: Int) {
  var cluster = led_by_a(seed)
  for server in [Server.c, :d, :e] { cluster.crash(server) }
  id = cluster.put("hall", hall)
  expect cluster.events_within(2000) == [:switched_to(:full_copies)]

  cluster.restart(:e)
  expect cluster.events_within(100) == [:committed(id)]
  expect cluster.bytes_held(id) == [20, 20, 0, 0, 20]
}

// Returns a cluster in which A sent an update that reached only these servers, and then crashed.
fn interrupted(seed: Int, reached: [Server]) -> (Cluster, EntryId) {
  var cluster = led_by_a(seed)
  cluster.split(ServerSet.of([Server.a] + reached))
  id = cluster.put("hall", hall)
  cluster.run_for(5)
  cluster.crash(:a)
  cluster.heal()
  (cluster, id)
}

fn rebuilt_hall(id: EntryId) -> Event { :rebuilt(id, tile_of(hall)) }

test "a new leader rebuilds an unfinished entry from two fragments, and commits it" (seed: Int) {
  var (cluster, id) = interrupted(seed, [:d, :e])
  cluster.crash(:c)
  cluster.start_election(:e)
  events = cluster.events_within(400)
  expect events.has(rebuilt_hall(id)) and events.has(:committed(id))
  expect cluster.bytes_held(id) == [20, 20, 0, 20, 20]
}

test "a new leader discards an entry that two servers lack" (seed: Int) {
  var (cluster, id) = interrupted(seed, [:b])
  cluster.start_election(:b)
  events = cluster.events_within(100)
  expect events[..2] == [:elected, :discarded(id)] and not events.has(:committed(id))

  // The old leader drops its own copy when it returns.
  cluster.restart(:a)
  cluster.run_for(100)
  expect cluster.bytes_held(id) == [0, 0, 0, 0, 0]
}

test "an acknowledged update outlives its leader and any other server" (seed: Int) {
  var cluster = led_by_a(seed)
  cluster.crash(:e)
  id = cluster.put("hall", hall)
  while not cluster.events_within(1).has(:committed(id)) {}

  cluster.crash(:a)
  cluster.crash(each(Server.b, :c, :d))
  cluster.restart(:e)
  events = cluster.events_within(3000)
  expect events.has(rebuilt_hall(id)) and not events.has(:discarded(id))
}

test "a leader rebuilds committed entries for a server that missed them" (seed: Int) {
  var cluster = led_by_a(seed)
  cluster.crash(:e)
  ids = List.filled_by(40, _ => cluster.put("hall", hall))
  cluster.run_for(200)

  cluster.crash(:a)
  cluster.restart(:e)
  cluster.start_election(:b)
  events = cluster.events_within(300)
  expect ids.all(id => events.has(rebuilt_hall(id)) and cluster.bytes_held(id)[4] == 10)
}

// Returns the answers that come within this time to a named read, or to any plain read for none.
fn Cluster.answers_to(edit self, named_read: NamedRead?, ms: Int) -> List<Text> {
  @events_within(ms).filter_map(event => {
    found = match event {
      :answered_plain_read(_, tile) if named_read is none => tile
      :answered_named_read(answered, _, tile) if named_read == answered => tile
      else => return none
    }

    tile = found else return "no such tile"
    tile.value.utf8_lossy()
  })
}

fn Cluster.plain_answers(edit self, server: Server, tile_name: Str) -> List<Text> {
  _ = @begin_plain_read(server, tile_name) else panic("it isn't a leader")
  @answers_to(none, 1000)
}

fn Cluster.named_answers(edit self, server: Server, tile_name: Str) -> List<Text> {
  named_read = @begin_named_read(server, tile_name)
  @answers_to(named_read, 300)
}

test "a read gets a tile's last version, after any two servers have failed" (seed: Int) {
  var cluster = led_by_a(seed)
  _ = cluster.put("hall", "a first draft")
  _ = cluster.put("hall", hall)
  _ = cluster.put("empty", "")
  cluster.run_for(200)

  cluster.crash(each(Server.all))
  cluster.crash(each(Server.all))
  cluster.run_for(3000)
  leader = cluster.leader() else panic("there's no leader")
  expect cluster.plain_answers(leader, "hall") == [hall]
  expect cluster.plain_answers(leader, "empty") == [""]
  expect cluster.plain_answers(leader, "dock") == ["no such tile"]
}

test "a leader asks again for a fragment that a read needs, if its first request is lost" {
  var cluster = led_by_a(1)
  id = cluster.put("hall", hall)
  cluster.run_for(500)
  cluster.split(ServerSet.of([:a]))
  marker = cluster.begin_plain_read(:a, "hall") else panic("A leads")
  cluster.heal()
  events = cluster.events_within(100)
  expect events.has(rebuilt_hall(id))
  expect events.has(:answered_plain_read(marker, tile_of(hall)))
}

test "a leader keeps a read for nearly ten seconds, whenever it began" {
  var cluster = led_by_a(1)
  for server in [Server.c, :d, :e] { cluster.crash(server) }
  cluster.run_for(each(0, 5000, 9890, 9920))
  marker = cluster.begin_plain_read(:a, "hall") else panic("A leads")
  cluster.run_for(9800)
  cluster.restart(:c)
  expect cluster.events_within(100).has(:answered_plain_read(marker, none))
}

test "a leader that's cut off doesn't answer with its old version" (seed: Int) {
  var cluster = led_by_a(seed)
  _ = cluster.put("hall", "a first draft")
  cluster.run_for(200)
  cluster.split(ServerSet.of([:a, :b]))
  cluster.start_election(:c)
  cluster.run_for(100)
  _ = cluster.put("hall", hall)
  expect cluster.plain_answers(:c, "hall") == [hall]
  expect cluster.plain_answers(:a, "hall") == []
}

test "full copies shrink to fragments once all five servers hold the entry" (seed: Int) {
  var cluster = led_by_a(seed)
  for server in [Server.d, :e] { cluster.crash(server) }
  id = cluster.put("hall", hall)
  cluster.run_for(500)
  cluster.restart(:d)
  cluster.run_for(500)
  expect cluster.bytes_held(id) == [20, 20, 20, 10, 0]

  cluster.restart(:e)
  cluster.run_for(500)
  expect cluster.bytes_held(id) == [10, 10, 10, 10, 10]
  expect cluster.plain_answers(:a, "hall") == [hall]
  expect cluster.bytes_held(id) == [10, 10, 10, 10, 10]
}

test "a fourth server that's far behind doesn't hold up an update" {
  var cluster = led_by_a(1)
  cluster.crash(:e)
  for _ in 0..500 { _ = cluster.put("hall", hall) }
  cluster.run_for(1000)
  cluster.crash(:d)
  cluster.run_for(300)
  cluster.restart(:e)
  cluster.run_for(60)

  id = cluster.put("hall", hall)
  expect cluster.events_within(20).has(:committed(id))
  expect cluster.bytes_held(id) == [20, 20, 20, 0, 0]
  expect cluster.events_within(1000).has(:switched_to(:fragments))
}

fn Cluster.newcomers(self) -> List<Server> { Server.all.filter(server => @is_under_repair(server)) }

test "any one or two servers can be replaced, and get their fragments of every version" (
  seed: Int,
) {
  var cluster = led_by_a(seed)
  ids = List.filled_by(20, _ => cluster.put("hall", hall))
  cluster.run_for(500)
  expect cluster.replace([each(Server.all), each(Server.all)])
  _ = cluster.events_within(3000)
  expect cluster.newcomers() == []
  expect ids.all(id => cluster.bytes_held(id) == [10, 10, 10, 10, 10])
}

test "a replacement that would leave three under repair changes nothing" {
  var cluster = led_by_a(1)
  expect not cluster.replace([:a, :b, :c]) and cluster.newcomers() == []
  expect cluster.replace([:d, :e]) and not cluster.replace([:c, :d])
  expect cluster.replace([:e]) and cluster.newcomers() == [:d, :e] and cluster.replacements == 3
}

test "a repair neither unseats the leader nor is outrun by its updates" (seed: Int) {
  var cluster = led_by_a(seed)
  expect cluster.replace([:d, :e])
  ids = List.filled_by(500, _ => {
    cluster.run_for(1)
    cluster.put("hall", hall)
  })

  expect cluster.newcomers() == []
  events = cluster.events_within(1000)
  expect not events.has(:elected) and ids.all(id => events.has(:committed(id)))
}

test "a repair waits for a server that's down, while the other three carry on" (seed: Int) {
  var cluster = led_by_a(seed)
  cluster.crash(:d)
  expect cluster.replace([:e])
  id = cluster.put("hall", hall)
  expect cluster.events_within(2000) == [:switched_to(:full_copies), :committed(id)]
  expect not cluster.is_catching_up()

  cluster.restart(:d)
  expect cluster.is_catching_up() and cluster.events_within(1000).has(:repaired)
  expect cluster.bytes_held(id) == [10, 10, 10, 10, 10]
}

test "two servers and a newcomer commit nothing, and elect nobody" (seed: Int) {
  var cluster = led_by_a(seed)
  for server in [Server.d, :e] { cluster.crash(server) }
  expect cluster.replace([:c]) and cluster.majority() is none
  _ = cluster.put("hall", hall)
  expect cluster.events_within(2000) == [:switched_to(:full_copies)]

  cluster.start_election(each(Server.a, :c))
  expect not cluster.events_within(2000).has(:elected)
}

test "a leader that has heard from a newcomer doesn't count the old server's copy" (seed: Int) {
  var cluster = led_by_a(seed)
  for server in [Server.b, :d, :e] { cluster.crash(server) }
  id = cluster.put("hall", hall)
  cluster.run_for(500)
  expect cluster.bytes_held(id) == [20, 0, 20, 0, 0] and cluster.replace([:c])

  cluster.run_for(20)
  cluster.restart(:b)
  expect not cluster.events_within(200).has(:committed(id))
  cluster.restart(:d)
  expect cluster.events_within(200).has(:committed(id))
}

test "a newcomer takes over a full copy that the old server was counted on for" (seed: Int) {
  var cluster = led_by_a(seed)
  for server in [Server.d, :e] { cluster.crash(server) }
  id = cluster.put("hall", hall)

  // C goes before it hears of the commit, so the entry can't be settled without its newcomer.
  while not cluster.events_within(1).has(:committed(id)) {}
  expect cluster.replace([:c])
  for server in [Server.d, :e] { cluster.restart(server) }
  while cluster.is_under_repair(:c) { cluster.run_one_ms() }
  expect cluster.bytes_held(id)[2] == 20

  for server in [Server.a, :b] { cluster.crash(server) }
  cluster.run_for(3000)
  expect cluster.plain_answers(cluster.leader() else panic("there's no leader"), "hall") == [hall]
}

test "any server reads a tile's last version, and every piece stays as it was" (seed: Int) {
  var cluster = led_by_a(seed)
  _ = cluster.put("hall", "a first draft")
  id = cluster.put("hall", hall)
  _ = cluster.put("empty", "")
  server = each(Server.all)
  expect cluster.named_answers(server, "hall") == [hall]
  expect cluster.bytes_held(id) == [10, 10, 10, 10, 10]

  rewrites = cluster.nodes.map(node => node.log.rewrites.size)
  expect cluster.named_answers(server, "hall") == [hall]
  expect cluster.named_answers(server, "empty") == [""]
  expect cluster.named_answers(server, "dock") == ["no such tile"]
  expect cluster.nodes.map(node => node.log.rewrites.size) == rewrites
}

test "a tile stays shrunk if it's read from a server that hasn't heard that it is" (seed: Int) {
  var cluster = led_by_a(seed)
  id = cluster.put("hall", hall)
  while cluster.bytes_held(id)[0] == 20 { cluster.run_one_ms() }
  cluster.split(ServerSet.of([:a]))
  cluster.start_election(:b)
  server = each(Server.b, :c)
  expect cluster.named_answers(server, "hall") == [hall]
  expect cluster.nodes[Int(server)].log.settled <= id.position
  expect cluster.bytes_held(id) == [10, 10, 10, 10, 10]
}

test "a server with a full copy fetches nothing" (seed: Int) {
  var cluster = led_by_a(seed)
  for server in [Server.d, :e] { cluster.crash(server) }
  _ = cluster.put("hall", hall)
  _ = cluster.events_within(500)
  named_read = cluster.begin_named_read(:b, "hall")
  marker = EntryId { position: 2, term: 1 }
  expect cluster.events_within(300)
    == [:committed(marker), :answered_named_read(named_read, marker, tile_of(hall))]
}

test "a server that's cut off doesn't answer with its old version, until it has the new" (
  seed: Int,
) {
  var cluster = led_by_a(seed)
  _ = cluster.put("hall", "a first draft")
  cluster.run_for(200)
  cluster.split(ServerSet.of([:a, :b]))
  cluster.start_election(:c)
  cluster.run_for(100)
  id = cluster.put("hall", hall)
  expect cluster.events_within(500).has(:committed(id))

  named_read = cluster.begin_named_read(each(Server.a, :b), "hall")
  expect cluster.answers_to(named_read, 2000) == []
  cluster.heal()
  expect cluster.answers_to(named_read, 3000) == [hall]
}

test "a server that has just restarted doesn't answer with what it had" (seed: Int) {
  var cluster = led_by_a(seed)
  _ = cluster.put("hall", "a first draft")
  cluster.run_for(200)
  cluster.crash(:e)
  _ = cluster.put("hall", hall)
  cluster.run_for(200)
  cluster.restart(:e)
  expect cluster.named_answers(:e, "hall") == [hall]
}

test "a newcomer answers once it's repaired, and not before" (seed: Int) {
  var cluster = led_by_a(seed)
  _ = cluster.put("hall", hall)
  cluster.run_for(200)
  cluster.crash(:d)
  expect cluster.replace([:e])
  named_read = cluster.begin_named_read(:e, "hall")
  expect cluster.answers_to(named_read, 1000) == []
  cluster.restart(:d)
  expect cluster.answers_to(named_read, 1000) == [hall]
}

test "a read outlasts the loss of its messages, or of its leader, at any moment" {
  var cluster = led_by_a(1)
  _ = cluster.put("hall", hall)
  cluster.run_for(200)
  named_read = cluster.begin_named_read(:c, "hall")
  early = cluster.answers_to(named_read, each(0..130))
  loses_leader = each(false, true)
  if loses_leader { cluster.crash(:a) } else { cluster.split(ServerSet.of([:c])) }
  meanwhile = cluster.answers_to(named_read, 5)
  cluster.heal()
  expect early + meanwhile + cluster.answers_to(named_read, if loses_leader { 2000 } else { 300 })
    == [hall]
}

test "all five servers answer at once, while the tile keeps being updated" (seed: Int) {
  var cluster = led_by_a(seed)
  _ = cluster.put("hall", hall)
  for server in Server.all { _ = cluster.begin_named_read(server, "hall") }
  for version in 0..200 {
    _ = cluster.put("hall", "version {version}")
    cluster.run_one_ms()
  }

  expect cluster.events_within(0).count(event => event is :answered_named_read(_, _, some(_))) == 5
}

// The rest show that the audit sees what happens in a run, by making a run go wrong.

pub fn damage_fragment(edit cluster: Cluster, server: Server, id: EntryId) {
  damage_node(edit cluster.nodes[Int(server)], id.position)
}

test "the audit is shown each rebuild, and each read's answer" {
  var cluster = led_by_a(1)
  id = cluster.put("hall", hall)
  cluster.run_for(500)
  damage_fragment(edit cluster, :a, id)
  marker = cluster.begin_plain_read(:a, "hall") else panic("A leads")
  cluster.run_for(100)
  expect cluster.audit.violations == [:rebuilt_wrongly(id), :read_wrongly(marker)]
}

test "the audit is shown a named server's rebuild and answer" {
  var cluster = led_by_a(1)
  id = cluster.put("hall", hall)
  cluster.run_for(500)
  damage_fragment(edit cluster, :c, id)
  _ = cluster.begin_named_read(:c, "hall")
  cluster.run_for(300)
  marker = EntryId { position: 2, term: 1 }
  expect cluster.audit.violations == [:rebuilt_wrongly(id), :read_wrongly(marker)]
}

test "the audit is shown each commit" {
  var cluster = led_by_a(1)
  for server in [Server.d, :e] { cluster.crash(server) }
  id = cluster.put("hall", hall)
  cluster.run_for(20)
  cluster.carry_out(:a, Outbox { events: [:committed(id)] })
  expect cluster.audit.violations == [:unrecoverable(id, :a, :b), :unrecoverable(id, :a, :c)]
}

test "the audit is shown each election and each discard" {
  var cluster = led_by_a(1)
  id = cluster.put("hall", hall)
  cluster.run_for(20)
  cluster.carry_out(:b, Outbox { events: [:elected, :discarded(id)] })
  expect cluster.audit.violations == [:two_leaders(1), :committed_and_discarded(id)]
}

test "the audit notices a spell when an update is unsafe, though it's safe again by the end" {
  var cluster = led_by_a(1)
  for server in [Server.d, :e] { cluster.crash(server) }
  id = cluster.put("hall", hall)
  cluster.run_for(500)
  shrink_early(edit cluster.nodes[Int(Server.c)])
  _ = cluster.act(:c, :tick)
  expect cluster.bytes_held(id) == [20, 20, 10, 0, 0]

  for server in [Server.d, :e] { cluster.restart(server) }
  cluster.run_for(500)
  expect cluster.bytes_held(id) == [10, 10, 10, 10, 10]
  expect cluster.audit.violations == [:unrecoverable(id, :a, :b)]
}

test "the audit notices a server that commits an entry before any leader has" {
  var cluster = led_by_a(1)
  id = cluster.put("hall", hall)
  commit_early(edit cluster.nodes[Int(Server.a)])
  _ = cluster.act(:a, :tick)
  expect cluster.audit.violations == [:disagreement(id.position)]
}

test "the audit is shown each replacement and each repair" {
  var cluster = led_by_a(1)
  id = cluster.put("hall", hall)
  cluster.run_for(500)
  expect cluster.replace([:e])
  cluster.carry_out(:e, Outbox { events: [:repaired] })
  marker = EntryId { position: 0, term: 1 }
  expect cluster.audit.violations == [:missing_piece(:e, marker), :missing_piece(:e, id)]
}

// Other modules' tests can't call this file's methods.
pub fn audited_events(edit cluster: Cluster, ms: Int) -> List<Event> { cluster.events_within(ms) }

// Lets a server take a turn under the audit, and returns its messages in place of sending them.
pub fn act_unsent(edit cluster: Cluster, server: Server, input: Input) -> List<(Server, Message)> {
  var out = Outbox {}
  if cluster.nodes[Int(server)].handle(input, edit out) is some(id) {
    if input is :update(tile_name, tile) { cluster.audit.note_update(id, tile_name, tile) }
    if input is :plain_read(tile_name) { cluster.audit.note_plain_read(id, tile_name) }
  }

  cluster.carry_out(server, Outbox { events: out.events })
  out.messages
}

// Returns a named read that the audit knows of, for a test to hand to a server itself.
pub fn unsent_named_read(edit cluster: Cluster, tile_name: Str) -> NamedRead {
  cluster.new_named_read(tile_name)
}
