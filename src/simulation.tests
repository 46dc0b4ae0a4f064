import ./cluster { damage_fragment }
import ./log { Update, Usage }
import ./samples { tile_of }
import ./tally { Fate }

fn Simulation.play_audited(edit self, steps: [Step]) {
  for step in steps {
    @perform(step)
    @audit_logs()
    expect @cluster.audit.violations == []
  }
}

// Returns a run of these steps, with an audit after each.
pub fn played(seed: Int, steps: [Step]) -> Simulation {
  var simulation = Simulation.new(seed)
  simulation.play_audited(steps)
  simulation
}

fn Simulation.fates(self) -> List<Fate> {
  @tally.submissions.map((id, _) => @tally.fate(id, @cluster.audit))
}

fn found(text: Str) -> ReadResult { :found(tile_of(text)) }

fn named(servers: [Server]) -> List<Target> { servers.map(server => Target.server(server)) }

test "an update's fate depends on how many servers it reached before its leader crashed" (
  seed: Int,
) {
  (reached, fate, text) = each((2, Fate.discarded, "old"), (4, Fate.committed, "new"))
  var simulation = played(seed, [
    :elect(:a),
    :put("hall", :text("old")),
    :wait(20),
    :split(named(Server.all[..reached])),
    :send("hall", :text("new")),
    :crash([:leader]),
    :wait(5),
    :heal,
    :elect(:b),
    :wait(1000),
  ])

  expect simulation.fates() == [:acknowledged, fate]
  expect simulation.plain_read("hall") == found(text)
}

pub type Pause = Int where 0 <= it <= 700
pub type Noise = Int where 0 <= it <= 40
pub type TileSize = Int where 0 <= it <= 9
pub type Name = hall | dock

// The steps, with few enough names that they overlap and tiles small enough to try many of them.
pub type Action =
  | send(Name, TileSize)
  | plain_read(Name)
  | named_read(Name, Server)
  | crash(Target)
  | restart(Target)
  | replace(Target)
  | split(Target, Target)
  | heal
  | noise(Noise)
  | elect(Server)
  | wait(Pause)

pub type Actions = List<Action> where it.size <= 40

pub table step_for(action: Action) -> Step {
  :send(name, size)         => :send(name.name, :generated(size))
  :plain_read(name)         => :plain_read(name.name)
  :named_read(name, server) => :named_read(name.name, server)
  :crash(target)            => :crash([target])
  :restart(target)          => :restart([target])
  :replace(target)          => :replace([target])
  :split(one, other)        => :split([one, other])
  :heal                     => :heal
  :noise(percent)           => :noise(percent)
  :elect(server)            => :elect(server)
  :wait(ms)                 => :wait(ms)
}

test "whatever happened before, no rule is broken and any three servers carry on" (
  seed: Int,
  actions: Actions,
  lost: Server,
  also_lost: Server,
) {
  set_time_limit(120s)
  var simulation = played(seed, actions.map(step_for) + [:heal, :noise(0), :restart([:all])])

  // The servers that are under repair take the place of those that would be lost.
  newcomers = Server.all.filter(server => simulation.cluster.is_under_repair(server))
  failed = (newcomers + [lost, also_lost])[..2]
  simulation.play_audited([:crash(named(failed)), :wait(3000), :put("pier", :text("planks"))])
  expect simulation.fates().last() == :acknowledged
  expect simulation.plain_read("pier") == found("planks")

  for name in Name.all {
    was_acknowledged = simulation.tally.submissions.any(
      (_, update) => update.tile_name == name.name and update.is_acknowledged
    )
    outcome = simulation.plain_read(name.name)
    expect outcome is :found(_) or (outcome is :no_such_tile and not was_acknowledged)
    for server in Server.all.filter(server => not failed.has(server)) {
      expect simulation.named_read(name.name, server) == outcome
    }
  }

  expect simulation.cluster.audit.violations == []
}

test "however a read ends, no server is still working on it half a minute later" (
  seed: Int,
  actions: Actions,
  server: Server,
) {
  set_time_limit(120s)
  ending: List<Step> = [:named_read("hall", server), :plain_read("hall"), :wait(30_000)]
  simulation = played(seed, actions.map(step_for) + ending)
  for node in simulation.cluster.nodes {
    expect node.pending_named_read is none
    if node.role is :leader(leader) { expect leader.plain_reads.waiting == [] }
  }
}

test "the timeline leaves out steps that change nothing" {
  var simulation = played(1, [:heal, :restart([:all]), :split(named([:b])), :heal, :heal])
  expect simulation.take_timeline()
    == ["  0.000s  the network splits into B and A C D E", "  0.000s  the network heals"]
}

// Returns a run in which A leads, and its fragment of one of a tile's two versions has gone bad.
pub fn with_bad_fragment(version: Int) -> Simulation {
  var simulation = played(1, [
    :elect(:a),
    :put("hall", :text("old roof")),
    :put("hall", :text("new roof")),
    :wait(500),
  ])
  id = simulation.tally.versions["hall"][version - 1]
  damage_fragment(edit simulation.cluster, :a, id)
  simulation
}

test "a leader that was crashed as `leader` can be restarted as `leader`" {
  simulation = played(1, [:put("hall", :text("roof")), :crash([:leader]), :restart([:leader])])
  expect Server.all.all(server => simulation.cluster.is_running(server))
}

test "`restart leader` leaves a server down if it wasn't the leader when it last crashed" {
  simulation = played(1, [
    :elect(:a),
    :wait(100),
    :crash([:leader]),
    :restart([:all]),
    :crash(named([:a, :b])),
    :restart([:leader]),
  ])

  expect Server.all.filter(server => not simulation.cluster.is_running(server)) == [:a, :b]
}

test "whatever a crash stops, a restart with the same words starts again" (
  seed: Int,
  actions: Actions,
  target: Target,
  pause: Pause,
) {
  set_time_limit(120s)
  var simulation = played(seed, actions.map(step_for) + [:wait(1000)])
  running = Server.all.filter(server => simulation.cluster.is_running(server))
  for step in [Step.crash([target]), :wait(pause), :restart([target])] { simulation.perform(step) }
  expect running.all(server => simulation.cluster.is_running(server))
}

test "`split leader` doesn't heal the network when there's no leader" {
  simulation = played(1, [:split(named([:a, :b])), :split([:leader])])
  expect not simulation.cluster.network.connects(:a, :c)
}

fn Simulation.is_split(self) -> Bool {
  Server.all.any(server => not @cluster.network.connects(:a, server))
}

test "a network that's split stays so until a step heals it or names every server" (
  seed: Int,
  actions: Actions,
) {
  set_time_limit(120s)
  var simulation = played(seed, [:split(named([:a, :b]))])
  for action in actions {
    was_split = simulation.is_split()
    simulation.perform(step_for(action))
    may_heal = action is :heal | :split(:all, _) | :split(_, :all)
    if was_split and not may_heal { expect simulation.is_split() }
  }
}

test "whatever happened before, five servers that can talk finish their repairs in five seconds" (
  seed: Int,
  actions: Actions,
  target: Target,
) {
  set_time_limit(120s)
  ending: List<Step> = [:replace([target]), :heal, :noise(0), :restart([:all]), :wait(5000)]
  simulation = played(seed, actions.map(step_for) + ending)
  for node in simulation.cluster.nodes {
    expect not node.is_under_repair() and not node.log.entries.any(entry => entry.is_full_copy())
    expect simulation.tally.submissions.all(
      (id, _) => node.log.find(id) is not none or not simulation.cluster.audit.is_committed(id)
    )
  }
}

fn Simulation.events(edit self) -> List<Text> { @take_timeline().map(line => "{line[10..]}") }

test "the timeline tells of each replacement, refusal and repair, and of no newcomer's election" {
  var simulation = played(1, [
    :replace([:leader]),
    :replace(named([:e, :b])),
    :replace(named([:d, :c])),
    :elect(:e),
    :elect(:a),
    :wait(1000),
  ])

  expect simulation.events() == [
    "there's no leader just now",
    "B is replaced, and starts with an empty disk",
    "E is replaced, and starts with an empty disk",
    "replacing C D is refused, since more than two servers would be under repair",
    "A calls an election",
    "A is elected for term 1",
    "E is repaired",
    "B is repaired",
  ]
}

test "a newcomer starts at once, on the same side of a split, and a restart doesn't repair it" {
  e = named([:e])
  var simulation = played(1, [:split(e), :crash(e), :replace(e)])
  expect simulation.cluster.is_running(:e)
  simulation.play_audited([:crash(e), :restart(e), :wait(5000)])
  expect simulation.cluster.is_under_repair(:e)
}

test "`restart leader` doesn't start a machine that replaced the leader" {
  a = named([:a])
  simulation =
    played(1, [:elect(:a), :wait(100), :crash(a), :replace(a), :crash(a), :restart([:leader])])
  expect not simulation.cluster.is_running(:a)
}

test "the timeline tells of each named read, and the client waits five seconds for no answer" {
  var simulation = played(1, [:elect(:a), :put("hall", :text("twelve bytes")), :wait(500)])
  _ = simulation.events()
  simulation.play_audited([:named_read("hall", :c), :named_read("dock", :b), :crash(named([:e]))])
  start_ms = simulation.now_ms()
  simulation.perform(:named_read("hall", :e))
  expect simulation.now_ms() - start_ms == 5000
  expect simulation.events() == [
    "C rebuilds hall#1 from two fragments",
    `reading hall from C gives 12 bytes: "twelve bytes"`,
    "reading dock from B finds no such tile",
    "E crashes",
    "reading hall from E gets no answer",
  ]
}

// Each server's pieces, without the markers between them.
fn Simulation.pieces(self) -> List<List<Update>> {
  @cluster.nodes.map(node => node.log.entries.filter_map(entry => entry.update))
}

test "once the tiles have shrunk, no named read changes a piece, whatever fails meanwhile" (
  seed: Int,
  actions: Actions,
  server: Server,
) {
  set_time_limit(120s)
  var simulation =
    played(seed, [:put("hall", :text("roof")), :put("dock", :text("pier")), :wait(500)])
  before = simulation.pieces()
  for action in actions + [:named_read(:hall, server)] {
    if action is :send(_, _) | :plain_read(_) | :replace(_) { continue }

    simulation.play_audited([step_for(action)])
    expect simulation.pieces() == before
  }
}

test "whatever happens, each log's usage is that of the pieces in it" (
  seed: Int,
  actions: Actions,
) {
  set_time_limit(120s)
  var simulation = Simulation.new(seed)
  for step in actions.map(step_for) + [:heal, :restart([:all]), :wait(1000)] {
    simulation.perform(step)
    for at, updates in simulation.pieces() {
      expect simulation.cluster.nodes[at].log.usage == Usage {
        fragments: updates.count(update => update.piece is :fragment(_)),
        full_copies: updates.count(update => update.piece is :full_copy(_)),
        stored_bytes: updates.sum(update => update.piece.stored_size()),
        tile_bytes: updates.sum(update => update.piece.tile_size()),
      }
    }
  }
}
