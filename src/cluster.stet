// Five servers on a simulated network. The same seed and the same calls give the same run.
import random
import ./audit { Audit }
import ./log { EntryId, Log, Term }
import ./messages { Event, Message, NamedRead, Outbox }
import ./network { Network, Packet, Percent }
import ./node { Input, Node }
import ./pieces { Tile }
import ./quorum
import ./safety/named_reads { NamedReads }
import ./safety/rules { Turn }
import ./safety/runs { Run }
import ./servers { Server, ServerSet, server_count }
import ./timing { tick_ms }

pub data Record { server: Server, term: Term, event: Event }

pub type Cluster {
  pub readonly network: Network<Message>,
  pub readonly nodes: List<Node>,
  pub readonly audit: Audit = Audit.new(),
  pub readonly replacements: Size = 0,  // how many blank machines have been put in
  next_named_read: Size = 0,
  seed: Int,
  is_up: [Bool; server_count] = [true; server_count],
  records: List<Record> = [],
  pub readonly run: ProofOnly<Run> = proof_only(Run {}),
  pub readonly named_reads: ProofOnly<NamedReads> = proof_only(NamedReads {}),
}
  // src/guarantees.stet draws the rules that users rely on from these.
  claim @run.has_led_to(@nodes) and @run.roster.latest == @replacements
  claim every record in @records { @run.announced.has(record) }
  claim every item in @network.carried() { is_true_packet(@run, item.packet) }
  claim @named_reads.fit(@run, @nodes) and @named_reads.starts.size == @next_named_read
  claim every item in @network.carried() { @named_reads.is_true_message(@run, item.packet.message) }

  // A run's account of what was asked and announced only grows.
  claim every method {
    (old @run).announced.is_prefix_of(@run.announced)
      and (old @run).requests.is_prefix_of(@run.requests)
      and (old @named_reads).starts.is_prefix_of(@named_reads.starts)
  }

spec fn is_true_packet(run: Run, packet: Packet<Message>) -> Bool {
  run.may_carry(packet.from, packet.to, packet.message)
}

pub fn Cluster.new(seed: Int) -> Cluster {
  nodes = Server.all.map(id => Node.new(id, random.stream(seed, Int(id))))
  proof runs.begins(nodes)
  Cluster { network: Network.new(random.stream(seed, server_count)), nodes, seed }
}

pub fn Cluster.is_running(self, server: Server) -> Bool { @is_up[Int(server)] }

pub fn Cluster.crash(edit self, server: Server) {
  _ = @act(server, :crash)
  @is_up[Int(server)] = false
}

pub fn Cluster.restart(edit self, server: Server) { @is_up[Int(server)] = true }

pub fn Cluster.is_under_repair(self, server: Server) -> Bool {
  @nodes[Int(server)].is_under_repair()
}

// Puts a blank machine in the place of each of these servers. If that would leave too many under
// repair, it replaces none and returns false.
pub fn Cluster.replace(edit self, servers: [Server]) -> Bool {
  newcomers = ServerSet.those(server => servers.has(server) or @is_under_repair(server))
  if not quorum.can_spare(newcomers) { return false }

  for server in servers {
    invariant every other: Server {
      if @is_under_repair(other) { newcomers.has(other) }
    }

    @put_in_newcomer(server)
  }

  true
}

fn Cluster.put_in_newcomer(edit self, server: Server) {
  proved require quorum.can_spare(
    ServerSet.those(other => other == server or @is_under_repair(other))
  )
  claim every other: Server {
    @is_under_repair(other) == (other == server or (old self).is_under_repair(other))
  }

  @replacements += 1

  // Negative streams are left for newcomers, however many there are.
  rng = random.stream(@seed, -@replacements)
  @nodes[Int(server)] = Node.newcomer(server, @replacements, rng)
  @run = proof_only(@run.after_replacing(@nodes[Int(server)]))
  proof runs.outlasts_replacement(old @run, old @nodes, @nodes[Int(server)], @nodes)
  proof named_reads.outlast_replacement(
    @named_reads,
    old @run,
    old @nodes,
    @nodes[Int(server)],
    @nodes,
  )
  @is_up[Int(server)] = true
  @audit.note_replacement(server)
}

pub fn Cluster.split(edit self, servers: ServerSet) { @network.split(servers) }
pub fn Cluster.heal(edit self) { @network.heal() }
pub fn Cluster.set_noise(edit self, noise: Percent) { @network.noise = noise }

// Returns the newest leader. An older one that's cut off may still think that it leads.
pub fn Cluster.leader(self) -> Server? {
  newest = try @nodes.max_by(node => (node.is_leader(), node.term))
  if newest.is_leader() { newest.id } else { none }
}

pub fn Cluster.leader_term(self) -> Term? { @nodes[Int(try @leader())].term }

fn Cluster.can_reach(self, server: Server, other: Server) -> Bool {
  @is_running(other) and @network.connects(server, other)
}

// Returns the running servers that can talk to each other and aren't under repair, if there are
// three or more.
pub fn Cluster.majority(self) -> List<Server>? {
  for server in Server.all {
    group = Server.all.filter(other => @can_reach(server, other) and not @is_under_repair(other))
    if quorum.is_majority(ServerSet.of(group)) { return group }
  }

  none
}

// Whether a majority has yet to elect a leader, to commit its whole log on each of them, to
// shrink their full copies, or to finish a repair that it can.
pub fn Cluster.is_catching_up(self) -> Bool {
  group = @majority() else return false
  leader = @leader() else return true
  if not group.has(leader) or Server.all.any(server => @can_repair(leader, server)) { return true }

  leading = @nodes[Int(leader)]
  group.any(server => {
    node = @nodes[Int(server)]
    done = if group.size == server_count { node.log.settled } else { node.log.committed }
    node.term != leading.term or done < leading.log.size()
  })
}

// Whether a server is under repair, and the leader can reach it and all that it has to hear from.
fn Cluster.can_repair(self, leader: Server, server: Server) -> Bool {
  repair = @nodes[Int(server)].repair else return false
  Server.all.all(
    other => @can_reach(leader, other) or (other != server and not repair.awaits(other))
  )
}

// Makes a server's election timer run out now.
pub fn Cluster.start_election(edit self, server: Server) { _ = @act(server, :election) }

// Hands an update to a server, and returns none if it can't take it.
pub fn Cluster.submit(edit self, server: Server, tile_name: Str, tile: Tile) -> EntryId? {
  claim if result is some(id) { @run.has_just_taken(id, :update(tile_name, tile), old @run) }

  id = @act(server, :update(tile_name, tile))
  if id is some(submitted) { @audit.note_update(submitted, tile_name, tile) }
  id
}

// Asks a server for a tile, and returns none if it can't take the request.
pub fn Cluster.begin_plain_read(edit self, server: Server, tile_name: Str) -> EntryId? {
  claim if result is some(marker) { @run.has_just_taken(marker, :read_of(tile_name), old @run) }

  marker = @act(server, :plain_read(tile_name))
  if marker is some(begun) { @audit.note_plain_read(begun, tile_name) }
  marker
}

// Asks any server for a tile. The answer will name this read. One that's down never hears of it.
pub fn Cluster.begin_named_read(edit self, server: Server, tile_name: Str) -> NamedRead {
  claim result == NamedRead { number: old @named_reads.starts.size, tile_name }
  claim @named_reads.starts == old @named_reads.starts + [old @run.announced.size]

  named_read = @new_named_read(tile_name)
  _ = @act(server, :named_read(named_read))
  named_read
}

fn Cluster.new_named_read(edit self, tile_name: Str) -> NamedRead {
  named_read = NamedRead { number: @next_named_read, tile_name }
  @next_named_read += 1
  proof named_reads.outlast_asking(@named_reads, @run, @nodes)
  @named_reads = proof_only(@named_reads.with_another(@run))
  @audit.note_named_read(named_read)
  named_read
}

pub fn Cluster.run_one_ms(edit self) {
  @network.advance_one_ms()
  while @network.receive() is some(packet) {
    _ = @act(packet.to, :message(packet.from, packet.message))
  }

  if @network.now_ms % tick_ms == 0 {
    for server in Server.all { _ = @act(server, :tick) }
  }
}

pub fn Cluster.audit_logs(edit self) { @audit.check_logs(logs_of(@nodes)) }

// Returns what has happened since the last call.
pub fn Cluster.take_records(edit self) -> List<Record> {
  claim every record in result { @run.announced.has(record) }

  replace(edit @records, [])
}

// Lets a server do one thing, unless it's down, and carries out what it asks for.
fn Cluster.act(edit self, server: Server, input: Input) -> EntryId? {
  proved require if input is :message(from, message) {
    @run.may_carry(from, server, message) and @named_reads.is_true_message(@run, message)
  }

  proved require if input is :named_read(named_read) { @named_reads.has(named_read) }

  claim if result is some(id) { @run.has_just_taken(id, rules.origin_for(input), old @run) }

  if not @is_running(server) { return none }

  var out = Outbox {}
  id = @nodes[Int(server)].handle(input, edit out)
  spec turn = Turn { was: (old @nodes)[Int(server)], input, now: @nodes[Int(server)], out }
  @run = proof_only(@run.after(turn))
  proof runs.continues(old @run, old @nodes, turn, @nodes)
  proof named_reads.outlast_turn(@named_reads, old @run, old @nodes, turn, @nodes)
  @carry_out(server, out)
  id
}

fn Cluster.carry_out(edit self, server: Server, out: Outbox) {
  proved require every sent in out.messages {
    @run.may_carry(server, sent.0, sent.1) and @named_reads.is_true_message(@run, sent.1)
  }

  proved require every event in out.events {
    @run.announced.has(Record { server, term: @nodes[Int(server)].term, event })
  }

  claim identical(@run, old @run)

  for (to, message) in out.messages { @network.send(Packet { from: server, to, message }) }

  term = @nodes[Int(server)].term
  for event in out.events {
    @audit.check_event(term, event, logs_of(@nodes))
    if event is :repaired { @audit.check_repair(server, logs_of(@nodes)) }
    @records.push(Record { server, term, event })
  }

  @audit.check_changes(server, logs_of(@nodes))
}

fn logs_of(nodes: [Node]) -> [read Log; server_count] {
  [nodes[0].log, nodes[1].log, nodes[2].log, nodes[3].log, nodes[4].log]
}
