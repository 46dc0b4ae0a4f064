// Five servers on a simulated network. The same seed and the same calls give the same run.
import random
import ./audit { Audit }
import ./log { EntryId, Log, Term }
import ./messages { Event, Message, Outbox }
import ./network { Network, Packet }
import ./node { Input, Node, tick_ms }
import ./pieces { Tile }
import ./servers { Server, server_count }

pub data Record { server: Server, term: Term, event: Event }

pub type Cluster {
  pub network: Network<Message>,
  pub readonly nodes: List<Node>,
  pub readonly audit: Audit = Audit.new(),
  is_up: [Bool; server_count] = [true; server_count],
  records: List<Record> = [],
}

pub fn Cluster.new(seed: Int) -> Cluster {
  Cluster {
    network: Network.new(random.stream(seed, server_count)),
    nodes: Server.all.map(id => Node.new(id, random.stream(seed, Int(id)))),
  }
}

pub fn Cluster.is_running(self, server: Server) -> Bool { @is_up[Int(server)] }

pub fn Cluster.crash(edit self, server: Server) {
  _ = @act(server, :crash)
  @is_up[Int(server)] = false
}

pub fn Cluster.restart(edit self, server: Server) { @is_up[Int(server)] = true }

// Returns the newest leader. An older one that's cut off may still think that it leads.
pub fn Cluster.leader(self) -> Server? {
  newest = try @nodes.max_by(node => (node.is_leader(), node.term))
  if newest.is_leader() { newest.id } else { none }
}

pub fn Cluster.leader_term(self) -> Term? { @nodes[Int(try @leader())].term }

// Makes a server's election timer run out now.
pub fn Cluster.start_election(edit self, server: Server) { _ = @act(server, :election) }

// Hands an update to a server, and returns none if it can't take it.
pub fn Cluster.submit(edit self, server: Server, tile_name: Str, tile: Tile) -> EntryId? {
  id = @act(server, :update(tile_name, tile))
  if id is some(submitted) { @audit.note_update(submitted, tile_name, tile) }
  id
}

// Asks a server for a tile, and returns none if it can't take the request.
pub fn Cluster.begin_read(edit self, server: Server, tile_name: Str) -> EntryId? {
  marker = @act(server, :reading(tile_name))
  if marker is some(begun) { @audit.note_read(begun, tile_name) }
  marker
}

pub fn Cluster.run_for(edit self, ms: Int) {
  for _ in 0..ms { @run_one_ms() }
}

pub fn Cluster.run_one_ms(edit self) {
  @network.advance_one_ms()
  while @network.receive() is some(packet) {
    _ = @act(packet.to, :message(packet.from, packet.message))
  }

  if @network.now_ms % tick_ms == 0 {
    for server in Server.all { _ = @act(server, :tick) }
  }
}

pub fn Cluster.audit_logs(edit self) { @audit.check_logs(logs_of(@nodes)) }

// Returns what has happened since the last call.
pub fn Cluster.take_records(edit self) -> List<Record> { replace(edit @records, []) }

// Lets a server do one thing, unless it's down, and carries out what it asks for.
fn Cluster.act(edit self, server: Server, input: Input) -> EntryId? {
  if not @is_running(server) { return none }

  var out = Outbox {}
  id = @nodes[Int(server)].handle(input, edit out)
  @carry_out(server, out)
  id
}

fn Cluster.carry_out(edit self, server: Server, out: Outbox) {
  for (to, message) in out.messages { @network.send(Packet { from: server, to, message }) }

  term = @nodes[Int(server)].term
  for event in out.events {
    @audit.check_event(term, event, logs_of(@nodes))
    @records.push(Record { server, term, event })
  }

  @audit.check_changes(server, logs_of(@nodes))
}

fn logs_of(nodes: [Node]) -> [read Log; server_count] {
  [nodes[0].log, nodes[1].log, nodes[2].log, nodes[3].log, nodes[4].log]
}
