// Five servers on a simulated network. The same seed and the same calls give the same run.
import random
import ./audit { Audit }
import ./log { EntryId, Log, Term }
import ./messages { Event, Message, Outbox }
import ./network { Network, Packet }
import ./node { Node, tick_ms }
import ./pieces { Tile }
import ./servers { Server, server_count }

pub data Record { server: Server, term: Term, event: Event }

pub type Cluster {
  pub network: Network<Message>,
  pub readonly nodes: List<Node>,
  pub readonly audit: Audit = Audit.new(),
  is_up: [Bool; server_count] = [true; server_count],
  records: List<Record> = [],
}

pub fn Cluster.new(seed: Int) -> Cluster {
  Cluster {
    network: Network.new(random.stream(seed, server_count)),
    nodes: Server.all.map(id => Node.new(id, random.stream(seed, Int(id)))),
  }
}

pub fn Cluster.is_running(self, server: Server) -> Bool { @is_up[Int(server)] }

pub fn Cluster.crash(edit self, server: Server) {
  @is_up[Int(server)] = false
  @nodes[Int(server)].restart()
}

pub fn Cluster.restart(edit self, server: Server) { @is_up[Int(server)] = true }

// Returns the newest leader. An older one that's cut off may still think that it leads.
pub fn Cluster.leader(self) -> Server? {
  newest = try @nodes.max_by(node => (node.is_leader(), node.term))
  if newest.is_leader() { newest.id } else { none }
}

pub fn Cluster.leader_term(self) -> Term? { @nodes[Int(try @leader())].term }

// Makes a server's election timer run out now.
pub fn Cluster.start_election(edit self, server: Server) {
  @act(server, (edit node, edit out) => node.start_election(edit out))
}

// Hands an update to a server, and returns none if it can't take it.
pub fn Cluster.submit(edit self, server: Server, tile_name: Str, tile: Tile) -> EntryId? {
  var id: EntryId? = none
  @act(server, (edit node, edit out) => { id = node.submit(tile_name, tile, edit out) })
  if id is some(submitted) { @audit.note_update(submitted, tile_name, tile) }
  id
}

// Asks a server for a tile, and returns none if it can't take the request.
pub fn Cluster.begin_read(edit self, server: Server, tile_name: Str) -> EntryId? {
  var marker: EntryId? = none
  @act(server, (edit node, edit out) => { marker = node.begin_read(tile_name, edit out) })
  if marker is some(begun) { @audit.note_read(begun, tile_name) }
  marker
}

pub fn Cluster.run_for(edit self, ms: Int) {
  for _ in 0..ms { @run_one_ms() }
}

pub fn Cluster.run_one_ms(edit self) {
  @network.advance_one_ms()
  while @network.receive() is some(packet) {
    @act(packet.to, (edit node, edit out) => node.receive(packet.from, packet.message, edit out))
  }

  if @network.now_ms % tick_ms == 0 {
    for server in Server.all { @act(server, (edit node, edit out) => node.tick(edit out)) }
  }
}

pub fn Cluster.audit_logs(edit self) { @audit.check_logs(logs_of(@nodes)) }

// Returns what has happened since the last call.
pub fn Cluster.take_records(edit self) -> List<Record> { replace(edit @records, []) }

// Lets a server do one thing, unless it's down, and carries out what it asks for.
fn Cluster.act(edit self, server: Server, action: fn(edit Node, edit Outbox)) {
  if not @is_running(server) { return }

  var out = Outbox {}
  action(edit @nodes[Int(server)], edit out)
  for (to, message) in out.messages { @network.send(Packet { from: server, to, message }) }

  term = @nodes[Int(server)].term
  for event in out.events {
    @audit.check_event(term, event, logs_of(@nodes))
    @records.push(Record { server, term, event })
  }

  @audit.check_changes(server, logs_of(@nodes))
}

fn logs_of(nodes: [Node]) -> [read Log; server_count] {
  [nodes[0].log, nodes[1].log, nodes[2].log, nodes[3].log, nodes[4].log]
}
