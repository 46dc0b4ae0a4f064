// Carries out steps on a cluster, and passes what happens to the timeline and the tally.
part client

import random
import ./cluster { Cluster, Record }
import ./log { EntryId }
import ./messages { Event, NamedRead }
import ./network { Percent }
import ./pieces { Tile }
import ./servers { Server, ServerSet }
import ./steps { Content, Step, Target }
import ./tally { NamedReadSummary, ReadSummary, Tally }
import ./timeline { Happening, Timeline }
import ./timing { patience_ms }
import ./wording { preview }

pub type Simulation {
  pub readonly cluster: Cluster,
  pub readonly tally: Tally = Tally.new(),
  crashed_leaders: List<Server> = [],  // the servers that are down, and led when they crashed
  timeline: Timeline = Timeline.new(),
  tile_rng: random.Rng,
}

pub fn Simulation.new(seed: Int) -> Simulation {
  Simulation { cluster: Cluster.new(seed), tile_rng: random.new(seed) }
}

pub fn Simulation.perform(edit self, step: Step) {
  match step {
    :put(tile_name, content) => @put(tile_name, content)
    :send(tile_name, content) => _ = @send(tile_name, content)
    :plain_read(tile_name) => @tell(:plain_read(tile_name, @plain_read(tile_name).summary()))
    :named_read(tile_name, server) => {
      summary = @named_read(tile_name, server).summary()
      named_read = NamedReadSummary { tile_name, server, summary }
      @tell(:named_read(named_read))
      @tally.note_named_read(named_read)
    }
    :crash(targets) => @crash(@resolve(targets))
    :restart(targets) => @restart(servers_named(targets, leaders: @crashed_leaders))
    :replace(targets) => @replace(@resolve(targets))
    :split(targets) => @split(@resolve(targets))
    :heal => @heal()
    :noise(percent) => @set_noise(percent)
    :elect(server) => @elect(server)
    :wait(ms) => for _ in 0..ms { @run_one_ms() }
    :finish_repair(server) => @finish_repair(server)
  }
}

pub fn Simulation.audit_logs(edit self) { @cluster.audit_logs() }

// Returns a line for each thing that has happened since the last call.
pub fn Simulation.take_timeline(edit self) -> List<Text> { @timeline.take_lines() }

pub fn Simulation.tell(edit self, happening: Happening) {
  @timeline.add(happening, @cluster, @tally)
}

pub fn Simulation.now_ms(self) -> Int { @cluster.network.now_ms }

fn Simulation.resolve(edit self, targets: [Target]) -> List<Server> {
  leader = @cluster.leader()
  if leader is none and targets.has(:leader) { @tell(:no_leader) }
  servers_named(targets, leaders: Server.all.filter(server => leader == server))
}

fn servers_named(targets: [Target], leaders: [Server]) -> List<Server> {
  Server.all.filter(server => targets.any(target => match target {
    :server(named) => named == server
    :leader => leaders.has(server)
    :all => true
  }))
}

fn Simulation.crash(edit self, servers: [Server]) {
  if @cluster.leader() is some(leader) and servers.has(leader) { @crashed_leaders.push(leader) }
  for server in servers.filter(server => @cluster.is_running(server)) {
    @cluster.crash(server)
    @tell(:crashed(server))
  }
}

fn Simulation.restart(edit self, servers: [Server]) {
  @crashed_leaders.retain(server => not servers.has(server))
  for server in servers.filter(server => not @cluster.is_running(server)) {
    @cluster.restart(server)
    @tell(:restarted(server))
  }
}

fn Simulation.replace(edit self, servers: [Server]) {
  if not @cluster.replace(servers) {
    @tally.note_refused_replacements(servers.size)
    return @tell(:replacement_refused(servers))
  }

  @crashed_leaders.retain(server => not servers.has(server))
  for server in servers { @tell(:replaced(server)) }
}

// If a server is under repair, this ends every other failure and waits for it.
fn Simulation.finish_repair(edit self, server: Server) {
  if not @cluster.is_under_repair(server) { return }

  @heal()
  @restart(Server.all)
  noise = @cluster.network.noise
  if noise > 0 { @set_noise(0) }
  while @cluster.is_under_repair(server) { @run_one_ms() }
  if noise > 0 { @set_noise(noise) }
}

fn Simulation.set_noise(edit self, noise: Percent) {
  @cluster.set_noise(noise)
  @tell(:noise(noise))
}

fn Simulation.elect(edit self, server: Server) {
  @cluster.start_election(server)
  if not @cluster.is_running(server) {
    @tell(:is_down(server))
  } else if not @cluster.is_under_repair(server) {
    @tell(:election_called(server))
  }
}

fn Simulation.split(edit self, servers: [Server]) {
  if servers.is_empty() { return }

  others = Server.all.filter(server => not servers.has(server))
  if others.is_empty() { return @heal() }

  @cluster.split(ServerSet.of(servers))
  @tell(:split(servers, others))
}

fn Simulation.heal(edit self) {
  was_split = Server.all.any(server => not @cluster.network.connects(:a, server))
  if was_split { @tell(:healed) }
  @cluster.heal()
}

// Returns what happened. An answer is kept nowhere else, so it's gone unless its read is waiting.
fn Simulation.run_one_ms(edit self) -> ignorable List<Record> {
  @cluster.run_one_ms()
  records = @cluster.take_records()
  for record in records {
    @timeline.add_record(record, @cluster, @tally)
    @tally.note_record(record)
  }

  records
}
