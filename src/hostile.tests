// Runs the servers under a scheduler that's worse than the simulated network. It holds a message
// back for any time, delivers it any number of times, and changes leaders in mid-exchange.
import random
import ./cluster { Cluster, act_unsent, audited_events, unsent_named_read }
import ./messages { Message }
import ./network { Packet }
import ./node { Input }
import ./samples { tile_of }
import ./servers { Server, ServerSet }

type Scheduler {
  cluster: Cluster,
  rng: random.Rng,
  loses_disks: Bool,
  has_named_reads: Bool,
  fresh: List<Packet<Message>> = [],  // sent in this round, and not yet delivered
  held: List<Packet<Message>> = [],   // every packet so far, to be delivered late or again
}

fn Scheduler.new(seed: Int, loses_disks: Bool = false, has_named_reads: Bool = false) -> Scheduler {
  Scheduler { cluster: Cluster.new(seed), rng: random.new(seed), loses_disks, has_named_reads }
}

fn Scheduler.give(edit self, server: Server, input: Input) {
  for (to, message) in act_unsent(edit @cluster, server, input) {
    packet = Packet { from: server, to, message }
    @fresh.push(packet)
    @held.push(packet)
  }
}

fn Scheduler.deliver(edit self, packet: Packet<Message>) {
  @give(packet.to, :message(packet.from, packet.message))
}

fn Scheduler.play_round(edit self) {
  @play_partial_round()
  if @loses_disks and @rng.chance(0.4) { @play_repair_round() }
}

// A few servers talk among themselves for a while, and old messages turn up now and then.
fn Scheduler.play_partial_round(edit self) {
  // Replies from earlier terms only matter to a server that leads again, so two are favored.
  chief = Server.all[@rng.below(if @rng.chance(0.6) { 2 } else { 5 })]
  talking = [chief] + @rng.sample(Server.all, @rng.between(1, 5))
  @fresh.clear()
  if @rng.chance(0.7) { @give(chief, :election) }
  for _ in 0..@rng.below(if @rng.chance(0.5) { 25 } else { 80 }) {
    if @has_named_reads { @stir_named_reads() }
    match @rng.below(40) {
      0 | 1 => @give(chief, :update(@any_name(), Frozen.of(@rng.bytes(5))))
      2 => @give(chief, :plain_read(@any_name()))
      3 | 4 => for _ in 0..@rng.between(1, 20) { @give(chief, :tick) }
      5 => if @rng.chance(0.2) { @give(Server.all[@rng.below(5)], :crash) }
      6 if @loses_disks and @rng.chance(0.3) => @lose_disk()
      6..=9 => if not @held.is_empty() {
        recent = @held.last_items(@rng.between(1, 200))
        @deliver(recent[@rng.below(recent.size)])
      }
      else => {
        @fresh.retain(packet => talking.has(packet.from) and talking.has(packet.to))
        if not @fresh.is_empty() { @deliver(@fresh.swap_remove(@rng.below(@fresh.size))) }
      }
    }
  }
}

// A repair needs all five servers and a leader that commits. So they all talk for a while, though
// some messages are still held back, old ones turn up and more disks may be lost.
fn Scheduler.play_repair_round(edit self) {
  @fresh.clear()
  for _ in 0..@rng.below(80) {
    for server in Server.all { @give(server, :tick) }
    if @rng.chance(0.01) { @lose_disk() }
    if @has_named_reads { @stir_named_reads() }
    if not @held.is_empty() { @deliver(@held[@rng.below(@held.size)]) }
    while not @fresh.is_empty() {
      packet = @fresh.swap_remove(@rng.below(@fresh.size))
      if @rng.chance(0.8) { @deliver(packet) }
    }
  }
}

// Any server may be asked for a tile, and those that have been need time to pass.
fn Scheduler.stir_named_reads(edit self) {
  server = Server.all[@rng.below(5)]
  if @rng.chance(0.05) {
    @give(server, :named_read(unsent_named_read(edit @cluster, @any_name())))
  }

  if @rng.chance(0.3) { @give(server, :tick) }
}

fn Scheduler.lose_disk(edit self) { _ = @cluster.replace([Server.all[@rng.below(5)]]) }

fn Scheduler.any_name(edit self) -> Text {
  if @rng.chance(0.5) { "hall" } else { "dock" }
}

test "in any order of messages, no rule is broken, nothing panics, and three servers carry on" (
  seed: Int,
  lost: Server,
  also_lost: Server,
) {
  set_time_limit(120s)
  var scheduler = Scheduler.new(seed)
  for _ in 0..120 { scheduler.play_round() }

  var cluster = take scheduler.cluster
  for server in [lost, also_lost] { cluster.crash(server) }
  _ = audited_events(edit cluster, 4000)
  leader = cluster.leader() else panic("there's no leader")
  id = cluster.submit(leader, "pier", tile_of("planks")) else panic("it leads")
  marker = cluster.begin_plain_read(leader, "hall") else panic("it leads")
  events = audited_events(edit cluster, 300)
  expect events.has(:committed(id))
  expect events.any(event => event is :answered_plain_read(answered, _) and answered == marker)
}

test "in any order of messages and lost disks, no rule is broken, and every repair finishes" (
  seed: Int,
) {
  set_time_limit(120s)
  var scheduler = Scheduler.new(seed, loses_disks: true)
  for _ in 0..120 { scheduler.play_round() }

  var cluster = take scheduler.cluster
  _ = audited_events(edit cluster, 5000)
  expect not cluster.is_catching_up()
  expect cluster.nodes.all(
    node => not node.is_under_repair() and node.log.settled == node.log.size()
  )
}

test "in any order of messages and named reads, no rule is broken, and every server answers" (
  seed: Int,
) {
  set_time_limit(120s)
  var scheduler = Scheduler.new(seed, loses_disks: true, has_named_reads: true)

  // Some runs commit next to nothing for a long time, so it goes on until the audit has an answer.
  var rounds = 0, has_answered = false
  while rounds < 60 or not has_answered {
    rounds += 1
    scheduler.play_round()
    records = scheduler.cluster.take_records()
    if records.any(record => record.event is :answered_named_read(_, _, _)) { has_answered = true }
  }

  var cluster = take scheduler.cluster
  _ = audited_events(edit cluster, 5000)
  for server in Server.all { _ = cluster.begin_named_read(server, "hall") }
  expect audited_events(edit cluster, 300).count(event => event is :answered_named_read(_, _, _))
    == 5
}
