// A simulated network between the servers, which can lose, repeat, delay and reorder messages.
import random
import ./servers { Server, ServerSet }

pub type Percent = Int where 0 <= it <= 100

const max_delay_ms = 5
const max_late_delay_ms = 600  // Long enough for a message to outlive the leader that sent it.

pub data Packet<T> { from: Server, to: Server, message: T }
pub data InTransit<T> { arrives_ms: Int, packet: Packet<T> }

pub type Network<T> {
  rng: random.Rng,
  in_transit: Heap<InTransit<T>>,
  split_off: ServerSet = ServerSet.of([]),
  pub readonly now_ms: Int = 0,

  // The chance that a message is lost, and also that it's repeated, and that it's late.
  pub noise: Percent = 0,
}

pub spec fn Network.carried(self) -> [InTransit<T>] { @in_transit.items() }

pub fn Network.new<T>(take rng: random.Rng) -> Network<T> { Network { rng, in_transit: Heap() } }

// From now on these servers reach only each other, and so do the rest.
pub fn Network.split(edit self, servers: ServerSet) { @split_off = servers }

pub fn Network.heal(edit self) { @split_off = ServerSet.of([]) }

pub fn Network.connects(self, one: Server, other: Server) -> Bool {
  @split_off.has(one) == @split_off.has(other)
}

pub fn Network.send<T: Copy + Owned>(edit self, packet: Packet<T>) {
  // It never changes a packet, or makes one up.
  claim every item in @carried() {
    identical(item.packet, packet) or any earlier in old @carried() { identical(item, earlier) }
  }

  if not @connects(packet.from, packet.to) or @is_unlucky() { return }

  copies = if @is_unlucky() { 2 } else { 1 }
  for _ in 0..copies {
    longest = if @is_unlucky() { max_late_delay_ms } else { max_delay_ms }
    arrives_ms = @now_ms + @rng.between(1, longest)
    @in_transit.push(InTransit { arrives_ms, packet }, (a, b) => a.arrives_ms < b.arrives_ms)
  }
}

pub fn Network.advance_one_ms(edit self) { @now_ms += 1 }

// Returns the next packet that has arrived by now.
pub fn Network.receive(edit self) -> Packet<T>? {
  claim if result is some(packet) {
    any earlier in old @carried() { identical(packet, earlier.packet) }
  }

  claim every item in @carried() {
    any earlier in old @carried() { identical(item, earlier) }
  }

  loop {
    if (try @in_transit.peek()).arrives_ms > @now_ms { return none }
    next = try @in_transit.pop((a, b) => a.arrives_ms < b.arrives_ms)
    if @connects(next.packet.from, next.packet.to) { return next.packet }
  }
}

fn Network.is_unlucky(edit self) -> Bool { @rng.below(100) < @noise }
