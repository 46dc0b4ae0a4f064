fn send_numbers(edit network: Network<Int>, to: Server, count: Int) {
  for message in 0..count { network.send(Packet { from: :a, to, message }) }
}

fn receive_for(edit network: Network<Int>, ms: Int) -> List<Int> {
  var received = List<Int>()
  for _ in 0..ms {
    network.advance_one_ms()
    while network.receive() is some(packet) { received.push(packet.message) }
  }

  received
}

test "a quiet network delivers each message once, though not in order" {
  var network = Network.new<Int>(random.new(1))
  send_numbers(edit network, :b, 100)
  expect network.receive() is none

  received = receive_for(edit network, max_delay_ms)
  expect received.sorted() == List.filled_by(100, n => n)
  expect not received.is_sorted()
}

test "a noisy network loses, repeats and delays messages" {
  var network = Network.new<Int>(random.new(1))
  network.noise = 20
  send_numbers(edit network, :b, 100)
  prompt = receive_for(edit network, max_delay_ms)
  late = receive_for(edit network, max_late_delay_ms)
  different = Set.of(prompt + late).size
  expect late.size > 0 and different < 100 and different < prompt.size + late.size
}

test "a split stops the messages that cross it, even those on their way, until it heals" {
  var network = Network.new<Int>(random.new(1))
  send_numbers(edit network, :c, 3)
  network.split(ServerSet.of([:a, :b]))
  send_numbers(edit network, :b, 1)
  send_numbers(edit network, :c, 3)
  expect receive_for(edit network, max_delay_ms) == [0]

  network.heal()
  send_numbers(edit network, :c, 1)
  expect receive_for(edit network, max_delay_ms) == [0]
}
