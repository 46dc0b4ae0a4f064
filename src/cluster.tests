import ./servers { ServerSet }

// Returns a cluster in which A has just been elected.
fn led_by_a(seed: Int) -> Cluster {
  var cluster = Cluster.new(seed)
  cluster.start_election(:a)
  cluster.run_for(100)
  _ = cluster.take_records()
  cluster
}

test "five servers elect a leader by themselves, and keep it" (seed: Int) {
  var cluster = Cluster.new(seed)
  cluster.run_for(3000)
  expect cluster.leader() is not none
  _ = cluster.take_records()
  cluster.run_for(2000)
  expect cluster.take_records().is_empty()
}

test "three servers can elect a leader, and two can't" (seed: Int) {
  var cluster = led_by_a(seed)
  for server in [Server.a, :b, :c] { cluster.crash(server) }
  cluster.run_for(2000)
  expect cluster.leader() is none

  cluster.restart(:c)
  cluster.run_for(3000)
  expect cluster.leader() is not none
}

test "a leader that was cut off gives way to its successor" (seed: Int) {
  var cluster = led_by_a(seed)
  cluster.network.split(ServerSet.of([:a]))
  cluster.run_for(3000)
  expect cluster.nodes.count(node => node.is_leader()) == 2

  cluster.network.heal()
  cluster.run_for(100)
  expect cluster.nodes.count(node => node.is_leader()) == 1 and cluster.leader() != :a
}
