// Makes up a run of updates with random failures among them.
import random
import ./network { Percent }
import ./servers { Server }
import ./steps { Step, Target }

pub data Storm { updates: Size, tile_size: Size, noise: Percent, replacements: Size = 0 }

const tile_names = ["hall", "dock", "tower", "station", "bridge", "market", "museum", "arena"]

// Streams of random numbers that the cluster doesn't use.
const storm_stream = 100
const replacement_stream = 101

pub fn Storm.steps(self, seed: Int) -> List<Step> {
  var rng = random.stream(seed, storm_stream)
  var steps: List<Step> = [:noise(@noise)]
  var unsent = @updates
  while unsent > 0 {
    // An episode begins in good weather, and has failures strike while updates are on their way.
    count = min(unsent, rng.between(2, 6))
    unsent -= count
    steps.push(:put(any_name(edit rng), :generated(@tile_size)))
    for _ in 1..count {
      if rng.chance(0.3) { steps.push(any_failure(edit rng)) }
      steps.push(:send(any_name(edit rng), :generated(@tile_size)))
      steps.push(:wait(any_pause(edit rng)))
      if rng.chance(0.3) { steps.append(leader_failure(edit rng)) }
    }

    steps.append([:wait(rng.below(1000)), :heal, :restart([:all])])
    if rng.chance(0.3) { steps.push(:plain_read(any_name(edit rng))) }
  }

  // The tiles then have to be recovered without two of the servers.
  with_replacements(steps, @replacements, seed)
    + [:noise(0), :wait(3000), :crash(any_servers(edit rng, 2))]
}

// Puts each replacement after a random step, and has every repair finish by the end.
fn with_replacements(steps: [Step], count: Size, seed: Int) -> List<Step> {
  var rng = random.stream(seed, replacement_stream)
  var counts_after = List.filled(steps.size, 0)
  for _ in 0..count { counts_after[rng.below(steps.size)] += 1 }

  var woven = List<Step>()
  var newcomers = List<Server>()  // those that may be under repair, oldest first
  for at, step in steps {
    woven.push(step)
    for _ in 0..counts_after[at] {
      // A third would be refused.
      if newcomers.size == 2 { woven.push(:finish_repair(newcomers.remove(0))) }

      others = Server.all.filter(server => not newcomers.has(server))
      chosen = others[rng.below(others.size)]
      woven.push(:replace([:server(chosen)]))
      newcomers.push(chosen)
    }
  }

  woven + newcomers.map(server => Step.finish_repair(server))
}

fn any_name(edit rng: random.Rng) -> Str { tile_names[rng.below(tile_names.size)] }

fn any_servers(edit rng: random.Rng, count: Size) -> List<Target> {
  rng.sample(Server.all, count).map(server => Target.server(server))
}

// Half of the pauses are short enough to end while messages are still in transit.
fn any_pause(edit rng: random.Rng) -> Size {
  rng.below(if rng.chance(0.5) { 10 } else { 400 })
}

fn any_failure(edit rng: random.Rng) -> Step {
  match rng.below(3) {
    0 => :crash(any_servers(edit rng, rng.between(1, 2)))
    1 => :split(any_servers(edit rng, rng.between(1, 2)))
    else => :split([Target.leader] + any_servers(edit rng, rng.below(3)))
  }
}

// The others come back as the leader goes, so that one of them has to finish its entries.
fn leader_failure(edit rng: random.Rng) -> List<Step> {
  [:restart([:all]), :crash([:leader]), :wait(rng.below(10)), :heal]
}
