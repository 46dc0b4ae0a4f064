import ./network { Percent }
import ./script
import ./simulation { Actions, step_for, with_bad_fragment }

test "a tile of the right size, with one wrong byte, isn't called identical" {
  var simulation = with_bad_fragment(version: 2)
  summary = conclude(edit simulation)
  expect summary.contains("hall  8 bytes  DIFFERS from the original")
  expect summary.contains(
    "Audit: FAILED\n"
      + "  entry 2 of term 1 was rebuilt with the wrong bytes\n"
      + "  the read at entry 3 of term 1 got the wrong answer\n"
  )
}

test "the last audit finds damage to a version that nobody reads" {
  var simulation = with_bad_fragment(version: 1)
  summary = conclude(edit simulation)
  expect summary.contains("identical to hall#2")
  expect summary.contains("Audit: FAILED\n  entry 1 of term 1 wouldn't survive losing B C\n")
}

fn Simulation.play(edit self, text: Str) {
  for step in script.parse(text) { @perform(step) }
}

test "the report waits for a server that missed many reads" {
  var simulation = Simulation.new(1)
  simulation.play("put hall 100\ncrash E\n" + "get hall\n".repeat(20_000) + "crash C D\nrestart E")
  expect conclude(edit simulation).contains("Recovered: 100 bytes in 1 of 1 tile")
}

test "the report waits for an election that takes over a second, and for what follows it" {
  var simulation = Simulation.new(320)
  simulation.play("elect A\ncrash E\n" + "put hall 1\n".repeat(20_000) + "crash A D\nrestart E")
  expect conclude(edit simulation).contains("Recovered: 1 byte in 1 of 1 tile")
}

// Whatever E misses, it needs about three seconds to catch up on this many.
const backlog = 8000

test "without noise, the report is the same however long the script waits before it ends" (
  seed: Int,
  actions: Actions,
) {
  set_time_limit(120s)
  missed = each("", "get hall\n", "put hall 5\n", "send hall 5\n")
  var hasty = Simulation.new(seed)
  hasty.play("put hall 5\ncrash E\n{missed.repeat(backlog)}put dock 5\nrestart E")
  for action in actions { hasty.perform(step_for(action)) }
  hasty.perform(:noise(0))

  var patient = copy hasty
  patient.perform(:wait(20_000))
  expect conclude(edit hasty) == conclude(edit patient)
}

test "the report doesn't wait forever on a network that loses everything" {
  var simulation = Simulation.new(1)
  simulation.play("put hall 5\nnoise 100%\nput hall 5")
  expect conclude(edit simulation).contains("Recovered: 0 bytes in 0 of 1 tile")
}

// Returns a run with this many tiles, which ends with three servers on a noisy network.
fn ending_in_noise(seed: Int, tiles: Size, noise: Percent) -> Simulation {
  var simulation = Simulation.new(seed)
  for number in 0..tiles { simulation.play("put tile{number} 100") }
  simulation.play("crash A B\nnoise {noise}%")
  simulation
}

test "one read that's lost to noise doesn't write off the tiles after it" {
  var simulation = ending_in_noise(seed: 1, tiles: 2000, noise: 40)
  summary = conclude(edit simulation)
  expect 0 < summary.count("the cluster isn't answering") < 100
}

test "while three servers can talk, a tile only goes unanswered after its own five seconds" (
  seed: Int,
  noise: Percent,
) {
  var simulation = ending_in_noise(seed, tiles: 6, noise: noise)
  start_ms = simulation.now_ms()
  unanswered = recovery_section(edit simulation).count("the cluster isn't answering")
  expect simulation.now_ms() - start_ms >= unanswered * 5000
}

fn summary_of(text: Str) -> Text {
  var simulation = Simulation.new(1)
  simulation.play(text)
  conclude(edit simulation)
}

test "replacements are only counted if a step names a server, and then each server once" {
  expect not summary_of("replace leader").contains("Replacements")
  expect summary_of("replace A B C").contains("\nReplacements: 0 repaired, 3 refused\n")
  expect summary_of("replace A A").contains("\nReplacements: 1 repaired\n")
}

test "named reads come after the replacements, and aren't lined up in columns" {
  expect summary_of("replace E\nget a from E\nget harbor from B").contains(
    "Replacements: 1 repaired\n\nReads from named servers:\n"
      + "  a from E finds no such tile\n  harbor from B finds no such tile\n\nRecovered:"
  )
}

test "a newcomer is listed as under repair, unless it's down" {
  expect summary_of("replace D E\nsplit D E").contains("0 tiles, with D E under repair\n")
  expect summary_of("replace E\ncrash E").contains("0 tiles, with E down\n")
}

test "the report waits for a repair whose end makes a majority, and for what follows it" {
  summary = summary_of(
    "elect A\ncrash E\n" + "put hall 1\n".repeat(20_000) + "replace E\nwait 200ms\ncrash C D"
  )

  expect summary.contains("Replacements: 1 repaired\n\nRecovered: 1 byte in 1 of 1 tile, with C D")
}
