import tasks

test "with three servers down, updates are refused and reads get no answer" (seed: Int) {
  var simulation = played(seed, [:crash(named([:a, :c, :e])), :put("hall", :text("roof"))])
  expect simulation.tally.updates_without_leader == 1
    and simulation.plain_read("hall") == :no_answer
}

test "a named server's late answer isn't taken for the next read's" (seed: Int) {
  var simulation =
    played(seed, [:put("hall", :text("roof")), :put("dock", :text("pier")), :wait(500)])
  simulation.perform(:noise(100))
  expect simulation.named_read("hall", :c) == :no_answer
  simulation.perform(:noise(0))
  expect simulation.named_read("dock", each(Server.c, :d)) == found("pier")
}

test "a leader's late answer isn't taken for the next read's, though both come at once" (
  seed: Int,
) {
  var simulation = played(seed, [
    :elect(:a),
    :put("hall", :text("roof")),
    :put("dock", :text("pier")),
    :crash(named([:c, :d, :e])),
  ])

  expect simulation.plain_read("hall") == :no_answer
  simulation.perform(:restart([:all]))
  expect simulation.plain_read("dock") == found("pier")
}

const large_tile_bytes = 200_000

// Stores one large tile and repeats a round of steps, with only enough memory for twenty tiles.
fn repeat_in_little_memory(seed: Int, round: [Step], rounds: Size) {
  tasks.isolated(limits: tasks.Limits { memory: 20 * large_tile_bytes }, () => {
    var simulation =
      played(seed, [:elect(:a), :put("hall", :generated(large_tile_bytes)), :wait(1000)])
    for _ in 0..rounds {
      for step in round { simulation.perform(step) }
    }
  })
}

test "reads that are answered after the client gave up don't use up memory" {
  set_time_limit(120s)
  round: List<Step> = each(
    [:split(named([:c])), :named_read("hall", :c), :heal, :wait(3000)],
    [:crash(named([:c, :d, :e])), :plain_read("hall"), :restart([:all]), :wait(3000)],
  )

  repeat_in_little_memory(1, round, rounds: 50)
}

type FewActions = List<Action> where it.size <= 4

test "whatever becomes of a read, repeating it doesn't use up memory" (
  seed: Int,
  failures: FewActions,
  noise: Percent,
  server: Server?,
  pause: Pause,
) {
  set_time_limit(120s)
  asking: Step = if server is some(asked) {
    :named_read("hall", asked)
  } else {
    :plain_read("hall")
  }

  round = failures.filter(action => action is not :send(_, _)).map(step_for)
    + [:noise(noise), asking, :wait(pause), :heal, :noise(0), :restart([:all]), :wait(1000)]

  repeat_in_little_memory(seed, round, rounds: 30)
}
