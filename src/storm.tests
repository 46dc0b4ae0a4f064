import ./simulation { played }
import ./tally { Fate }

test "after a storm and the loss of two servers, every tile is its last committed version" (
  seed: Int,
) {
  set_time_limit(120s)
  storm = Storm { updates: 20, tile_size: 7, noise: each(0, 10, 30), replacements: each(0, 4) }
  var simulation = played(seed, storm.steps(seed))
  for name in tile_names {
    expected = simulation.tally.last_committed(name, simulation.cluster.audit)?.tile
    outcome = simulation.plain_read(name)
    expect outcome == if expected is some(tile) { :found(tile) } else { :no_such_tile }
  }

  expect simulation.cluster.audit.violations == []
}

test "a storm sends every update, and is rough enough for each fate to befall one" {
  set_time_limit(120s)
  simulation = played(1, Storm { updates: 150, tile_size: 7, noise: 5 }.steps(1))
  expect simulation.tally.submissions.size + simulation.tally.updates_without_leader == 150
  expect Fate.all.all(
    fate => simulation.tally.submissions.any(
      (id, _) => simulation.tally.fate(id, simulation.cluster.audit) == fate
    )
  )
}

test "none of a storm's replacements is refused, and each is repaired before the final crash" (
  seed: Int,
) {
  set_time_limit(120s)
  (updates, noise) = each((0, 5), (1, 0), (3, 100), (12, 20))
  simulation = played(seed, Storm { updates, tile_size: 7, noise, replacements: 7 }.steps(seed))
  expect simulation.cluster.replacements == 7 and simulation.tally.repairs == 7
}
