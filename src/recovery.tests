import ./samples { hall_fragment, roof_for, tile_of }

const first = EntryId { position: 0, term: 1 }
const second = EntryId { position: 1, term: 1 }
const third = EntryId { position: 2, term: 1 }

// A has been elected in term 2, and has a fragment of each of some unfinished entries.
type Scene { recovery: Recovery, log: Log, out: Outbox }

fn Scene.new(unfinished: Size = 3) -> Scene {
  var log = Log.new(), out = Outbox {}
  for _ in 0..unfinished { log.append(hall_fragment(1, :a)) }
  recovery = Recovery.begin(:a, 2, log, edit out)
  Scene { recovery, log, out }
}

fn Scene.lacks(edit self, sender: Server, entry: EntryId) {
  @recovery.handle_lack(sender, entry, edit @log, edit @out)
}

fn Scene.has(edit self, sender: Server, entry: EntryId) {
  @recovery.handle_fragment(entry, roof_for(sender).value, edit @log, edit @out)
}

test "silence, or one server's reply however often it comes, discards nothing" {
  var scene = Scene.new()
  for _ in 0..1000 {
    scene.lacks(:b, first)
    scene.recovery.tick(edit scene.out)
  }

  expect scene.log.size() == 3 and not scene.recovery.is_finished()
}

test "replies about different entries don't add up" {
  var scene = Scene.new()
  scene.lacks(:b, first)
  scene.lacks(:c, second)
  scene.lacks(:d, EntryId { position: 0, term: 2 })
  expect scene.log.size() == 3
}

test "a discarded entry takes the later ones with it, and leaves the earlier ones" {
  var scene = Scene.new()
  scene.lacks(:b, second)
  scene.lacks(:c, second)
  scene.has(:d, third)
  expect scene.out.events == [:discarded(second), :discarded(third)]
  expect scene.log.size() == 1 and not scene.recovery.is_finished()

  scene.has(:d, first)
  expect scene.recovery.is_finished()
}

test "an entry that has been rebuilt is kept, whatever replies come later" {
  var scene = Scene.new()
  scene.lacks(:b, first)
  scene.has(:e, first)
  scene.lacks(:c, first)
  scene.lacks(:d, first)
  expect scene.out.events == [:rebuilt(first, tile_of("roof"))]
}

type Backlog = Int where 1 <= it <= 100

// Lets time pass while A can only reach these servers, and returns whom it sent each request to.
// Each server has fragments of the first `held` entries, and replies within a tick.
fn Scene.run(edit self, ticks: Size, reachable: [Server], held: [Backlog?]) -> List<Server> {
  var asked = List<Server>()
  for _ in 0..ticks {
    for (server, message) in replace(edit @out.messages, []) {
      :request_fragment(entry) = message.body else panic("it sends nothing else")
      asked.push(server)
      if not reachable.has(server) { continue }

      is_held = held[Int(server)] is some(count) and entry.position < count
      if is_held { @has(server, entry) } else { @lacks(server, entry) }
    }

    if not @recovery.is_finished() { @recovery.tick(edit @out) }
  }

  asked
}

test "whoever is left, a long wait costs at most a request a tick, and leaves no server out" (
  unfinished: Backlog,
  held: [Backlog?; 5],
  left: Server?,
) {
  var scene = Scene.new(unfinished)
  reachable = Server.all.filter(server => left == server)
  _ = scene.run(100, reachable, held)
  for _ in 0..20 {
    if scene.recovery.is_finished() { return }

    asked = scene.run(heartbeat_ticks, reachable, held)
    expect asked.size <= heartbeat_ticks and Server.all[1..].all(server => asked.has(server))
  }
}

type Spell = Int where 0 <= it <= 60
type Spells = List<(Server?, Spell)> where it.size <= 4

test "however long it has waited, a recovery is done a heartbeat and a round trip after two are back" (
  unfinished: Backlog,
  held: [Backlog?; 5],
  spells: Spells,
) {
  var scene = Scene.new(unfinished)
  for (left, ticks) in spells {
    _ = scene.run(ticks, Server.all.filter(server => left == server), held)
  }

  (one, other) = each((Server.b, Server.c), (:b, :e), (:c, :e), (:d, :e))
  _ = scene.run(heartbeat_ticks + 1, [one, other], held)
  expect scene.recovery.is_finished()
}
