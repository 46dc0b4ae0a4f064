import ./log { Entry, Update }
import ./pieces { Piece }

const first = EntryId { position: 0, term: 1 }
const second = EntryId { position: 1, term: 1 }
const third = EntryId { position: 2, term: 1 }

// A has been elected in term 2, and has a fragment of each of three unfinished entries.
type Scene { recovery: Recovery, log: Log, out: Outbox }

fn Scene.new() -> Scene {
  var log = Log.new(), out = Outbox {}
  piece = Piece.fragment(Frozen.of(erasure.cut("roof".bytes, :a)))
  for _ in 0..3 {
    log.append(Entry { term: 1, update: Update { tile_name: "hall", piece } })
  }

  recovery = Recovery.begin(:a, 2, log, edit out)
  Scene { recovery, log, out }
}

fn Scene.lacks(edit self, sender: Server, entry: EntryId) {
  @recovery.handle_lack(sender, entry, edit @log, edit @out)
}

fn Scene.has(edit self, sender: Server, entry: EntryId) {
  @recovery.handle_fragment(entry, erasure.cut("roof".bytes, sender), edit @log, edit @out)
}

test "silence, or one server's reply however often it comes, discards nothing" {
  var scene = Scene.new()
  for _ in 0..1000 {
    scene.lacks(:b, first)
    scene.recovery.tick(edit scene.out)
  }

  expect scene.log.size() == 3 and not scene.recovery.is_finished()
}

test "replies about different entries don't add up" {
  var scene = Scene.new()
  scene.lacks(:b, first)
  scene.lacks(:c, second)
  scene.lacks(:d, EntryId { position: 0, term: 2 })
  expect scene.log.size() == 3
}

test "a discarded entry takes the later ones with it, and leaves the earlier ones" {
  var scene = Scene.new()
  scene.lacks(:b, second)
  scene.lacks(:c, second)
  scene.has(:d, third)
  expect scene.out.events == [:discarded(second), :discarded(third)]
  expect scene.log.size() == 1 and not scene.recovery.is_finished()

  scene.has(:d, first)
  expect scene.recovery.is_finished()
}

test "an entry that has been rebuilt is kept, whatever replies come later" {
  var scene = Scene.new()
  scene.lacks(:b, first)
  scene.has(:e, first)
  scene.lacks(:c, first)
  scene.lacks(:d, first)
  expect scene.out.events == [:rebuilt(first, Frozen.of(copy "roof".bytes))]
}
