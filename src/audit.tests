// The audit is what judges the simulations, so these show that it notices each kind of fault.
import ./log { Entry, Update }
import ./samples { hall_entry, hall_fragment, roof_for, tile_of }

const update = EntryId { position: 0, term: 1 }
const marker = EntryId { position: 1, term: 1 }

// `held` has a letter for each server: W for the whole tile, f for its fragment, x for a fragment
// of some other tile, X for all of that tile, n for its fragment under the wrong name, o for
// A's fragment, and - for nothing.
fn logs_holding(held: Str) -> List<Log> {
  Server.all.map(server => {
    var log = Log.new()
    log.append(match held[Int(server)] {
      'W' => hall_entry(1)
      'f' => hall_fragment(1, server)
      'x' => hall_entry(1, "wall").cut_for(server)
      'X' => hall_entry(1, "wall")
      'n' => Entry {
        term: 1,
        update: Update { tile_name: "dock", piece: :fragment(roof_for(server)) },
      }
      'o' => hall_fragment(1, :a)
      else => return log
    })

    log
  })
}

fn borrowed(logs: [Log]) -> [read Log; 5] { [logs[0], logs[1], logs[2], logs[3], logs[4]] }

fn audit_of(held: Str, events: [(Term, Event)]) -> Audit {
  logs = logs_holding(held)
  var audit = Audit.new()
  audit.note_update(update, "hall", tile_of("roof"))
  audit.note_plain_read(marker, "hall")
  for (term, event) in events { audit.check_event(term, event, borrowed(logs)) }
  audit
}

fn is_safe(held: Str) -> Bool {
  audit_of(held, [(1, :committed(update))]).violations.is_empty()
}

test is_safe {
  "ffff-" => true
  "W-W-W" => true
  "fff--" => false
  "WWf--" => false
  "fffx-" => false
  "fffn-" => false
}

test "the audit notices two leaders in a term, and two entries at a position" {
  expect audit_of("fffff", [(1, :elected), (1, :elected)]).violations == [:two_leaders(1)]
  rival = EntryId { position: 0, term: 2 }
  expect audit_of("fffff", [(1, :committed(update)), (2, :committed(rival))]).violations
    == [:disagreement(0)]
}

test "the audit notices a discarded entry that an earlier leader commits, before or afterward" {
  var events: List<(Term, Event)> = [(1, :committed(update)), (2, :discarded(update))]
  if each(false, true) { events.reverse() }
  expect audit_of("fffff", events).violations == [:committed_and_discarded(update)]
}

test "the audit notices a tile that's rebuilt wrongly" {
  expect audit_of("fffff", [(1, :rebuilt(update, tile_of("root")))]).violations
    == [:rebuilt_wrongly(update)]
}

test "the audit notices a read that misses a committed update" {
  answer: Tile? = if each(false, true) { none } else { tile_of("wall") }
  audit = audit_of("fffff", [
    (1, :committed(update)),
    (1, :committed(marker)),
    (1, :answered_plain_read(marker, answer)),
  ])
  expect audit.violations == [:read_wrongly(marker)]
}

test "the audit notices a named server's answer that's wrong, or rests on too early a marker" {
  named_read = NamedRead { number: 0, tile_name: "hall" }
  logs = logs_holding("fffff")
  (is_marker_new, answer) =
    each<(Bool, Tile?)>((true, none), (true, tile_of("wall")), (false, tile_of("roof")))
  var audit = audit_of("fffff", [(1, :committed(update))])
  if is_marker_new { audit.note_named_read(named_read) }
  audit.check_event(1, :committed(marker), borrowed(logs))
  if not is_marker_new { audit.note_named_read(named_read) }
  audit.check_event(1, :answered_named_read(named_read, marker, answer), borrowed(logs))
  expect audit.violations == [:read_wrongly(marker)]
}

test "the audit notices pieces that go missing after a commit, and says so once" {
  var audit = audit_of("WWW--", [(1, :committed(update))])
  logs = logs_holding("WWf--")
  for _ in 0..2 { audit.check_logs(borrowed(logs)) }
  expect audit.violations == [:unrecoverable(update, :a, :b)]
}

// Returns an audit that saw the update committed on all five, and then these servers replaced.
fn after_replacing(servers: [Server]) -> Audit {
  var audit = audit_of("fffff", [(1, :committed(update))])
  for server in servers { audit.note_replacement(server) }
  audit
}

fn faults_under_repair(servers: List<Server>, held: Str) -> List<Violation> {
  var audit = after_replacing(servers)
  logs = logs_holding(held)
  audit.check_logs(borrowed(logs))
  audit.violations
}

test "a server under repair counts as one of the two failures, whatever it holds" {
  expect faults_under_repair([:e], "fff--") == []
  expect faults_under_repair([:d, :e], "ff---") == []
  expect faults_under_repair([:e], "W---W") == [:unrecoverable(update, :a, :e)]
  expect faults_under_repair([:d, :e], "f--WW") == [:unrecoverable(update, :d, :e)]
}

test "the audit notices a newcomer's piece that isn't the whole tile or its own fragment" {
  expect faults_under_repair([:e], each("fffff", "ffffW")) == []
  expect faults_under_repair([:e], each("ffffx", "ffffX", "ffffn", "ffffo"))
    == [:wrong_piece(:e, update)]
}

test "the audit notices a wrong piece at the step that stores it" {
  var audit = after_replacing([:e]), logs = logs_holding("ffffx")
  logs[4].commit(1)
  audit.check_changes(:e, borrowed(logs))
  expect audit.violations == [:wrong_piece(:e, update)]
}

test "the audit notices a repair that ends too soon" {
  (held, violation) = each(
    ("ffff-", Violation.missing_piece(:e, update)),
    ("WW--f", Violation.unrecoverable(update, :a, :b)),
  )

  var audit = after_replacing([:e])
  logs = logs_holding(held)
  audit.check_repair(:e, borrowed(logs))
  expect audit.violations == [violation]
}
