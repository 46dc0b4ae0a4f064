// The summary at the end of a run: the bytes that were recovered and the storage that was saved.
import unicode
import ./audit { Audit, Violation }
import ./cluster { Cluster }
import ./log { EntryId, Usage }
import ./pieces { Tile }
import ./servers { Server }
import ./simulation { Simulation }
import ./tally { Fate, NamedReadSummary, Submission, Tally }
import ./timeline
import ./wording { byte_count, preview, server_list }

const settling_ms = 1000

// Enough noise stops the servers for good, so the wait for them has a limit. Without noise, they
// catch up on an entry in about a millisecond.
const max_election_ms = 60_000
const max_ms_per_entry = 50

// Lets the servers finish what they can, and then reads every tile back from those that are up.
pub fn conclude(edit simulation: Simulation) -> Text {
  // A repair that ends late may make a majority, or leave its server with more to catch up on.
  loop {
    repairs = simulation.tally.repairs
    let_servers_catch_up(edit simulation)
    if simulation.tally.repairs == repairs { break }
  }

  // Storage is measured first, since a leader may keep the tiles that it rebuilds for the reads.
  storage = storage_section(simulation.cluster)
  recovery = recovery_section(edit simulation)
  simulation.audit_logs()
  audit = audit_section(simulation.cluster.audit.violations)
  counts = updates_section(simulation.tally, simulation.cluster.audit)
    + replacements_section(simulation.tally, simulation.cluster.replacements)
  [counts + named_reads_section(simulation.tally.named_reads), recovery, storage, audit].join("\n")
}

// A server that missed many updates may need a long time, and a read may have to wait for it.
fn let_servers_catch_up(edit simulation: Simulation) {
  entries = simulation.cluster.nodes.map(node => node.log.size()).max() else panic("there are five")
  deadline_ms = simulation.now_ms() + max_election_ms + entries * max_ms_per_entry
  while simulation.cluster.is_catching_up() and simulation.now_ms() < deadline_ms {
    simulation.perform(:wait(settling_ms))
  }

  // A leader without a majority may still be sending entries too.
  loop {
    before = what_is_stored(simulation.cluster)
    simulation.perform(:wait(settling_ms))
    if what_is_stored(simulation.cluster) == before { return }
  }
}

// A log's size counts its markers, which take no storage. This runs every simulated second, so it
// mustn't walk the logs.
fn what_is_stored(cluster: Cluster) -> List<(Size, Usage)> {
  cluster.nodes.map(node => (node.log.size(), node.log.usage))
}

table fate_label(fate: Fate) -> Str {
  :acknowledged => "acknowledged"
  :committed    => "committed by a later leader"
  :discarded    => "discarded"
  :unfinished   => "not committed"
}

fn updates_section(tally: Tally, audit: Audit) -> Text {
  var counts = List<Text>()
  for fate in Fate.all {
    count = tally.submissions.count((id, _) => tally.fate(id, audit) == fate)
    if count > 0 or fate == :acknowledged {
      counts.push("{count.with_commas()} {fate_label(fate)}")
    }
  }

  if tally.updates_without_leader > 0 {
    counts.push("{tally.updates_without_leader.with_commas()} found no leader")
  }

  "Updates: {counts.join(", ")}\n"
}

fn replacements_section(tally: Tally, replaced: Size) -> Text {
  refused = tally.refused_replacements
  if replaced == 0 and refused == 0 { return "" }

  var counts = "{tally.repairs.with_commas()} repaired"
  for (count, label) in [(replaced - tally.repairs, "unfinished"), (refused, "refused")] {
    if count > 0 { counts.add(", {count.with_commas()} {label}") }
  }

  "Replacements: {counts}\n"
}

// It begins with the blank line that sets it apart, if there's anything to list.
fn named_reads_section(named_reads: [NamedReadSummary]) -> Text {
  if named_reads.is_empty() { return "" }

  var section = "\nReads from named servers:\n"
  for named_read in named_reads {
    section.add("  {timeline.describe_named_read(named_read)}\n")
  }

  section
}

fn recovery_section(edit simulation: Simulation) -> Text {
  simulation.tell(:reading_back)
  var rows = List<List<Text>>(), recovered_bytes = 0, recovered_tiles = 0

  // Without a majority, each read would only wait for no answer.
  can_answer = simulation.cluster.majority() is not none
  for name in simulation.tally.versions.keys() {
    outcome = if can_answer { simulation.plain_read(name) } else { :no_answer }
    rows.push(match outcome {
      :found(tile) => {
        recovered_bytes += tile.size
        recovered_tiles += 1
        expected = simulation.tally.last_committed(name, simulation.cluster.audit)
        [name, byte_count(tile.size), verdict(expected, tile), preview(tile.value)]
      }
      :no_such_tile => [name, "", "no version was committed"]
      :no_answer => [name, "", "the cluster isn't answering"]
    })
  }

  tiles = "{recovered_tiles.with_commas()} of {rows.size.with_noun("tile", "tiles")}"
  "Recovered: {byte_count(recovered_bytes)} in {tiles}{outage(simulation.cluster)}\n"
    + indented_table(rows, [:left, :right])
}

fn outage(cluster: Cluster) -> Text {
  down = Server.all.filter(server => not cluster.is_running(server))
  newcomers = Server.all.filter(server => cluster.is_under_repair(server) and not down.has(server))
  var halves = List<Text>()
  if not down.is_empty() { halves.push("{server_list(down)} down") }
  if not newcomers.is_empty() { halves.push("{server_list(newcomers)} under repair") }
  if halves.is_empty() { "" } else { ", with {halves.join(" and ")}" }
}

fn verdict(expected: read Submission?, tile: Tile) -> Text {
  if expected is some(original) and original.tile == tile {
    return "identical to {original.label()}"
  }

  "DIFFERS from the original"
}

// The comparison is with full copies of just the entries that each server holds, so an entry that
// a server missed doesn't count as a saving.
fn storage_section(cluster: Cluster) -> Text {
  var rows = List<List<Text>>(), stored = 0, whole = 0
  for node in cluster.nodes {
    usage = node.log.usage
    stored += usage.stored_bytes
    whole += usage.tile_bytes
    rows.push([
      node.id.letter,
      byte_count(usage.stored_bytes),
      usage.fragments.with_noun("fragment", "fragments"),
      usage.full_copies.with_noun("full copy", "full copies"),
    ])
  }

  "Storage saved: {byte_count(whole - stored)} ({percentage(whole - stored, whole)}), "
    + "by holding {stored.with_commas()} where full copies would take {whole.with_commas()}\n"
    + indented_table(rows, [:left, :right])
}

fn percentage(part: Int, whole: Int) -> Text {
  "{(if whole == 0 { 0.0 } else { 100.0 * F64(part) / F64(whole) }).to_fixed(1)}%"
}

fn audit_section(violations: [Violation]) -> Text {
  if violations.is_empty() { return "Audit: no rule was broken\n" }
  "Audit: FAILED\n" + indented_table(violations.map(violation => [describe(violation)]), [])
}

fn describe(violation: Violation) -> Text {
  match violation {
    :two_leaders(term) => "term {term} had two leaders"
    :disagreement(position) => "the servers disagree about entry {position}"
    :unrecoverable(id, lost, also_lost) =>
      "{entry(id)} wouldn't survive losing {server_list([lost, also_lost])}"
    :committed_and_discarded(id) => "{entry(id)} was committed, and also discarded"
    :rebuilt_wrongly(id) => "{entry(id)} was rebuilt with the wrong bytes"
    :read_wrongly(id) => "the read at {entry(id)} got the wrong answer"
    :wrong_piece(server, id) => "{server.letter} holds the wrong bytes for {entry(id)}"
    :missing_piece(server, id) => "{server.letter} was called repaired without {entry(id)}"
  }
}

fn entry(id: EntryId) -> Text { "entry {id.position} of term {id.term}" }

fn indented_table(rows: [List<Text>], alignments: [unicode.Align]) -> Text {
  unicode.format_table(rows, alignments).lines().map(line => "  {line}\n").join("")
}

expect audit_section([:unrecoverable(EntryId { position: 4, term: 2 }, :a, :d)])
  == "Audit: FAILED\n  entry 4 of term 2 wouldn't survive losing A D\n"
