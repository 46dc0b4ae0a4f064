// Words each line of the timeline.
import ./cluster { Cluster, Record }
import ./log { EntryId }
import ./network { Percent }
import ./servers { Server }
import ./tally { NamedReadSummary, ReadSummary, Tally }
import ./wording { byte_count, server_list, timestamp }

// What a script's steps, the client and the report do. What the servers do comes as a Record.
pub type Happening =
  | crashed(Server)
  | restarted(Server)
  | replaced(Server)
  | replacement_refused([Server])
  | split([Server], [Server])
  | healed
  | noise(Percent)
  | election_called(Server)
  | is_down(Server)
  | no_leader
  | update_without_leader(tile_name: Str)
  | update_received(leader: Server, EntryId)
  | update_given_up(EntryId)
  | plain_read(tile_name: Str, ReadSummary)
  | named_read(read NamedReadSummary)
  | reading_back

pub type Timeline { lines: List<Text> = [] }

pub fn Timeline.new() -> Timeline { Timeline {} }

pub fn Timeline.add(edit self, happening: Happening, cluster: Cluster, tally: Tally) {
  @add_line(cluster.network.now_ms, describe(happening, tally))
}

pub fn Timeline.add_record(edit self, record: Record, cluster: Cluster, tally: Tally) {
  words = describe_record(record, cluster, tally) else return
  @add_line(cluster.network.now_ms, "{record.server.letter} {words}")
}

fn Timeline.add_line(edit self, now_ms: Int, words: Str) {
  @lines.push("{timestamp(now_ms)}  {words}")
}

// Returns the lines that have been added since the last call.
pub fn Timeline.take_lines(edit self) -> List<Text> { replace(edit @lines, []) }

fn describe(happening: Happening, tally: Tally) -> Text {
  match happening {
    :crashed(server) => "{server.letter} crashes"
    :restarted(server) => "{server.letter} restarts"
    :replaced(server) => "{server.letter} is replaced, and starts with an empty disk"
    :replacement_refused(servers) => {
      reason = "more than two servers would be under repair"
      "replacing {server_list(servers)} is refused, since {reason}"
    }
    :split(side, other_side) =>
      "the network splits into {server_list(side)} and {server_list(other_side)}"
    :healed => "the network heals"
    :noise(percent) => "the network's noise is {percent}%"
    :election_called(server) => "{server.letter} calls an election"
    :is_down(server) => "{server.letter} is down"
    :no_leader => "there's no leader just now"
    :update_without_leader(tile_name) => "an update to {tile_name} finds no leader"
    :update_received(leader, id) => {
      submission = tally.submissions[id]
      "{leader.letter} receives {submission.label()}, of {byte_count(submission.tile.size)}"
    }
    :update_given_up(id) => "the client stops waiting for {tally.submissions[id].label()}"
    :plain_read(tile_name, summary) => "reading {tile_name} {describe_read(summary)}"
    :named_read(named_read) => "reading {describe_named_read(named_read)}"
    :reading_back => "every tile is read back"
  }
}

// The report lists these reads in the same words.
pub fn describe_named_read(named_read: NamedReadSummary) -> Text {
  "{named_read.tile_name} from {named_read.server.letter} {describe_read(named_read.summary)}"
}

fn describe_read(summary: ReadSummary) -> Text {
  match summary {
    :found(tile_size, preview) => "gives {byte_count(tile_size)}: {preview}"
    :no_such_tile => "finds no such tile"
    :no_answer => "gets no answer"
  }
}

// Returns none for the events that only concern markers.
fn describe_record(record: Record, cluster: Cluster, tally: Tally) -> Text? {
  match record.event {
    :elected => "is elected for term {record.term}"
    :switched_to(:full_copies) => "has too few servers keeping up, and switches to full copies"
    :switched_to(:fragments) => "has enough servers keeping up, and switches back to fragments"
    :committed(id) => {
      verb = if id.term == record.term { "acknowledges" } else { "commits" }
      "{verb} {try label(id, tally)}, held {describe_holders(id, cluster)}"
    }
    :rebuilt(id, _) => "rebuilds {try label(id, tally)} from two fragments"
    :discarded(id) => "discards {try label(id, tally)}, which replies prove was never committed"
    :repaired => "is repaired"
    :answered_plain_read(_, _) | :answered_named_read(_, _, _) => none
  }
}

fn label(id: EntryId, tally: Tally) -> Text? { (try tally.submissions.get(id)).label() }

fn describe_holders(id: EntryId, cluster: Cluster) -> Text {
  var parts = List<Text>()
  for (is_fragment, words) in [(false, "whole on"), (true, "in fragments on")] {
    holders = Server.all.filter(server => {
      cluster.nodes[Int(server)].log.find(id) is some(entry) and entry.is_fragment() == is_fragment
    })

    if not holders.is_empty() { parts.push("{words} {server_list(holders)}") }
  }

  parts.join(" and ")
}
