// A read that the client has asked of this server, whether or not it leads.
//
// The server's own log may be out of date, and it can't tell. So it has a leader add a marker, as
// for any read, and waits until its own log has that as committed. It then answers with the tile's
// last version before the marker. It only ever reads the log, so it keeps nothing that it rebuilds.
import ./erasure { Fragment }
import ./followers { heartbeat_ticks }
import ./log { EntryId, Log, Term }
import ./messages { Outbox, Query }
import ./reads { Answer }
import ./servers { Server, server_count }

const max_ticks = 1000  // This outlasts the client.

pub type NamedRead {
  pub readonly query: Query,
  pub readonly marker: EntryId? = none,
  marked_by: Server? = none,
  fetches: Size = 0,  // how many times it has asked for a fragment
  ticks: Size = 0,
}

pub fn NamedRead.new(take query: Query) -> NamedRead { NamedRead { query } }

// Lets time pass for a server's read, if it has one, and drops one that has waited too long.
pub fn tick(edit waiting: NamedRead?) {
  edit reading = waiting else return
  reading.ticks += 1
  if reading.ticks > max_ticks { waiting = none }
}

// Whether to take its next step at this tick. It starts at the first, and any message may be lost.
pub fn NamedRead.is_due(self) -> Bool { @ticks % heartbeat_ticks == 1 }

// A marker from a leader that has been replaced may never be committed.
pub fn NamedRead.needs_marker(self, term: Term, log: Log) -> Bool {
  marker = @marker else return true
  marker.term < term and not log.has_committed(marker)
}

// One marker from each leader is enough, and waiting for a later one would only delay the answer.
pub fn NamedRead.note_marker(edit self, leader: Server, marker: EntryId) {
  if @marker is some(held) and held.term >= marker.term { return }

  @marker = marker
  @marked_by = leader
}

// Returns the marker and what the log has before it, once that's committed.
fn NamedRead.look_up(self, log: Log) -> (EntryId, Answer)? {
  claim if result is some((marker, answer)) {
    @marker == marker
      and log.has_committed(marker)
      and answer.is_last_before(@query.tile_name, log, marker.position)
  }

  marker = try @marker
  if not log.has_committed(marker) { return none }
  (marker, reads.answer_from(log.find_committed_update(@query.tile_name, marker.position), log))
}

// Answers if the log is enough, or else asks for a fragment. Returns whether it has answered.
pub fn NamedRead.carry_on(edit self, id: Server, term: Term, log: Log, edit out: Outbox) -> Bool {
  (marker, answer) = @look_up(log) else return false
  match answer {
    :known(tile) => out.events.push(:served(@query, marker, tile))
    :being_rebuilt(position) =>
      out.send(@next_source(id), term, :named_read(:fetch(log.id_at(position))))
  }

  answer is :known(_)
}

// The others are asked in turn. The leader comes last, since these reads are meant to spare it.
fn NamedRead.next_source(edit self, id: Server) -> Server {
  claim result != id

  others = List.filled_by(server_count - 1, at => Server.all[(Int(id) + 1 + at) % server_count])
  source = others.sorted_by(server => @marked_by == server)[@fetches % others.size]
  @fetches += 1
  source
}

// Answers if this is the fragment that it needs, and returns whether it has.
pub fn NamedRead.use_fragment(
  self,
  entry: EntryId,
  fragment: Fragment,
  log: Log,
  edit out: Outbox,
) -> Bool {
  (marker, answer) = @look_up(log) else return false
  if answer != :being_rebuilt(entry.position) { return false }

  tile = log.combine(entry, fragment) else return false
  out.events.push(:rebuilt(entry, tile))
  out.events.push(:served(@query, marker, tile))
  true
}
