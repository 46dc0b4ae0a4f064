// Every step of a read that the client has asked of one server, whether or not that one leads.
//
// The server's own log may be out of date, and it can't tell. So it goes through these steps, and
// repeats the one that it's on at each heartbeat, since any message may be lost:
//
// 1. It has a leader add a marker, as for any read.
// 2. It waits until its own log has that marker as committed.
// 3. It finds the tile's last version before the marker, and fetches another server's fragment if
//    it has only a fragment itself.
// 4. It answers, and keeps nothing that it has rebuilt.
part of node

pub type PendingNamedRead {
  pub readonly named_read: NamedRead,
  pub readonly marker: EntryId? = none,
  marked_by: Server? = none,
  fetches: Size = 0,  // how many times it has asked for a fragment
  ticks: Size = 0,
}

fn PendingNamedRead.new(take named_read: NamedRead) -> PendingNamedRead {
  PendingNamedRead { named_read }
}

// Lets a tick pass for a server's read, if it has one, and drops one that has waited too long.
fn age_named_read(edit slot: PendingNamedRead?) {
  edit pending = slot else return
  pending.ticks += 1
  if pending.ticks > read_lifetime_ticks { slot = none }
}

// Takes its read's next step, if one is due.
fn Node.carry_on_named_read(edit self, edit out: Outbox) {
  // This is the second half of a tick, and keeps the rules if the first half did.
  claim every was: Node {
    if Turn { was, input: :tick, now: old self, out: old out }.is_fair_so_far() {
      Turn { was, input: :tick, now: self, out }.keeps_rules()
    }
  }

  edit pending = @pending_named_read else return
  if not pending.is_due() { return }

  if not pending.needs_marker(@term, @log) {
    if pending.answer_or_fetch(@id, @term, @log, edit out) { @pending_named_read = none }
  } else if edit @role is :leader(leader) {
    pending.note_marker(@id, leader.add_marker(edit @log, edit out))
  } else {
    // A follower doesn't record who leads.
    out.send_to_others(@id, @term, :named_read(:request_marker(pending.named_read)))
  }
}

// Helps with another server's read, or takes a reply about its own.
fn Node.hear_of_named_read(edit self, sender: Server, body: NamedReadBody, edit out: Outbox) {
  match body {
    :request_marker(named_read) => if edit @role is :leader(leader) {
      marker = leader.add_marker(edit @log, edit out)
      out.send(sender, @term, :named_read(:marker(named_read, marker)))
    }
    :marker(named_read, marker) => if edit @pending_named_read is some(pending)
        and pending.named_read == named_read {
      pending.note_marker(sender, marker)
    }
    :fetch(entry) => if @log.find(entry)?.update is some(update) {
      out.send(sender, @term, :named_read(:fetched(entry, update.piece.fragment_for(@id))))
    }
    :fetched(entry, fragment) => if @pending_named_read is some(pending) {
      if pending.use_fragment(entry, fragment.value, @log, edit out) { @pending_named_read = none }
    }
  }
}

// Whether to take a step at this tick. It takes one at the first, and then at each heartbeat.
fn PendingNamedRead.is_due(self) -> Bool { @ticks % heartbeat_ticks == 1 }

// A marker from a leader that has been replaced may never be committed.
fn PendingNamedRead.needs_marker(self, term: Term, log: Log) -> Bool {
  marker = @marker else return true
  marker.term < term and not log.has_committed(marker)
}

// One marker from each leader is enough, and waiting for a later one would only delay the answer.
fn PendingNamedRead.note_marker(edit self, leader: Server, marker: EntryId) {
  if @marker is some(held) and held.term >= marker.term { return }

  @marker = marker
  @marked_by = leader
}

// Returns the marker and what the log has before it, once that's committed.
fn PendingNamedRead.look_up(self, log: Log) -> (EntryId, Answer)? {
  claim if result is some((marker, answer)) {
    @marker == marker
      and log.has_committed(marker)
      and answer.is_last_before(@named_read.tile_name, log, marker.position)
  }

  marker = try @marker
  if not log.has_committed(marker) { return none }
  (marker, reads.look_up(@named_read.tile_name, marker, log))
}

// Answers if the log is enough, or else asks for a fragment. Returns whether it has answered.
fn PendingNamedRead.answer_or_fetch(
  edit self,
  id: Server,
  term: Term,
  log: Log,
  edit out: Outbox,
) -> Bool {
  (marker, answer) = @look_up(log) else return false
  match answer {
    :known(tile) => out.events.push(:answered_named_read(@named_read, marker, tile))
    :being_rebuilt(position) =>
      out.send(@next_source(id), term, :named_read(:fetch(log.id_at(position))))
  }

  answer is :known(_)
}

// The others are asked in turn. The leader comes last, since these reads are meant to spare it.
fn PendingNamedRead.next_source(edit self, id: Server) -> Server {
  claim result != id

  others = List.filled_by(server_count - 1, turn => id.other_in_turn(turn))
  source = others.sorted_by(server => @marked_by == server)[@fetches % others.size]
  @fetches += 1
  source
}

// Answers if this is the fragment that it needs, and returns whether it has.
fn PendingNamedRead.use_fragment(
  self,
  entry: EntryId,
  fragment: Fragment,
  log: Log,
  edit out: Outbox,
) -> Bool {
  (marker, answer) = @look_up(log) else return false
  if answer != :being_rebuilt(entry.position) { return false }

  tile = log.combine(entry, fragment) else return false
  out.events.push(:rebuilt(entry, tile))
  out.events.push(:answered_named_read(@named_read, marker, tile))
  true
}
