// The rules that a server follows while it leads. None of this state survives a crash.
import ./erasure { Fragment }
import ./followers { Follower }
import ./log { Entry, EntryId, Log, Term, Update }
import ./messages { Accepted, Append, Form, Message, Outbox, Rejected, max_batch_entries }
import ./pieces { Tile }
import ./plain_read { PlainReads }
import ./quorum { Holders }
import ./reads { Read }
import ./servers { Server, ServerSet, server_count }
import ./timing { heartbeat_ticks, read_lifetime_ticks }

pub type Leader {
  pub readonly id: Server,
  pub readonly term: Term,
  pub readonly followers: [Follower; server_count],  // The leader's own place isn't used.
  pub readonly plain_reads: PlainReads,
  form: Form = :fragments,
  requested: Set<EntryId> = Set(),  // the entries that it has asked for since the last heartbeat
  ticks: Size = 0,
}

pub fn Leader.take_office(id: Server, term: Term, edit log: Log, edit out: Outbox) -> Leader {
  followers = [Follower.new(log.size()); server_count]
  var leader = Leader { id, term, followers, plain_reads: PlainReads.new() }

  // Entries from earlier terms can only be committed along with one from this term.
  log.append(Entry { term })
  leader.carry_on(log, edit out)
  leader
}

pub fn Leader.submit(
  edit self,
  tile_name: Str,
  tile: Tile,
  edit log: Log,
  edit out: Outbox,
) -> EntryId {
  @add_entry(Update { tile_name, piece: :full_copy(tile) }, edit log, edit out)
}

// Returns the marker that the answer will name.
pub fn Leader.begin_plain_read(
  edit self,
  tile_name: Str,
  edit log: Log,
  edit out: Outbox,
) -> EntryId {
  @plain_reads.begin(tile_name, @next_id(log), log)
  @add_marker(edit log, edit out)
}

// Either kind of read waits for a marker of its own to be committed.
pub fn Leader.add_marker(edit self, edit log: Log, edit out: Outbox) -> EntryId {
  @add_entry(none, edit log, edit out)
}

fn Leader.add_entry(edit self, take update: Update?, edit log: Log, edit out: Outbox) -> EntryId {
  id = @next_id(log)
  log.append(Entry { term: @term, update })
  @carry_on(log, edit out)
  id
}

fn Leader.next_id(self, log: Log) -> EntryId { EntryId { position: log.size(), term: @term } }

pub fn Leader.tick(edit self, log: Log, edit out: Outbox) {
  @ticks += 1
  if @ticks % heartbeat_ticks == 0 { @requested.clear() }
  if @ticks % read_lifetime_ticks == 0 { @plain_reads.sweep(log) }
  for edit follower in @followers { follower.tick() }
  @carry_on(log, edit out)
}

// Whether the replies that it has recorded let it commit and settle as far as `later` has.
pub spec fn Leader.may_advance(self, log: Log, later: Log) -> Bool {
  opaque
  last = later.committed - 1
  holders = Holders {
    any_piece: ServerSet.those(server => server == @id or last < @followers[Int(server)].held),
    full_copy: ServerSet.those(
      server => server == @id or last < @followers[Int(server)].full_copies_end
    ),
  }

  later.is_settled_from(log.entries, @id)
    and (later.committed == log.committed
      or (later.committed > log.committed
        and later.entries[last].term == @term
        and quorum.is_safe_to_commit(holders)))
    and (later.settled == log.settled or every server: Server {
      server == @id or later.settled <= @followers[Int(server)].committed
    })
}

pub fn Leader.handle_accepted(
  edit self,
  sender: Server,
  reply: Accepted,
  edit log: Log,
  edit out: Outbox,
) {
  proved require log.has_no_uncommitted_fragment()
  claim @may_advance(old log, log)
  claim every event in out.events {
    (old out.events).has(event)
      or event is :switched_to(_)
      or (old @plain_reads).is_answered_by(event, log)
      or (event is :committed(id) and id.position < log.committed and log.find(id) is not none)
  }

  @followers[Int(sender)].note_accepted(reply)
  @commit(edit log, edit out)
  @settle(edit log)
  @carry_on(log, edit out)
}

pub fn Leader.handle_rejected(
  edit self,
  sender: Server,
  reply: Rejected,
  log: Log,
  edit out: Outbox,
) {
  @followers[Int(sender)].note_rejected(reply)
  @carry_on(log, edit out)
}

pub fn Leader.note_newcomer(edit self, server: Server, log: Log) {
  @followers[Int(server)].forget(log.size())
}

pub fn Leader.handle_fragment(
  edit self,
  entry: EntryId,
  fragment: Fragment,
  edit log: Log,
  edit out: Outbox,
) {
  claim every event in out.events {
    (old out.events).has(event) or match event {
      :switched_to(_) => true
      :rebuilt(id, tile) => id == entry and (old log).gives(entry, fragment, tile)
      :answered_plain_read(marker, answer) => marker.position < log.committed
        and (old @plain_reads).awaits(
          Read { marker, answer: :known(answer) },
          old log,
          entry,
          fragment,
        )
      else => false
    }
  }

  claim every waiting in @plain_reads.waiting {
    (old @plain_reads).awaits(waiting, old log, entry, fragment)
  }

  if not @requested.swap_remove(entry) { return }

  tile = log.rebuild(entry, fragment) else return
  out.events.push(:rebuilt(entry, tile))
  @plain_reads.note_rebuilt(entry.position, tile)
  @carry_on(log, edit out)
}

// The servers that are known to hold an entry that isn't committed yet.
fn Leader.holders(self, log: Log, position: Size) -> Holders {
  claim quorum.is_consistent(result)
  claim every server: Server {
    if server != @id {
      result.any_piece.has(server) == (position < @followers[Int(server)].held)
        and result.full_copy.has(server) == (position < @followers[Int(server)].full_copies_end)
    }
  }

  claim result.full_copy.has(@id) == not log.entries[position].is_fragment()

  Holders {
    any_piece: ServerSet.those(server => server == @id or position < @followers[Int(server)].held),
    full_copy: ServerSet.those(server => {
      if server == @id { return not log.entries[position].is_fragment() }
      position < @followers[Int(server)].full_copies_end
    }),
  }
}

// Returns how many entries may count as committed. A server only counts for an unbroken run of
// pieces or of full copies, so an entry is at least as safe as those after it.
fn Leader.committable(self, log: Log) -> Size {
  proved require log.has_no_uncommitted_fragment()
  claim log.committed <= result <= log.size()
  claim every position in log.committed..result { quorum.survives_any_two(@holders(log, position)) }

  // This runs after every reply, so it mustn't walk the backlog. The safe entries can only end
  // where some server's pieces or full copies do.
  var end = log.committed
  for follower in @followers {
    for reach in [follower.held, follower.full_copies_end] {
      if reach > end and quorum.is_safe_to_commit(@holders(log, reach - 1)) { end = reach }
    }
  }

  // Until an entry from this term is safe too, a server that has none of them could be elected.
  if log.tip_at(end).term == @term { end } else { log.committed }
}

fn Leader.commit(self, edit log: Log, edit out: Outbox) {
  proved require log.has_no_uncommitted_fragment()

  // It only commits entries that would survive the loss of any two servers, as far as they've
  // replied.
  claim every position in old log.committed..log.committed {
    quorum.survives_any_two(@holders(old log, position))
  }

  // The last of them is from its own term, and it announces those entries and no others.
  claim log.committed == old log.committed or log.entries[log.committed - 1].term == @term
  claim out.events.size == old out.events.size + log.committed - old log.committed
  claim every position in old log.committed..log.committed {
    out.events[old out.events.size + position - old log.committed]
      == :committed(log.id_at(position))
  }

  end = @committable(log)
  for position in log.committed..end { out.events.push(:committed(log.id_at(position))) }
  log.commit(end)
}

fn Leader.settle(self, edit log: Log) {
  var known_to_all = log.committed
  for server in Server.all {
    if server != @id {
      known_to_all = min(known_to_all, @followers[Int(server)].committed)
    }
  }

  log.settle(known_to_all, @id)
}

// A server that's far behind doesn't count, or no update could be committed until it had caught up.
fn Leader.is_keeping_up(self, server: Server, log: Log) -> Bool {
  follower = @followers[Int(server)]
  server == @id or (follower.is_answering() and follower.next + max_batch_entries >= log.committed)
}

fn Leader.choose_form(edit self, log: Log, edit out: Outbox) {
  keeping_up = ServerSet.those(server => @is_keeping_up(server, log))
  form: Form = if quorum.is_enough_for_fragments(keeping_up) { :fragments } else { :full_copies }
  if form != @form { out.events.push(:switched_to(form)) }
  @form = form
}

// Whether a leader with this log may send a message.
pub spec fn Leader.may_send(self, log: Log, receiver: Server, message: Message) -> Bool {
  receiver != @id and message.term == @term and match message.body {
    :append(append) => append.is_taken_from(log, receiver)
    :request_fragment(_) => true
    else => false
  }
}

// Whether it's the same leader, and has learned nothing new about what the others hold.
spec fn Leader.knows_the_same_as(self, earlier: Leader) -> Bool {
  @id == earlier.id and @term == earlier.term and every at, follower in @followers {
    follower.held == earlier.followers[at].held
      and follower.committed == earlier.followers[at].committed
      and follower.full_copies_end == earlier.followers[at].full_copies_end
  }
}

// Sends and answers whatever has become possible.
fn Leader.carry_on(edit self, log: Log, edit out: Outbox) {
  claim @knows_the_same_as(old self)
  claim every waiting in @plain_reads.waiting { (old @plain_reads.waiting).has(waiting) }
  claim every sent in out.messages {
    (old out.messages).has(sent) or @may_send(log, sent.0, sent.1)
  }

  claim every event in out.events {
    (old out.events).has(event)
      or event is :switched_to(_)
      or (old @plain_reads).is_answered_by(event, log)
  }

  @choose_form(log, edit out)
  for server in Server.all {
    if server != @id { @send_append(server, log, edit out) }
  }

  for position in @plain_reads.positions_to_rebuild() { @request_rebuild(position, log, edit out) }
  @plain_reads.answer_ready(log, edit out)
}

fn Leader.send_append(edit self, server: Server, log: Log, edit out: Outbox) {
  require server != @id
  claim @knows_the_same_as(old self)
    and @plain_reads == old @plain_reads
    and out.events == old out.events
  claim every sent in out.messages {
    (old out.messages).has(sent) or @may_send(log, sent.0, sent.1)
  }

  follower = @followers[Int(server)]

  // Entries that it got as fragments, and that still aren't committed, are sent again in full.
  start = match @form {
    :fragments => follower.next
    :full_copies => min(follower.next, max(follower.full_copies_end, log.committed))
  }

  batch = if follower.can_take_entries() { max_batch_entries } else { 0 }
  limit = min(start + batch, log.size())
  end = log.end_of_full_copies(start, limit)
  has_nothing_to_say = start == end and not follower.is_due_heartbeat()

  // Another server's fragment can only be cut from a full copy.
  for position in end..limit { @request_rebuild(position, log, edit out) }
  if has_nothing_to_say { return }

  var entries = List<Entry>()
  for position in start..end {
    invariant entries.size == position - start and every offset, sent in entries {
      sent == log.entries[start + offset] or sent.is_cut_from(log.entries[start + offset], server)
    }

    // A committed entry is safe already, so a fragment is enough for a server that's catching up.
    needs_full_copy = @form == :full_copies and position >= log.committed
    entry = log.entries[position]
    entries.push(if needs_full_copy { entry } else { entry.cut_for(server) })
  }

  request = @followers[Int(server)].begin_request(has_entries: start < end)
  append = Append {
    request,
    after: log.tip_at(start),
    entries,
    committed: log.committed,
    settled: log.settled,
  }

  out.send(server, @term, :append(append))
}

fn Leader.request_rebuild(edit self, position: Size, log: Log, edit out: Outbox) {
  claim @knows_the_same_as(old self)
    and @plain_reads == old @plain_reads
    and out.events == old out.events
  claim every sent in out.messages {
    (old out.messages).has(sent) or @may_send(log, sent.0, sent.1)
  }

  entry = log.id_at(position)
  if not log.entries[position].is_fragment() or @requested.has(entry) { return }

  @requested.add(entry)
  out.send_to_others(@id, @term, :request_fragment(entry))
}
