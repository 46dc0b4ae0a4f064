// The rules that one server follows. It has no clock and no network of its own: it's given ticks
// and messages, and leaves its answers in an Outbox. Elections work as in Raft.
part named_read

import random
import ./erasure { Fragment }
import ./leader { Leader }
import ./log { Entry, EntryId, Log, Term, Tip }
import ./messages {
  Accepted, Append, Body, Message, NamedRead, NamedReadBody, Outbox, Rejected, RepairBody,
}
import ./pieces { Tile }
import ./quorum
import ./reads { Answer }
import ./recovery { Recovery }
import ./repair { Repair }
import ./safety/rules { Turn, is_fair_repair_turn, is_fair_turn }
import ./servers { Serial, Server, ServerSet, server_count }
import ./timing { heartbeat_ticks, max_election_ticks, min_election_ticks, read_lifetime_ticks }

// All that can happen to a server.
pub type Input =
  | tick
  | election  // Its election timer runs out early.
  | crash
  | message(sender: Server, Message)
  | update(tile_name: Text, Tile)
  | plain_read(tile_name: Text)  // Only a leader takes one.
  | named_read(NamedRead)

pub type Role = follower | candidate(votes: ServerSet) | recovering(Recovery) | leader(Leader)

pub type Node {
  pub readonly id: Server,
  pub readonly serial: Serial = 0,

  // These are on its disk, and survive a crash.
  pub readonly term: Term = 0,
  pub readonly voted_for: Server? = none,
  pub readonly log: Log = Log.new(),
  pub readonly repair: Repair? = none,  // A newcomer has one until it can stand in.

  pub readonly role: Role = :follower,
  // The client only waits for one at a time.
  pub readonly pending_named_read: PendingNamedRead? = none,
  ticks_to_election: Int = 0,
  rng: random.Rng,
}
  // A new leader waits for exactly its uncommitted fragments, and has none once it takes office.
  claim if @role is :recovering(recovery) {
    recovery.id == @id and recovery.term == @term and recovery.is_for(@log)
  }

  claim if @role is :leader(leader) {
    leader.id == @id and leader.term == @term and @log.has_no_uncommitted_fragment()
  }

  // A newcomer hasn't voted, and neither leads nor stands.
  claim if @repair is not none { @role is :follower and @term == 0 and @voted_for is none }

  // A server never goes back to an earlier term, or changes its vote within one.
  claim every method {
    @term > old @term
      or (@term == old @term and (old @voted_for is none or @voted_for == old @voted_for))
  }

pub spec fn Node.is_new(self) -> Bool {
  @term == 0
    and @voted_for is none
    and @log.size() == 0
    and @role is :follower
    and @serial == 0
    and @pending_named_read is none
    and not @is_under_repair()
}

pub spec fn Node.is_blank(self) -> Bool {
  @log.size() == 0
    and @pending_named_read is none
    and @repair is some(repair)
    and identical(repair, Repair.new(@id, @serial))
}

pub fn Node.new(id: Server, take rng: random.Rng) -> Node {
  claim result.id == id and result.is_new()

  var node = Node { id, rng }
  node.restart()
  node
}

// Returns a blank machine, which knows only that it replaces another.
pub fn Node.newcomer(id: Server, serial: Serial, take rng: random.Rng) -> Node {
  claim result.id == id and result.serial == serial and result.is_blank()

  Node { id, serial, repair: Repair.new(id, serial), rng }
}

pub fn Node.is_under_repair(self) -> Bool { @repair is not none }

// Returns the id of the update or the plain read, if that's the input and this server is the
// leader.
pub fn Node.handle(edit self, input: Input, edit out: Outbox) -> EntryId? {
  claim if (old self).is_under_repair() {
    is_fair_repair_turn(old self, old out, input, self, out)
  } else {
    is_fair_turn(old self, old out, input, self, out)
  }

  claim result
    == if input is :update(_, _) | :plain_read(_) {
      Turn { was: old self, input, now: self, out }.receipt()
    } else {
      none
    }

  // A server does all its work for a named read in these turns, and none of them changes a piece.
  claim if input is :named_read(_) | :tick | :message(_, Message { body: :named_read(_), .. }) {
    @log.entries == old @log.entries or @log.entries == old @log.entries + [Entry { term: @term }]
  }

  if @is_under_repair() {
    @carry_on_repair(input, edit out)
    return none
  }

  match input {
    :tick => @tick(edit out)
    :election => @start_election(edit out)
    :crash => @restart()
    :message(sender, message) => match message.body {
      :repair(body) => @answer_newcomer(sender, body, edit out)
      :named_read(body) => @hear_of_named_read(sender, body, edit out)
      else => @receive(sender, message, edit out)
    }
    :update(tile_name, tile) => return @submit(tile_name, tile, edit out)
    :plain_read(tile_name) => return @begin_plain_read(tile_name, edit out)
    :named_read(named_read) => @pending_named_read = PendingNamedRead.new(named_read)
  }

  none
}

// A newcomer takes no part in elections or in replication, and a named read has to wait.
fn Node.carry_on_repair(edit self, input: Input, edit out: Outbox) {
  claim is_fair_repair_turn(old self, old out, input, self, out)

  edit repair = @repair else panic("it's under repair")
  match input {
    :tick => {
      repair.tick(@log, edit out)
      age_named_read(edit @pending_named_read)
    }
    :crash => {
      repair.restart()
      @pending_named_read = none
    }
    :named_read(named_read) => @pending_named_read = PendingNamedRead.new(named_read)
    :message(sender, message) => if message.body is :repair(body) {
      repair.receive(sender, message.term, body, edit @log, edit out)
    }
    :election | :update(_, _) | :plain_read(_) => {}
  }

  @term = repair.term_to_join(@log) else return

  // The old server may have voted in this term. A vote for itself rules out any other.
  @voted_for = @id
  @repair = none
  @postpone_election()
  out.events.push(:repaired)
}

fn Node.answer_newcomer(edit self, newcomer: Server, body: RepairBody, edit out: Outbox) {
  if body is :inquire(_) and edit @role is :leader(leader) { leader.note_newcomer(newcomer, @log) }
  if repair.answer(body, @log, @is_leader()) is some(reply) {
    out.send(newcomer, @term, :repair(reply))
  }
}

// Forgets all that isn't on the disk.
fn Node.restart(edit self) {
  @role = :follower
  @pending_named_read = none
  @postpone_election()
}

// Whether it leads, and has finished its recovery.
pub fn Node.is_leader(self) -> Bool { @role is :leader(_) }

// Starts to replicate an update, or returns none if this server isn't the leader.
fn Node.submit(edit self, tile_name: Str, tile: Tile, edit out: Outbox) -> EntryId? {
  claim is_fair_turn(old self, old out, :update(tile_name, tile), self, out)

  if edit @role is :leader(leader) {
    leader.submit(tile_name, tile, edit @log, edit out)
  } else {
    none
  }
}

// Starts to read a tile, or returns none if this server isn't the leader.
fn Node.begin_plain_read(edit self, tile_name: Str, edit out: Outbox) -> EntryId? {
  claim is_fair_turn(old self, old out, :plain_read(tile_name), self, out)

  if edit @role is :leader(leader) {
    leader.begin_plain_read(tile_name, edit @log, edit out)
  } else {
    none
  }
}

fn Node.tick(edit self, edit out: Outbox) {
  require not @is_under_repair()
  claim is_fair_turn(old self, old out, :tick, self, out)

  match edit @role {
    :leader(leader) => leader.tick(@log, edit out)
    :recovering(recovery) => recovery.tick(edit out)
    :follower | :candidate(_) => {
      @ticks_to_election -= 1
      if @ticks_to_election <= 0 { @start_election(edit out) }
    }
  }

  age_named_read(edit @pending_named_read)
  prove if (old out).messages.is_empty() and (old out).events.is_empty() {
    Turn { was: old self, input: :tick, now: self, out }.is_fair_so_far()
  }

  @carry_on_named_read(edit out)
}

fn Node.start_election(edit self, edit out: Outbox) {
  require not @is_under_repair()

  @term += 1
  @voted_for = @id
  @role = :candidate(ServerSet.of([@id]))
  @postpone_election()
  out.send_to_others(@id, @term, :request_vote(@log.tip(), @serial))
}

fn Node.receive(edit self, sender: Server, message: Message, edit out: Outbox) {
  require not @is_under_repair()
  claim is_fair_turn(old self, old out, :message(sender, message), self, out) by {
    // Taking each kind of message by itself also makes a failure name the kind.
    cases message.body
  }

  // Once a server has heard of a term, nothing from an earlier one has any effect on it.
  claim @term == max(old @term, message.term)
  claim if message.term < old @term { identical(self, old self) and identical(out, old out) }

  // A leader that has been replaced finds that out from its successor's messages.
  if message.term < @term { return }
  if message.term > @term { @enter_term(message.term) }

  match message.body {
    :request_vote(tip, serial) => @consider_candidate(sender, serial, tip, edit out)
    :grant_vote(serial) => @count_vote(sender, serial, edit out)
    :append(append) => {
      @follow_leader()
      out.send(sender, @term, answer_append(edit @log, @id, append))
    }
    :accepted(reply) => if edit @role is :leader(leader) {
      leader.handle_accepted(sender, reply, edit @log, edit out)
    }
    :rejected(reply) => if edit @role is :leader(leader) {
      leader.handle_rejected(sender, reply, @log, edit out)
    }
    :request_fragment(entry) => {
      @follow_leader()
      out.send(sender, @term, @answer_fragment_request(entry))
    }
    :has_fragment(entry, fragment) => @use_fragment(entry, fragment.value, edit out)
    :lacks(entry) => if edit @role is :recovering(recovery) {
      recovery.handle_lack(sender, entry, edit @log, edit out)
    }
    :repair(_) | :named_read(_) => panic("these messages are heard whatever their term")
  }

  if @role is :recovering(recovery) and recovery.is_finished() {
    @role = :leader(Leader.take_office(@id, @term, edit @log, edit out))
  }
}

fn Node.enter_term(edit self, term: Term) {
  require term > @term, not @is_under_repair()

  if @role is :recovering(_) | :leader(_) { @postpone_election() }
  @term = term
  @voted_for = none
  @role = :follower
}

fn Node.consider_candidate(
  edit self,
  candidate: Server,
  serial: Serial,
  tip: Tip,
  edit out: Outbox,
) {
  require not @is_under_repair()

  if @voted_for is some(chosen) and chosen != candidate { return }
  if tip.is_behind(@log.tip()) { return }

  @voted_for = candidate
  @postpone_election()
  out.send(candidate, @term, :grant_vote(serial))
}

fn Node.count_vote(edit self, voter: Server, serial: Serial, edit out: Outbox) {
  // An earlier machine with this letter may have stood in the same term. Its voter may have been
  // replaced too, and have voted again.
  if serial != @serial { return }

  if edit @role is :candidate(votes) {
    votes.add(voter)
    if quorum.is_majority(votes) {
      out.events.push(:elected)
      @role = :recovering(Recovery.begin(@id, @term, @log, edit out))
    }
  }
}

// The leader has a fragment of its own, so one more is enough even if this server has a full copy.
fn Node.answer_fragment_request(self, entry: EntryId) -> Body {
  // A server only says that it lacks an update if it really does.
  claim (result is :lacks(_))
    == not (entry.position < @log.size()
      and @log.entries[entry.position].term == entry.term
      and @log.entries[entry.position].update is not none)

  // Otherwise it answers with its own fragment of that entry.
  claim result == :lacks(entry)
    or (result is :has_fragment(answered, fragment)
      and answered == entry
      and @log.find(entry)?.update is some(held)
      and held.piece.has_as_fragment(fragment, @id))

  update = @log.find(entry)?.update else return :lacks(entry)
  :has_fragment(entry, update.piece.fragment_for(@id))
}

fn Node.use_fragment(edit self, entry: EntryId, fragment: Fragment, edit out: Outbox) {
  match edit @role {
    :recovering(recovery) => recovery.handle_fragment(entry, fragment, edit @log, edit out)
    :leader(leader) => leader.handle_fragment(entry, fragment, edit @log, edit out)
    :follower | :candidate(_) => {}
  }
}

fn Node.follow_leader(edit self) {
  @role = :follower
  @postpone_election()
}

fn Node.postpone_election(edit self) {
  @ticks_to_election = @rng.between(min_election_ticks, max_election_ticks)
}

fn answer_append(edit log: Log, owner: Server, append: Append) -> Body {
  // A reply never says that the disk has more than it does.
  claim if result is :accepted(reply) {
    reply.held <= log.size()
      and reply.committed <= log.committed
      and every position in reply.committed..reply.full_copies_end {
        not log.entries[position].is_fragment()
      }
  }

  claim if result is :accepted(reply) {
    reply.held == append.after.size + append.entries.size
      and every offset, entry in append.entries {
        log.entries[append.after.size + offset].term == entry.term
      }
  }

  claim if (old log).reaches(append.after) {
    result is :accepted(_) and append.turns(old log, log, owner)
  } else {
    result is :rejected(_) and identical(log, old log)
  }

  if not log.reaches(append.after) {
    // If the logs conflict, the committed entries are the ones that are sure to match.
    retry_from = if log.size() < append.after.size { log.size() } else { log.committed }
    return :rejected(Rejected { request: append.request, retry_from })
  }

  for offset, entry in append.entries {
    invariant append.is_stored_up_to(append.after.size + offset, old log, log.entries)

    log.store(append.after.size + offset, entry)
  }

  // Entries past this point may be left over from another leader.
  held = append.after.size + append.entries.size
  committed = min(append.committed, held)
  log.commit(committed)
  log.settle(append.settled, owner)

  // While nothing more is committed, each heartbeat asks about the same backlog.
  full_copies_end = log.end_of_full_copies(committed, held)
  log.remember_full_copies(committed, full_copies_end)
  :accepted(Accepted { request: append.request, held, committed, full_copies_end })
}
