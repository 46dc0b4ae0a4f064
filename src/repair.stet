// What a newcomer does before it stands in for a server whose disk was lost.
//
// The others may go on relying on whatever the old server told them, and its messages may still
// arrive. So the newcomer takes no part until it can keep every promise that the old server may
// have made. To the others, a repair is then no worse than a long crash.
//
// - The old server may have voted. So the newcomer waits for a leader whose term is as late as that
//   of each other server, and only votes in the terms after it.
// - The old server may have held entries. So the newcomer copies the committed log until it has all
//   that this leader had, and keeps a full copy of each entry that isn't settled.
import ./erasure
import ./log { Entry, Log, Term, Tip, Update }
import ./messages { Batch, Inquiry, Outbox, RepairBody, max_batch_entries }
import ./servers { Serial, Server, ServerSet, server_count }
import ./timing { heartbeat_ticks }

pub type Repair {
  pub readonly id: Server,
  pub readonly inquiry: Inquiry,
  pub readonly goal: Tip? = none,  // where the newest leader's log ended when it first replied

  // The other servers that have answered this inquiry from no later a term than the goal's, and the
  // newcomer that it names.
  pub readonly heard: ServerSet = ServerSet.of([]),

  // One server's pieces of the next entries, which wait in memory for another's.
  pub readonly first_batch: (Server, Batch)? = none,
  ticks: Size = 0,
}

pub fn Repair.new(id: Server, serial: Serial) -> Repair {
  Repair { id, inquiry: Inquiry { asker: serial, partner: serial } }
}

// Forgets all that isn't on the disk.
pub fn Repair.restart(edit self) { @first_batch = none }

pub fn Repair.awaits(self, server: Server) -> Bool { server != @id and not @heard.has(server) }

// Returns the term in which the newcomer may take part, or none if it can't yet.
pub fn Repair.term_to_join(self, log: Log) -> Term? {
  goal = try @goal
  if Server.all.any(server => @awaits(server)) or log.tip().is_behind(goal) { return none }
  goal.term
}

pub fn Repair.tick(edit self, log: Log, edit out: Outbox) {
  if @ticks % heartbeat_ticks == 0 {
    // It asks even those that have answered, since any of them may be the next leader.
    out.send_to_others(@id, 0, :repair(:inquire(@inquiry)))
    @request_entries(log, edit out)
  }

  @ticks += 1
}

pub fn Repair.receive(
  edit self,
  sender: Server,
  term: Term,
  body: RepairBody,
  edit log: Log,
  edit out: Outbox,
) {
  match body {
    :inquire(inquiry) => out.send(sender, 0, :repair(:under_repair(inquiry.asker, @inquiry.asker)))
    :status(inquiry, leads) => if inquiry == @inquiry { @note_status(sender, term, leads) }
    :under_repair(asker, serial) => if asker == @inquiry.asker { @note_partner(sender, serial) }
    :request_entries(_) => {}
    :entries(batch) => if @is_known_term(term) and batch.start == log.size() {
      @use_batch(sender, batch, edit log, edit out)
    }
  }
}

// Whether it has heard from a leader of this term, or of a later one.
pub fn Repair.is_known_term(self, term: Term) -> Bool { @goal is some(goal) and term <= goal.term }

fn Repair.note_status(edit self, sender: Server, term: Term, leads: Tip?) {
  // The goal only moves for a new leader, so that a steady flow of updates can't outrun the repair.
  if leads is some(tip) and not @is_known_term(tip.term) { @goal = tip }
  if @is_known_term(term) { @heard.add(sender) }
}

// Another newcomer can't say what term its old server was in. That server may have won an election
// with our old server's vote, even after the rest had answered. So they have to answer again.
fn Repair.note_partner(edit self, sender: Server, serial: Serial) {
  if @heard.has(sender) { return }

  @inquiry.partner = serial
  @heard = ServerSet.of([sender])
}

fn Repair.request_entries(self, log: Log, edit out: Outbox) {
  if @goal is some(goal) and log.tip().is_behind(goal) {
    out.send_to_others(@id, 0, :repair(:request_entries(log.size())))
  }
}

fn Repair.use_batch(edit self, sender: Server, batch: Batch, edit log: Log, edit out: Outbox) {
  if @first_batch is some((other, first)) and other != sender {
    store_both(first, batch, @id, edit log)
    @first_batch = none
    @request_entries(log, edit out)
  } else {
    @first_batch = (sender, batch)
  }
}

// Whether `later` is the log with whole entries added from both batches, committed, and then
// settled as far as the first batch says.
pub spec fn stores_both(one: Batch, other: Batch, owner: Server, log: Log, later: Log) -> Bool {
  opaque
  later.committed == later.size()
    and log.settled <= later.settled <= max(log.settled, one.settled)
    and any stored: List<Entry> {
      are_added(one, other, log.entries, stored) and later.is_settled_from(stored, owner)
    }
}

pub spec fn are_added(one: Batch, other: Batch, entries: [Entry], stored: [Entry]) -> Bool {
  entries.size <= stored.size <= entries.size + min(one.entries.size, other.entries.size)
    and every position, entry in stored {
      offset = position - entries.size
      if offset < 0 {
        entry == entries[position]
      } else {
        is_whole_of(entry, one.entries[offset], other.entries[offset])
      }
    }
}

// Whether it's a marker or a full copy that one of two servers has, or that their fragments give.
pub spec fn is_whole_of(entry: Entry, one: Entry, other: Entry) -> Bool {
  (not entry.is_fragment() and (entry == one or entry == other))
    or (entry.completes(one)
      and entry.update?.piece is some(:full_copy(tile))
      and one.update?.piece is some(:fragment(first))
      and other.update?.piece is some(:fragment(second))
      and erasure.is_rebuilt_from(tile.value, first.value, second.value))
}

// Adds the entries that are in both of two servers' batches.
fn store_both(one: Batch, other: Batch, owner: Server, edit log: Log) {
  claim stores_both(one, other, owner, old log, log)

  for offset in 0..min(one.entries.size, other.entries.size) {
    invariant log.size() == old log.entries.size + offset and log.settled == old log.settled
    invariant are_added(one, other, old log.entries, log.entries)

    log.append(whole_entry(one.entries[offset], other.entries[offset]))
  }

  log.commit(log.size())
  log.settle(min(one.settled, log.size()), owner)
}

fn whole_entry(one: Entry, other: Entry) -> Entry {
  claim is_whole_of(result, one, other)

  update = one.update else return one
  :fragment(first) = update.piece else return one
  some(:fragment(second)) = other.update?.piece else return other
  tile = Frozen.of(erasure.rebuild(first.value, second.value))
  Entry { term: one.term, update: Update { tile_name: update.tile_name, piece: :full_copy(tile) } }
}

// Returns what a server that isn't under repair says to a newcomer, if anything.
pub fn answer(body: RepairBody, log: Log, is_leader: Bool) -> RepairBody? {
  match body {
    :inquire(inquiry) => :status(inquiry, if is_leader { log.tip() } else { none })
    :request_entries(start) => {
      if start >= log.committed { return none }

      end = min(start + max_batch_entries, log.committed)
      :entries(Batch { start, entries: log.entries[start..end], settled: log.settled })
    }
    :status(_, _) | :under_repair(_, _) | :entries(_) => none
  }
}
