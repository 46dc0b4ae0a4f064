// What the servers say to each other, and what they tell the outside world.
import ./erasure { Fragment }
import ./log { Entry, EntryId, Log, Term, Tip }
import ./pieces { Tile }
import ./servers { Serial, Server }

// The most entries that one message carries, to a follower or to a newcomer.
pub const max_batch_entries = 16

pub data Message { term: Term, body: Body }

pub type Body =
  | request_vote(Tip, candidate: Serial)
  | grant_vote(candidate: Serial)
  | append(Append)  // With no entries, it's a heartbeat.
  | accepted(Accepted)
  | rejected(Rejected)
  | request_fragment(EntryId)
  | has_fragment(EntryId, Frozen<Fragment>)
  | lacks(EntryId)
  | repair(RepairBody)         // A newcomer has no term yet, so these are heard in any term.
  | named_read(NamedReadBody)  // These are too, and never change a server's term or role.

// The client's request to one server for a tile. No two have the same number.
pub data NamedRead { number: Size, tile_name: Text }

// What a server asks the others in order to answer a named read, and what they reply.
pub type NamedReadBody =
  | request_marker(NamedRead)
  | marker(NamedRead, EntryId)  // A leader has added this for it. It may not be committed yet.
  | fetch(EntryId)
  | fetched(EntryId, Frozen<Fragment>)

// What a newcomer asks the others, and what they answer.
pub type RepairBody =
  | inquire(Inquiry)
  | status(Inquiry, leads: Tip?)              // A leader says where its log ends.
  | under_repair(asker: Serial, own: Serial)  // another newcomer's answer
  | request_entries(start: Size)
  | entries(Batch)

// An answer repeats this, which shows that it was given after both machines were put in. `partner`
// is another newcomer that the asker has heard from, or else the asker itself.
pub data Inquiry { asker: Serial, partner: Serial }

// The sender's own pieces of some committed entries.
pub data Batch { start: Size, entries: List<Entry>, settled: Size }

pub spec fn Batch.is_taken_from(self, log: Log) -> Bool {
  @settled == log.settled
    and @start + @entries.size <= log.committed
    and every offset, entry in @entries { entry == log.entries[@start + offset] }
}

// Asks a follower to store these entries, if its log reaches `after`.
pub data Append { request: Size, after: Tip, entries: List<Entry>, committed: Size, settled: Size }

// Whether it tells the truth about this log, and has for each entry either the log's full copy or
// the receiver's own fragment of that.
pub spec fn Append.is_taken_from(self, log: Log, receiver: Server) -> Bool {
  @committed == log.committed
    and @settled == log.settled
    and log.reaches(@after)
    and @after.size + @entries.size <= log.size()
    and every offset, entry in @entries {
      source = log.entries[@after.size + offset]
      not source.is_fragment() and (entry == source or entry.is_cut_from(source, receiver))
    }
}

// Returns the entry that it has for this position in the log.
pub spec fn Append.entry_at(self, position: Int) -> Entry? { @entries.get(position - @after.size) }

// Whether it has another term's entry in place of one of the log's, at `position` or before.
pub spec fn Append.conflicts_by(self, position: Int, log: Log) -> Bool {
  any earlier in 0..min(position + 1, log.size()) {
    @entry_at(earlier) is some(sent) and sent.term != log.entries[earlier].term
  }
}

// Whether `entries` are the log's, after it has stored those that were sent for before `end`.
pub spec fn Append.is_stored_up_to(self, end: Int, log: Log, entries: [Entry]) -> Bool {
  has_conflict = @conflicts_by(end - 1, log)
  entries.size == (if has_conflict { end } else { max(end, log.size()) })
    and (every position in @after.size..min(end, entries.size) {
      @entry_at(position)?.term == entries[position].term
    })
    and (every position, entry in entries {
      log.entries.get(position) == entry or (position < end and @entry_at(position) == entry)
    })
    and every position, held in log.entries {
      (position < entries.size and (entries[position] == held or entries[position].completes(held)))
        or (position >= log.committed and @conflicts_by(min(position, end - 1), log))
    }
}

// Whether a follower that accepts it may go from the one log to the other.
pub spec fn Append.turns(self, log: Log, later: Log, owner: Server) -> Bool {
  end = @after.size + @entries.size
  later.committed == max(log.committed, min(@committed, end))
    and later.settled == max(log.settled, @settled)
    and any stored: List<Entry> {
      @is_stored_up_to(end, log, stored) and later.is_settled_from(stored, owner)
    }
}

// Says that the follower's disk has a piece of each of the leader's first `held` entries,
// records the first `committed` as committed, and has full copies from there to `full_copies_end`.
pub data Accepted { request: Size, held: Size, committed: Size, full_copies_end: Size }
  where committed <= full_copies_end <= held

// How a leader sends the entries that aren't committed yet.
pub type Form = fragments | full_copies

pub data Rejected { request: Size, retry_from: Size }

pub type Event =
  | elected
  | switched_to(Form)
  | rebuilt(EntryId, Tile)
  | discarded(EntryId)
  | answered_plain_read(marker: EntryId, Tile?)  // Either kind gets none if there's no such tile.
  | answered_named_read(NamedRead, marker: EntryId, Tile?)
  | repaired
  | committed(EntryId)  // If the entry is from the leader's own term, this acknowledges it.

// What a server wants done, once its changes are on its disk.
pub data Outbox { messages: List<(Server, Message)> = [], events: List<Event> = [] }

pub fn Outbox.send(edit self, to: Server, term: Term, take body: Body) {
  @messages.push((to, Message { term, body }))
}

pub fn Outbox.send_to_others(edit self, sender: Server, term: Term, body: Body) {
  claim @events == old @events
  claim every sent in @messages {
    (old @messages).has(sent) or (sent.0 != sender and sent.1 == Message { term, body })
  }

  for server in Server.all {
    if server != sender { @send(server, term, body) }
  }
}
