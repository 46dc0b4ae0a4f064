// What a new leader does before it takes updates. It may have only fragments of the entries that
// it doesn't know to be committed, so it has to rebuild each one, or else discard it.
//
// A server that replies has entered the new term, and so refuses anything more from earlier
// leaders. That's why a reply that it lacks an entry stays true for all of them.
import ./erasure { Fragment }
import ./log { EntryId, Log, Term }
import ./messages { Message, Outbox }
import ./quorum
import ./servers { Server, ServerSet }
import ./timing { heartbeat_ticks, max_silent_ticks }

// There is a round at each heartbeat, and it waits for news as long as a leader would for a reply.
const max_fruitless_rounds = max_silent_ticks / heartbeat_ticks

pub type Recovery {
  pub readonly id: Server,
  pub readonly term: Term,

  // For each entry that's still to be rebuilt, the servers that replied that they have none of it.
  pub readonly lacking: Map<EntryId, ServerSet>,

  // A round asks all the others about all of those entries.
  ticks_since_round: Size = 0,
  fruitless_rounds: Size = 0,  // how many it has repeated since a reply told it anything new
}

// Whether the entries that it's waiting for are exactly the log's uncommitted fragments.
pub spec fn Recovery.is_for(self, log: Log) -> Bool {
  (every entry, _ in @lacking {
    log.committed <= entry.position < log.size()
      and log.entries[entry.position].term == entry.term
      and log.entries[entry.position].is_fragment()
  })
    and every position in log.committed..log.size() {
      if log.entries[position].is_fragment() { @lacking.has(log.id_at(position)) }
    }
}

// Whether it has recorded a reply from this server that it has none of the entry.
pub spec fn Recovery.has_heard(self, server: Server, entry: EntryId) -> Bool {
  @lacking.get(entry) is some(servers) and servers.has(server)
}

pub spec fn Recovery.may_send(self, receiver: Server, message: Message) -> Bool {
  receiver != @id and message.term == @term and message.body is :request_fragment(_)
}

pub fn Recovery.begin(id: Server, term: Term, log: Log, edit out: Outbox) -> Recovery {
  claim result.id == id and result.term == term and result.is_for(log)
  claim every _, servers in result.lacking { servers.count() == 0 }
  claim out.events == old out.events
  claim every sent in out.messages {
    (old out.messages).has(sent) or result.may_send(sent.0, sent.1)
  }

  var recovery = Recovery { id, term, lacking: Map() }
  for position in log.committed..log.size() {
    if log.entries[position].is_fragment() {
      recovery.lacking[log.id_at(position)] = ServerSet.of([])
    }
  }

  recovery.request_fragments(edit out)
  recovery
}

pub fn Recovery.is_finished(self) -> Bool { @lacking.is_empty() }

// An outage may last for hours, so once its rounds bring no news it only asks about one entry. Any
// two servers have news of that, since they either rebuild it or discard it, and the rounds resume.
pub fn Recovery.tick(edit self, edit out: Outbox) {
  @ticks_since_round += 1

  // With only one entry left, a round at each heartbeat is fewer requests than one at each tick.
  if @fruitless_rounds >= max_fruitless_rounds and @lacking.size > 1 {
    @request_one_fragment(edit out)
  } else if @ticks_since_round >= heartbeat_ticks {
    @ticks_since_round = 0
    @fruitless_rounds += 1
    @request_fragments(edit out)
  }
}

pub fn Recovery.handle_fragment(
  edit self,
  entry: EntryId,
  fragment: Fragment,
  edit log: Log,
  edit out: Outbox,
) {
  claim if (old self).is_for(old log) { @is_for(log) }
  claim every other, servers in @lacking { (old @lacking).get(other) == servers }

  if @lacking.swap_remove(entry) is none { return }

  @fruitless_rounds = 0
  tile = log.rebuild(entry, fragment) else panic("an entry that's being recovered is a fragment")
  out.events.push(:rebuilt(entry, tile))
}

pub fn Recovery.handle_lack(
  edit self,
  sender: Server,
  entry: EntryId,
  edit log: Log,
  edit out: Outbox,
) {
  // The log only changes once two different servers have replied that they lack this entry, and
  // then it keeps all that came before it.
  claim log.entries == old log.entries
    or ((old @lacking).get(entry) is some(earlier)
      and (any other: Server { other != sender and earlier.has(other) })
      and log.entries == (old log.entries)[..entry.position])

  // It announces a discard only then, and only for that entry and those after it.
  claim every event in out.events {
    (old out.events).has(event)
      or (event is :discarded(gone)
        and gone.position >= entry.position
        and log.entries != old log.entries)
  }

  claim if (old self).is_for(old log) { @is_for(log) }
  claim every other: EntryId {
    every server: Server {
      if @has_heard(server, other) {
        (old self).has_heard(server, other) or (server == sender and other == entry)
      }
    }
  }

  edit lacking = @lacking.get(entry) else return
  if not lacking.has(sender) { @fruitless_rounds = 0 }
  lacking.add(sender)
  if not quorum.proves_never_committed(lacking) { return }

  // Entries are committed in order, so none of those after it was committed either.
  for position in entry.position..log.size() { out.events.push(:discarded(log.id_at(position))) }
  log.discard_from(entry.position)
  @lacking.retain((other, _) => other.position < entry.position)
}

// The others are asked in turn, so each hears from it a little more often than from a heartbeat.
// That makes up for the extra round trip.
fn Recovery.request_one_fragment(self, edit out: Outbox) {
  server = @id.other_in_turn(@ticks_since_round)
  out.send(server, @term, :request_fragment(@lacking.key_at(0)))
}

fn Recovery.request_fragments(self, edit out: Outbox) {
  claim out.events == old out.events
  claim every sent in out.messages { (old out.messages).has(sent) or @may_send(sent.0, sent.1) }

  for entry, _ in @lacking { out.send_to_others(@id, @term, :request_fragment(entry)) }
}
