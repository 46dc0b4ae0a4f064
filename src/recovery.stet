// What a new leader does before it takes updates. It may have only fragments of the entries that
// it doesn't know to be committed, so it has to rebuild each one, or else discard it.
//
// A server that replies has entered the new term, and so refuses anything more from earlier
// leaders. That's why a reply that it lacks an entry stays true for all of them.
import ./erasure { Fragment }
import ./followers { heartbeat_ticks }
import ./log { EntryId, Log, Term }
import ./messages { Outbox }
import ./quorum
import ./servers { Server, ServerSet }

pub type Recovery {
  id: Server,
  term: Term,

  // For each entry that's still to be rebuilt, the servers that replied that they have none of it.
  lacking: Map<EntryId, ServerSet>,
  ticks: Size = 0,
}

pub fn Recovery.begin(id: Server, term: Term, log: Log, edit out: Outbox) -> Recovery {
  var recovery = Recovery { id, term, lacking: Map() }
  for position in log.committed..log.size() {
    if log.entries[position].is_fragment() {
      recovery.lacking[log.id_at(position)] = ServerSet.of([])
    }
  }

  recovery.request_fragments(edit out)
  recovery
}

pub fn Recovery.is_finished(self) -> Bool { @lacking.is_empty() }

pub fn Recovery.tick(edit self, edit out: Outbox) {
  @ticks += 1
  if @ticks % heartbeat_ticks == 0 { @request_fragments(edit out) }
}

pub fn Recovery.handle_fragment(
  edit self,
  entry: EntryId,
  fragment: Fragment,
  edit log: Log,
  edit out: Outbox,
) {
  if @lacking.swap_remove(entry) is none { return }

  tile = log.rebuild(entry, fragment) else panic("an entry that's being recovered is a fragment")
  out.events.push(:rebuilt(entry, tile))
}

pub fn Recovery.handle_lack(
  edit self,
  sender: Server,
  entry: EntryId,
  edit log: Log,
  edit out: Outbox,
) {
  // The log only changes once two different servers have replied that they lack this entry, and
  // then it keeps all that came before it.
  claim log.entries == old log.entries
    or ((old @lacking).get(entry) is some(earlier)
      and (any other: Server { other != sender and earlier.has(other) })
      and log.entries == (old log.entries)[..entry.position])

  edit lacking = @lacking.get(entry) else return
  lacking.add(sender)
  if not quorum.proves_never_committed(lacking) { return }

  // Entries are committed in order, so none of those after it was committed either.
  for position in entry.position..log.size() { out.events.push(:discarded(log.id_at(position))) }
  log.discard_from(entry.position)
  @lacking.retain((other, _) => other.position < entry.position)
}

fn Recovery.request_fragments(self, edit out: Outbox) {
  for entry, _ in @lacking { out.send_to_others(@id, @term, :request_fragment(entry)) }
}
