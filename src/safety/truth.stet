// What it means for a message, an event or a server's memory to be true of a history. Once true,
// each stays true however late it's acted on, which is why the network's order doesn't matter.
import /src/erasure
import /src/leader { Leader }
import /src/log { Entry, EntryId, Term }
import /src/messages { Append, Event, Message }
import /src/node { Node }
import /src/reads { Read }
import /src/servers { Server }
import ./commits { is_committed_by, is_possible }
import ./elections
import ./history { Ballot, Disk, History, Origin }
import ./matching
import ./soundness { is_sound }

// Returns why this entry was made, or none if no leader has made it.
pub spec fn origin_of(history: History, id: EntryId) -> Origin? {
  if id.position < history.size(id.term) { history.origin(id.term, id.position) } else { none }
}

pub spec fn is_true_message(
  history: History,
  sender: Server,
  receiver: Server,
  message: Message,
) -> Bool {
  opaque
  term = message.term
  sender != receiver and match message.body {
    :append(append) => is_true_append(history, term, receiver, append)
    :accepted(reply) => reply.held <= history.promise(sender, term).held
      and reply.full_copies_end <= history.promise(sender, term).anchored
      and reply.committed <= history.disk(sender).committed
    :rejected(_) => true
    :request_fragment(_) => history.is_elected(sender, term)
    :has_fragment(entry, fragment) | :named_read(:fetched(entry, fragment)) => origin_of(
      history, entry,
    ) is some(:update(_, tile)) and erasure.is_cut_from(fragment.value, tile.value)
    :lacks(entry) =>
      history.is_elected(receiver, term) and is_true_lack(history, sender, term, entry)
    :repair(:entries(batch)) =>
      are_committed(history, sender, term, batch.start, batch.entries, batch.settled)

    // What these mean depends on which machines have been replaced, so they're in roster.stet.
    :request_vote(_, _) | :grant_vote(_) | :repair(_) => true
    :named_read(_) => true  // What the rest of these mean is in named_reads.stet.
  }
}

// Whether these are a server's shares of the entries from `start` on, which were committed by
// `term`, and all five servers have committed the first `settled`.
pub spec fn are_committed(
  history: History,
  server: Server,
  term: Term,
  start: Size,
  entries: [Entry],
  settled: Size,
) -> Bool {
  opaque
  (every offset, entry in entries {
    start + offset < history.size(entry.term)
      and matching.is_share(history, server, start + offset, entry)
      and is_committed_by(history, term, start + offset, entry.term)
  }) and every other: Server { settled <= history.disk(other).committed }
}

pub spec fn is_true_append(history: History, term: Term, receiver: Server, append: Append) -> Bool {
  opaque
  start = append.after.size
  history.leader(term) is not none
    and start + append.entries.size <= history.size(term)
    and (start == 0 or history.term_at(term, start - 1) == append.after.term)
    and (every offset, entry in append.entries {
      history.term_at(term, start + offset) == entry.term
        and matching.is_share(history, receiver, start + offset, entry)
    })
    and (every position in 0..append.committed {
      history.term_at(term, position) is some(maker)
        and is_committed_by(history, term, position, maker)
    })
    and every server: Server { append.settled <= history.disk(server).committed }
}

// A server would also say that it lacks a marker, since that has no fragments.
pub spec fn is_true_lack(history: History, server: Server, term: Term, entry: EntryId) -> Bool {
  origin_of(history, entry) is some(:no_request | :read_of(_))
    or soundness.lacks(history, server, term, entry)
}

pub spec fn is_true_event(history: History, server: Server, term: Term, event: Event) -> Bool {
  opaque
  match event {
    :elected => history.is_elected(server, term)
    :switched_to(_) | :repaired => true
    :rebuilt(id, tile) => origin_of(history, id) is some(:update(_, original)) and tile == original
    :discarded(id) => history.is_elected(server, term) and every earlier: Term {
      if earlier < term { not is_possible(history, earlier, id.position) }
    }
    :answered_plain_read(marker, tile) => has_committed(history, server, term, marker)
      and is_true_read(history, Read { marker, answer: :known(tile) })

    // That the marker was made for this named read is proved in named_reads.stet.
    :answered_named_read(named_read, marker, tile) => has_committed(history, server, term, marker)
      and origin_of(history, marker) is some(origin)
      and if origin == :read_of(named_read.tile_name) {
        is_true_read(history, Read { marker, answer: :known(tile) })
      }
    :committed(id) => is_committed_by(history, term, id.position, id.term)
  }
}

spec fn has_committed(history: History, server: Server, term: Term, id: EntryId) -> Bool {
  is_committed_by(history, term, id.position, id.term)
    and id.position < history.disk(server).committed
}

// Returns why the entry at this position of a leader's log was made.
pub spec fn origin_in(history: History, term: Term, position: Size) -> Origin? {
  if history.term_at(term, position) is some(maker) {
    history.origin(maker, position)
  } else {
    none
  }
}

// Whether, in the log that has the marker, a tile's last update before it is at `found`.
pub spec fn is_last_before(
  history: History,
  marker: EntryId,
  tile_name: Str,
  found: Size?,
) -> Bool {
  opaque
  (if found is some(position) {
    position < marker.position
      and origin_in(history, marker.term, position) is some(:update(name, _))
      and name == tile_name
  })
    and every later in 0..marker.position {
      if origin_in(history, marker.term, later) is some(:update(name, _)) and name == tile_name {
        found is some(position) and later <= position
      }
    }
}

pub spec fn is_true_read(history: History, waiting: Read) -> Bool {
  opaque
  marker = waiting.marker
  history.term_at(marker.term, marker.position) == marker.term
    and origin_of(history, marker) is some(:read_of(tile_name))
    and match waiting.answer {
      :known(none) => is_last_before(history, marker, tile_name, none)
      :known(some(tile)) => any position in 0..marker.position {
        is_last_before(history, marker, tile_name, position)
          and origin_in(history, marker.term, position) == :update(tile_name, tile)
      }
      :being_rebuilt(position) => is_last_before(history, marker, tile_name, position)
    }
}

pub spec fn disk_of(node: Node) -> Disk {
  log = node.log
  Disk { term: node.term, entries: log.entries, committed: log.committed, settled: log.settled }
}

pub spec fn is_true_node(history: History, node: Node) -> Bool {
  history.disk(node.id) == disk_of(node)
    and is_true_vote(history, node)
    and is_true_role(history, node)
}

// A vote for a machine that has been replaced needn't be in the history. And a server that has just
// been repaired calls its vote its own, whoever the old server gave it to.
pub spec fn is_true_vote(history: History, node: Node) -> Bool {
  if history.ballot(node.id, node.term) is some(ballot) {
    node.voted_for == ballot.candidate or node.voted_for == node.id
  }
}

pub spec fn is_true_role(history: History, node: Node) -> Bool {
  opaque
  id = node.id
  term = node.term
  match node.role {
    :follower => true
    :candidate(votes) => history.ballot(id, term) == Ballot { candidate: id, tip: node.log.tip() }
      and history.leader(term) != id
      and every voter: Server {
        if votes.has(voter) { history.has_voted(voter, term, id) }
      }
    :recovering(recovery) => history.is_elected(id, term)
      and history.leader(term) is none
      and commits.is_complete(history, disk_of(node))
      and every entry: EntryId {
        every server: Server {
          if recovery.has_heard(server, entry) {
            server != id and is_true_lack(history, server, term, entry)
          }
        }
      }
    :leader(leader) => elections.is_in_office(history, id)
      and history.promise(id, term).anchored == node.log.size()
      and (every server: Server { is_true_of_follower(history, leader, server) })
      and every waiting in leader.plain_reads.waiting {
        waiting.marker.term == term and is_true_read(history, waiting)
      }
  }
}

pub spec fn is_true_of_follower(history: History, leader: Leader, server: Server) -> Bool {
  follower = leader.followers[Int(server)]
  follower.held <= history.promise(server, leader.term).held
    and follower.full_copies_end <= history.promise(server, leader.term).anchored
    and follower.committed <= history.disk(server).committed
}

pub proof fn message_stays_true(
  history: History,
  later: History,
  actor: Server,
  sender: Server,
  receiver: Server,
  message: Message,
) {
  require is_sound(history), history.leads_to(later, actor)
  require is_true_message(history, sender, receiver, message)
  claim is_true_message(later, sender, receiver, message)

  if message.body is :lacks(entry) {
    lack_stays_true(history, later, actor, sender, message.term, entry)
  }

  if message.body is :repair(:entries(batch)) {
    stay_committed(
      history, later, actor, sender, message.term, batch.start, batch.entries, batch.settled,
    )
  }

  if message.body is :append(append) {
    prove every position in 0..append.committed {
      later.term_at(message.term, position) is some(maker)
        and is_committed_by(later, message.term, position, maker)
    } by {
      spec maker = history.term_at(message.term, position) else 0
      commits.stays_committed(history, later, actor, message.term, message.term, position, maker)
    }
  }
}

pub proof fn stay_committed(
  history: History,
  later: History,
  actor: Server,
  server: Server,
  term: Term,
  start: Size,
  entries: [Entry],
  settled: Size,
) {
  require history.leads_to(later, actor),
    are_committed(history, server, term, start, entries, settled)
  claim are_committed(later, server, term, start, entries, settled)

  prove every offset, entry in entries {
    start + offset < later.size(entry.term)
      and is_committed_by(later, term, start + offset, entry.term)
  } by {
    commits.stays_committed(history, later, actor, term, term, start + offset, entry.term)
  }
}

pub proof fn lack_stays_true(
  history: History,
  later: History,
  actor: Server,
  server: Server,
  term: Term,
  entry: EntryId,
) {
  require is_sound(history),
    history.leads_to(later, actor),
    is_true_lack(history, server, term, entry)
  claim is_true_lack(later, server, term, entry)

  if soundness.lacks(history, server, term, entry) {
    prove every earlier: Term {
      if earlier < term
          and entry.position < later.promise(server, earlier).held
          and is_possible(later, earlier, entry.position) {
        later.term_at(earlier, entry.position) != entry.term
      }
    } by {
      commits.was_possible(history, later, actor, earlier, entry.position)
    }
  }
}

pub proof fn read_stays_true(history: History, later: History, actor: Server, waiting: Read) {
  require is_sound(history), history.leads_to(later, actor), is_true_read(history, waiting)
  claim is_true_read(later, waiting)

  spec marker = waiting.marker
  prove origin_of(later, marker) == origin_of(history, marker)
  prove every position in 0..marker.position {
    origin_in(later, marker.term, position) == origin_in(history, marker.term, position)
  } by {
    matching.descends(history, marker.term, position)
  }
}

pub proof fn event_stays_true(
  history: History,
  later: History,
  actor: Server,
  server: Server,
  term: Term,
  event: Event,
) {
  require is_sound(history),
    history.leads_to(later, actor),
    is_true_event(history, server, term, event)
  claim is_true_event(later, server, term, event)

  if event is :committed(id) | :answered_plain_read(id, _) | :answered_named_read(_, id, _) {
    commits.stays_committed(history, later, actor, term, term, id.position, id.term)
  }

  if event is :answered_plain_read(marker, tile) | :answered_named_read(_, marker, tile)
      and is_true_read(history, Read { marker, answer: :known(tile) }) {
    read_stays_true(history, later, actor, Read { marker, answer: :known(tile) })
  }

  if event is :discarded(id) {
    prove every earlier: Term {
      if earlier < term { not is_possible(later, earlier, id.position) }
    } by {
      if is_possible(later, earlier, id.position) {
        commits.was_possible_before(history, later, actor, server, term, earlier, id.position)
      }
    }
  }
}

// What a server knows stays true while another takes its turn.
pub proof fn node_stays_true(history: History, later: History, actor: Server, node: Node) {
  require is_sound(history), is_sound(later), history.leads_to(later, actor)
  require node.id != actor, is_true_node(history, node)
  claim is_true_node(later, node)

  if later.is_elected(actor, node.term) and later.is_elected(node.id, node.term) {
    elections.one_leader(later, actor, node.id, node.term)
  }

  if node.role is :recovering(recovery) {
    stays_complete(history, later, actor, node.id, disk_of(node))
    prove every entry: EntryId {
      every server: Server {
        if recovery.has_heard(server, entry) { is_true_lack(later, server, node.term, entry) }
      }
    } by {
      lack_stays_true(history, later, actor, server, node.term, entry)
    }
  }

  if node.role is :leader(leader) {
    prove every waiting in leader.plain_reads.waiting { is_true_read(later, waiting) } by {
      read_stays_true(history, later, actor, waiting)
    }
  }
}

pub proof fn stays_complete(
  history: History,
  later: History,
  actor: Server,
  leader: Server,
  disk: Disk,
) {
  require is_sound(history), history.leads_to(later, actor)
  require history.is_elected(leader, disk.term), commits.is_complete(history, disk)
  claim commits.is_complete(later, disk)

  prove every earlier: Term {
    every position: Size {
      if earlier < disk.term and is_possible(later, earlier, position) {
        disk.term_at(position) == later.term_at(earlier, position)
      }
    }
  } by {
    commits.was_possible_before(history, later, actor, leader, disk.term, earlier, position)
  }
}
