// Proves that a server's turn keeps the history sound, and that all that it then knows, sends and
// announces is true. A turn is up to four moves: a write, a vote, a new entry and a promise.
import /src/log { EntryId, Term, is_last_update }
import /src/messages { Event, Message, NamedRead }
import /src/node { Node }
import /src/pieces { Tile }
import /src/reads { Read }
import /src/servers { Server }
import ./commits
import ./elections
import ./history { Disk, History, Promise, steps_join }
import ./matching
import ./rules { Turn }
import ./soundness { is_sound, stays_sound }
import ./truth { disk_of, origin_in, origin_of }
import ./writes { is_ready, written_disk }

pub spec fn after_turn(history: History, turn: Turn) -> History {
  opaque
  added = after_adding(history, turn)
  added.after(turn.was.id, :promise(best_promise(added, disk_of(turn.now))))
}

spec fn after_adding(history: History, turn: Turn) -> History {
  opaque
  voted = after_voting(history, turn)
  if turn.adds_entry() {
    voted.after(turn.was.id, :add(disk_of(turn.now), turn.origin()))
  } else {
    voted
  }
}

spec fn after_voting(history: History, turn: Turn) -> History {
  opaque
  written = history.after(turn.was.id, :write(written_disk(turn)))
  if not casts_ballot(history, turn) { return written }
  written.after(turn.was.id, :vote(turn.ballot()))
}

// Whether it backs itself, or a candidate that the history knows to have stood.
spec fn backs_true_ballot(history: History, turn: Turn) -> Bool {
  candidate = turn.ballot().candidate
  turn.backs_ballot()
    and (candidate == turn.was.id or history.ballot(candidate, turn.now.term) == turn.ballot())
}

spec fn casts_ballot(history: History, turn: Turn) -> Bool {
  backs_true_ballot(history, turn) and history.ballot(turn.was.id, turn.now.term) is none
}

// A server counts as having promised all that it could, whether or not it has replied yet.
spec fn best_promise(history: History, disk: Disk) -> Promise {
  opaque

  claim matching.follows(history, disk.entries, result.held, disk.term)
  claim result.held == disk.entries.size
    or history.term_at(disk.term, result.held) != disk.term_at(result.held)
  claim result.anchored <= result.held
  claim every position in 0..result.anchored { disk.is_anchored(position) }
  claim result.anchored == result.held or not disk.is_anchored(result.anchored)

  size = disk.entries.size
  held = range_list(0, size).find_where(at => history.term_at(disk.term, at) != disk.term_at(at))
    else size
  anchored = range_list(0, held)
      .find_where(at => at >= disk.committed and disk.entries[at].is_fragment())
    else held
  Promise { held, anchored }
}

// Whether `later` is sound and has this turn's vote, and the server has what its role needs.
spec fn has_voted(history: History, turn: Turn, later: History) -> Bool {
  id = turn.was.id
  term = turn.now.term
  is_sound(later)
    and history.leads_to(later, id)
    and truth.is_true_vote(later, turn.now)
    and (if backs_true_ballot(history, turn) { later.ballot(id, term) is not none })
    and (if casts_ballot(history, turn) { later.ballot(id, term) == turn.ballot() })
}

proof fn votes_fairly(history: History, turn: Turn) {
  require is_ready(history, turn)

  spec voted = after_voting(history, turn)
  claim has_voted(history, turn, voted)
  claim voted.disk(turn.was.id) == written_disk(turn) and identical(voted.reigns, history.reigns)

  spec id = turn.was.id
  spec written = history.after(id, :write(written_disk(turn)))
  writes.write_is_allowed(history, turn)
  stays_sound(history, id, :write(written_disk(turn)))
  prove if history.ballot(id, turn.now.term) is some(ballot) {
    turn.earlier_vote() == ballot.candidate or turn.earlier_vote() == id
  }

  if casts_ballot(history, turn) { stays_sound(written, id, :vote(turn.ballot())) }
}

// A server that leads after its turn, and wasn't in office before, is ready to take office.
proof fn is_fit_to_lead(history: History, turn: Turn) {
  require is_ready(history, turn), turn.wins() or turn.earlier_role() is :recovering(_)

  spec id = turn.was.id
  spec term = turn.now.term
  claim history.is_elected(id, term) and history.leader(term) is none
  claim commits.is_complete(history, written_disk(turn))

  spec own = disk_of(turn.was)
  spec disk = written_disk(turn)
  prove term == turn.was.term and history.is_elected(id, term)

  if turn.wins() { soundness.winner_is_complete(history, id) }
  prove commits.is_complete(history, own)
  writes.write_is_allowed(history, turn)
}

proof fn adds_fairly(history: History, turn: Turn) {
  require is_ready(history, turn)

  spec id = turn.was.id
  spec term = turn.now.term
  spec added = after_adding(history, turn)
  claim has_voted(history, turn, added) and added.disk(id) == disk_of(turn.now)
  claim if turn.now.is_leader() {
    elections.is_in_office(added, id)
  } else {
    added.leader(term) == history.leader(term)
  }

  claim if turn.adds_entry() {
    origin_of(added, EntryId { position: turn.now.log.size() - 1, term }) == turn.origin()
  }

  spec voted = after_voting(history, turn)
  votes_fairly(history, turn)
  if turn.now.is_leader() and turn.earlier_role() is :leader(_) {
    prove not turn.stores() and not turn.discards()
    prove elections.is_in_office(voted, id)
  }

  if turn.adds_entry() {
    if turn.earlier_role() is not :leader(_) {
      is_fit_to_lead(history, turn)
      truth.stays_complete(history, voted, id, id, written_disk(turn))
    }

    stays_sound(voted, id, :add(disk_of(turn.now), turn.origin()))
    steps_join(history, voted, added, id)
  }
}

// What the rest of this file needs to know of the history after a turn.
spec fn is_outcome(history: History, turn: Turn, later: History) -> Bool {
  id = turn.was.id
  term = turn.now.term
  has_voted(history, turn, later)
    and later.disk(id) == disk_of(turn.now)
    and (if turn.now.is_leader() {
      elections.is_in_office(later, id)
    } else {
      later.leader(term) == history.leader(term)
    })
    and (if turn.adds_entry() {
      origin_of(later, EntryId { position: turn.now.log.size() - 1, term }) == turn.origin()
    })
    and later.promise(id, term).held >= best_promise(later, disk_of(turn.now)).held
    and later.promise(id, term).anchored >= best_promise(later, disk_of(turn.now)).anchored
}

proof fn promises_fairly(history: History, turn: Turn) {
  require is_ready(history, turn)
  claim is_outcome(history, turn, after_turn(history, turn))

  spec id = turn.was.id
  spec added = after_adding(history, turn)
  spec later = after_turn(history, turn)
  adds_fairly(history, turn)
  stays_sound(added, id, :promise(best_promise(added, disk_of(turn.now))))
  steps_join(history, added, later, id)
}

pub proof fn turn_is_sound(history: History, turn: Turn) {
  require is_ready(history, turn)

  spec id = turn.was.id
  spec later = after_turn(history, turn)
  claim is_sound(later) and history.leads_to(later, id) and truth.is_true_node(later, turn.now)
  claim every sent in turn.out.messages { truth.is_true_message(later, id, sent.0, sent.1) }
  claim every event in turn.out.events { truth.is_true_event(later, id, turn.now.term, event) }

  claim if turn.backs_ballot()
      and turn.sender() != id
      and turn.heard() is some(:request_vote(_, _))
      and history.ballot(turn.sender(), turn.now.term) == turn.ballot() {
    later.has_voted(id, turn.now.term, turn.sender())
  }

  // An update or a read gets an id that's new, and that stands for it from then on.
  claim if turn.receipt() is some(receipt) {
    origin_of(history, receipt) is none and origin_of(later, receipt) == turn.origin()
  }

  claim every term: Term {
    every position: Size {
      later.origin(term, position) == history.origin(term, position)
        or later.origin(term, position) is :no_request
        or turn.receipt() == EntryId { position, term }
    }
  }

  promises_fairly(history, turn)
  knows_truly(history, turn, later)
  prove every sent in turn.out.messages { truth.is_true_message(later, id, sent.0, sent.1) } by {
    sends_truly(history, turn, later, sent.0, sent.1)
  }

  prove every event in turn.out.events { truth.is_true_event(later, id, turn.now.term, event) } by {
    announces_truly(history, turn, later, event)
  }
}

proof fn knows_truly(history: History, turn: Turn, later: History) {
  require is_ready(history, turn), is_outcome(history, turn, later)
  claim truth.is_true_role(later, turn.now)

  spec id = turn.was.id
  spec term = turn.now.term
  if turn.now.role is :candidate(_) and turn.stands() {
    prove history.ballot(id, term) is none and history.leader(term) != id
  }

  if turn.now.role is :recovering(recovery) {
    is_fit_to_lead(history, turn)
    truth.stays_complete(history, later, id, id, written_disk(turn))
    prove every entry: EntryId {
      every server: Server {
        if recovery.has_heard(server, entry) {
          server != id and truth.is_true_lack(later, server, term, entry)
        }
      }
    } by {
      truth.lack_stays_true(history, later, id, server, term, entry)
    }
  }

  if turn.now.role is :leader(leader) {
    prove later.promise(id, term).anchored <= later.promise(id, term).held <= later.size(term)

    prove every waiting in leader.plain_reads.waiting {
      waiting.marker.term == term and truth.is_true_read(later, waiting)
    } by {
      awaits_truly(history, turn, later, waiting)
    }
  }
}

proof fn awaits_truly(history: History, turn: Turn, later: History, waiting: Read) {
  require is_ready(history, turn), is_outcome(history, turn, later), turn.may_await(waiting)
  claim waiting.marker.term == turn.now.term and truth.is_true_read(later, waiting)

  spec id = turn.was.id
  if turn.was.role is :leader(earlier) {
    if earlier.plain_reads.waiting.has(waiting) {
      truth.read_stays_true(history, later, id, waiting)
    } else if turn.input is :plain_read(tile_name) {
      finds_truly(later, turn.now, tile_name, waiting)
    } else if turn.heard() is some(:has_fragment(entry, _))
        and waiting.answer is :known(some(tile)) {
      writes.rebuilds_original(history, turn, entry, tile)
      prove truth.is_true_read(history, Read {
        marker: waiting.marker,
        answer: :being_rebuilt(entry.position),
      })

      prove truth.is_true_read(history, waiting)
    }
  }
}

// What a leader finds in its own log is what the history has before the read's marker.
proof fn finds_truly(history: History, node: Node, tile_name: Str, waiting: Read) {
  spec marker = waiting.marker

  require is_sound(history),
    history.disk(node.id) == disk_of(node),
    elections.is_in_office(history, node.id)
  require marker.term == node.term, marker.position == node.log.size() - 1
  require node.log.entries[marker.position].term == node.term
  require origin_of(history, marker) is some(:read_of(name)) and name == tile_name
  require waiting.answer.is_last_version(tile_name, node.log)

  claim truth.is_true_read(history, waiting)

  prove matching.is_genuine(history, node.id, disk_of(node))

  prove every found: Size? {
    if is_last_update(found, tile_name, node.log.entries, node.log.size()) {
      truth.is_last_before(history, marker, tile_name, found)
    }
  }
}

proof fn sends_truly(
  history: History,
  turn: Turn,
  later: History,
  receiver: Server,
  message: Message,
) {
  require is_ready(history, turn),
    is_outcome(history, turn, later),
    turn.may_send(receiver, message)
  require truth.is_true_role(later, turn.now)
  claim truth.is_true_message(later, turn.was.id, receiver, message)

  spec id = turn.was.id
  spec disk = disk_of(turn.now)
  prove matching.is_genuine(later, id, disk) and commits.knows_truly(later, id, disk)
  if message.body is :append(append) {
    prove every offset, entry in append.entries {
      matching.is_share(later, receiver, append.after.size + offset, entry)
    } by {
      prove matching.is_share(
        later,
        id,
        append.after.size + offset,
        disk.entries[append.after.size + offset],
      )
    }
  }

  if message.body is :accepted(reply) and turn.heard() is some(:append(append)) {
    writes.stores_leaders_log(history, turn, append)
  }

  // This case is much quicker to prove by itself.
  if message.body is :lacks(entry) { lacks_truly(later, turn.now, entry) }
}

// A server keeps what it promised, so it can't have promised an update that it doesn't have.
proof fn lacks_truly(history: History, node: Node, entry: EntryId) {
  require is_sound(history), history.disk(node.id) == disk_of(node)
  require node.log.find(entry)?.update is none
  claim truth.is_true_lack(history, node.id, node.term, entry)
}

proof fn announces_truly(history: History, turn: Turn, later: History, event: Event) {
  require is_ready(history, turn), is_outcome(history, turn, later), turn.may_announce(event)
  claim truth.is_true_event(later, turn.was.id, turn.now.term, event)

  spec id = turn.was.id
  spec term = turn.now.term
  prove commits.knows_truly(later, id, disk_of(turn.now))
  if event is :elected { is_fit_to_lead(history, turn) }
  if event is :rebuilt(entry, tile) { writes.rebuilds_original(history, turn, entry, tile) }
  if event is :discarded(entry) {
    prove every earlier: Term {
      if earlier < term { not commits.is_possible(history, earlier, entry.position) }
    } by {
      writes.discards_nothing_possible(history, turn, earlier, entry.position)
    }

    truth.event_stays_true(history, later, id, id, term, event)
  }

  if event is :answered_plain_read(marker, tile) {
    awaits_truly(history, turn, later, Read { marker, answer: :known(tile) })
  }

  if event is :answered_named_read(named_read, marker, tile) {
    answers_named_read_truly(history, turn, later, named_read, marker, tile)
  }
}

// A log that has a marker is the log of that marker's leader up to there, so a named server finds
// what that leader would have.
proof fn answers_named_read_truly(
  history: History,
  turn: Turn,
  later: History,
  named_read: NamedRead,
  marker: EntryId,
  answer: Tile?,
) {
  require is_ready(history, turn), is_outcome(history, turn, later)
  require turn.may_answer_named_read(named_read, marker, answer)
  claim origin_of(later, marker) is not none
  claim if origin_of(later, marker) == :read_of(named_read.tile_name) {
    truth.is_true_read(later, Read { marker, answer: :known(answer) })
  }

  spec id = turn.was.id
  spec log = turn.now.log
  prove matching.is_genuine(later, id, disk_of(turn.now))
  prove matching.is_share(later, id, marker.position, log.entries[marker.position])
  matching.descends(later, disk_of(turn.now).tip().term, marker.position)
  matching.logs_match(later, id, marker.term, marker.position)
  prove every found: Size? {
    if is_last_update(found, named_read.tile_name, log.entries, marker.position) {
      truth.is_last_before(later, marker, named_read.tile_name, found)
    }
  }

  if turn.heard_of_named_read() is some(:fetched(entry, _))
      and answer is some(tile)
      and turn.may_rebuild(entry, tile) {
    writes.rebuilds_original(history, turn, entry, tile)
  }
}
