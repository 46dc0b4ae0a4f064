// The last part of the proof about moves: what's committed survives any two failures. It puts the
// parts together, and draws the conclusions that a server's steps rely on.
import /src/log { EntryId, Term }
import /src/quorum { Holders }
import /src/servers { Server, ServerSet }
import ./commits { is_committed_by, is_complete, is_decided, is_possible }
import ./elections
import ./history { History, Move }
import ./matching

pub spec fn is_sound(history: History) -> Bool {
  elections.hold_in(history)
    and matching.hold_in(history)
    and commits.hold_in(history)
    and commits_are_durable(history)
}

pub spec fn allows(history: History, actor: Server, move: Move) -> Bool {
  elections.allow(history, actor, move)
    and matching.allow(history, actor, move)
    and commits.allow(history, actor, move)
}

spec fn commits_are_durable(history: History) -> Bool {
  opaque
  every server: Server {
    every position in 0..history.disk(server).committed { is_durable(history, position) }
  }
}

// Whether a server has the committed entry, and is past the leaders that might take it away.
pub spec fn is_keeper(history: History, server: Server, position: Size) -> Bool {
  disk = history.disk(server)
  position < disk.entries.size
    and is_committed_by(history, disk.term, position, disk.entries[position].term)
}

pub spec fn keepers(history: History, position: Size) -> Holders {
  Holders {
    any_piece: ServerSet.those(server => is_keeper(history, server, position)),
    full_copy: ServerSet.those(server => {
      is_keeper(history, server, position)
        and not history.disk(server).entries[position].is_fragment()
    }),
  }
}

pub spec fn is_durable(history: History, position: Size) -> Bool {
  opaque
  quorum.is_safe_to_commit(keepers(history, position))
}

pub proof fn stays_sound(history: History, actor: Server, move: Move) {
  require is_sound(history), allows(history, actor, move)

  spec later = history.after(actor, move)
  claim is_sound(later) and history.leads_to(later, actor)

  elections.are_kept(history, actor, move)
  matching.are_kept(history, actor, move)
  commits.are_kept(history, actor, move)
  prove every server: Server {
    every position in 0..later.disk(server).committed { is_durable(later, position) }
  } by {
    if move is :write(disk) and server == actor {
      committed_is_durable(history, disk.term, position, disk.entries[position].term)
    }

    stays_durable(history, actor, move, position)
  }
}

proof fn stays_durable(history: History, actor: Server, move: Move, position: Size) {
  require is_sound(history), allows(history, actor, move), is_durable(history, position)

  spec later = history.after(actor, move)

  require history.leads_to(later, actor), commits.hold_in(later)

  claim is_durable(later, position)

  prove every server: Server {
    if is_keeper(history, server, position) {
      is_keeper(later, server, position)
        and commits.keeps(history.disk(server), later.disk(server), position)
    }
  } by {
    spec maker = history.disk(server).entries[position].term
    spec term = later.disk(server).term
    commits.stays_committed(history, later, actor, history.disk(server).term, term, position, maker)
    is_indispensable(history, history.disk(server).term, term, position, maker)
    cases move
  }

  // A full copy only shrinks once all five servers have committed the entry.
  prove every shrunk: Server {
    every server: Server {
      if position < later.disk(shrunk).settled { is_keeper(later, server, position) }
    }
  } by {
    prove commits.knows_truly(later, shrunk, later.disk(shrunk))
    prove commits.knows_truly(later, server, later.disk(server))
  }
}

pub proof fn decided_is_possible(history: History, term: Term, position: Size) {
  require matching.hold_in(history), is_decided(history, term, position)
  claim is_possible(history, term, position) and position < history.size(term)
}

pub proof fn is_indispensable(
  history: History,
  term: Term,
  later: Term,
  position: Size,
  maker: Term,
) {
  require matching.hold_in(history), is_committed_by(history, term, position, maker), term <= later
  claim not commits.is_dispensable(history, later, position, maker)
}

pub proof fn committed_is_durable(history: History, term: Term, position: Size, maker: Term) {
  require is_sound(history), is_committed_by(history, term, position, maker)
  claim is_durable(history, position)

  prove every earlier: Term {
    if is_decided(history, earlier, position) { is_durable(history, position) }
  } by {
    decided_is_durable(history, earlier, position)
  }
}

// Until some server has recorded the entry as committed, only a full copy can anchor it.
proof fn decided_is_durable(history: History, term: Term, position: Size) {
  require is_sound(history), is_decided(history, term, position)
  claim is_durable(history, position)

  decided_is_possible(history, term, position)
  prove every server: Server {
    if position < history.promise(server, term).held {
      is_keeper(history, server, position)
        and (position >= history.promise(server, term).anchored
          or history.disk(server).is_anchored(position))
    }
  }

  cases any server: Server { position < history.disk(server).committed }
}

// Two different entries are never committed at one position.
pub proof fn commits_agree(
  history: History,
  position: Size,
  term: Term,
  one: Term,
  other_term: Term,
  other: Term,
) {
  require is_sound(history)
  require is_committed_by(history, term, position, one),
    is_committed_by(history, other_term, position, other)
  claim one == other

  prove every earlier: Term {
    if is_decided(history, earlier, position) { is_possible(history, earlier, position) }
  }
}

// A server that wins an election has every entry that an earlier leader could commit.
pub proof fn winner_is_complete(history: History, winner: Server) {
  spec disk = history.disk(winner)

  require is_sound(history), history.is_elected(winner, disk.term)
  require history.ballot(winner, disk.term)?.tip == disk.tip()

  claim is_complete(history, disk)

  prove every earlier: Term {
    every position: Size {
      if earlier < disk.term and is_possible(history, earlier, position) {
        disk.term_at(position) == history.term_at(earlier, position)
      }
    }
  } by {
    spec at = max(position, history.start(earlier))
    prove at < history.size(earlier) and is_possible(history, earlier, at)

    // One of its voters had promised to hold the entry.
    prove any voter: Server {
      history.has_voted(voter, disk.term, winner) and at < history.promise(voter, earlier).held
    } by {
      prove every voter: Server {
        if history.has_voted(voter, disk.term, winner) {
          history.disk(voter).term > earlier
            and history.promise(voter, earlier).anchored <= history.promise(voter, earlier).held
        }
      }
    }

    prove disk.tip().term > earlier or (disk.tip().term == earlier and disk.entries.size > at)
    prove matching.is_genuine(history, winner, disk)
    if disk.tip().term > earlier {
      prove history.term_at(disk.tip().term, position) == history.term_at(earlier, position)
      prove disk.entries.size > position by {
        if disk.entries.size <= position {
          spec last = disk.entries.size - 1
          prove is_possible(history, earlier, last)
          matching.descends(history, earlier, last)
        }
      }
    }
  }
}

// Whether a server that's in `term` or later never promised this entry to an earlier leader that
// could commit it.
pub spec fn lacks(history: History, server: Server, term: Term, entry: EntryId) -> Bool {
  opaque
  history.disk(server).term >= term and every earlier: Term {
    if earlier < term
        and entry.position < history.promise(server, earlier).held
        and is_possible(history, earlier, entry.position) {
      history.term_at(earlier, entry.position) != entry.term
    }
  }
}

// If a new leader has only a fragment of an entry, and two other servers lack it, then no earlier
// leader can commit anything from there on.
pub proof fn may_discard(
  history: History,
  leader: Server,
  entry: EntryId,
  one: Server,
  other: Server,
  earlier: Term,
  position: Size,
) {
  spec disk = history.disk(leader)

  require is_sound(history), is_complete(history, disk)
  require disk.term_at(entry.position) == entry.term, not disk.is_anchored(entry.position)
  require one != other, one != leader, other != leader
  require lacks(history, one, disk.term, entry), lacks(history, other, disk.term, entry)
  require earlier < disk.term, position >= entry.position

  claim not is_possible(history, earlier, position)

  if is_possible(history, earlier, position) {
    prove is_possible(history, earlier, entry.position)

    // That leaves at most three servers that could promise a piece, and two a full copy.
    prove history.promise(leader, earlier).anchored <= entry.position
      and history.promise(one, earlier).held <= entry.position
      and history.promise(other, earlier).held <= entry.position
  }
}
