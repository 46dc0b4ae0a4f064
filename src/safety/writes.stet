// Proves that whatever a server writes to its disk in a turn is an allowed move.
import /src/erasure { Fragment }
import /src/log { Entry, EntryId, Term }
import /src/messages { Append }
import /src/pieces { Tile }
import /src/servers { Server }
import ./commits { is_committed_by, is_dispensable, is_possible }
import ./history { Disk, History }
import ./matching
import ./rules { Turn }
import ./soundness { allows, is_sound }
import ./truth { disk_of }

// Whether a turn keeps the rules, and begins from what's true of a sound history.
pub spec fn is_ready(history: History, turn: Turn) -> Bool {
  is_sound(history)
    and truth.is_true_node(history, turn.was)
    and turn.keeps_rules()
    and not turn.was.is_under_repair()
    and (if turn.heard() == :grant_vote(turn.was.serial) {
      history.has_voted(turn.sender(), turn.now.term, turn.was.id)
    })
    and if turn.input is :message(sender, message) {
      truth.is_true_message(history, sender, turn.was.id, message)
    }
}

// The server's disk after its turn, apart from an entry that it adds as a leader.
pub spec fn written_disk(turn: Turn) -> Disk {
  Disk { ..disk_of(turn.now), entries: turn.written() }
}

pub proof fn write_is_allowed(history: History, turn: Turn) {
  require is_ready(history, turn)
  claim allows(history, turn.was.id, :write(written_disk(turn)))

  if turn.leaves_log_alone() {
    may_reshape(history, turn.was.id, written_disk(turn))
  } else if turn.stores() {
    if turn.heard() is some(:append(append)) { storing_is_allowed(history, turn, append) }
  } else if turn.commits() {
    committing_is_allowed(history, turn)
  } else if turn.rebuilds() {
    if turn.heard() is some(:has_fragment(id, fragment)) {
      prove every position, entry in turn.written() {
        matching.is_share(history, turn.was.id, position, entry)
      } by {
        prove matching.is_genuine(history, turn.was.id, disk_of(turn.was))

        // The one entry that changes gets the tile that both fragments were cut from.
        if entry.update?.piece is some(:full_copy(tile))
            and turn.was.log.gives(id, fragment.value, tile) {
          rebuilds_original(history, turn, id, tile)
        }
      }
    }
  } else {
    discarding_is_allowed(history, turn)
  }
}

// A server may change its pieces and counts, if it keeps every entry and what it records is true.
proof fn may_reshape(history: History, actor: Server, disk: Disk) {
  spec own = history.disk(actor)

  require is_sound(history), disk.term >= own.term, disk.committed >= own.committed
  require disk.entries.size == own.entries.size
  require every position, entry in disk.entries {
    commits.keeps(own, disk, position)
      and (entry == own.entries[position] or matching.is_share(history, actor, position, entry))
  }

  require every position in own.committed..disk.committed {
    is_committed_by(history, disk.term, position, disk.entries[position].term)
  }

  require disk.settled == own.settled or every other: Server {
    other == actor or disk.settled <= history.disk(other).committed
  }

  claim allows(history, actor, :write(disk))

  still_knows_truly(history, actor, disk)
}

proof fn still_knows_truly(history: History, actor: Server, disk: Disk) {
  spec own = history.disk(actor)

  require is_sound(history), disk.term >= own.term
  require every position in 0..disk.committed {
    (position < own.committed and disk.entries[position].term == own.entries[position].term)
      or is_committed_by(history, disk.term, position, disk.entries[position].term)
  }

  require disk.settled == own.settled or every other: Server {
    other == actor or disk.settled <= history.disk(other).committed
  }

  claim commits.knows_truly(history, actor, disk)
}

pub proof fn rebuilds_original(history: History, turn: Turn, id: EntryId, tile: Tile) {
  require is_ready(history, turn), turn.may_rebuild(id, tile)

  claim truth.origin_of(history, id) is some(:update(_, original)) and tile == original

  prove matching.is_share(history, turn.was.id, id.position, turn.was.log.entries[id.position])
}

proof fn committing_is_allowed(history: History, turn: Turn) {
  require is_ready(history, turn), turn.commits()

  spec disk = written_disk(turn)
  claim allows(history, turn.was.id, :write(disk))

  spec id = turn.was.id
  spec term = turn.was.term
  prove turn.now.term == term and not turn.adds_entry()
  prove matching.is_genuine(history, id, disk_of(turn.was))
  if turn.now.role is :leader(leader) {
    prove leader.may_advance(turn.was.log, turn.now.log)
    prove every server: Server { truth.is_true_of_follower(history, leader, server) } by {
      records_stay_true(history, turn, server)
    }

    prove every position in turn.was.log.committed..disk.committed {
      is_committed_by(history, term, position, disk.entries[position].term)
    } by {
      matching.descends(history, term, disk.committed - 1)
      prove history.promise(id, term).anchored <= history.promise(id, term).held
      prove commits.is_decided(history, term, position)
    }
  }

  may_reshape(history, id, disk)
}

pub proof fn records_stay_true(history: History, turn: Turn, server: Server) {
  require is_ready(history, turn)
  claim if turn.now.role is :leader(leader) { truth.is_true_of_follower(history, leader, server) }
}

proof fn discarding_is_allowed(history: History, turn: Turn) {
  require is_ready(history, turn), turn.discards()

  spec disk = written_disk(turn)
  claim allows(history, turn.was.id, :write(disk))

  spec own = disk_of(turn.was)
  matching.follows_its_tip(history, disk, own.tip().term)
  still_knows_truly(history, turn.was.id, disk)
  prove every position in disk.entries.size..own.entries.size {
    is_dispensable(history, disk.term, position, own.entries[position].term)
  } by {
    prove every earlier: Term {
      if earlier <= disk.term { not is_possible(history, earlier, position) }
    } by {
      discards_nothing_possible(history, turn, earlier, position)
    }
  }
}

pub proof fn discards_nothing_possible(
  history: History,
  turn: Turn,
  earlier: Term,
  position: Size,
) {
  require is_ready(history, turn), turn.discards()
  require earlier <= turn.now.term, position >= turn.written().size
  claim not is_possible(history, earlier, position)

  spec id = turn.was.id
  if turn.heard() is some(:lacks(entry))
      and turn.was.role is :recovering(recovery)
      and earlier < turn.now.term {
    prove matching.is_genuine(history, id, disk_of(turn.was))
    prove every other: Server {
      if other != turn.sender() and recovery.has_heard(other, entry) {
        not is_possible(history, earlier, position)
      }
    } by {
      prove truth.origin_of(history, entry) is some(:update(_, _))
      soundness.may_discard(history, id, entry, turn.sender(), other, earlier, position)
    }
  }
}

proof fn storing_is_allowed(history: History, turn: Turn, append: Append) {
  require is_ready(history, turn), turn.stores(), turn.heard() == :append(append)

  spec disk = written_disk(turn)
  claim allows(history, turn.was.id, :write(disk))

  spec id = turn.was.id
  spec own = disk_of(turn.was)
  spec end = append.after.size + append.entries.size
  prove truth.is_true_append(history, disk.term, id, append)
  stores_leaders_log(history, turn, append)
  prove disk.entries == turn.now.log.entries
  prove every stored: List<Entry> {
    if append.is_stored_up_to(end, turn.was.log, stored)
        and turn.now.log.is_settled_from(stored, id) {
      allows(history, id, :write(disk))
    }
  } by {
    prove every position, entry in stored { matching.is_share(history, id, position, entry) }
    prove every position, entry in disk.entries { matching.is_share(history, id, position, entry) }
    if disk.entries.size == end {
      matching.follows_its_tip(history, disk, disk.term)
    } else {
      prove every position in 0..own.entries.size { commits.keeps(own, disk, position) }
    }

    prove matching.is_genuine(history, id, disk)
    still_knows_truly(history, id, disk)
    prove every position, entry in own.entries {
      commits.keeps(own, disk, position) or is_dispensable(history, disk.term, position, entry.term)
    } by {
      prove every conflict in 0..position + 1 {
        if append.entry_at(conflict) is some(sent) and sent.term != own.entries[conflict].term {
          is_dispensable(history, disk.term, position, entry.term)
        }
      } by {
        conflict_is_dispensable(history, id, disk.term, conflict, position)
      }
    }
  }
}

// A follower that accepts entries has its leader's log as far as the last of them.
pub proof fn stores_leaders_log(history: History, turn: Turn, append: Append) {
  require is_ready(history, turn), turn.stores(), turn.heard() == :append(append)

  spec end = append.after.size + append.entries.size
  claim matching.follows(history, turn.now.log.entries, end, turn.now.term)

  prove truth.is_true_append(history, turn.now.term, turn.was.id, append)
  if append.after.size > 0 {
    matching.logs_match(history, turn.was.id, turn.now.term, append.after.size - 1)
  }
}

// If a leader's log differs from a server's, no leader so far can commit the rest of the server's.
proof fn conflict_is_dispensable(
  history: History,
  server: Server,
  term: Term,
  conflict: Size,
  position: Size,
) {
  spec own = history.disk(server)

  require is_sound(history), conflict <= position < own.entries.size
  require history.leader(term) is not none, history.term_at(term, conflict) != own.term_at(conflict)

  claim is_dispensable(history, term, position, own.entries[position].term)

  prove every earlier: Term {
    if earlier <= term and is_possible(history, earlier, position) {
      history.term_at(earlier, position) != own.entries[position].term
    }
  } by {
    if history.term_at(earlier, position) == own.entries[position].term {
      matching.logs_match(history, server, earlier, position)
    }
  }
}
