// Proves that all that a newcomer knows and sends is true, and that when its repair ends, its disk
// is one that the old server would have been allowed to write.
import /src/log { Entry, Log, Term }
import /src/messages { Batch, Message }
import /src/node { Node }
import /src/repair { Repair, are_added, stores_both }
import /src/servers { Server }
import ./commits { is_committed_by, is_decided, is_dispensable, is_possible }
import ./forgetting
import ./history { Disk, History }
import ./matching
import ./roster { Roster }
import ./rules { Turn }
import ./soundness { is_sound }
import ./truth { are_committed, disk_of }

pub spec fn is_true_newcomer(history: History, roster: Roster, node: Node) -> Bool {
  node.repair is some(repair)
    and repair.id == node.id
    and roster.is_true_repair(history, repair)
    and has_true_copy(history, repair, node.log)
}

spec fn known_term(repair: Repair) -> Term { repair.goal?.term else 0 }

// Its log and the batch that it has put aside were committed by the latest term that it knows of.
pub spec fn has_true_copy(history: History, repair: Repair, log: Log) -> Bool {
  opaque
  term = known_term(repair)
  is_true_copy(history, repair.id, term, log)
    and if repair.first_batch is some((sender, batch)) {
      batch.start == log.size() and is_true_batch(history, sender, term, batch)
    }
}

spec fn is_true_copy(history: History, server: Server, term: Term, log: Log) -> Bool {
  log.committed == log.size()
    and are_committed(history, server, term, 0, log.entries, log.settled)
    and every position in log.settled..log.size() { not log.entries[position].is_fragment() }
}

spec fn is_true_batch(history: History, sender: Server, term: Term, batch: Batch) -> Bool {
  are_committed(history, sender, term, batch.start, batch.entries, batch.settled)
}

// Whether a newcomer's turn keeps the rules, and begins from what's true of a sound history.
pub spec fn is_ready(history: History, roster: Roster, turn: Turn) -> Bool {
  is_sound(history)
    and roster.fits(history)
    and is_true_newcomer(history, roster, turn.was)
    and turn.keeps_repair_rules()
    and if turn.input is :message(sender, message) {
      truth.is_true_message(history, sender, turn.was.id, message)
        and roster.is_true_message(history, sender, turn.was.id, message)
    }
}

pub proof fn turn_is_sound(history: History, roster: Roster, turn: Turn) {
  require is_ready(history, roster, turn)

  spec id = turn.was.id
  claim every sent in turn.out.messages {
    truth.is_true_message(history, id, sent.0, sent.1)
      and roster.is_true_message(history, id, sent.0, sent.1)
  }

  claim if turn.now.is_under_repair() {
    is_true_newcomer(history, roster, turn.now)
  } else {
    soundness.allows(history, id, :write(disk_of(turn.now))) and turn.now.voted_for == id
  }

  if turn.was.repair is some(earlier) {
    prove every repair: Repair {
      if turn.repairs_as(earlier, repair) {
        if turn.now.is_under_repair() {
          is_true_newcomer(history, roster, turn.now)
        } else {
          soundness.allows(history, id, :write(disk_of(turn.now))) and turn.now.voted_for == id
        }
      }
    } by {
      copies_truly(history, roster, turn, earlier, repair)
      if not turn.now.is_under_repair() { may_join(history, roster, repair, turn.now) }
    }
  }
}

proof fn copies_truly(
  history: History,
  roster: Roster,
  turn: Turn,
  earlier: Repair,
  repair: Repair,
) {
  require is_ready(history, roster, turn), turn.was.repair is some(was) and identical(was, earlier)
  require rules.may_copy(earlier, turn.was.log, turn.input, repair, turn.now.log)
  require repair.id == earlier.id, known_term(repair) >= known_term(earlier)
  claim has_true_copy(history, repair, turn.now.log)

  spec term = known_term(repair)
  spec log = turn.was.log
  committed_by_later(history, repair.id, known_term(earlier), term, 0, log.entries, log.settled)
  if earlier.first_batch is some((other, first)) {
    committed_by_later(
      history,
      other,
      known_term(earlier),
      term,
      first.start,
      first.entries,
      first.settled,
    )
  }

  if turn.input is :message(sender, message)
      and message.body is :repair(:entries(batch))
      and earlier.is_known_term(message.term)
      and batch.start == log.size() {
    committed_by_later(
      history, sender, message.term, term, batch.start, batch.entries, batch.settled,
    )
    if earlier.first_batch is some((other, first))
        and stores_both(first, batch, earlier.id, log, turn.now.log) {
      stores_truly(history, term, earlier.id, log, other, first, sender, batch, turn.now.log)
    }
  }
}

proof fn committed_by_later(
  history: History,
  server: Server,
  term: Term,
  later: Term,
  start: Size,
  entries: [Entry],
  settled: Size,
) {
  require are_committed(history, server, term, start, entries, settled), term <= later
  claim are_committed(history, server, later, start, entries, settled)
}

// Two servers' committed entries at one position are the same entry, so they give its tile.
proof fn stores_truly(
  history: History,
  term: Term,
  owner: Server,
  log: Log,
  sender: Server,
  one: Batch,
  other_sender: Server,
  other: Batch,
  later: Log,
) {
  require is_sound(history), is_true_copy(history, owner, term, log)
  require is_true_batch(history, sender, term, one),
    is_true_batch(history, other_sender, term, other)
  require one.start == log.size(), other.start == log.size()
  require stores_both(one, other, owner, log, later)
  claim is_true_copy(history, owner, term, later)

  prove every stored: List<Entry> {
    if are_added(one, other, log.entries, stored) and later.is_settled_from(stored, owner) {
      is_true_copy(history, owner, term, later)
    }
  } by {
    prove every position in log.size()..stored.size {
      not stored[position].is_fragment()
        and matching.is_share(history, owner, position, stored[position])
        and is_committed_by(history, term, position, stored[position].term)
    } by {
      spec first = one.entries[position - log.size()]
      spec second = other.entries[position - log.size()]
      soundness.commits_agree(history, position, term, first.term, term, second.term)
      prove matching.is_share(history, sender, position, first)
      prove matching.is_share(history, other_sender, position, second)
    }

    prove every position, entry in stored {
      matching.is_share(history, owner, position, entry)
        and is_committed_by(history, term, position, entry.term)
    }
  }
}

proof fn may_join(history: History, roster: Roster, repair: Repair, node: Node) {
  require is_sound(history), roster.fits(history), roster.is_true_repair(history, repair)
  require has_true_copy(history, repair, node.log), repair.term_to_join(node.log) == node.term

  spec disk = disk_of(node)
  claim soundness.allows(history, repair.id, :write(disk))

  // It has heard from its witness, so the lost disk is from no later a term than its leader's.
  prove history.disk(repair.id).term <= disk.term

  // It has all that this leader had, so the lost disk's log isn't ahead of its own.
  prove not disk.tip().is_behind(history.disk(repair.id).tip())
  may_take_over(history, repair.id, disk)
}

proof fn may_take_over(history: History, server: Server, disk: Disk) {
  spec lost = history.disk(server)

  require is_sound(history), lost.term <= disk.term, not disk.tip().is_behind(lost.tip())
  require are_committed(history, server, disk.term, 0, disk.entries, disk.settled)
  require disk.committed == disk.entries.size
  require every position in disk.settled..disk.entries.size {
    not disk.entries[position].is_fragment()
  }

  claim soundness.allows(history, server, :write(disk))

  is_a_leaders_log(history, disk)
  prove every position, entry in lost.entries {
    commits.keeps(lost, disk, position) or is_dispensable(history, disk.term, position, entry.term)
  } by {
    prove every term: Term {
      if is_possible(history, term, position) and history.term_at(term, position) == entry.term {
        disk.term_at(position) == entry.term
      }
    } by {
      has_what_is_possible(history, server, disk, term, position)
    }
  }

  prove every position in 0..lost.committed { position < disk.committed } by {
    prove commits.knows_truly(history, server, lost)
  }
}

spec fn is_all_committed(history: History, disk: Disk) -> Bool {
  every position, entry in disk.entries {
    is_committed_by(history, disk.term, position, entry.term)
  }
}

proof fn is_a_leaders_log(history: History, disk: Disk) {
  require is_sound(history), is_all_committed(history, disk)
  claim disk.tip().term <= disk.term
  claim matching.follows(history, disk.entries, disk.entries.size, disk.tip().term)

  if disk.entries.size > 0 {
    spec last = disk.entries.size - 1
    prove is_committed_by(history, disk.term, last, disk.entries[last].term)
    prove every term: Term {
      if term <= disk.term and is_decided(history, term, last) {
        disk.tip().term <= disk.term
          and matching.follows(history, disk.entries, disk.entries.size, disk.tip().term)
      }
    } by {
      prove every position, entry in disk.entries {
        history.term_at(term, position) == entry.term
      } by {
        committed_is_the_only_one(history, disk.term, position, entry.term, term)
      }
    }
  }
}

// Whatever a leader could still commit of the lost disk's entries is on the new disk.
proof fn has_what_is_possible(
  history: History,
  server: Server,
  disk: Disk,
  term: Term,
  position: Size,
) {
  spec lost = history.disk(server)

  require is_sound(history), is_all_committed(history, disk), not disk.tip().is_behind(lost.tip())
  require position < lost.entries.size, is_possible(history, term, position)
  require history.term_at(term, position) == lost.entries[position].term

  claim disk.term_at(position) == lost.entries[position].term

  if 0 < disk.entries.size <= position {
    // The lost disk would have the new one's last entry and more, and so be ahead of it.
    spec last = disk.entries.size - 1
    committed_is_the_only_one(history, disk.term, last, disk.entries[last].term, term)
    matching.logs_match(history, server, term, position)
    matching.descends(history, lost.tip().term, last)
  }
}

// No leader could commit another entry where one is committed.
proof fn committed_is_the_only_one(
  history: History,
  term: Term,
  position: Size,
  maker: Term,
  other: Term,
) {
  require is_sound(history),
    is_committed_by(history, term, position, maker),
    is_possible(history, other, position)
  claim history.term_at(other, position) == maker

  prove every earlier: Term {
    if is_decided(history, earlier, position) { is_possible(history, earlier, position) }
  }
}

// What a newcomer has copied stays true while another server takes its turn.
pub proof fn copy_stays_true(
  history: History,
  later: History,
  actor: Server,
  repair: Repair,
  log: Log,
) {
  require history.leads_to(later, actor), has_true_copy(history, repair, log)
  claim has_true_copy(later, repair, log)

  spec term = known_term(repair)
  truth.stay_committed(history, later, actor, repair.id, term, 0, log.entries, log.settled)
  if repair.first_batch is some((sender, batch)) {
    truth.stay_committed(
      history, later, actor, sender, term, batch.start, batch.entries, batch.settled,
    )
  }
}

// And when the other newcomer's server is replaced.
pub proof fn copy_outlasts_replacement(
  history: History,
  later: History,
  last: Term,
  repair: Repair,
  log: Log,
) {
  require forgetting.forgets(history, later, last), has_true_copy(history, repair, log)
  claim has_true_copy(later, repair, log)

  forgetting.keeps_commits(history, later, last)
}
