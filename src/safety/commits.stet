// The third part of the proof: an entry that a leader has committed, or still could, is in every
// later leader's log, and no server that promised to hold it lets it go.
import /src/log { Term, Tip }
import /src/quorum { Holders }
import /src/servers { Server, ServerSet }
import ./elections
import ./history { Disk, History, Move }
import ./matching

// An earlier term's entry can only be committed along with the first one from this term.
spec fn deciding_position(history: History, term: Term, position: Size) -> Size {
  max(position, history.start(term))
}

// Whether a term's leader has been promised enough to commit this position in its log.
pub spec fn is_decided(history: History, term: Term, position: Size) -> Bool {
  opaque
  at = deciding_position(history, term, position)
  quorum.is_safe_to_commit(Holders {
    any_piece: ServerSet.those(server => at < history.promise(server, term).held),
    full_copy: ServerSet.those(server => at < history.promise(server, term).anchored),
  })
}

// Whether it would have enough, if all the servers that haven't left its term promised everything.
pub spec fn is_possible(history: History, term: Term, position: Size) -> Bool {
  opaque
  at = deciding_position(history, term, position)
  position < history.size(term) and quorum.is_safe_to_commit(Holders {
    any_piece: ServerSet.those(server => {
      history.disk(server).term <= term or at < history.promise(server, term).held
    }),
    full_copy: ServerSet.those(server => {
      history.disk(server).term <= term or at < history.promise(server, term).anchored
    }),
  })
}

// Whether the entry that `maker`'s leader put at this position was decided in `term` or before.
pub spec fn is_committed_by(history: History, term: Term, position: Size, maker: Term) -> Bool {
  opaque
  any earlier: Term {
    earlier <= term
      and is_decided(history, earlier, position)
      and history.term_at(earlier, position) == maker
  }
}

// Whether a disk has every entry that an earlier term's leader has committed, or still could.
pub spec fn is_complete(history: History, disk: Disk) -> Bool {
  opaque
  every earlier: Term {
    every position: Size {
      if earlier < disk.term and is_possible(history, earlier, position) {
        disk.term_at(position) == history.term_at(earlier, position)
      }
    }
  }
}

pub spec fn hold_in(history: History) -> Bool {
  opaque
  leaders_are_complete(history) and every server: Server {
    keeps_promises(history, server)
      and votes_for_promises(history, server)
      and knows_truly(history, server, history.disk(server))
  }
}

spec fn leaders_are_complete(history: History) -> Bool {
  opaque
  every term: Term {
    every earlier: Term {
      every position: Size {
        if earlier < term
            and history.leader(term) is not none
            and is_possible(history, earlier, position) {
          history.term_at(term, position) == history.term_at(earlier, position)
        }
      }
    }
  }
}

// A server holds what it promised, for as long as the leader that it promised could commit that.
spec fn keeps_promises(history: History, server: Server) -> Bool {
  opaque
  every term: Term {
    every position: Size {
      if position < history.promise(server, term).held and is_possible(history, term, position) {
        history.disk(server).term_at(position) == history.term_at(term, position)
          and (position >= history.promise(server, term).anchored
            or history.disk(server).is_anchored(position))
      }
    }
  }
}

// Nor has it voted for a candidate whose log ended before such an entry.
spec fn votes_for_promises(history: History, server: Server) -> Bool {
  opaque
  every term: Term {
    every earlier: Term {
      every position: Size {
        if history.ballot(server, term) is some(ballot)
            and earlier < term
            and history.start(earlier) <= position < history.promise(server, earlier).held
            and is_possible(history, earlier, position) {
          reaches(ballot.tip, earlier, position)
        }
      }
    }
  }
}

spec fn reaches(tip: Tip, term: Term, position: Size) -> Bool {
  tip.term > term or (tip.term == term and tip.size > position)
}

// What a disk records as committed is, and what it records as settled is committed on the others.
pub spec fn knows_truly(history: History, server: Server, disk: Disk) -> Bool {
  opaque
  (every position in 0..disk.committed {
    is_committed_by(history, disk.term, position, disk.entries[position].term)
  })
    and every other: Server {
      other == server or disk.settled <= history.disk(other).committed
    }
}

// Whether no leader up to `term` could commit the entry that `maker`'s leader put at this position.
pub spec fn is_dispensable(history: History, term: Term, position: Size, maker: Term) -> Bool {
  opaque
  every earlier: Term {
    if earlier <= term and is_possible(history, earlier, position) {
      history.term_at(earlier, position) != maker
    }
  }
}

// Whether `disk` still has this entry of `earlier`'s, and hasn't shrunk it unless it's settled.
pub spec fn keeps(earlier: Disk, disk: Disk, position: Size) -> Bool {
  position < earlier.entries.size
    and position < disk.entries.size
    and disk.entries[position].term == earlier.entries[position].term
    and (earlier.entries[position].is_fragment()
      or not disk.entries[position].is_fragment()
      or position < disk.settled)
}

pub spec fn allow(history: History, actor: Server, move: Move) -> Bool {
  own = history.disk(actor)
  match move {
    :write(disk) => knows_truly(history, actor, disk) and every position, entry in own.entries {
      keeps(own, disk, position) or is_dispensable(history, disk.term, position, entry.term)
    }
    :vote(ballot) => not ballot.tip.is_behind(own.tip())
    :promise(promise) => every position in 0..promise.anchored { own.is_anchored(position) }
    :add(_, _) => history.leader(own.term) is not none or is_complete(history, own)
  }
}

pub proof fn are_kept(history: History, actor: Server, move: Move) {
  require elections.hold_in(history), elections.allow(history, actor, move)
  require matching.hold_in(history), matching.allow(history, actor, move)
  require hold_in(history), allow(history, actor, move)

  spec later = history.after(actor, move)
  claim hold_in(later)

  elections.are_kept(history, actor, move)
  prove leaders_are_complete(later) by { completeness_is_kept(history, actor, move) }
  prove every server: Server {
    keeps_promises(later, server)
      and votes_for_promises(later, server)
      and knows_truly(later, server, later.disk(server))
  } by {
    promises_are_kept(history, actor, move, server)
    votes_are_kept(history, actor, move, server)
    knowledge_stays_true(history, later, actor, server, history.disk(server))
  }
}

proof fn completeness_is_kept(history: History, actor: Server, move: Move) {
  require elections.hold_in(history), elections.allow(history, actor, move)
  require matching.hold_in(history), leaders_are_complete(history), allow(history, actor, move)

  spec later = history.after(actor, move)

  require history.leads_to(later, actor)

  claim leaders_are_complete(later)

  prove every term: Term {
    every earlier: Term {
      every position: Size {
        if earlier < term
            and later.leader(term) is not none
            and is_possible(later, earlier, position) {
          later.term_at(term, position) == later.term_at(earlier, position)
        }
      }
    }
  } by {
    spec leader = history.leader(term) else actor
    was_possible_before(history, later, actor, leader, term, earlier, position)
  }
}

proof fn promises_are_kept(history: History, actor: Server, move: Move, server: Server) {
  require elections.allow(history, actor, move),
    matching.hold_in(history),
    matching.allow(history, actor, move)
  require keeps_promises(history, server), allow(history, actor, move)

  spec later = history.after(actor, move)

  require history.leads_to(later, actor)

  claim keeps_promises(later, server)

  prove every term: Term {
    every position: Size {
      if position < later.promise(server, term).held and is_possible(later, term, position) {
        later.disk(server).term_at(position) == later.term_at(term, position)
          and (position >= later.promise(server, term).anchored
            or later.disk(server).is_anchored(position))
      }
    }
  } by {
    was_possible(history, later, actor, term, position)
  }
}

proof fn votes_are_kept(history: History, actor: Server, move: Move, server: Server) {
  require elections.hold_in(history), matching.hold_in(history), allow(history, actor, move)
  require keeps_promises(history, server), votes_for_promises(history, server)

  spec later = history.after(actor, move)

  require history.leads_to(later, actor)

  claim votes_for_promises(later, server)

  prove every term: Term {
    every earlier: Term {
      every position: Size {
        if later.ballot(server, term) is some(ballot)
            and earlier < term
            and later.start(earlier) <= position < later.promise(server, earlier).held
            and is_possible(later, earlier, position) {
          reaches(ballot.tip, earlier, position)
        }
      }
    }
  } by {
    prove later.promise(server, earlier) == history.promise(server, earlier)
    was_possible(history, later, actor, earlier, position)
    prove history.disk(server).term_at(position) == earlier by {
      matching.descends(history, earlier, position)
    }

    prove matching.is_genuine(history, server, history.disk(server))
    matching.descends(history, history.disk(server).tip().term, position)
  }
}

// What's possible only gets less, apart from the entries that a leader adds.
pub proof fn was_possible(
  history: History,
  later: History,
  actor: Server,
  term: Term,
  position: Size,
) {
  require history.leads_to(later, actor),
    is_possible(later, term, position),
    position < history.size(term)
  claim is_possible(history, term, position)
  claim later.term_at(term, position) == history.term_at(term, position)
  claim later.start(term) == history.start(term)
}

// Once there's a later leader, even the entries that an earlier one adds can't be committed.
pub proof fn was_possible_before(
  history: History,
  later: History,
  actor: Server,
  leader: Server,
  term: Term,
  earlier: Term,
  position: Size,
) {
  require elections.hold_in(history), matching.hold_in(history), history.leads_to(later, actor)
  require history.is_elected(leader, term), earlier < term, is_possible(later, earlier, position)
  claim is_possible(history, earlier, position) and position < history.size(earlier)
  claim later.term_at(earlier, position) == history.term_at(earlier, position)

  prove every voter: Server {
    if history.has_voted(voter, term, leader) {
      later.disk(voter).term > earlier
        and later.promise(voter, earlier) == history.promise(voter, earlier)
        and history.promise(voter, earlier).anchored
          <= history.promise(voter, earlier).held
          <= history.size(earlier)
    }
  }

  was_possible(history, later, actor, earlier, position)
}

pub proof fn stays_committed(
  history: History,
  later: History,
  actor: Server,
  term: Term,
  later_term: Term,
  position: Size,
  maker: Term,
) {
  require history.leads_to(later, actor),
    is_committed_by(history, term, position, maker),
    term <= later_term
  claim is_committed_by(later, later_term, position, maker)
}

pub proof fn knowledge_stays_true(
  history: History,
  later: History,
  actor: Server,
  server: Server,
  disk: Disk,
) {
  require history.leads_to(later, actor), knows_truly(history, server, disk)
  claim knows_truly(later, server, disk)

  prove every position in 0..disk.committed {
    is_committed_by(later, disk.term, position, disk.entries[position].term)
  } by {
    stays_committed(
      history,
      later,
      actor,
      disk.term,
      disk.term,
      position,
      disk.entries[position].term,
    )
  }
}
