// What a lost disk does to the history.
//
// The history keeps the lost disk in its server's place, as if that had only crashed, until the
// newcomer can take over from it. But the old server may have been in a later term than any that
// the others have heard of, and no repair could find that out. So the history forgets such terms.
// They had too few servers to elect anyone, and so nothing depended on them.
import /src/log { EntryId, Term }
import /src/messages { Event, Message }
import /src/node { Node }
import /src/quorum
import /src/reads { Read }
import /src/servers { Server, ServerSet }
import ./commits { is_committed_by, is_decided, is_possible }
import ./elections
import ./history { Disk, History }
import ./matching
import ./soundness { is_sound }
import ./truth

// Returns the history without any term after `last`.
pub spec fn cut_back(history: History, last: Term) -> History {
  opaque

  claim is_cut_back(history, result, last)

  disks = history.disks
    .with_entry(:a, cut_disk(history.disk(:a), last))
    .with_entry(:b, cut_disk(history.disk(:b), last))
    .with_entry(:c, cut_disk(history.disk(:c), last))
    .with_entry(:d, cut_disk(history.disk(:d), last))
    .with_entry(:e, cut_disk(history.disk(:e), last))
  History { ..history, disks, ballots: history.ballots.filter((key, _) => key.1 <= last) }
}

spec fn cut_disk(disk: Disk, last: Term) -> Disk { Disk { ..disk, term: min(disk.term, last) } }

pub spec fn is_cut_back(history: History, later: History, last: Term) -> Bool {
  identical(later.promises, history.promises)
    and identical(later.reigns, history.reigns)
    and identical(later.origins, history.origins)
    and (every server: Server { later.disk(server) == cut_disk(history.disk(server), last) })
    and every server: Server {
      every term: Term {
        later.ballot(server, term) == if term <= last { history.ballot(server, term) } else { none }
      }
    }
}

// Whether a sound history is cut back to a term that at most two servers have gone past.
pub spec fn forgets(history: History, later: History, last: Term) -> Bool {
  is_sound(history)
    and is_cut_back(history, later, last)
    and quorum.can_spare(ServerSet.those(server => history.disk(server).term > last))
}

proof fn keeps_elections(history: History, later: History, last: Term) {
  require forgets(history, later, last)
  claim every server: Server {
    every term: Term {
      later.is_elected(server, term) == history.is_elected(server, term)
        and if history.is_elected(server, term) { term <= last }
    }
  }

  claim every term: Term {
    if history.leader(term) is not none { term <= last }
  }

  claim elections.hold_in(later)
}

// The three servers that are still in `last` or before could commit anything of its leader's.
proof fn keeps_what_is_possible(history: History, later: History, last: Term) {
  require forgets(history, later, last)
  claim every term: Term {
    every position: Size {
      is_possible(later, term, position) == is_possible(history, term, position)
    }
  }
}

pub proof fn keeps_commits(history: History, later: History, last: Term) {
  require forgets(history, later, last)
  claim every term: Term {
    every position: Size {
      every maker: Term {
        is_committed_by(later, term, position, maker)
            == is_committed_by(history, term, position, maker)
          and if is_committed_by(history, term, position, maker) {
            is_committed_by(later, min(term, last), position, maker)
          }
      }
    }
  }

  keeps_elections(history, later, last)
  prove every term: Term {
    every position: Size {
      is_decided(later, term, position) == is_decided(history, term, position)
    }
  }
}

pub proof fn stays_sound(history: History, later: History, last: Term) {
  require forgets(history, later, last)
  claim is_sound(later)

  keeps_elections(history, later, last)
  keeps_what_is_possible(history, later, last)
  keeps_commits(history, later, last)
  prove matching.hold_in(later)
  prove commits.hold_in(later)
  prove every position: Size {
    if soundness.is_durable(history, position) { soundness.is_durable(later, position) }
  } by {
    prove every server: Server {
      if soundness.is_keeper(history, server, position) {
        soundness.is_keeper(later, server, position)
      }
    }
  }
}

pub proof fn message_stays_true(
  history: History,
  later: History,
  last: Term,
  sender: Server,
  receiver: Server,
  message: Message,
) {
  require forgets(history, later, last), truth.is_true_message(history, sender, receiver, message)
  claim truth.is_true_message(later, sender, receiver, message)

  keeps_elections(history, later, last)
  keeps_what_is_possible(history, later, last)
  keeps_commits(history, later, last)
}

proof fn read_stays_true(history: History, later: History, last: Term, waiting: Read) {
  require is_cut_back(history, later, last), truth.is_true_read(history, waiting)
  claim truth.is_true_read(later, waiting)
}

pub proof fn event_stays_true(
  history: History,
  later: History,
  last: Term,
  server: Server,
  term: Term,
  event: Event,
) {
  require forgets(history, later, last), truth.is_true_event(history, server, term, event)
  claim truth.is_true_event(later, server, term, event)

  keeps_commits(history, later, last)
  if event is :answered_plain_read(marker, tile) | :answered_named_read(_, marker, tile)
      and truth.is_true_read(history, Read { marker, answer: :known(tile) }) {
    read_stays_true(history, later, last, Read { marker, answer: :known(tile) })
  }
}

pub proof fn node_stays_true(history: History, later: History, last: Term, node: Node) {
  require forgets(history, later, last), node.term <= last, truth.is_true_node(history, node)
  claim truth.is_true_node(later, node)

  keeps_elections(history, later, last)
  keeps_what_is_possible(history, later, last)
  if node.role is :leader(leader) {
    prove every waiting in leader.plain_reads.waiting { truth.is_true_read(later, waiting) } by {
      read_stays_true(history, later, last, waiting)
    }
  }
}
