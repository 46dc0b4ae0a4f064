// The first part of the proof: a term has one leader, and nothing in a history is taken back.
import /src/log { Term }
import /src/servers { Server }
import ./history { Disk, History, Move }

pub spec fn hold_in(history: History) -> Bool {
  opaque

  // Every vote is for a server that stood in that term, with the log that it had then.
  (every voter: Server {
    every term: Term {
      if history.ballot(voter, term) is some(ballot) {
        term <= history.disk(voter).term and history.ballot(ballot.candidate, term) == ballot
      }
    }
  })
    and every term: Term {
      if history.leader(term) is some(leader) { history.is_elected(leader, term) }
    }
}

pub spec fn allow(history: History, actor: Server, move: Move) -> Bool {
  own = history.disk(actor)
  match move {
    :write(disk) => disk.term >= own.term and disk.committed >= own.committed
    :vote(ballot) => history.ballot(actor, own.term) is none
      and (ballot.candidate == actor or history.ballot(ballot.candidate, own.term) == ballot)
    :promise(_) => true
    :add(disk, _) => history.is_elected(actor, own.term)
      and adds_one(own, disk)
      and (history.leader(own.term) is none or is_in_office(history, actor))
  }
}

// Whether `disk` is `earlier` with one more entry, from its current term.
pub spec fn adds_one(earlier: Disk, disk: Disk) -> Bool {
  disk.term == earlier.term
    and disk.committed == earlier.committed
    and disk.settled == earlier.settled
    and disk.entries.size == earlier.entries.size + 1
    and disk.term_at(earlier.entries.size) == disk.term
    and every position, entry in earlier.entries { disk.entries[position] == entry }
}

// Whether a server leads its current term, and has the whole of that term's log.
pub spec fn is_in_office(history: History, server: Server) -> Bool {
  disk = history.disk(server)
  history.leader(disk.term) == server
    and history.size(disk.term) == disk.entries.size
    and every position, entry in disk.entries { history.term_at(disk.term, position) == entry.term }
}

pub proof fn are_kept(history: History, actor: Server, move: Move) {
  require hold_in(history), allow(history, actor, move)

  spec later = history.after(actor, move)
  claim history.leads_to(later, actor)
  claim hold_in(later)
}

pub proof fn one_leader(history: History, one: Server, other: Server, term: Term) {
  require history.is_elected(one, term), history.is_elected(other, term)
  claim one == other
}
