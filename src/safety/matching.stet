// The second part of the proof: every log is the start of some leader's log, and every piece is its
// server's share of the tile that the entry was made for.
import /src/log { Entry, Term }
import /src/servers { Server }
import ./elections
import ./history { Disk, History, Move, Origin, term_in }

pub spec fn hold_in(history: History) -> Bool {
  opaque
  (every term: Term { is_well_descended(history, term) })
    and (every server: Server { is_genuine(history, server, history.disk(server)) })
    and every server: Server {
      every term: Term {
        promise = history.promise(server, term)
        promise.anchored <= promise.held <= history.size(term)
          and (promise.held == 0 or term <= history.disk(server).term)
      }
    }
}

// Up to each of its entries, a leader's log is that of the leader that made the entry.
spec fn is_well_descended(history: History, term: Term) -> Bool {
  opaque
  every position in 0..history.size(term) {
    history.term_at(term, position) is some(maker)
      and maker <= term
      and (maker == term) == (position >= history.start(term))
      and agree(history, maker, term, position + 1)
  }
}

// Whether two leaders' logs have the same first `size` entries.
pub spec fn agree(history: History, one: Term, other: Term, size: Int) -> Bool {
  size <= history.size(one) and every position in 0..size {
    history.term_at(one, position) == history.term_at(other, position)
  }
}

// Whether the first `size` of these entries are the first in that leader's log.
pub spec fn follows(history: History, entries: [Entry], size: Int, term: Term) -> Bool {
  size <= entries.size
    and size <= history.size(term)
    and every position in 0..size { history.term_at(term, position) == entries[position].term }
}

pub spec fn is_genuine(history: History, server: Server, disk: Disk) -> Bool {
  disk.tip().term <= disk.term
    and follows(history, disk.entries, disk.entries.size, disk.tip().term)
    and every position, entry in disk.entries { is_share(history, server, position, entry) }
}

// Whether a leader made this entry, and it has what this server should hold of it.
pub spec fn is_share(history: History, server: Server, position: Size, entry: Entry) -> Bool {
  position < history.size(entry.term) and fits(entry, history.origin(entry.term, position), server)
}

pub spec fn fits(entry: Entry, origin: Origin, server: Server) -> Bool {
  match origin {
    :update(tile_name, tile) => entry.update is some(update)
      and update.tile_name == tile_name
      and update.piece.is_share_of(tile, server)
    :no_request | :read_of(_) => entry.update is none
  }
}

pub spec fn allow(history: History, actor: Server, move: Move) -> Bool {
  own = history.disk(actor)
  match move {
    :write(disk) => is_genuine(history, actor, disk)
    :vote(_) => true
    :promise(promise) =>
      promise.anchored <= promise.held and follows(history, own.entries, promise.held, own.term)
    :add(disk, origin) => disk.entries.last() is some(entry) and fits(entry, origin, actor)
  }
}

pub proof fn are_kept(history: History, actor: Server, move: Move) {
  require elections.hold_in(history), elections.allow(history, actor, move)
  require hold_in(history), allow(history, actor, move)

  spec later = history.after(actor, move)
  claim hold_in(later)

  elections.are_kept(history, actor, move)
  prove every term: Term { is_well_descended(later, term) } by {
    descent_is_kept(history, actor, move, term)
  }

  prove every server: Server { is_genuine(later, server, later.disk(server)) } by {
    stays_genuine(history, later, actor, server, history.disk(server))
  }
}

proof fn descent_is_kept(history: History, actor: Server, move: Move, term: Term) {
  require elections.allow(history, actor, move), hold_in(history)

  spec later = history.after(actor, move)

  require history.leads_to(later, actor)

  claim is_well_descended(later, term)

  spec own = history.disk(actor)
  prove is_well_descended(history, term)
  if move is :add(disk, _) and term == own.term {
    prove is_genuine(history, actor, own)
    prove every position in 0..own.entries.size {
      own.entries[position].term <= own.tip().term
        and agree(history, own.entries[position].term, own.tip().term, position + 1)
    } by {
      descends(history, own.tip().term, position)
    }
  }
}

pub proof fn stays_genuine(
  history: History,
  later: History,
  actor: Server,
  server: Server,
  disk: Disk,
) {
  require history.leads_to(later, actor), is_genuine(history, server, disk)
  claim is_genuine(later, server, disk)
}

// What's known of any entry in a leader's log.
pub proof fn descends(history: History, term: Term, position: Size) {
  require hold_in(history), position < history.size(term)
  claim history.term_at(term, position) is some(maker)
    and maker <= term
    and (maker == term) == (position >= history.start(term))
    and agree(history, maker, term, position + 1)
}

// Entries that are the start of any leader's log are the start of the log of their last one's
// maker.
pub proof fn follows_its_tip(history: History, disk: Disk, term: Term) {
  require hold_in(history), follows(history, disk.entries, disk.entries.size, term)
  claim disk.tip().term <= term
  claim follows(history, disk.entries, disk.entries.size, disk.tip().term)
}

// A log that has one of a leader's entries has all that come before it too.
pub proof fn logs_match(history: History, server: Server, term: Term, position: Size) {
  require hold_in(history), position < history.size(term)
  require history.disk(server).term_at(position) == history.term_at(term, position)
  claim follows(history, history.disk(server).entries, position + 1, term)

  spec disk = history.disk(server)
  descends(history, disk.tip().term, position)
}
