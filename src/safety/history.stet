// All that the five servers have ever done, as far as the proof of safety needs to know it. The
// program never stores or works out any of this.
import /src/log { Entry, EntryId, Term, Tip }
import /src/pieces { Tile }
import /src/quorum
import /src/servers { Server, ServerSet }

pub data Disk { term: Term = 0, entries: List<Entry> = [], committed: Size = 0, settled: Size = 0 }
  where settled <= committed <= entries.size

// `tip` is where the candidate's log ended when it asked for votes.
pub data Ballot { candidate: Server, tip: Tip }

// The most that a server has told one term's leader. It had that leader's first `held` entries, and
// the first `anchored` of them were anchored.
pub data Promise { held: Size = 0, anchored: Size = 0 }

// The log of a leader that has finished its recovery. Its own entries begin at `start`.
pub data Reign { leader: Server, start: Size, entries: List<Entry> } where start < entries.size

// The request that a leader added an entry for. The marker that it takes office with has none.
pub type Origin = no_request | update(tile_name: Text, Tile) | read_of(tile_name: Text)

// The only ways in which a server changes the history.
pub type Move =
  | write(Disk)
  | vote(Ballot)
  | promise(Promise)
  | add(Disk, Origin)  // A leader adds an entry, which is the last on that disk.

pub spec data History {
  disks: SpecMap<Server, Disk> = SpecMap(),
  ballots: SpecMap<(Server, Term), Ballot> = SpecMap(),
  promises: SpecMap<(Server, Term), Promise> = SpecMap(),
  reigns: SpecMap<Term, Reign> = SpecMap(),
  origins: SpecMap<(Term, Size), Origin> = SpecMap(),
}

pub spec fn term_in(entries: [Entry], position: Int) -> Term? {
  if 0 <= position < entries.size { entries[position].term } else { none }
}

pub spec fn Disk.term_at(self, position: Int) -> Term? { term_in(@entries, position) }

pub spec fn Disk.tip(self) -> Tip {
  Tip { term: @term_at(@entries.size - 1) else 0, size: @entries.size }
}

// Whether this server would keep the entry as a new leader, without asking anyone.
pub spec fn Disk.is_anchored(self, position: Size) -> Bool {
  position < @committed or (position < @entries.size and not @entries[position].is_fragment())
}

pub spec fn History.disk(self, server: Server) -> Disk { @disks.get(server) else Disk {} }

pub spec fn History.ballot(self, voter: Server, term: Term) -> Ballot? {
  @ballots.get((voter, term))
}

pub spec fn History.promise(self, server: Server, term: Term) -> Promise {
  @promises.get((server, term)) else Promise {}
}

pub spec fn History.origin(self, term: Term, position: Size) -> Origin {
  @origins.get((term, position)) else :no_request
}

// These four describe the log of a term's leader, which is empty until it takes office.
pub spec fn History.leader(self, term: Term) -> Server? { @reigns.get(term)?.leader }
pub spec fn History.start(self, term: Term) -> Size { @reigns.get(term)?.start else 0 }

pub spec fn History.size(self, term: Term) -> Size {
  if @reigns.get(term) is some(reign) { reign.entries.size } else { 0 }
}

pub spec fn History.term_at(self, term: Term, position: Int) -> Term? {
  if @reigns.get(term) is some(reign) { term_in(reign.entries, position) } else { none }
}

pub spec fn History.has_voted(self, voter: Server, term: Term, candidate: Server) -> Bool {
  @ballot(voter, term)?.candidate == candidate
}

pub spec fn History.is_elected(self, candidate: Server, term: Term) -> Bool {
  @has_voted(candidate, term, candidate)
    and quorum.is_majority(ServerSet.those(voter => @has_voted(voter, term, candidate)))
}

pub spec fn History.after(self, actor: Server, move: Move) -> History {
  match move {
    :write(disk) => History { ..self, disks: @disks.with_entry(actor, disk) }
    :vote(ballot) => History {
      ..self,
      ballots: @ballots.with_entry((actor, @disk(actor).term), ballot),
    }
    :promise(promise) => @with_promise(actor, promise)
    :add(disk, origin) => @with_entry(actor, disk, origin)
  }
}

spec fn History.with_promise(self, server: Server, promise: Promise) -> History {
  term = @disk(server).term
  earlier = @promise(server, term)
  most = Promise {
    held: max(earlier.held, promise.held),
    anchored: max(earlier.anchored, promise.anchored),
  }

  History { ..self, promises: @promises.with_entry((server, term), most) }
}

// A term's first entry begins its reign.
spec fn History.with_entry(self, leader: Server, disk: Disk, origin: Origin) -> History {
  if disk.entries.is_empty() { return self }

  position = disk.entries.size - 1
  start = min(@reigns.get(disk.term)?.start else position, position)
  History {
    ..self,
    disks: @disks.with_entry(leader, disk),
    reigns: @reigns.with_entry(disk.term, Reign { leader, start, entries: disk.entries }),
    origins: @origins.with_entry((disk.term, position), origin),
  }
}

// Whether `later` could come from this history by some steps of `actor`, which take nothing back.
pub spec fn History.leads_to(self, later: History, actor: Server) -> Bool {
  opaque
  (every server: Server { @is_continued_for(later, actor, server) })
    and every term: Term { @is_continued_in(later, actor, term) }
}

spec fn History.is_continued_for(self, later: History, actor: Server, server: Server) -> Bool {
  (server == actor or later.disk(server) == @disk(server))
    and later.disk(server).term >= @disk(server).term
    and later.disk(server).committed >= @disk(server).committed
    and (every term: Term {
      later.ballot(server, term) == @ballot(server, term)
        or (server == actor and @ballot(server, term) is none)
    })
    and every term: Term {
      later.promise(server, term) == @promise(server, term)
        or (server == actor
          and term >= @disk(server).term
          and later.promise(server, term).held >= @promise(server, term).held
          and later.promise(server, term).anchored >= @promise(server, term).anchored)
    }
}

spec fn History.is_continued_in(self, later: History, actor: Server, term: Term) -> Bool {
  (later.reigns.get(term) == @reigns.get(term) or later.is_elected(actor, term))
    and (if @leader(term) is not none {
      later.leader(term) == @leader(term) and later.start(term) == @start(term)
    })
    and later.size(term) >= @size(term)
    and (every position in 0..@size(term) {
      later.term_at(term, position) == @term_at(term, position)
    })
    and every position in 0..@size(term) { later.origin(term, position) == @origin(term, position) }
}

pub proof fn steps_join(first: History, second: History, third: History, actor: Server) {
  require first.leads_to(second, actor), second.leads_to(third, actor)
  claim first.leads_to(third, actor)
}
