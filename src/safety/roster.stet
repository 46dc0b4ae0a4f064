// Which machine has each letter, and what it means for a vote, an answer to a newcomer or a
// newcomer's memory to be true. Each stays true through later turns and later replacements.
import /src/log { Term, Tip }
import /src/messages { Inquiry, Message }
import /src/quorum
import /src/repair { Repair }
import /src/servers { Serial, Server, ServerSet }
import ./forgetting
import ./history { Ballot, Disk, History }
import ./soundness

pub spec data Roster {
  latest: Serial = 0,
  serials: SpecMap<Server, Serial> = SpecMap(),
  newcomers: ServerSet = ServerSet.of([]),  // the servers that are under repair

  // For each replacement, the server that was in the latest term just after it, newcomers apart. A
  // newcomer doesn't know which that was, so it has to hear from all that it might have been.
  witnesses: SpecMap<Serial, Server> = SpecMap(),
}

pub spec fn Roster.serial(self, server: Server) -> Serial { @serials.get(server) else 0 }
pub spec fn Roster.witness(self, serial: Serial) -> Server { @witnesses.get(serial) else :a }

// Any answer to an inquiry was given after the later of the two replacements that it names.
pub spec fn Roster.witness_for(self, inquiry: Inquiry) -> Server {
  @witness(max(inquiry.asker, inquiry.partner))
}

pub spec fn Roster.knows(self, inquiry: Inquiry) -> Bool {
  inquiry.asker <= @latest and inquiry.partner <= @latest
}

pub spec fn Roster.is_repairing(self, server: Server, serial: Serial) -> Bool {
  @newcomers.has(server) and @serial(server) == serial
}

// Since a newcomer came, each witness has been another server, in no earlier term than its lost
// disk.
pub spec fn Roster.fits(self, history: History) -> Bool {
  opaque
  quorum.can_spare(@newcomers) and every server: Server {
    @serial(server) <= @latest and every serial: Serial {
      if @newcomers.has(server) and @serial(server) <= serial <= @latest {
        @witness(serial) != server
          and history.disk(server).term <= history.disk(@witness(serial)).term
      }
    }
  }
}

// Whether a disk has none of a leader's entries past `tip`.
pub spec fn ends_by(disk: Disk, tip: Tip) -> Bool {
  disk.tip().term != tip.term or disk.entries.size <= tip.size
}

// A vote only means something while the machine that stood is still there.
pub spec fn Roster.is_true_message(
  self,
  history: History,
  sender: Server,
  receiver: Server,
  message: Message,
) -> Bool {
  opaque
  term = message.term
  lost = history.disk(receiver)
  match message.body {
    :request_vote(tip, serial) => serial < @serial(sender)
      or (serial == @serial(sender)
        and not @newcomers.has(sender)
        and history.ballot(sender, term) == Ballot { candidate: sender, tip })
    :grant_vote(serial) => serial < @serial(receiver)
      or (serial == @serial(receiver)
        and not @newcomers.has(receiver)
        and history.has_voted(sender, term, receiver))
    :repair(:inquire(inquiry)) => @knows(inquiry)
    :repair(:status(inquiry, leads)) => @knows(inquiry)
      and if @is_repairing(receiver, inquiry.asker) {
        (@witness_for(inquiry) != sender or lost.term <= term)
          and if leads is some(tip) { ends_by(lost, tip) }
      }
    :repair(:under_repair(asker, partner)) => @knows(Inquiry { asker, partner })
      and if @is_repairing(receiver, asker) { @witness_for(Inquiry { asker, partner }) != sender }
    else => true
  }
}

pub spec fn Roster.is_true_repair(self, history: History, repair: Repair) -> Bool {
  opaque
  lost = history.disk(repair.id)
  @is_repairing(repair.id, repair.inquiry.asker)
    and @knows(repair.inquiry)
    and (if repair.heard.has(@witness_for(repair.inquiry)) { repair.is_known_term(lost.term) })
    and if repair.goal is some(goal) { ends_by(lost, goal) }
}

// Whether a turn, the end of a repair or a replacement could lead to this roster and history.
pub spec fn Roster.leads_to(self, history: History, next: Roster, later: History) -> Bool {
  opaque
  @latest <= next.latest
    and (every serial: Serial { serial > @latest or next.witness(serial) == @witness(serial) })
    and every server: Server {
      @serial(server) <= @latest
        and (next.serial(server) > @latest or @keeps_machine(history, next, later, server))
    }
}

// A lost disk gains nothing, and the votes for any other server stand.
spec fn Roster.keeps_machine(
  self,
  history: History,
  next: Roster,
  later: History,
  server: Server,
) -> Bool {
  next.serial(server) == @serial(server)
    and (if next.newcomers.has(server) {
      @newcomers.has(server)
        and later.disk(server).term <= history.disk(server).term
        and later.disk(server).entries == history.disk(server).entries
    })
    and every voter: Server {
      every term: Term {
        if not @newcomers.has(server) and history.has_voted(voter, term, server) {
          later.ballot(voter, term) == history.ballot(voter, term)
        }
      }
    }
}

pub proof fn message_stays_true(
  roster: Roster,
  history: History,
  next: Roster,
  later: History,
  sender: Server,
  receiver: Server,
  message: Message,
) {
  require roster.leads_to(history, next, later)
  require roster.is_true_message(history, sender, receiver, message)
  claim next.is_true_message(later, sender, receiver, message)
}

pub proof fn repair_stays_true(
  roster: Roster,
  history: History,
  next: Roster,
  later: History,
  repair: Repair,
) {
  require roster.leads_to(history, next, later), roster.is_true_repair(history, repair)
  require next.is_repairing(repair.id, repair.inquiry.asker)
  claim next.is_true_repair(later, repair)
}

// Returns the roster in which this server isn't under repair.
pub spec fn Roster.with_member(self, member: Server) -> Roster {
  Roster {
    ..self,
    newcomers: ServerSet.those(server => server != member and @newcomers.has(server)),
  }
}

// Only a server that's then a member can change the history.
pub proof fn outlasts_moves(roster: Roster, history: History, later: History, actor: Server) {
  require roster.fits(history), history.leads_to(later, actor)

  spec next = roster.with_member(actor)
  claim next.fits(later) and roster.leads_to(history, next, later)
}

// Returns the roster once a blank machine has taken this letter.
pub spec fn Roster.with_newcomer(
  self,
  history: History,
  newcomer: Server,
  serial: Serial,
) -> Roster {
  newcomers = ServerSet.those(server => server == newcomer or @newcomers.has(server))
  Roster {
    latest: serial,
    serials: @serials.with_entry(newcomer, serial),
    newcomers,
    witnesses: @witnesses.with_entry(serial, furthest_ahead(history, newcomers)),
  }
}

spec fn furthest_ahead(history: History, newcomers: ServerSet) -> Server {
  opaque

  claim every server: Server {
    if not newcomers.has(server) {
      not newcomers.has(result) and history.disk(server).term <= history.disk(result).term
    }
  }

  var best = Server.a
  for server in [Server.b, :c, :d, :e] {
    is_ahead = history.disk(server).term > history.disk(best).term
    if newcomers.has(best) or (is_ahead and not newcomers.has(server)) { best = server }
  }

  best
}

// The latest term that any member is in, just after a replacement.
pub spec fn Roster.last_term(self, history: History) -> Term {
  history.disk(@witness(@latest)).term
}

pub proof fn outlasts_replacement(
  roster: Roster,
  history: History,
  later: History,
  newcomer: Server,
  serial: Serial,
) {
  spec next = roster.with_newcomer(history, newcomer, serial)
  spec last = next.last_term(history)

  require soundness.is_sound(history), roster.fits(history)
  require serial == roster.latest + 1, quorum.can_spare(next.newcomers)
  require forgetting.is_cut_back(history, later, last)

  claim forgetting.forgets(history, later, last)
  claim every server: Server {
    next.newcomers.has(server) or history.disk(server).term <= last
  }

  claim next.fits(later) and roster.leads_to(history, next, later)
}
