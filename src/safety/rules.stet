// What a server that isn't under repair may do in one turn, going only by what it has and what it's
// told. `Node.handle` is proved to keep these rules, and they're all that the rest of the proof
// knows of its code.
part repair_rules, named_read_rules

import /src/erasure { Fragment }
import /src/leader { Leader }
import /src/log { Entry, EntryId, Log, is_last_update }
import /src/messages { Body, Event, Inquiry, Message, NamedRead, NamedReadBody, Outbox, RepairBody }
import /src/node { Input, Node, Role }
import /src/pieces { Tile }
import /src/quorum
import /src/reads { Answer, Read }
import /src/repair { Repair }
import /src/servers { Server, ServerSet }
import ./history { Ballot, Origin }
import ./matching

pub spec data Turn { was: Node, input: Input, now: Node, out: Outbox }

// Whether a turn keeps the rules, if it began with an empty outbox.
pub spec fn is_fair_turn(
  was: Node,
  earlier_out: Outbox,
  input: Input,
  now: Node,
  out: Outbox,
) -> Bool {
  if earlier_out.messages.is_empty() and earlier_out.events.is_empty() {
    Turn { was, input, now, out }.keeps_rules()
  }
}

pub spec fn Turn.keeps_rules(self) -> Bool {
  @now.id == @was.id
    and @now.serial == @was.serial
    and @now.is_under_repair() == @was.is_under_repair()
    and @now.term >= @was.term
    and @keeps_vote_rule()
    and @keeps_role_rule()
    and @keeps_log_rule()
    and @keeps_named_read_rule()
    and (every sent in @out.messages { @may_send(sent.0, sent.1) })
    and every event in @out.events { @may_announce(event) }
}

// Returns what it was told, unless that was from an earlier term.
pub spec fn Turn.heard(self) -> Body? {
  if @input is :message(_, message) and message.term == @now.term { message.body } else { none }
}

pub spec fn Turn.sender(self) -> Server {
  if @input is :message(sender, _) { sender } else { @was.id }
}

// A server begins each term as a follower that hasn't voted.
pub spec fn Turn.earlier_role(self) -> Role {
  if @now.term == @was.term { @was.role } else { :follower }
}

pub spec fn Turn.earlier_vote(self) -> Server? {
  if @now.term == @was.term { @was.voted_for } else { none }
}

// The ballot that it casts, if it votes in this turn.
pub spec fn Turn.ballot(self) -> Ballot {
  if @heard() is some(:request_vote(tip, _)) { return Ballot { candidate: @sender(), tip } }
  Ballot { candidate: @was.id, tip: @was.log.tip() }
}

// It votes once in a term, and for a log that isn't behind its own.
pub spec fn Turn.keeps_vote_rule(self) -> Bool {
  opaque
  @now.voted_for == @earlier_vote() or (@earlier_vote() is none and @backs_ballot())
}

pub spec fn Turn.backs_ballot(self) -> Bool {
  @now.voted_for == @ballot().candidate
    and @leaves_log_alone()
    and not @ballot().tip.is_behind(@was.log.tip())
}

pub spec fn Turn.stands(self) -> Bool {
  @input is not :message(_, _) and @now.term > @was.term and @now.voted_for == @was.id
}

pub spec fn Turn.has_vote_of(self, voter: Server) -> Bool {
  @earlier_role() is :candidate(votes)
    and (votes.has(voter) or (@heard() == :grant_vote(@was.serial) and voter == @sender()))
}

pub spec fn Turn.wins(self) -> Bool {
  quorum.is_majority(ServerSet.those(voter => @has_vote_of(voter))) and @leaves_log_alone()
}

// It takes a role only by winning it, and records only what the others have told it.
pub spec fn Turn.keeps_role_rule(self) -> Bool {
  opaque
  match @now.role {
    :follower => true
    :candidate(votes) => @leaves_log_alone()
      and (@stands() or @earlier_role() is :candidate(_))
      and every voter: Server {
        if votes.has(voter) { voter == @was.id or @has_vote_of(voter) }
      }
    :recovering(recovery) => (@wins() or @earlier_role() is :recovering(_))
      and every entry: EntryId {
        every server: Server {
          if recovery.has_heard(server, entry) { @has_heard_lack(server, entry) }
        }
      }
    :leader(leader) => (@wins() or @earlier_role() is :recovering(_) | :leader(_))
      and (every server: Server { @records_truly(leader, server) })
      and every waiting in leader.plain_reads.waiting { @may_await(waiting) }
  }
}

pub spec fn Turn.has_heard_lack(self, server: Server, entry: EntryId) -> Bool {
  @earlier_role() is :recovering(recovery)
    and (recovery.has_heard(server, entry) or (@heard() == :lacks(entry) and server == @sender()))
}

// Each of a leader's numbers for a follower is what it was, or is from that follower's reply.
pub spec fn Turn.records_truly(self, leader: Leader, server: Server) -> Bool {
  now = leader.followers[Int(server)]
  :leader(earlier) = @earlier_role() else return now.held == 0 and now.committed == 0

  was = earlier.followers[Int(server)]
  if @heard() is some(:accepted(reply)) and server == @sender() {
    now.held <= max(was.held, reply.held)
      and now.committed <= max(was.committed, reply.committed)
      and now.full_copies_end <= max(was.full_copies_end, reply.full_copies_end)
  } else {
    now.held <= was.held
      and now.committed <= was.committed
      and now.full_copies_end <= was.full_copies_end
  }
}

// A read was waiting already, or has just begun, or its tile has just been rebuilt.
pub spec fn Turn.may_await(self, waiting: Read) -> Bool {
  :leader(earlier) = @earlier_role() else return false

  earlier.plain_reads.waiting.has(waiting)
    or (@input is :plain_read(tile_name)
      and @adds_entry()
      and waiting.marker == EntryId { position: @was.log.size(), term: @now.term }
      and waiting.answer.is_last_version(tile_name, @now.log))
    or (@heard() is some(:has_fragment(entry, fragment))
      and earlier.plain_reads.awaits(waiting, @was.log, entry, fragment.value))
}

// Whether it adds an entry of its own, which is then the last thing that it does to its log.
pub spec fn Turn.adds_entry(self) -> Bool {
  @now.is_leader()
    and @now.log.committed < @now.log.size()
    and (@earlier_role() is not :leader(_) or @now.log.size() > @was.log.size())
}

pub spec fn Turn.origin(self) -> Origin {
  if @named_read_to_mark() is some(named_read) {
    :read_of(named_read.tile_name)
  } else {
    origin_for(@input)
  }
}

// Returns the request that an input makes of a leader.
pub spec fn origin_for(input: Input) -> Origin {
  match input {
    :update(tile_name, tile) => :update(tile_name, tile)
    :plain_read(tile_name) => :read_of(tile_name)
    :tick | :election | :crash | :message(_, _) | :named_read(_) => :no_request
  }
}

// The id that it gives to an update or to either kind of read, if it takes one.
pub spec fn Turn.receipt(self) -> EntryId? {
  adds_marker = @named_read_to_mark() is not none and @now.log.size() > @was.log.size()
  if @was.is_leader() and (origin_for(@input) is not :no_request or adds_marker) {
    EntryId { position: @was.log.size(), term: @was.term }
  } else {
    none
  }
}

// Its entries, apart from one that it adds.
pub spec fn Turn.written(self) -> [Entry] {
  @now.log.entries[..@now.log.size() - Int(@adds_entry())]
}

pub spec fn Turn.keeps_counts(self) -> Bool {
  @now.log.committed == @was.log.committed and @now.log.settled == @was.log.settled
}

pub spec fn Turn.leaves_log_alone(self) -> Bool {
  @keeps_counts() and @written() == @was.log.entries
}

// It changes its log in one of four ways, or not at all. A leader may then add an entry.
pub spec fn Turn.keeps_log_rule(self) -> Bool {
  opaque
  (@leaves_log_alone() or @stores() or @commits() or @rebuilds() or @discards())
    and (if @now.is_leader() and @earlier_role() is not :leader(_) { @adds_entry() })
    and (if @receipt() is not none {
      @adds_entry() and @leaves_log_alone() and @now.term == @was.term
    })
    and if @adds_entry() {
      added = @now.log.entries[@now.log.size() - 1]
      added.term == @now.term
        and matching.fits(added, @origin(), @was.id)
        and (@origin() is :no_request or @receipt() is not none)
    }
}

pub spec fn Turn.stores(self) -> Bool {
  opaque
  @heard() is some(:append(append))
    and @now.role is :follower
    and @was.log.reaches(append.after)
    and append.turns(@was.log, @now.log, @was.id)
}

pub spec fn Turn.commits(self) -> Bool {
  opaque
  @earlier_role() is :leader(_)
    and @now.role is :leader(leader)
    and leader.may_advance(@was.log, @now.log)
}

pub spec fn Turn.rebuilds(self) -> Bool {
  opaque
  @heard() is some(:has_fragment(id, fragment))
    and @keeps_counts()
    and @written().size == @was.log.size()
    and every position, entry in @written() {
      entry == @was.log.entries[position]
        or (position == id.position and @was.log.is_rebuilt_as(id, fragment.value, entry))
    }
}

// It drops an entry and those after it, on hearing from a second server that lacks it.
pub spec fn Turn.discards(self) -> Bool {
  opaque
  @heard() is some(:lacks(entry))
    and @earlier_role() is :recovering(recovery)
    and (any other: Server { other != @sender() and recovery.has_heard(other, entry) })
    and @keeps_counts()
    and entry.position <= @was.log.size()
    and @written() == @was.log.entries[..entry.position]
}

pub spec fn Turn.may_send(self, receiver: Server, message: Message) -> Bool {
  opaque
  log = @now.log
  (receiver != @was.id or (receiver == @sender() and @input is :message(_, _)))
    and message.term == @now.term
    and match message.body {
      :request_vote(tip, serial) =>
        @now.role is :candidate(_) and tip == log.tip() and serial == @was.serial
      :grant_vote(serial) => @heard() is some(:request_vote(_, asked))
        and serial == asked
        and receiver == @sender()
        and @backs_ballot()
      :append(append) => @now.is_leader() and append.is_taken_from(log, receiver)
      :accepted(reply) => @stores()
        and @heard() is some(:append(append))
        and reply.held == append.after.size + append.entries.size
        and reply.held <= log.size()
        and reply.committed <= log.committed
        and every position in reply.committed..reply.full_copies_end {
          not log.entries[position].is_fragment()
        }
      :rejected(_) => true
      :request_fragment(_) => @now.role is :recovering(_) | :leader(_)
      :has_fragment(entry, fragment) => @has_fragment(entry, fragment)
      :lacks(entry) => @heard() == :request_fragment(entry)
        and receiver == @sender()
        and log.find(entry)?.update is none
      :repair(body) => receiver == @sender() and @may_tell_newcomer(body)
      :named_read(body) => @may_say_of_named_read(body)
    }
}

pub spec fn Turn.has_fragment(self, entry: EntryId, fragment: Frozen<Fragment>) -> Bool {
  @now.log.find(entry)?.update is some(held) and held.piece.has_as_fragment(fragment, @was.id)
}

// Whether it has just been sent a fragment of the entry, which makes this tile along with its own.
pub spec fn Turn.may_rebuild(self, id: EntryId, tile: Tile) -> Bool {
  @input is :message(_, message)
    and message.body is :has_fragment(entry, fragment) | :named_read(:fetched(entry, fragment))
    and entry == id
    and @was.log.gives(id, fragment.value, tile)
}

// Returns what it was told about a repair, in any term.
pub spec fn Turn.heard_of_repair(self) -> RepairBody? {
  if @input is :message(_, message) and message.body is :repair(body) { body } else { none }
}

pub spec fn Turn.may_tell_newcomer(self, body: RepairBody) -> Bool {
  match body {
    :status(inquiry, leads) => @heard_of_repair() == :inquire(inquiry)
      and if leads is some(tip) { @now.is_leader() and tip == @now.log.tip() }
    :entries(batch) => batch.is_taken_from(@now.log)
    :inquire(_) | :under_repair(_, _) | :request_entries(_) => false
  }
}

pub spec fn Turn.may_announce(self, event: Event) -> Bool {
  opaque
  match event {
    :elected => @wins()
    :switched_to(_) => true
    :repaired => false
    :rebuilt(id, tile) => @may_rebuild(id, tile)
    :discarded(id) => @discards() and id.position >= @written().size
    :answered_plain_read(marker, tile) => @now.is_leader()
      and marker.position < @now.log.committed
      and @may_await(Read { marker, answer: :known(tile) })
    :answered_named_read(named_read, marker, tile) =>
      @may_answer_named_read(named_read, marker, tile)
    :committed(id) => id.position < @now.log.committed and @now.log.find(id) is not none
  }
}
