// The rules that one server follows. It has no clock and no network of its own: it's given ticks
// and messages, and leaves its answers in an Outbox. Elections work as in Raft.
import random
import ./log { Log, Term, Tip }
import ./messages { Message, Outbox }
import ./quorum
import ./servers { Server, ServerSet }

pub const tick_ms = 10
const min_election_ticks = 30
const max_election_ticks = 60

type Role = follower | candidate(votes: ServerSet) | leader

pub type Node {
  pub readonly id: Server,

  // These are on its disk, and survive a crash.
  pub readonly term: Term = 0,
  pub readonly voted_for: Server? = none,
  pub readonly log: Log = Log.new(),

  role: Role = :follower,
  ticks_to_election: Int = 0,
  rng: random.Rng,
}
  // A server never goes back to an earlier term, or changes its vote within one.
  claim every method {
    @term > old @term
      or (@term == old @term and (old @voted_for is none or @voted_for == old @voted_for))
  }

pub fn Node.new(id: Server, take rng: random.Rng) -> Node {
  var node = Node { id, rng }
  node.restart()
  node
}

// Forgets all that isn't on the disk.
pub fn Node.restart(edit self) {
  @role = :follower
  @postpone_election()
}

pub fn Node.is_leader(self) -> Bool { @role is :leader }

pub fn Node.tick(edit self, edit out: Outbox) {
  if @role is :leader {
    out.send_to_others(@id, @term, :heartbeat)
    return
  }

  @ticks_to_election -= 1
  if @ticks_to_election <= 0 { @start_election(edit out) }
}

pub fn Node.start_election(edit self, edit out: Outbox) {
  @term += 1
  @voted_for = @id
  @role = :candidate(ServerSet.of([@id]))
  @postpone_election()
  out.send_to_others(@id, @term, :request_vote(@log.tip()))
}

pub fn Node.receive(edit self, sender: Server, message: Message, edit out: Outbox) {
  // A leader that has been replaced finds that out from its successor's messages.
  if message.term < @term { return }
  if message.term > @term { @enter_term(message.term) }

  match message.body {
    :request_vote(tip) => @consider_candidate(sender, tip, edit out)
    :grant_vote => @count_vote(sender, edit out)
    :heartbeat => @follow_leader()
  }
}

fn Node.enter_term(edit self, term: Term) {
  require term > @term

  @term = term
  @voted_for = none
  if @is_leader() { @postpone_election() }
  @role = :follower
}

fn Node.consider_candidate(edit self, candidate: Server, tip: Tip, edit out: Outbox) {
  if @voted_for is some(chosen) and chosen != candidate { return }
  if tip.is_behind(@log.tip()) { return }

  @voted_for = candidate
  @postpone_election()
  out.send(candidate, @term, :grant_vote)
}

fn Node.count_vote(edit self, voter: Server, edit out: Outbox) {
  if edit @role is :candidate(votes) {
    votes.add(voter)
    if quorum.is_majority(votes) {
      @role = :leader
      out.events.push(:elected)
    }
  }
}

fn Node.follow_leader(edit self) {
  @role = :follower
  @postpone_election()
}

fn Node.postpone_election(edit self) {
  @ticks_to_election = @rng.between(min_election_ticks, max_election_ticks)
}
