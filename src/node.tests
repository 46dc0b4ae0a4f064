import ./log { damage_log }
import ./messages { Batch, Inquiry }
import ./samples { hall_fragment, roof_for }

fn node_with_entries(terms: [Term]) -> Node {
  var node = Node.new(:a, random.new(1))
  for term in terms { node.log.append(Entry { term }) }
  node
}

fn Node.replies_to(edit self, sender: Server, term: Term, body: Body) -> List<Body> {
  var out = Outbox {}
  _ = @handle(:message(sender, Message { term, body }), edit out)
  out.messages.map(((_, message)) => message.body)
}

const empty_log = Tip { term: 0, size: 0 }

test "a server votes for one candidate in a term, even if it restarts" {
  var node = node_with_entries([])
  expect node.replies_to(:b, 1, :request_vote(empty_log, 0)) == [:grant_vote(0)]
  node.restart()
  expect node.replies_to(:c, 1, :request_vote(empty_log, 0)) == []
  expect node.replies_to(:c, 2, :request_vote(empty_log, 0)) == [:grant_vote(0)]
}

test "a server doesn't vote for a candidate whose log is behind its own" {
  var node = node_with_entries([1, 2])
  expect node.replies_to(:b, 3, :request_vote(Tip { term: 1, size: 5 }, 0)) == []
  expect node.replies_to(:c, 3, :request_vote(Tip { term: 2, size: 2 }, 0)) == [:grant_vote(0)]
}

test "a repeated vote, or one from an earlier term, doesn't elect a leader" {
  var node = node_with_entries([]), out = Outbox {}
  node.start_election(edit out)
  node.start_election(edit out)
  for (voter, term) in [(Server.b, 2), (:b, 2), (:c, 1)] {
    _ = node.replies_to(voter, term, :grant_vote(0))
  }

  expect not node.is_leader()
  _ = node.replies_to(:d, 2, :grant_vote(0))
  expect node.is_leader()
}

test "a vote names the machine that asked for it, and elects no other with that letter" {
  var voter = node_with_entries([])
  expect voter.replies_to(:b, 1, :request_vote(empty_log, 7)) == [:grant_vote(7)]

  var node = node_with_entries([]), out = Outbox {}
  node.serial = 8
  node.start_election(edit out)
  expect out.messages.has((:b, Message { term: 1, body: :request_vote(empty_log, 8) }))
  for sender in [Server.b, :c] { _ = node.replies_to(sender, 1, :grant_vote(7)) }
  expect not node.is_leader()
  for sender in [Server.b, :c] { _ = node.replies_to(sender, 1, :grant_vote(8)) }
  expect node.is_leader()
}

test "a follower rejects entries that would leave a gap, or follow a conflict" {
  var node = node_with_entries([1, 1])
  (after, retry_from) = each((Tip { term: 2, size: 3 }, 2), (Tip { term: 2, size: 2 }, 0))
  append = Append { request: 7, after, entries: [Entry { term: 2 }], committed: 3, settled: 0 }
  expect node.replies_to(:b, 2, :append(append)) == [:rejected(Rejected { request: 7, retry_from })]
  expect node.log.size() == 2 and node.log.committed == 0
}

test "a follower doesn't commit what another leader left past the entries that match" {
  var node = node_with_entries([1, 1, 1])
  append = Append {
    request: 1,
    after: Tip { term: 1, size: 1 },
    entries: [],
    committed: 3,
    settled: 0,
  }

  _ = node.replies_to(:b, 2, :append(append))
  expect node.log.committed == 1
}

const unfinished = EntryId { position: 0, term: 1 }

// Returns A, just elected in term 3, with a fragment of an entry that it doesn't know to be
// committed.
fn recovering_node() -> Node {
  var node = node_with_entries([]), out = Outbox {}
  node.log.append(hall_fragment(1, :a))
  for _ in 0..3 { node.start_election(edit out) }
  for voter in [Server.b, :c] { _ = node.replies_to(voter, 3, :grant_vote(0)) }
  node
}

// Returns the same server once it has rebuilt that entry, and added its marker after it.
fn recovered_node() -> Node {
  var node = recovering_node()
  _ = node.replies_to(:b, 3, :has_fragment(unfinished, roof_for(:b)))
  expect node.is_leader() and node.log.size() == 2
  node
}

fn Node.hear_accepted(edit self, senders: [Server], term: Term, held: Size, full_copies_end: Size) {
  reply = Accepted { request: 1, held, committed: 0, full_copies_end }
  for sender in senders { _ = @replies_to(sender, term, :accepted(reply)) }
}

test "a server that says it lacks an entry no longer accepts it from the old leader" {
  var node = node_with_entries([])
  expect node.replies_to(:b, 2, :request_fragment(unfinished)) == [:lacks(unfinished)]

  late = Append {
    request: 1,
    after: empty_log,
    entries: [Entry { term: 1 }],
    committed: 0,
    settled: 0,
  }

  expect node.replies_to(:c, 1, :append(late)) == [] and node.log.size() == 0
}

test "replies to an earlier term's questions discard nothing" {
  var node = recovering_node()
  for sender in [Server.b, :c, :d, :e] { _ = node.replies_to(sender, 2, :lacks(unfinished)) }
  expect node.log.find(unfinished) is not none
}

test "a new leader keeps asking for the fragments that it needs" {
  var node = recovering_node(), out = Outbox {}
  for _ in 0..min_election_ticks / 2 { node.tick(edit out) }
  expect out.messages.has((:e, Message { term: 3, body: :request_fragment(unfinished) }))
}

test "replies to an earlier term's entries commit nothing" {
  var node = recovered_node()
  node.hear_accepted([:b, :c, :d, :e], term: 2, held: 2, full_copies_end: 2)
  expect node.log.committed == 0
}

test "an earlier term's entry is only committed along with one from this term" {
  var node = recovered_node()
  node.hear_accepted([:b, :c, :d], term: 3, held: 1, full_copies_end: 0)
  expect node.log.committed == 0
  node.hear_accepted([:b, :c, :d], term: 3, held: 2, full_copies_end: 0)
  expect node.log.committed == 2
}

test "a marker on three servers doesn't commit the fragments that they hold before it" {
  var node = recovered_node()
  node.hear_accepted([:b, :c], term: 3, held: 2, full_copies_end: 0)
  expect node.log.committed == 0
  node.hear_accepted([:b, :c], term: 3, held: 2, full_copies_end: 2)
  expect node.log.committed == 2
}

test "a newcomer doesn't vote, stand, take entries or say that it lacks one, even after a crash" {
  var node = Node.newcomer(:a, 1, random.new(1)), out = Outbox {}
  for input in [
    Input.crash,
    :election,
    :plain_read("hall"),
    :named_read(NamedRead { number: 0, tile_name: "hall" }),
  ] {
    expect node.handle(input, edit out) is none
  }

  expect out == Outbox {}
  for _ in 0..10 * max_election_ticks { _ = node.handle(:tick, edit out) }
  expect out.messages.all(((_, message)) => message.body is :repair(:inquire(_)))

  entries = [Entry { term: 2 }]
  append = Append { request: 1, after: empty_log, entries, committed: 0, settled: 0 }
  for body in [Body.request_vote(empty_log, 0), :append(append), :request_fragment(unfinished)] {
    expect node.replies_to(:b, 2, body) == []
  }

  expect node.is_under_repair() and node.log.size() == 0
}

test "a repaired server doesn't vote in the term that it joins, but does in the next" {
  var node = Node.newcomer(:a, 1, random.new(1))
  tip = Tip { term: 2, size: 1 }
  inquiry = Inquiry { asker: 1, partner: 1 }
  _ = node.replies_to(:b, 2, :repair(:status(inquiry, tip)))
  for sender in [Server.c, :d, :e] {
    batch = Batch { start: 0, entries: [Entry { term: 2 }], settled: 0 }
    _ = node.replies_to(sender, 2, :repair(:entries(batch)))
    _ = node.replies_to(sender, 2, :repair(:status(inquiry, none)))
  }

  expect not node.is_under_repair()
  expect node.replies_to(:c, 2, :request_vote(tip, 0)) == []
  expect node.replies_to(:c, 3, :request_vote(tip, 0)) == [:grant_vote(0)]
}

pub fn damage_node(edit node: Node, position: Size) { damage_log(edit node.log, position) }

// These two break the rules, by changing the log when no leader has said to.
pub fn shrink_early(edit node: Node) { node.log.settle(node.log.committed, node.id) }

pub fn commit_early(edit node: Node) { node.log.commit(node.log.size()) }
