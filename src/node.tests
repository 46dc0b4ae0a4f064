import ./log { Entry }

fn node_with_entries(terms: [Term]) -> Node {
  var node = Node.new(:a, random.new(1))
  for term in terms { node.log.append(Entry { term }) }
  node
}

fn Node.replies_to(edit self, sender: Server, term: Term, body: Body) -> List<Body> {
  var out = Outbox {}
  @receive(sender, Message { term, body }, edit out)
  out.messages.map(((_, message)) => message.body)
}

const empty_log = Tip { term: 0, size: 0 }

test "a server votes for one candidate in a term, even if it restarts" {
  var node = node_with_entries([])
  expect node.replies_to(:b, 1, :request_vote(empty_log)) == [:grant_vote]
  node.restart()
  expect node.replies_to(:c, 1, :request_vote(empty_log)) == []
  expect node.replies_to(:c, 2, :request_vote(empty_log)) == [:grant_vote]
}

test "a server doesn't vote for a candidate whose log is behind its own" {
  var node = node_with_entries([1, 2])
  expect node.replies_to(:b, 3, :request_vote(Tip { term: 1, size: 5 })) == []
  expect node.replies_to(:c, 3, :request_vote(Tip { term: 2, size: 2 })) == [:grant_vote]
}

test "a repeated vote, or one from an earlier term, doesn't elect a leader" {
  var node = node_with_entries([]), out = Outbox {}
  node.start_election(edit out)
  node.start_election(edit out)
  for (voter, term) in [(Server.b, 2), (:b, 2), (:c, 1)] {
    _ = node.replies_to(voter, term, :grant_vote)
  }

  expect not node.is_leader()
  _ = node.replies_to(:d, 2, :grant_vote)
  expect node.is_leader()
}

test "a follower rejects entries that would leave a gap, or follow a conflict" {
  var node = node_with_entries([1, 1])
  (after, retry_from) = each((Tip { term: 2, size: 3 }, 2), (Tip { term: 2, size: 2 }, 0))
  append = Append { request: 7, after, entries: [Entry { term: 2 }], committed: 3, settled: 0 }
  expect node.replies_to(:b, 2, :append(append)) == [:rejected(Rejected { request: 7, retry_from })]
  expect node.log.size() == 2 and node.log.committed == 0
}

test "a follower doesn't commit what another leader left past the entries that match" {
  var node = node_with_entries([1, 1, 1])
  append = Append {
    request: 1,
    after: Tip { term: 1, size: 1 },
    entries: [],
    committed: 3,
    settled: 0,
  }

  _ = node.replies_to(:b, 2, :append(append))
  expect node.log.committed == 1
}
