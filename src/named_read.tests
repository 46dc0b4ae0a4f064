import ./messages { Event }
import ./samples { hall_fragment, roof_for, tile_of }

const named_read = NamedRead { number: 7, tile_name: "hall" }
const hall = EntryId { position: 0, term: 1 }
const marker = EntryId { position: 1, term: 1 }

// Returns A, a follower with a fragment of the hall and a marker, which has just got the named
// read.
fn asked_node(committed: Size) -> Node {
  var node = node_with_entries([]), out = Outbox {}
  node.log.append(hall_fragment(1, :a))
  node.log.append(Entry { term: 1 })
  node.log.commit(committed)
  node.term = 1
  _ = node.handle(:named_read(named_read), edit out)
  node
}

// Returns what it says about reads in this many ticks, while it keeps hearing from a leader.
fn Node.says_within(edit self, ticks: Size) -> List<(Server, NamedReadBody)> {
  var out = Outbox {}
  for _ in 0..ticks {
    @postpone_election()
    _ = @handle(:tick, edit out)
  }

  out.messages.filter_map(((to, sent)) => if sent.body is :named_read(body) {
    (to, body)
  } else {
    none
  })
}

fn Node.events_from(edit self, sender: Server, body: NamedReadBody) -> List<Event> {
  var out = Outbox {}
  _ = @handle(:message(sender, Message { term: 1, body: :named_read(body) }), edit out)
  out.events
}

fn marker_requests() -> List<(Server, NamedReadBody)> {
  Server.all[1..].map(server => (server, NamedReadBody.request_marker(named_read)))
}

test "a named server keeps asking for a marker, and doesn't take another read's" {
  var node = asked_node(committed: 2)
  expect node.says_within(5) == marker_requests()
  _ = node.events_from(:b, :marker(NamedRead { ..named_read, number: 6 }, marker))
  expect node.events_from(:c, :fetched(hall, roof_for(:c))) == []
  expect node.says_within(5) == marker_requests()
}

test "a named server waits for the marker to be committed, and asks again in a later term" {
  var node = asked_node(committed: 1)
  _ = node.events_from(:b, :marker(named_read, marker))
  expect node.says_within(20) == []
  expect node.events_from(:c, :fetched(hall, roof_for(:c))) == []
  node.enter_term(2)
  expect node.says_within(5) == marker_requests()
}

test "a named server asks one other at a time for a fragment, and the leader last" {
  var node = asked_node(committed: 2)
  _ = node.events_from(:b, :marker(named_read, marker))
  expect node.says_within(25)
    == [Server.c, :d, :e, :b, :c].map(to => (to, NamedReadBody.fetch(hall)))
}

test "a named server answers once, and keeps only its fragment even of a tile that isn't settled" {
  var node = asked_node(committed: 2)
  before = copy node.log.entries
  _ = node.events_from(:b, :marker(named_read, marker))
  roof = tile_of("roof")
  expect node.events_from(:c, :fetched(hall, roof_for(:c)))
    == [:rebuilt(hall, roof), :answered_named_read(named_read, marker, roof)]
  expect node.events_from(:d, :fetched(hall, roof_for(:d))) == []
  expect node.log.entries == before and node.says_within(20) == []
}

test "a named server forgets its read when it crashes, or after ten seconds" {
  var node = asked_node(committed: 2), out = Outbox {}
  if each(false, true) { _ = node.handle(:crash, edit out) } else { _ = node.says_within(1000) }
  expect node.says_within(20) == []
}

test "a leader gives a marker or a fragment to a server in any term, and stays the leader" {
  var node = recovered_node()
  term = each(2, 3, 4)
  expect node.replies_to(:b, term, :named_read(:request_marker(named_read)))
    .has(:named_read(:marker(named_read, EntryId { position: 2, term: 3 })))
  expect node.replies_to(:b, term, :named_read(:fetch(hall)))
    == [:named_read(:fetched(hall, roof_for(:a)))]
  expect node.is_leader() and node.term == 3
}
