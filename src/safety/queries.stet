// Proves that a named server's answer rests on a marker that a leader added for that query, after
// the client had asked. It's then as good as the answer to a plain read with that marker.
import /src/log { EntryId }
import /src/messages { Message, Query }
import /src/node { Node }
import /src/servers { Server, server_count }
import ./rules { Turn }
import ./runs { Request, Run }

// For each query's number, how many events the servers had announced when the client asked.
pub spec data Queries { starts: List<Int> = [] }

pub spec fn Queries.with_another(self, run: Run) -> Queries {
  Queries { starts: @starts + [run.announced.size] }
}

pub spec fn Queries.has(self, query: Query) -> Bool { query.number < @starts.size }

// Whether a leader took this request for the query's tile, no sooner than the client asked.
pub spec fn Queries.is_request_for(self, request: Request, query: Query) -> Bool {
  @has(query)
    and request.origin == :reading(query.tile_name)
    and request.announced_before >= @starts[query.number]
}

pub spec fn Queries.is_marker_for(self, run: Run, query: Query, marker: EntryId) -> Bool {
  opaque
  any request in run.requests { request.id == marker and @is_request_for(request, query) }
}

pub spec fn Queries.is_true_message(self, run: Run, message: Message) -> Bool {
  match message.body {
    :named_read(:request_marker(query)) => @has(query)
    :named_read(:marker(query, marker)) => @is_marker_for(run, query, marker)
    else => true
  }
}

spec fn Queries.is_true_node(self, run: Run, node: Node) -> Bool {
  if node.named_read is some(reading) {
    @has(reading.query)
      and if reading.marker is some(marker) { @is_marker_for(run, reading.query, marker) }
  }
}

pub spec fn Queries.fit(self, run: Run, nodes: [Node]) -> Bool {
  opaque
  nodes.size == server_count
    and (every start in @starts { start <= run.announced.size })
    and (every server: Server { @is_true_node(run, nodes[Int(server)]) })
    and every record in run.announced {
      if record.event is :served(query, marker, _) { @is_marker_for(run, query, marker) }
    }
}

// Whether each marker that was some query's still is.
pub spec fn Queries.keeps_markers_of(self, run: Run, earlier: Queries, earlier_run: Run) -> Bool {
  every query: Query {
    every marker: EntryId {
      if earlier.is_marker_for(earlier_run, query, marker) { @is_marker_for(run, query, marker) }
    }
  }
}

pub proof fn outlast_asking(queries: Queries, run: Run, nodes: [Node]) {
  require queries.fit(run, nodes)

  spec next = queries.with_another(run)
  claim next.keeps_markers_of(run, queries, run) and next.fit(run, nodes)
}

pub proof fn outlast_turn(
  queries: Queries,
  run: Run,
  nodes: [Node],
  turn: Turn,
  later_nodes: [Node],
) {
  require queries.fit(run, nodes), runs.has_changed_one(nodes, turn.now, later_nodes)
  require identical(nodes[Int(turn.was.id)], turn.was)
  require if turn.was.is_under_repair() { turn.keeps_repair_rules() } else { turn.keeps_rules() }
  require if turn.input is :message(_, message) { queries.is_true_message(run, message) }
  require if turn.input is :query(query) { queries.has(query) }

  spec later = run.after(turn)
  claim queries.keeps_markers_of(later, queries, run) and queries.fit(later, later_nodes)
  claim every sent in turn.out.messages { queries.is_true_message(later, sent.1) }

  prove queries.is_true_node(run, turn.was)
  prove queries.keeps_markers_of(later, queries, run)

  // A marker that it adds is the newest request, and so comes after the client asked.
  if turn.query_to_mark() is some(query) and turn.receipt() is not none {
    prove queries.is_request_for(later.requests[run.requests.size], query)
  }

  prove queries.is_true_node(later, turn.now)
}

pub proof fn outlast_replacement(
  queries: Queries,
  run: Run,
  nodes: [Node],
  newcomer: Node,
  later_nodes: [Node],
) {
  require queries.fit(run, nodes),
    runs.has_changed_one(nodes, newcomer, later_nodes),
    newcomer.is_blank()

  spec later = run.after_replacing(newcomer)
  claim queries.keeps_markers_of(later, queries, run) and queries.fit(later, later_nodes)
}
