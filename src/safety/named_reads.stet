// Proves that a named server's answer rests on a marker that a leader added for that named read,
// after the client had asked. It's then as good as the answer to a plain read with that marker.
import /src/log { EntryId }
import /src/messages { Message, NamedRead }
import /src/node { Node }
import /src/servers { Server, server_count }
import ./rules { Turn }
import ./runs { Request, Run }

// For each named read's number, how many events the servers had announced when the client asked.
pub spec data NamedReads { starts: List<Int> = [] }

pub spec fn NamedReads.with_another(self, run: Run) -> NamedReads {
  NamedReads { starts: @starts + [run.announced.size] }
}

pub spec fn NamedReads.has(self, named_read: NamedRead) -> Bool { named_read.number < @starts.size }

// Whether a leader took this request for the named read's tile, no sooner than the client asked.
pub spec fn NamedReads.is_request_for(self, request: Request, named_read: NamedRead) -> Bool {
  @has(named_read)
    and request.origin == :read_of(named_read.tile_name)
    and request.announced_before >= @starts[named_read.number]
}

pub spec fn NamedReads.is_marker_for(
  self,
  run: Run,
  named_read: NamedRead,
  marker: EntryId,
) -> Bool {
  opaque
  any request in run.requests {
    request.id == marker and @is_request_for(request, named_read)
  }
}

pub spec fn NamedReads.is_true_message(self, run: Run, message: Message) -> Bool {
  match message.body {
    :named_read(:request_marker(named_read)) => @has(named_read)
    :named_read(:marker(named_read, marker)) => @is_marker_for(run, named_read, marker)
    else => true
  }
}

spec fn NamedReads.is_true_node(self, run: Run, node: Node) -> Bool {
  if node.pending_named_read is some(pending) {
    @has(pending.named_read)
      and if pending.marker is some(marker) { @is_marker_for(run, pending.named_read, marker) }
  }
}

pub spec fn NamedReads.fit(self, run: Run, nodes: [Node]) -> Bool {
  opaque
  nodes.size == server_count
    and (every start in @starts { start <= run.announced.size })
    and (every server: Server { @is_true_node(run, nodes[Int(server)]) })
    and every record in run.announced {
      if record.event is :answered_named_read(named_read, marker, _) {
        @is_marker_for(run, named_read, marker)
      }
    }
}

// Whether each marker that was some named read's still is.
pub spec fn NamedReads.keeps_markers_of(
  self,
  run: Run,
  earlier: NamedReads,
  earlier_run: Run,
) -> Bool {
  every named_read: NamedRead {
    every marker: EntryId {
      if earlier.is_marker_for(earlier_run, named_read, marker) {
        @is_marker_for(run, named_read, marker)
      }
    }
  }
}

pub proof fn outlast_asking(named_reads: NamedReads, run: Run, nodes: [Node]) {
  require named_reads.fit(run, nodes)

  spec next = named_reads.with_another(run)
  claim next.keeps_markers_of(run, named_reads, run) and next.fit(run, nodes)
}

pub proof fn outlast_turn(
  named_reads: NamedReads,
  run: Run,
  nodes: [Node],
  turn: Turn,
  later_nodes: [Node],
) {
  require named_reads.fit(run, nodes), runs.has_changed_one(nodes, turn.now, later_nodes)
  require identical(nodes[Int(turn.was.id)], turn.was)
  require if turn.was.is_under_repair() { turn.keeps_repair_rules() } else { turn.keeps_rules() }
  require if turn.input is :message(_, message) { named_reads.is_true_message(run, message) }
  require if turn.input is :named_read(named_read) { named_reads.has(named_read) }

  spec later = run.after(turn)
  claim named_reads.keeps_markers_of(later, named_reads, run)
    and named_reads.fit(later, later_nodes)
  claim every sent in turn.out.messages { named_reads.is_true_message(later, sent.1) }

  prove named_reads.is_true_node(run, turn.was)
  prove named_reads.keeps_markers_of(later, named_reads, run)

  // A marker that it adds is the newest request, and so comes after the client asked.
  if turn.named_read_to_mark() is some(named_read) and turn.receipt() is not none {
    prove named_reads.is_request_for(later.requests[run.requests.size], named_read)
  }

  prove named_reads.is_true_node(later, turn.now)
}

pub proof fn outlast_replacement(
  named_reads: NamedReads,
  run: Run,
  nodes: [Node],
  newcomer: Node,
  later_nodes: [Node],
) {
  require named_reads.fit(run, nodes),
    runs.has_changed_one(nodes, newcomer, later_nodes),
    newcomer.is_blank()

  spec later = run.after_replacing(newcomer)
  claim named_reads.keeps_markers_of(later, named_reads, run)
    and named_reads.fit(later, later_nodes)
}
