// A whole run of a cluster, which is any number of turns in any order.
import /src/cluster { Record }
import /src/log { EntryId, Term }
import /src/node { Node }
import /src/servers { Server, server_count }
import ./commits { is_committed_by, is_decided }
import ./history { History, Origin }
import ./matching
import ./rules { Turn }
import ./soundness { is_sound }
import ./truth { origin_of }
import ./turns
import ./writes

// An update or a read that a leader took, when the servers had announced `announced_before` events.
pub spec data Request { id: EntryId, origin: Origin, announced_before: Int }

pub spec data Run {
  history: History = History {},
  announced: List<Record> = [],  // every event so far, in order
  requests: List<Request> = [],
}

pub spec fn Run.after(self, turn: Turn) -> Run {
  Run {
    history: turns.after_turn(@history, turn),
    announced: @announced
      + turn.out.events.map(event => Record { server: turn.now.id, term: turn.now.term, event }),
    requests: if turn.receipt() is some(id) {
      @requests + [Request { id, origin: turn.origin(), announced_before: @announced.size }]
    } else {
      @requests
    },
  }
}

// Whether the one request that it has taken since `earlier` is this one.
pub spec fn Run.has_just_taken(self, id: EntryId, origin: Origin, earlier: Run) -> Bool {
  @requests == earlier.requests + [Request { id, origin, announced_before: earlier.announced.size }]
}

pub spec fn Run.has_led_to(self, nodes: [Node]) -> Bool {
  opaque
  is_sound(@history)
    and nodes.size == server_count
    and (every server: Server {
      nodes[Int(server)].id == server and truth.is_true_node(@history, nodes[Int(server)])
    })
    and (every record in @announced {
      truth.is_true_event(@history, record.server, record.term, record.event)
    })
    and (every request in @requests { @is_true_request(request) })
    and @has_every_update()
}

// A request comes after all that was committed before it, unless it can never be committed itself.
pub spec fn Run.is_true_request(self, request: Request) -> Bool {
  opaque
  origin_of(@history, request.id) == request.origin
    and request.announced_before <= @announced.size
    and every at in 0..request.announced_before {
      if @announced[at].event is :committed(id) {
        id.position < request.id.position or is_displaced(@history, request.id)
      }
    }
}

// No update is made up.
pub spec fn Run.has_every_update(self) -> Bool {
  opaque
  every term: Term {
    every position: Size {
      if @history.origin(term, position) is :update(_, _) {
        any request in @requests {
          request.id == EntryId { position, term }
            and request.origin == @history.origin(term, position)
        }
      }
    }
  }
}

// Whether another entry has been committed at this one's position.
pub spec fn is_displaced(history: History, id: EntryId) -> Bool {
  opaque
  any term: Term {
    any maker: Term {
      maker != id.term and is_committed_by(history, term, id.position, maker)
    }
  }
}

pub proof fn begins(nodes: [Node]) {
  require nodes.size == server_count
  require every server: Server {
    nodes[Int(server)].id == server and nodes[Int(server)].is_new()
  }

  claim Run {}.has_led_to(nodes)
}

pub proof fn continues(run: Run, nodes: [Node], turn: Turn, later_nodes: [Node]) {
  spec actor = turn.was.id

  require run.has_led_to(nodes), identical(nodes[Int(actor)], turn.was), turn.keeps_rules()
  require later_nodes.size == nodes.size, identical(later_nodes[Int(actor)], turn.now)
  require every server: Server {
    server == actor or identical(later_nodes[Int(server)], nodes[Int(server)])
  }

  require if turn.input is :message(sender, message) {
    truth.is_true_message(run.history, sender, actor, message)
  }

  spec later = run.after(turn)
  claim later.has_led_to(later_nodes)
  claim is_sound(run.history) and run.history.leads_to(later.history, actor)
  claim every sent in turn.out.messages {
    truth.is_true_message(later.history, actor, sent.0, sent.1)
  }

  turns.turn_is_sound(run.history, turn)
  prove every server: Server { truth.is_true_node(later.history, later_nodes[Int(server)]) } by {
    if server != actor {
      truth.node_stays_true(run.history, later.history, actor, nodes[Int(server)])
    }
  }

  prove every record in run.announced {
    truth.is_true_event(later.history, record.server, record.term, record.event)
  } by {
    truth.event_stays_true(
      run.history, later.history, actor, record.server, record.term, record.event,
    )
  }

  prove every request in run.requests { later.is_true_request(request) } by {
    request_stays_true(run, later, actor, request)
  }

  if turn.receipt() is some(id) {
    prove every record in run.announced {
      if record.event is :committed(earlier) {
        earlier.position < id.position or is_displaced(later.history, id)
      }
    } by {
      if record.event is :committed(earlier) and earlier.position >= id.position {
        comes_too_late(run.history, record.term, earlier, id)
        stays_displaced(run.history, later.history, actor, id)
      }
    }
  }

  prove later.has_every_update()
}

proof fn request_stays_true(run: Run, later: Run, actor: Server, request: Request) {
  require run.history.leads_to(later.history, actor), run.announced.is_prefix_of(later.announced)
  require run.is_true_request(request)
  claim later.is_true_request(request)

  if is_displaced(run.history, request.id) {
    stays_displaced(run.history, later.history, actor, request.id)
  }
}

proof fn stays_displaced(history: History, later: History, actor: Server, id: EntryId) {
  require history.leads_to(later, actor), is_displaced(history, id)
  claim is_displaced(later, id)

  prove every term: Term {
    every maker: Term {
      if is_committed_by(history, term, id.position, maker) {
        is_committed_by(later, term, id.position, maker)
      }
    }
  }
}

// Entries are committed in order, so a new one can't be committed before one that already is.
proof fn comes_too_late(history: History, term: Term, committed: EntryId, id: EntryId) {
  require is_sound(history), is_committed_by(history, term, committed.position, committed.term)
  require origin_of(history, id) is none, id.position <= committed.position
  claim is_displaced(history, id)

  prove every earlier: Term {
    if earlier <= term and is_decided(history, earlier, committed.position) {
      is_displaced(history, id)
    }
  } by {
    matching.descends(history, earlier, id.position)
    prove is_committed_by(history, term, id.position, history.term_at(earlier, id.position) else 0)
  }
}
