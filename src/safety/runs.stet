// A whole run of a cluster, which is any number of turns and replacements in any order.
import /src/cluster { Record }
import /src/log { EntryId, Term }
import /src/messages { Message }
import /src/network { Packet }
import /src/node { Node }
import /src/quorum
import /src/servers { Server, ServerSet, server_count }
import ./commits { is_committed_by, is_decided }
import ./forgetting
import ./history { History, Origin }
import ./matching
import ./newcomers
import ./roster { Roster }
import ./rules { Turn }
import ./soundness { is_sound }
import ./truth { origin_of }
import ./turns
import ./writes

// An update or a read that a leader took, when the servers had announced `announced_before` events.
pub spec data Request { id: EntryId, origin: Origin, announced_before: Int }

pub spec data Run {
  history: History = History {},
  roster: Roster = Roster {},
  announced: List<Record> = [],  // every event so far, in order
  requests: List<Request> = [],
}

pub spec fn Run.after(self, turn: Turn) -> Run {
  Run {
    history: history_after(@history, turn),
    roster: if turn.now.is_under_repair() { @roster } else { @roster.with_member(turn.now.id) },
    announced: @announced
      + turn.out.events.map(event => Record { server: turn.now.id, term: turn.now.term, event }),
    requests: if turn.receipt() is some(id) {
      @requests + [Request { id, origin: turn.origin(), announced_before: @announced.size }]
    } else {
      @requests
    },
  }
}

// A newcomer leaves no trace in the history until its disk takes the place of the lost one.
spec fn history_after(history: History, turn: Turn) -> History {
  if not turn.was.is_under_repair() { return turns.after_turn(history, turn) }
  if turn.now.is_under_repair() { return history }
  history.after(turn.was.id, :write(truth.disk_of(turn.now)))
}

pub spec fn Run.after_replacing(self, newcomer: Node) -> Run {
  next = @roster.with_newcomer(@history, newcomer.id, newcomer.serial)
  Run { ..self, history: forgetting.cut_back(@history, next.last_term(@history)), roster: next }
}

// Whether the one request that it has taken since `earlier` is this one.
pub spec fn Run.has_just_taken(self, id: EntryId, origin: Origin, earlier: Run) -> Bool {
  @requests == earlier.requests + [Request { id, origin, announced_before: earlier.announced.size }]
}

pub spec fn Run.has_led_to(self, nodes: [Node]) -> Bool {
  opaque
  is_sound(@history)
    and @roster.fits(@history)
    and nodes.size == server_count
    and (every server: Server {
      nodes[Int(server)].id == server and @is_true_of(nodes[Int(server)])
    })
    and (every record in @announced {
      truth.is_true_event(@history, record.server, record.term, record.event)
    })
    and (every request in @requests { @is_true_request(request) })
    and @has_every_update()
}

pub spec fn Run.is_true_of(self, node: Node) -> Bool {
  @roster.serial(node.id) == node.serial
    and @roster.newcomers.has(node.id) == node.is_under_repair()
    and if node.is_under_repair() {
      newcomers.is_true_newcomer(@history, @roster, node)
    } else {
      truth.is_true_node(@history, node)
    }
}

// Whether a message is true, so that the network may deliver it at any time.
pub spec fn Run.may_carry(self, sender: Server, receiver: Server, message: Message) -> Bool {
  truth.is_true_message(@history, sender, receiver, message)
    and @roster.is_true_message(@history, sender, receiver, message)
}

pub spec fn Run.keeps_messages_of(self, earlier: Run) -> Bool {
  every packet: Packet<Message> {
    if earlier.may_carry(packet.from, packet.to, packet.message) {
      @may_carry(packet.from, packet.to, packet.message)
    }
  }
}

// A request comes after all that was committed before it, unless it can never be committed itself.
pub spec fn Run.is_true_request(self, request: Request) -> Bool {
  opaque
  origin_of(@history, request.id) == request.origin
    and request.announced_before <= @announced.size
    and every at in 0..request.announced_before {
      if @announced[at].event is :committed(id) {
        id.position < request.id.position or is_displaced(@history, request.id)
      }
    }
}

// No update is made up.
pub spec fn Run.has_every_update(self) -> Bool {
  opaque
  every term: Term {
    every position: Size {
      if @history.origin(term, position) is :update(_, _) {
        any request in @requests {
          request.id == EntryId { position, term }
            and request.origin == @history.origin(term, position)
        }
      }
    }
  }
}

// Whether another entry has been committed at this one's position.
pub spec fn is_displaced(history: History, id: EntryId) -> Bool {
  opaque
  any term: Term {
    any maker: Term {
      maker != id.term and is_committed_by(history, term, id.position, maker)
    }
  }
}

pub proof fn begins(nodes: [Node]) {
  require nodes.size == server_count
  require every server: Server {
    nodes[Int(server)].id == server and nodes[Int(server)].is_new()
  }

  claim Run {}.has_led_to(nodes)
}

// Whether the nodes are the same, except that `node` has taken its server's place.
pub spec fn has_changed_one(nodes: [Node], node: Node, later_nodes: [Node]) -> Bool {
  nodes.size == server_count
    and later_nodes.size == server_count
    and identical(later_nodes[Int(node.id)], node)
    and every server: Server {
      server == node.id or identical(later_nodes[Int(server)], nodes[Int(server)])
    }
}

spec fn may_follow(run: Run, nodes: [Node], turn: Turn) -> Bool {
  run.has_led_to(nodes)
    and nodes.size == server_count
    and identical(nodes[Int(turn.was.id)], turn.was)
    and (if turn.was.is_under_repair() { turn.keeps_repair_rules() } else { turn.keeps_rules() })
    and if turn.input is :message(sender, message) { run.may_carry(sender, turn.was.id, message) }
}

pub proof fn continues(run: Run, nodes: [Node], turn: Turn, later_nodes: [Node]) {
  require may_follow(run, nodes, turn), has_changed_one(nodes, turn.now, later_nodes)

  spec later = run.after(turn)
  claim later.has_led_to(later_nodes) and later.keeps_messages_of(run)
  claim every sent in turn.out.messages { later.may_carry(turn.was.id, sent.0, sent.1) }

  if turn.was.is_under_repair() {
    continues_repair(run, nodes, turn, later_nodes)
  } else {
    continues_service(run, nodes, turn, later_nodes)
  }
}

proof fn continues_service(run: Run, nodes: [Node], turn: Turn, later_nodes: [Node]) {
  require may_follow(run, nodes, turn), has_changed_one(nodes, turn.now, later_nodes)
  require not turn.was.is_under_repair()

  spec later = run.after(turn)
  claim later.has_led_to(later_nodes) and later.keeps_messages_of(run)
  claim every sent in turn.out.messages { later.may_carry(turn.was.id, sent.0, sent.1) }

  spec actor = turn.was.id
  prove is_sound(run.history) and run.roster.fits(run.history) and run.is_true_of(turn.was)
  turns.turn_is_sound(run.history, turn)
  outlasts_moves(run, nodes, later, actor)
  prove every sent in turn.out.messages { later.may_carry(actor, sent.0, sent.1) } by {
    speaks_truly(run, turn, sent.0, sent.1)
  }

  if turn.receipt() is some(id) {
    prove every record in run.announced {
      if record.event is :committed(earlier) {
        earlier.position < id.position or is_displaced(later.history, id)
      }
    } by {
      if record.event is :committed(earlier) and earlier.position >= id.position {
        comes_too_late(run.history, record.term, earlier, id)
        stays_displaced(run.history, later.history, actor, id)
      }
    }
  }

  prove later.has_every_update()
}

// A member's votes, and its answers to a newcomer, are true of the roster.
proof fn speaks_truly(run: Run, turn: Turn, receiver: Server, message: Message) {
  spec actor = turn.was.id
  spec later = run.after(turn)

  require writes.is_ready(run.history, turn), turn.may_send(receiver, message)
  require run.is_true_of(turn.was), later.roster.fits(later.history)
  require if turn.input is :message(sender, heard) { run.may_carry(sender, actor, heard) }

  claim later.roster.is_true_message(later.history, actor, receiver, message)

  turns.turn_is_sound(run.history, turn)
  prove matching.is_genuine(later.history, receiver, later.history.disk(receiver))
  if turn.now.is_leader() {
    matching.descends(later.history, turn.now.term, turn.now.log.size() - 1)
  }
}

proof fn continues_repair(run: Run, nodes: [Node], turn: Turn, later_nodes: [Node]) {
  require may_follow(run, nodes, turn), has_changed_one(nodes, turn.now, later_nodes)
  require turn.was.is_under_repair()

  spec later = run.after(turn)
  claim later.has_led_to(later_nodes) and later.keeps_messages_of(run)
  claim every sent in turn.out.messages { later.may_carry(turn.was.id, sent.0, sent.1) }

  spec actor = turn.was.id
  prove is_sound(run.history) and run.roster.fits(run.history) and run.is_true_of(turn.was)
  newcomers.turn_is_sound(run.history, run.roster, turn)
  if not turn.now.is_under_repair() {
    soundness.stays_sound(run.history, actor, :write(truth.disk_of(turn.now)))
    outlasts_moves(run, nodes, later, actor)
  }

  prove later.is_true_of(turn.now)
  prove every request in run.requests { later.is_true_request(request) }
}

// All that was true stays so when one server, which is then a member, makes some moves.
proof fn outlasts_moves(run: Run, nodes: [Node], later: Run, actor: Server) {
  require run.has_led_to(nodes), nodes.size == server_count
  require is_sound(later.history), run.history.leads_to(later.history, actor)
  require identical(later.roster, run.roster.with_member(actor))
  require run.announced.is_prefix_of(later.announced)

  claim later.roster.fits(later.history) and later.keeps_messages_of(run)
  claim every server: Server { server == actor or later.is_true_of(nodes[Int(server)]) }
  claim every record in run.announced {
    truth.is_true_event(later.history, record.server, record.term, record.event)
  }

  claim every request in run.requests { later.is_true_request(request) }

  roster.outlasts_moves(run.roster, run.history, later.history, actor)
  prove every packet: Packet<Message> {
    if run.may_carry(packet.from, packet.to, packet.message) {
      later.may_carry(packet.from, packet.to, packet.message)
    }
  } by {
    truth.message_stays_true(
      run.history, later.history, actor, packet.from, packet.to, packet.message,
    )
    roster.message_stays_true(
      run.roster, run.history, later.roster, later.history, packet.from, packet.to, packet.message,
    )
  }

  prove every server: Server { server == actor or later.is_true_of(nodes[Int(server)]) } by {
    spec node = nodes[Int(server)]
    prove run.is_true_of(node)
    if server != actor {
      if node.repair is some(repair) {
        newcomers.copy_stays_true(run.history, later.history, actor, repair, node.log)
      } else {
        truth.node_stays_true(run.history, later.history, actor, node)
      }
    }
  }

  prove every record in run.announced {
    truth.is_true_event(later.history, record.server, record.term, record.event)
  } by {
    truth.event_stays_true(
      run.history, later.history, actor, record.server, record.term, record.event,
    )
  }

  prove every request in run.requests { later.is_true_request(request) } by {
    request_stays_true(run, later, actor, request)
  }
}

pub proof fn outlasts_replacement(run: Run, nodes: [Node], newcomer: Node, later_nodes: [Node]) {
  require run.has_led_to(nodes), has_changed_one(nodes, newcomer, later_nodes)
  require newcomer.is_blank(), newcomer.serial == run.roster.latest + 1
  require quorum.can_spare(ServerSet.those(server => later_nodes[Int(server)].is_under_repair()))

  spec later = run.after_replacing(newcomer)
  claim later.has_led_to(later_nodes) and later.keeps_messages_of(run)

  spec last = later.roster.last_term(run.history)
  prove every server: Server {
    later.roster.newcomers.has(server) == later_nodes[Int(server)].is_under_repair()
  }

  roster.outlasts_replacement(run.roster, run.history, later.history, newcomer.id, newcomer.serial)
  forgetting.stays_sound(run.history, later.history, last)
  prove every packet: Packet<Message> {
    if run.may_carry(packet.from, packet.to, packet.message) {
      later.may_carry(packet.from, packet.to, packet.message)
    }
  } by {
    forgetting.message_stays_true(
      run.history, later.history, last, packet.from, packet.to, packet.message,
    )
    roster.message_stays_true(
      run.roster, run.history, later.roster, later.history, packet.from, packet.to, packet.message,
    )
  }

  prove later.is_true_of(newcomer)
  prove every server: Server { later.is_true_of(later_nodes[Int(server)]) } by {
    spec node = nodes[Int(server)]
    prove run.is_true_of(node)
    if server != newcomer.id {
      if node.repair is some(repair) {
        roster.repair_stays_true(run.roster, run.history, later.roster, later.history, repair)
        newcomers.copy_outlasts_replacement(run.history, later.history, last, repair, node.log)
      } else {
        forgetting.node_stays_true(run.history, later.history, last, node)
      }
    }
  }

  prove every record in run.announced {
    truth.is_true_event(later.history, record.server, record.term, record.event)
  } by {
    forgetting.event_stays_true(
      run.history, later.history, last, record.server, record.term, record.event,
    )
  }

  requests_outlast_replacement(run, later, last)
}

proof fn requests_outlast_replacement(run: Run, later: Run, last: Term) {
  require forgetting.forgets(run.history, later.history, last)
  require later.announced == run.announced, later.requests == run.requests
  require run.has_every_update(), every request in run.requests { run.is_true_request(request) }
  claim later.has_every_update()
  claim every request in run.requests { later.is_true_request(request) } by {
    prove if is_displaced(run.history, request.id) { is_displaced(later.history, request.id) } by {
      forgetting.keeps_commits(run.history, later.history, last)
    }
  }
}

proof fn request_stays_true(run: Run, later: Run, actor: Server, request: Request) {
  require run.history.leads_to(later.history, actor), run.announced.is_prefix_of(later.announced)
  require run.is_true_request(request)
  claim later.is_true_request(request)

  if is_displaced(run.history, request.id) {
    stays_displaced(run.history, later.history, actor, request.id)
  }
}

proof fn stays_displaced(history: History, later: History, actor: Server, id: EntryId) {
  require history.leads_to(later, actor), is_displaced(history, id)
  claim is_displaced(later, id)

  prove every term: Term {
    every maker: Term {
      if is_committed_by(history, term, id.position, maker) {
        is_committed_by(later, term, id.position, maker)
      }
    }
  }
}

// Entries are committed in order, so a new one can't be committed before one that already is.
proof fn comes_too_late(history: History, term: Term, committed: EntryId, id: EntryId) {
  require is_sound(history), is_committed_by(history, term, committed.position, committed.term)
  require origin_of(history, id) is none, id.position <= committed.position
  claim is_displaced(history, id)

  prove every earlier: Term {
    if earlier <= term and is_decided(history, earlier, committed.position) {
      is_displaced(history, id)
    }
  } by {
    matching.descends(history, earlier, id.position)
    prove is_committed_by(history, term, id.position, history.term_at(earlier, id.position) else 0)
  }
}
