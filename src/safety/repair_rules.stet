// What a newcomer may do in one turn. `Node.handle` is proved to keep these rules too.
part of rules

// Whether a newcomer's turn keeps the rules, if it began with an empty outbox.
pub spec fn is_fair_repair_turn(
  was: Node,
  earlier_out: Outbox,
  input: Input,
  now: Node,
  out: Outbox,
) -> Bool {
  if earlier_out.messages.is_empty() and earlier_out.events.is_empty() {
    Turn { was, input, now, out }.keeps_repair_rules()
  }
}

pub spec fn Turn.keeps_repair_rules(self) -> Bool {
  @now.id == @was.id
    and @now.serial == @was.serial
    and @now.role is :follower
    and @keeps_named_read_rule()
    and (every event in @out.events { event is :repaired and not @now.is_under_repair() })
    and @was.repair is some(earlier)
    and (every sent in @out.messages { may_say(earlier, @input, sent.0, sent.1) })
    and any repair: Repair { @repairs_as(earlier, repair) }
}

// Whether it goes from the one state of repair to the other, and only joins if that one lets it.
pub spec fn Turn.repairs_as(self, earlier: Repair, repair: Repair) -> Bool {
  opaque
  may_learn(earlier, @input, repair)
    and may_copy(earlier, @was.log, @input, repair, @now.log)
    and if @now.repair is some(kept) {
      identical(kept, repair)
    } else {
      repair.term_to_join(@now.log) == @now.term and @now.voted_for == @now.id
    }
}

// It only asks, or tells another newcomer which machine it is.
pub spec fn may_say(repair: Repair, input: Input, receiver: Server, message: Message) -> Bool {
  :repair(body) = message.body else return false

  match body {
    :inquire(inquiry) => receiver != repair.id and inquiry == repair.inquiry
    :request_entries(_) => receiver != repair.id
    :under_repair(asker, own) => own == repair.inquiry.asker
      and input is :message(sender, heard)
      and sender == receiver
      and heard.body is :repair(:inquire(inquiry))
      and inquiry.asker == asker
    :status(_, _) | :entries(_) => false
  }
}

// It records only the answers to its present inquiry, and starts again if it changes that.
pub spec fn may_learn(was: Repair, input: Input, now: Repair) -> Bool {
  opaque
  if now.id != was.id or now.inquiry.asker != was.inquiry.asker { return false }
  if now.inquiry == was.inquiry and now.goal == was.goal and now.heard == was.heard { return true }

  :message(sender, message) = input else return false
  match message.body {
    :repair(:status(inquiry, leads)) => inquiry == was.inquiry
      and now.inquiry == was.inquiry
      and (now.goal == was.goal
        or (leads is some(tip) and now.goal == tip and not was.is_known_term(tip.term)))
      and every server: Server {
        if now.heard.has(server) {
          was.heard.has(server) or (server == sender and now.is_known_term(message.term))
        }
      }
    :repair(:under_repair(asker, partner)) => now.inquiry == Inquiry { asker, partner }
      and now.goal == was.goal
      and every server: Server {
        if now.heard.has(server) { server == sender }
      }
    else => false
  }
}

// It puts a batch aside, or stores it along with the one that it put aside, or does neither.
pub spec fn may_copy(was: Repair, log: Log, input: Input, now: Repair, later: Log) -> Bool {
  opaque
  if identical(later, log) and (now.first_batch is none or now.first_batch == was.first_batch) {
    return true
  }

  input is :message(sender, message)
    and message.body is :repair(:entries(batch))
    and was.is_known_term(message.term)
    and batch.start == log.size()
    and if now.first_batch is some(kept) {
      identical(later, log) and kept == (sender, batch)
    } else {
      was.first_batch is some((_, first)) and repair.stores_both(first, batch, was.id, log, later)
    }
}
