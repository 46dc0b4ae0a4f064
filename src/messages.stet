// What the servers say to each other, and what they tell the outside world.
import ./log { Term, Tip }
import ./servers { Server }

pub data Message { term: Term, body: Body }

pub type Body = request_vote(Tip) | grant_vote | heartbeat

pub type Event = | elected

// What a server wants done, once its changes are on its disk.
pub data Outbox { messages: List<(Server, Message)> = [], events: List<Event> = [] }

pub fn Outbox.send(edit self, to: Server, term: Term, take body: Body) {
  @messages.push((to, Message { term, body }))
}

pub fn Outbox.send_to_others(edit self, sender: Server, term: Term, body: Body) {
  for server in Server.all {
    if server != sender { @send(server, term, body) }
  }
}
