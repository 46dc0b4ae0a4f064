// What a leader knows about another server, from that server's replies in this term.
import ./messages { Accepted, Rejected }
import ./timing { heartbeat_ticks, max_silent_ticks }

// A follower has one batch outstanding at a time, so that large tiles aren't sent twice without
// cause. One that gets no reply is replaced at the next heartbeat.
pub type Follower {
  pub readonly next: Size,           // where the next request starts
  pub readonly held: Size = 0,       // It holds a piece of this many of the leader's entries.
  pub readonly committed: Size = 0,  // It knows that this many are committed.

  // It has a full copy of each entry before this one that the leader hasn't committed.
  pub readonly full_copies_end: Size = 0,

  silent_ticks: Size = 0,  // A new leader starts out hoping that every server answers.
  latest_request: Size = 0,
  is_busy: Bool = false,
  ticks_since_request: Size = heartbeat_ticks,
}
  claim @full_copies_end <= @held

pub fn Follower.new(next: Size) -> Follower { Follower { next } }

pub fn Follower.tick(edit self) {
  @silent_ticks += 1
  @ticks_since_request += 1
}

pub fn Follower.is_answering(self) -> Bool { @silent_ticks < max_silent_ticks }

pub fn Follower.is_due_heartbeat(self) -> Bool { @ticks_since_request >= heartbeat_ticks }

pub fn Follower.can_take_entries(self) -> Bool {
  @is_answering() and (not @is_busy or @is_due_heartbeat())
}

// Returns the new request's number. A bare heartbeat doesn't hold up the entries that follow it.
pub fn Follower.begin_request(edit self, has_entries: Bool) -> Size {
  @latest_request += 1
  @is_busy = has_entries
  @ticks_since_request = 0
  @latest_request
}

pub fn Follower.note_accepted(edit self, reply: Accepted) {
  claim @held == max(old @held, reply.held)
  claim @full_copies_end == max(old @full_copies_end, reply.full_copies_end)

  @silent_ticks = 0

  // Replies can arrive out of order, and an old one takes nothing back.
  @held = max(@held, reply.held)
  @committed = max(@committed, reply.committed)
  @full_copies_end = max(@full_copies_end, reply.full_copies_end)
  @next = max(@next, reply.held)
  if reply.request == @latest_request { @is_busy = false }
}

pub fn Follower.note_rejected(edit self, reply: Rejected) {
  @silent_ticks = 0
  if reply.request != @latest_request { return }

  @next = max(reply.retry_from, @held)
  @is_busy = false
}

// Its disk was lost. Once it's repaired, its first reply will say where to carry on.
pub fn Follower.forget(edit self, next: Size) {
  @full_copies_end = 0
  @committed = 0
  @held = 0
  @next = next
}
