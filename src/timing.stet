// How long the servers and the client wait. A server counts time in ticks.

pub const tick_ms = 10

// How often a leader speaks to each follower, and how often any unanswered request is repeated.
pub const heartbeat_ticks = 5

// How long a leader goes without a reply before it takes a server to be gone.
pub const max_silent_ticks = 4 * heartbeat_ticks

// A server calls an election once it has missed this many heartbeats, or up to twice as many.
pub const min_election_ticks = 6 * heartbeat_ticks
pub const max_election_ticks = 2 * min_election_ticks

// How long the client waits for a leader, an acknowledgment or an answer.
pub const patience_ms = 5000

// How long a server keeps a read that it can't answer yet. It has to outlast the client.
pub const read_lifetime_ticks = 2 * patience_ms / tick_ms
