// The five servers of a cluster.

pub table Server | letter: Str {
  a              | "A"
  b              | "B"
  c              | "C"
  d              | "D"
  e              | "E"
}

pub const server_count = 5

// Goes round the other four servers as `turn` counts up, beginning with the one after this.
pub fn Server.other_in_turn(self, turn: Size) -> Server {
  claim result != self

  Server.all[(Int(self) + 1 + turn % (server_count - 1)) % server_count]
}

expect [0, 1, 2, 3, 4].map(turn => Server.d.other_in_turn(turn)) == [:e, :a, :b, :c, :e]

// Tells apart the machines that have had one letter. The first five have 0, and each replacement
// has a number of its own. Servers only ever compare these for equality.
pub type Serial = Size

pub type ServerSet { members: [Bool; server_count] = [false; server_count] }

pub fn ServerSet.of(servers: [Server]) -> ServerSet {
  var set = ServerSet {}
  for server in servers { set.add(server) }
  set
}

pub fn ServerSet.those(is_member: fn(Server) -> Bool) -> ServerSet {
  ServerSet { members: [is_member(:a), is_member(:b), is_member(:c), is_member(:d), is_member(:e)] }
}

pub fn ServerSet.has(self, server: Server) -> Bool { @members[Int(server)] }
pub fn ServerSet.add(edit self, server: Server) { @members[Int(server)] = true }

pub fn ServerSet.count(self) -> Int {
  Int(@has(:a)) + Int(@has(:b)) + Int(@has(:c)) + Int(@has(:d)) + Int(@has(:e))
}

expect ServerSet.of([:b, :e, :b]).count() == 2
