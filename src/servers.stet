// The five servers of a cluster.

pub table Server | letter: Str {
  a              | "A"
  b              | "B"
  c              | "C"
  d              | "D"
  e              | "E"
}

pub const server_count = 5
