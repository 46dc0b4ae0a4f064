// How many servers it takes to elect a leader, to commit an entry and to discard one.
import ./servers { Server, ServerSet }

const tolerated_failures = 2
const fragments_to_rebuild = 2

// The servers that hold one entry. Those with a full copy are in both sets.
pub data Holders { any_piece: ServerSet, full_copy: ServerSet }

pub spec fn is_consistent(holders: Holders) -> Bool {
  every server: Server {
    if holders.full_copy.has(server) { holders.any_piece.has(server) }
  }
}

// Whether a full copy or two fragments would be left, if these servers failed.
pub spec fn survives(holders: Holders, lost: Server, also_lost: Server) -> Bool {
  any one: Server {
    one != lost
      and one != also_lost
      and (holders.full_copy.has(one) or any other: Server {
        other != one
          and other != lost
          and other != also_lost
          and holders.any_piece.has(one)
          and holders.any_piece.has(other)
      })
  }
}

pub spec fn survives_any_two(holders: Holders) -> Bool {
  every lost: Server {
    every also_lost: Server { survives(holders, lost, also_lost) }
  }
}

pub fn is_majority(servers: ServerSet) -> Bool { servers.count() > tolerated_failures }

// Whether the cluster can do without these servers.
pub fn can_spare(servers: ServerSet) -> Bool { servers.count() <= tolerated_failures }

// Whether a fragment on each of these servers would be safe, with no full copy anywhere.
pub fn is_enough_for_fragments(servers: ServerSet) -> Bool {
  servers.count() >= tolerated_failures + fragments_to_rebuild
}

pub fn is_safe_to_commit(holders: Holders) -> Bool {
  claim if is_consistent(holders) { result == survives_any_two(holders) }

  is_enough_for_fragments(holders.any_piece) or is_majority(holders.full_copy)
}

// Whether a leader that has only a fragment of an entry may discard it, once the servers in
// `lacking` have replied that they hold none of it.
pub fn proves_never_committed(lacking: ServerSet) -> Bool { lacking.count() >= tolerated_failures }
