// Small tiles and entries for the tests to share.
import ./erasure { Fragment }
import ./log { Entry, Term, Update }
import ./pieces { Tile }
import ./servers { Server }

pub fn tile_of(text: Str) -> Tile { Frozen.of(copy text.bytes) }

pub fn roof_for(server: Server) -> Frozen<Fragment> { Frozen.of(erasure.cut("roof".bytes, server)) }

// Returns an update to the tile called hall, as a full copy.
pub fn hall_entry(term: Term, text: Str = "roof") -> Entry {
  Entry { term, update: Update { tile_name: "hall", piece: :full_copy(tile_of(text)) } }
}

// Returns that update as this server's fragment.
pub fn hall_fragment(term: Term, server: Server) -> Entry {
  Entry { term, update: Update { tile_name: "hall", piece: :fragment(roof_for(server)) } }
}
