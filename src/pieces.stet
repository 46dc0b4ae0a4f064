// What a server holds of a tile. The bytes are shared, so that sending a piece doesn't copy them.
import ./erasure { Fragment }
import ./servers { Server }

pub type Tile = Frozen<List<u8>>
pub type Piece = full_copy(Tile) | fragment(Frozen<Fragment>)

pub fn Piece.tile_size(self) -> Size {
  match self {
    :full_copy(tile) => tile.size
    :fragment(fragment) => fragment.tile_size
  }
}

pub fn Piece.stored_size(self) -> Size {
  match self {
    :full_copy(tile) => tile.size
    :fragment(fragment) => fragment.bytes.size
  }
}

// Whether it's the whole tile, or else this server's own fragment of it.
pub spec fn Piece.is_share_of(self, tile: Tile, server: Server) -> Bool {
  match self {
    :full_copy(whole) => whole == tile
    :fragment(fragment) =>
      fragment.owner == server and erasure.is_cut_from(fragment.value, tile.value)
  }
}

// Whether `fragment` is this server's fragment of whatever tile the piece came from.
pub spec fn Piece.has_as_fragment(self, fragment: Frozen<Fragment>, server: Server) -> Bool {
  fragment.owner == server and match self {
    :full_copy(tile) => erasure.is_cut_from(fragment.value, tile.value)
    :fragment(held) => fragment == held
  }
}

// Returns this server's fragment. Only a full copy can give another server's.
pub fn Piece.fragment_for(self, server: Server) -> Frozen<Fragment> {
  require self is not :fragment(held) or held.owner == server
  claim @has_as_fragment(result, server)

  match self {
    :full_copy(tile) => Frozen.of(erasure.cut(tile.value, server))
    :fragment(fragment) => fragment
  }
}
