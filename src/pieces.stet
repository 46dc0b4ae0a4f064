// What a server holds of a tile. The bytes are shared, so that sending a piece doesn't copy them.
import ./erasure { Fragment }
import ./servers { Server }

pub type Tile = Frozen<List<u8>>
pub type Piece = full_copy(Tile) | fragment(Frozen<Fragment>)

pub fn Piece.tile_size(self) -> Size {
  match self {
    :full_copy(tile) => tile.size
    :fragment(fragment) => fragment.tile_size
  }
}

pub fn Piece.stored_size(self) -> Size {
  match self {
    :full_copy(tile) => tile.size
    :fragment(fragment) => fragment.bytes.size
  }
}

// Returns this server's fragment. Only a full copy can give another server's.
pub fn Piece.fragment_for(self, server: Server) -> Frozen<Fragment> {
  require self is not :fragment(held) or held.owner == server

  match self {
    :full_copy(tile) => Frozen.of(erasure.cut(tile.value, server))
    :fragment(fragment) => fragment
  }
}
