// An erasure code that cuts a tile into five fragments of half its size, so that any two rebuild
// it.
//
// Each server's fragment is a different weighted sum of the tile's two halves. Two fragments are
// then two equations in two unknowns. The arithmetic is that of GF(4), the field with four
// elements, which has exactly five pairs of weights of which none is a multiple of another. A byte
// holds four elements side by side, and adding is XOR.
import ./servers { Server }

pub data Fragment { owner: Server, tile_size: Size, bytes: List<u8> }
  where bytes.size == (tile_size + 1) / 2

// An element of GF(4). 2 stands for ω, and 3 for ω + 1, which is also ω².
type Weight = u8 where it <= 3
data Weights { first: Weight, second: Weight }

table weights_of(owner: Server) -> Weights {
  :a => Weights { first: 1, second: 0 }
  :b => Weights { first: 0, second: 1 }
  :c => Weights { first: 1, second: 1 }
  :d => Weights { first: 1, second: 2 }
  :e => Weights { first: 1, second: 3 }
}

// Multiplies each of the byte's four pairs of bits by the weight.
inline fn times(weight: Weight, byte: u8) -> u8 {
  high = byte & 0xaa
  by_omega = (high >> 1) | (high ^ ((byte & 0x55) << 1))
  (if (weight & 1) != 0 { byte } else { 0 }) ^ (if (weight & 2) != 0 { by_omega } else { 0 })
}

inline fn mix(weights: Weights, first: u8, second: u8) -> u8 {
  times(weights.first, first) ^ times(weights.second, second)
}

// Returns the weights that turn two servers' fragments back into each half, by Cramer's rule.
fn solve(one: Server, other: Server) -> (Weights, Weights) {
  p = weights_of(one)
  q = weights_of(other)
  determinant = times(p.first, q.second) ^ times(p.second, q.first)
  inverse = times(determinant, determinant)  // In GF(4), x³ is 1 unless x is 0.
  (
    Weights { first: times(inverse, q.second), second: times(inverse, p.second) },
    Weights { first: times(inverse, q.first), second: times(inverse, p.first) },
  )
}

// The byte at this position of a server's fragment. An odd tile's second half ends in a zero.
spec fn coded_byte(tile: [u8], owner: Server, at: Int) -> u8 {
  mix(weights_of(owner), tile.get(at) else 0, tile.get((tile.size + 1) / 2 + at) else 0)
}

pub spec fn is_cut_from(fragment: Fragment, tile: [u8]) -> Bool {
  opaque
  fragment.tile_size == tile.size
    and every at, byte in fragment.bytes { byte == coded_byte(tile, fragment.owner, at) }
}

fn mix_all(weights: Weights, first: [u8], second: [u8]) -> List<u8> {
  require first.size == second.size
  claim result.size == first.size
  claim every at in 0..first.size { result[at] == mix(weights, first[at], second[at]) }

  List.filled_by(first.size, at => mix(weights, first[at], second[at]))
}

pub fn cut(tile: [u8], owner: Server) -> Fragment {
  claim result.owner == owner and is_cut_from(result, tile)

  weights = weights_of(owner)
  half = (tile.size + 1) / 2
  paired = tile.size - half
  var bytes = mix_all(weights, tile[..paired], tile[half..])
  if paired < half { bytes.push(mix(weights, tile[paired], 0)) }
  Fragment { owner, tile_size: tile.size, bytes }
}

// Whether `rebuilt` is the one tile that both fragments can have been cut from.
pub spec fn is_rebuilt_from(rebuilt: [u8], one: Fragment, other: Fragment) -> Bool {
  opaque
  every tile: List<u8> {
    if is_cut_from(one, tile) and is_cut_from(other, tile) { rebuilt == tile }
  }
}

pub fn rebuild(one: Fragment, other: Fragment) -> List<u8> {
  require one.owner != other.owner, one.tile_size == other.tile_size
  claim is_rebuilt_from(result, one, other) by {
    prove every tile: List<u8> {
      if is_cut_from(one, tile) and is_cut_from(other, tile) { result == tile }
    } by {
      solving_gives_halves(tile, one, other)
    }
  }

  (to_first, to_second) = solve(one.owner, other.owner)
  paired = one.tile_size - one.bytes.size
  mix_all(to_first, one.bytes, other.bytes)
    + mix_all(to_second, one.bytes[..paired], other.bytes[..paired])
}

// Any two servers' fragments rebuild the tile, byte for byte.
pub proof fn any_two_rebuild(tile: [u8], one: Server, other: Server) {
  require one != other
  claim rebuild(cut(tile, one), cut(tile, other)) == tile
}

proof fn solving_gives_halves(tile: [u8], x: Fragment, y: Fragment) {
  require x.owner != y.owner, is_cut_from(x, tile), is_cut_from(y, tile)

  spec weights = solve(x.owner, y.owner)
  claim every at in 0..x.bytes.size {
    mix(weights.0, x.bytes[at], y.bytes[at]) == tile[at]
      and mix(weights.1, x.bytes[at], y.bytes[at]) == (tile.get(x.bytes.size + at) else 0)
  } by {
    solving_undoes_mixing(x.owner, y.owner, tile[at], tile.get(x.bytes.size + at) else 0)
  }
}

proof fn solving_undoes_mixing(one: Server, other: Server, first: u8, second: u8) {
  require one != other

  spec x = mix(weights_of(one), first, second)
  spec y = mix(weights_of(other), first, second)
  claim mix(solve(one, other).0, x, y) == first
  claim mix(solve(one, other).1, x, y) == second
}
