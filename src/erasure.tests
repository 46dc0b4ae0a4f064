test "the first two fragments are the halves, and the third is their XOR" {
  expect cut("north".bytes, :a).bytes == "nor".bytes
  expect cut("north".bytes, :b).bytes == ['t', 'h', 0]
  expect cut([0x0f, 0x01, 0xff, 0x03], :c).bytes == [0xf0, 0x02]
}

test "any two fragments rebuild a tile" (tile: List<u8>) {
  for one in Server.all {
    for other in Server.all.filter(server => server != one) {
      expect rebuild(cut(tile, one), cut(tile, other)) == tile
    }
  }
}

test "empty, odd and even tiles keep their size, in fragments of half of it" {
  (size, half) = each((0, 0), (1, 1), (2, 1), (1001, 501))
  tile = List.filled(size, u8(0))
  expect cut(tile, :e).bytes.size == half
  expect rebuild(cut(tile, :d), cut(tile, :e)) == tile
}
