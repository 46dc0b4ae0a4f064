// How amounts, servers and tiles are written in the command's output.
import codec
import ./servers { Server }

const max_shown_text_bytes = 40
const max_shown_binary_bytes = 8

pub fn byte_count(count: Int) -> Text {
  "{count.with_commas()} {if count == 1 { "byte" } else { "bytes" }}"
}

pub fn timestamp(ms: Int) -> Text { "{ms / 1000}.{(ms % 1000).zero_pad(3)}s".pad_start(8) }

pub fn server_list(servers: [Server]) -> Text { servers.map(server => server.letter).join(" ") }

// Shows how a tile begins, as text if that's what it is, and otherwise in hexadecimal.
pub fn preview(tile: [u8]) -> Text {
  is_long = tile.size > max_shown_text_bytes
  start = if is_long { tile[..max_shown_text_bytes].trim_partial_char() } else { tile }
  if start.utf8() is some(text) and not text.char_list().any(char => char.is_unsafe_to_print()) {
    return "\"{text}\"{if is_long { "..." } else { "" }}"
  }

  ellipsis = if tile.size > max_shown_binary_bytes { "..." } else { "" }
  "{codec.hex(tile.first_items(max_shown_binary_bytes))}{ellipsis}"
}

expect [0, 1, 1200].map(byte_count) == ["0 bytes", "1 byte", "1,200 bytes"]
expect preview("Rathausstraße") == `"Rathausstraße"`
expect preview("a".repeat(41)) == "\"{"a".repeat(40)}\"..."
expect preview("a".repeat(39) + "ß") == "\"{"a".repeat(39)}\"..."
expect preview([0x1b, '[', 'm']) == "1b5b6d"
expect preview([0xff; 9]) == "ffffffffffffffff..."
expect preview([0xc5]) == "c5"

type ShortTile = List<u8> where it.size <= max_shown_binary_bytes

test "every byte of a short tile is shown, as text or in hexadecimal" (tile: ShortTile) {
  shown = preview(tile)
  expect shown == codec.hex(tile) or shown.bytes == concat(["\"", tile, "\""])
}
