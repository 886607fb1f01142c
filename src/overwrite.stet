// Tells whether saving over a file could destroy a layout.
import io

// A mark in UTF-32 can begin like one in UTF-16, so those are tried first.
type Encoding = utf32_le | utf32_be | utf16_le | utf16_be | utf8

const byte_order_mark = '\u{feff}'

// Returns the first character and its size in bytes. That's none for half of a pair in UTF-16.
fn Encoding.first_char(self, bytes: [u8]) -> (Char, Size)? {
  match self {
    :utf32_le => (try Char.of(try bytes.le32(0)), 4)
    :utf32_be => (try Char.of(try bytes.be32(0)), 4)
    :utf16_le => (try Char.of(try bytes.le16(0)), 2)
    :utf16_be => (try Char.of(try bytes.be16(0)), 2)
    :utf8 => bytes.decode_char(0)
  }
}

fn Encoding.is_marked_in(self, bytes: [u8]) -> Bool {
  @first_char(bytes) is some((first, _)) and first == byte_order_mark
}

// A layout that's half edited counts too, so this only looks for the opening brace. It doesn't read
// a pipe or a device, and it fails for a file that it can't read.
pub fn holds_layout(path: Path) -> Bool {
  found = io.stat(path) else return false
  if found.kind is not :file or found.size == 0 { return false }

  var reader = io.reader(path)
  _ = reader.fill(4)
  encoding = Encoding.all.first_where(tried => tried.is_marked_in(reader.buffered())) else :utf8
  while encoding.first_char(reader.buffered()) is some((char, size)) {
    if not char.is_space() and char != byte_order_mark { return char == '{' }
    reader.skip(size)
    _ = reader.fill(4)
  }

  false
}
