// Passes bytes to a caller's function in pieces, and keeps their checksum.

import crc

// A writer holds bytes back until it has this many.
const piece_size = 1 << 16

pub type Writer { waiting: List<u8> = [], checksum: u32 = 0 }

pub fn Writer.new() -> Writer { Writer {} }

pub fn Writer.add<E>(edit self, bytes: [u8], write: fn([u8]) fails E) fails E {
  @checksum = crc.crc32(@checksum, bytes)
  @waiting.extend(bytes)
  if @waiting.size >= piece_size { @flush(write) }
}

// A checksum is left out of the later ones. Any bytes followed by their own CRC have the same CRC,
// so a later one would otherwise say nothing about them.
pub fn Writer.add_checksum(edit self) { @waiting.put_le32(@checksum) }

pub fn Writer.flush<E>(edit self, write: fn([u8]) fails E) fails E {
  write(@waiting)
  @waiting.clear()
}
