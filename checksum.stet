// The checksum of images and of the journal's records, which is xz's CRC-64.

import crc

const tables = crc.Crc64.of(0xc96c_5795_d787_0f42)

// Returns the checksum of some earlier bytes followed by `bytes`. That of no bytes is 0.
//
// `crc.crc64` gives the same answers, but takes more than a sector of stack for itself.
pub fn crc64(earlier: u64, bytes: [u8]) -> u64 {
  claim result == crc.crc64_of(earlier, bytes)

  ~tables.update_raw(~earlier, bytes)
}

pub proof fn pieces_add_up(first: [u8], second: [u8]) {
  decreases second.size
  claim crc.crc64_of(crc.crc64_of(0, first), second) == crc.crc64_of(0, first + second)

  if second.size > 0 { pieces_add_up(first, second[..second.size - 1]) }
}
