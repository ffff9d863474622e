// A record is how a journal stores a number. It has two sealed copies, so one flipped bit leaves
// one of them whole, and a cut write can't leave a different number.

part proofs/record

import ./checksum { crc64 }
import ./device { Bit, Debris, Device, Sector, differs_only_in, is_unwritten, torn }
import ./flash { Interrupted, erased }

pub const seal_size = 16
pub const record_size = 2 * seal_size

// Returns the bytes to write.
pub fn record_of(value: u32) -> [u8; record_size] {
  claim result == seal(value) + seal(value)

  var record = [u8(0); record_size]
  sealed = seal(value)
  record[..seal_size].copy_from(sealed)
  record[seal_size..].copy_from(sealed)
  record
}

// Returns the value of the first copy that's whole.
pub fn read_record(edit device: Device, sector: Size, offset: Size) -> u32? fails Interrupted {
  require offset + record_size <= flash.sector_size
  proved require sector < flash.scratch_sector

  claim if device.is_accurate() { old device.is_accurate() }
  claim if device.is_accurate() and succeeds {
    result == record_in(device.contents[sector].bytes, offset)
  }

  var sealed = [erased; seal_size]
  device.read(sector, offset, edit sealed)
  if unseal(sealed) is some(value) { return value }
  device.read(sector, offset + seal_size, edit sealed)
  unseal(sealed)
}

// The same, but a copy may have one wrong bit.
pub fn read_mended_record(edit device: Device, sector: Size, offset: Size) -> u32?
    fails Interrupted {
  require offset + record_size <= flash.sector_size
  proved require sector < flash.scratch_sector

  claim if device.is_accurate() { old device.is_accurate() }
  claim if device.is_accurate() and succeeds {
    result == mended_record_in(device.contents[sector].bytes, offset)
  }

  var sealed = [erased; seal_size]
  device.read(sector, offset, edit sealed)
  if mend(sealed) is some(value) { return value }
  device.read(sector, offset + seal_size, edit sealed)
  mend(sealed)
}

// A seal is a value, its complement and their checksum. A cut write or erase usually leaves ones
// where there should be zeros, which the complement always shows. The checksum catches noise.
fn seal(value: u32) -> [u8; seal_size] {
  var sealed = [u8(0); seal_size]
  sealed.store_le32(0, value)
  sealed.store_le32(4, ~value)
  checksum = crc64(0, sealed[..8])
  sealed.store_le64(8, checksum)
  sealed
}

fn unseal(sealed: [u8; seal_size]) -> u32? {
  value = sealed.load_le32(0)
  if sealed == seal(value) { value } else { none }
}

// Unseals a copy that may have one wrong bit. That leaves either its value or its complement right.
fn mend(sealed: [u8; seal_size]) -> u32? {
  (value, other) = (sealed.load_le32(0), ~sealed.load_le32(4))
  if is_within_a_bit(sealed, seal(value)) { return value }
  if is_within_a_bit(sealed, seal(other)) { other } else { none }
}

fn is_within_a_bit(a: [u8; seal_size], b: [u8; seal_size]) -> Bool {
  (a.load_le64(0) ^ b.load_le64(0)).count_ones() + (a.load_le64(8) ^ b.load_le64(8)).count_ones()
    <= 1
}
