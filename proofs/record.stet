// What a record's bytes mean, and why neither a cut nor a flip can make them mislead.

part of record

pub spec fn record_in(bytes: flash.Buffer, at: Int) -> u32? {
  opaque

  require 0 <= at <= flash.sector_size - record_size

  seal_in(bytes, at) else seal_in(bytes, at + 16)
}

spec fn seal_in(bytes: flash.Buffer, at: Int) -> u32? {
  opaque

  require 0 <= at <= flash.sector_size - seal_size

  unseal(bytes[at..at + seal_size])
}

pub spec fn mended_record_in(bytes: flash.Buffer, at: Int) -> u32? {
  require 0 <= at <= flash.sector_size - record_size

  mended_seal_in(bytes, at) else mended_seal_in(bytes, at + 16)
}

spec fn mended_seal_in(bytes: flash.Buffer, at: Int) -> u32? {
  opaque

  require 0 <= at <= flash.sector_size - seal_size

  mend(bytes[at..at + seal_size])
}

pub spec fn with_record(
  sector: Sector,
  at: Int,
  value: u32,
  debris: Debris,
  is_cut: Bool,
) -> Sector {
  require 0 <= at <= flash.sector_size - record_size

  sector.with_bytes(
    at,
    if is_cut { torn(record_of(value), debris) } else { record_of(value) },
    is_cut,
  )
}

// It's unwritten, or both copies were written whole, or its write was cut and so it mustn't flip.
pub spec fn is_sturdy_record(sector: Sector, at: Int) -> Bool {
  opaque

  require 0 <= at <= flash.sector_size - record_size

  first = seal_in(sector.unflipped(), at)
  is_unwritten(sector, at, at + record_size)
    or (first is not none and first == seal_in(sector.unflipped(), at + seal_size))
    or every i in at..at + record_size { sector.was_cut[i] }
}

pub proof fn writing_a_record(sector: Sector, at: Int, value: u32, debris: Debris, is_cut: Bool) {
  spec now = with_record(sector, at, value, debris, is_cut)

  require 0 <= at <= flash.sector_size - record_size

  claim record_in(now.bytes, at) == value or (is_cut and record_in(now.bytes, at) is none)
  claim is_sturdy_record(now, at)
  claim differs_only_in(at, at + record_size, sector, now)

  if is_cut {
    reading_a_torn_seal(now.bytes, at, value, debris.write_misses[..seal_size])
    reading_a_torn_seal(
      now.bytes,
      at + seal_size,
      value,
      debris.write_misses[seal_size..record_size],
    )
  } else {
    reading_a_whole_seal(now.bytes, at, value)
  }
}

proof fn reading_a_whole_seal(bytes: flash.Buffer, at: Int, value: u32) {
  require 0 <= at <= flash.sector_size - seal_size and bytes[at..at + seal_size] == seal(value)

  claim seal_in(bytes, at) == value

  a_whole_record_reads_back(value)
}

proof fn reading_a_torn_seal(bytes: flash.Buffer, at: Int, value: u32, misses: [u8; seal_size]) {
  require 0 <= at <= flash.sector_size - seal_size
  require every i in 0..seal_size { bytes[at + i] == (seal(value)[i] | misses[i]) }

  claim seal_in(bytes, at) is none or seal_in(bytes, at) == value

  // A cut write loses no ones, in the value or in its complement.
  left = bytes[at..at + seal_size]
  tearing_keeps_ones(seal(value), misses, left, 0)  // The value.
  tearing_keeps_ones(seal(value), misses, left, 4)  // The complement.
  a_torn_record_never_misleads(value, left)         // So the two only match if both are right.
}

proof fn tearing_keeps_ones(
  sealed: [u8; seal_size],
  misses: [u8; seal_size],
  left: [u8; seal_size],
  at: Int,
) {
  require 0 <= at <= 4 and every i in 0..seal_size { left[i] == (sealed[i] | misses[i]) }

  claim (left.load_le32(at) & sealed.load_le32(at)) == sealed.load_le32(at)
}

proof fn a_whole_record_reads_back(value: u32) { claim unseal(seal(value)) == value }

// A seal that has only gained ones, or never got all its zeros, can't pass for another value.
proof fn a_torn_record_never_misleads(value: u32, torn: [u8; seal_size]) {
  require (torn.load_le32(0) & value) == value
  require (torn.load_le32(4) & ~value) == ~value

  claim unseal(torn) is none or unseal(torn) == value
}

pub proof fn a_flip_changes_no_record(was: Sector, bit: Bit, at: Int) {
  spec now = was.flipped(bit)

  require 0 <= at <= flash.sector_size - record_size and at <= bit.at < at + record_size
  require is_sturdy_record(was, at) and was.may_flip(bit)

  claim is_sturdy_record(now, at) and record_in(now.bytes, at) == record_in(was.bytes, at)

  device.a_flip_is_remembered(was, bit)
  if is_unwritten(was, at, at + record_size) {
    unwritten_has_no_record(was, at)  // There's no record before the flip, and none after it.
    unwritten_has_no_record(now, at)
  } else {
    one_copy_is_enough(was, at)
    one_copy_is_enough(now, at)  // It reads as it was written, both before the flip and after.
  }
}

pub proof fn unwritten_has_no_record(sector: Sector, at: Int) {
  require 0 <= at <= flash.sector_size - record_size and is_unwritten(sector, at, at + record_size)

  claim record_in(sector.bytes, at) is none

  // One flipped bit can't make a complement out of erased bytes.
  a_seal_has_its_complement(sector.bytes, at)
  a_seal_has_its_complement(sector.bytes, at + seal_size)  // The second copy.
}

proof fn one_copy_is_enough(sector: Sector, at: Int) {
  spec value = seal_in(sector.unflipped(), at)

  require 0 <= at <= flash.sector_size - record_size
  require value is not none and value == seal_in(sector.unflipped(), at + seal_size)

  claim record_in(sector.bytes, at) == value

  if sector.wrong_bit is some(bit) and at <= bit.at < at + seal_size {
    // The first copy still has its value or its complement, so it can't pass for another.
    a_seal_has_its_complement(sector.bytes, at)
    a_seal_has_its_complement(sector.unflipped(), at)
  }
}

proof fn a_seal_has_its_complement(bytes: flash.Buffer, at: Int) {
  require 0 <= at <= flash.sector_size - seal_size

  claim if seal_in(bytes, at) is some(value) {
    bytes.load_le32(at) == value and bytes.load_le32(at + 4) == ~value
  }
}
