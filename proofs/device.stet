// Terms for a sector's bytes, which the proofs of records and of marks share. They assume nothing.

part of device

// These bytes are erased, but for a bit that may have flipped.
pub spec fn is_unwritten(sector: Sector, from: Int, to: Int) -> Bool {
  require 0 <= from <= to <= sector_size

  every at in from..to { sector.unflipped()[at] == erased }
}

pub spec fn differs_only_in(from: Int, to: Int, was: Sector, now: Sector) -> Bool {
  now.is_half_erased == was.is_half_erased and every at in 0..sector_size {
    from <= at < to
      or (now.bytes[at] == was.bytes[at]
        and now.unflipped()[at] == was.unflipped()[at]
        and now.was_cut[at] == was.was_cut[at])
  }
}

pub proof fn a_flip_is_remembered(was: Sector, bit: Bit) {
  require was.may_flip(bit)

  claim was.flipped(bit).unflipped() == was.unflipped()
}
