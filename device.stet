// The installer's way to the Flash port, with a picture of the chip for claims to talk about.
//
// This file is all that the proofs assume of the chip. The picture is proof-only, so it takes no
// memory, and code can't read it. So what's proved for a picture that starts out true holds of a
// real call too, which starts with none.

import ./flash { Buffer, Flash, Interrupted, Layout, SectorCount, Slot }
import ./flash { erased, max_slot_sectors, scratch_sector, sector_size }

pub const max_sectors = scratch_sector + 1 + 2 * max_slot_sectors

// A sector whose last erase was cut short can't be written to, even if it looks blank.
pub data Sector { bytes: Buffer, is_half_erased: Bool }

pub type Contents = [Sector; max_sectors]

// What a power cut will do, if one comes: the bytes that an erase leaves, and the bits that a write
// fails to clear. Claims hold for every such value.
pub data Debris { erase_leaves: Buffer, write_misses: Buffer }

pub type Device {
  pub readonly contents: ProofOnly<Contents>,
  pub readonly debris: ProofOnly<Debris>,
  // This turns false for good if a read disagrees with `contents`, as when a bit flips by itself.
  pub readonly is_accurate: ProofOnly<Bool>,
}

pub fn Device.unknown() -> Device {
  claim not result.is_accurate

  Device {
    contents: proof_only([blank_sector(); max_sectors]),
    debris: proof_only(Debris { erase_leaves: [0; sector_size], write_misses: [0; sector_size] }),
    is_accurate: proof_only(false),
  }
}

pub fn Device.read(edit self, sector: Size, offset: Size, edit out: [u8]) fails Interrupted {
  require offset + out.size <= sector_size
  proved require sector < max_sectors

  claim if @is_accurate { old @is_accurate }
  claim if @is_accurate and succeeds { out == @contents[sector].bytes[offset..offset + out.size] }

  Flash.read(sector, offset, edit out)
  spec expected = @contents[sector].bytes[offset..offset + out.size]
  @is_accurate = proof_only(@is_accurate and out == expected)
}

pub spec fn blank_sector() -> Sector {
  Sector { bytes: [erased; sector_size], is_half_erased: false }
}

// What's in a slot's first `count` sectors.
pub spec fn slot_sectors(
  contents: Contents,
  layout: Layout,
  slot: Slot,
  count: SectorCount,
) -> [Buffer] {
  claim result.size == count
  claim every i in 0..count { result[i] == contents[layout.sector(slot, 0) + i].bytes }

  range_list(0, count).map(i => contents[layout.sector(slot, 0) + i].bytes)
}

pub spec fn joined(sectors: [Buffer]) -> [u8] {
  claim result.size == sectors.size * sector_size

  range_list(0, sectors.size * sector_size).map(at => sectors[at / sector_size][at % sector_size])
}

pub spec fn slot_bytes(contents: Contents, layout: Layout, slot: Slot) -> [u8] {
  joined(slot_sectors(contents, layout, slot, layout.slot_sectors))
}
