// The installer's way to the Flash port, with a picture of the chip for claims to talk about.
//
// All that the proofs assume of the chip is this file, and that neither `journal.forges_a_journal`
// nor `journal.completes_a_forgery` ever happens. The picture is proof-only: it takes no memory,
// and code can't read it. So what's proved for a picture that starts out true holds of a real call
// too, which starts with none.

part proofs/device

import ./flash { Buffer, Flash, Interrupted, Layout, SectorCount, Slot }
import ./flash { erased, max_slot_sectors, scratch_sector, sector_size }

pub const max_sectors = scratch_sector + 1 + 2 * max_slot_sectors

pub data Sector {
  bytes: Buffer,
  // A sector whose last erase was cut short can't be written to, even if it looks blank.
  is_half_erased: Bool,
  // Whether each byte's last write was cut short.
  was_cut: [Bool; sector_size],
  // The bit that has flipped since it was last erased or written, if any has.
  wrong_bit: Bit?,
}

// One bit of a sector.
pub data Bit { at: Int, mask: u8 }
  where 0 <= at < sector_size and mask is 1 | 2 | 4 | 8 | 16 | 32 | 64 | 128

pub type Contents = [Sector; max_sectors]

// What a power cut will do, if one comes: the bytes that an erase leaves, and the bits that a write
// fails to clear. Claims hold for every such value.
pub data Debris { erase_leaves: Buffer, write_misses: Buffer }

// A count that can't overflow, since a spec's numbers are exact.
pub spec data Tally { count: Int } where count >= 0

// It can't be copied, since the picture would miss whatever was written or erased through the copy.
pub unique type Device {
  pub readonly contents: ProofOnly<Contents>,
  pub readonly debris: ProofOnly<Debris>,
  // How many reads have disagreed with `contents`, as when a bit flips by itself.
  pub readonly wrong_reads: ProofOnly<Tally>,
}

pub fn Device.new(
  contents: ProofOnly<Contents>,
  debris: ProofOnly<Debris>,
  wrong_reads: ProofOnly<Tally>,
) -> Device {
  Device { contents, debris, wrong_reads }
}

// No read has disagreed with the picture. Once this is false, it stays so.
pub spec fn Device.is_accurate(self) -> Bool { @wrong_reads.count == 0 }

// A real call's picture is made up, so it counts as wrong from the start.
pub fn Device.unknown() -> Device {
  claim not result.is_accurate()

  spec debris = Debris { erase_leaves: [0; sector_size], write_misses: [0; sector_size] }
  Device(
    proof_only([blank_sector(); max_sectors]),
    proof_only(debris),
    proof_only(Tally { count: 1 }),
  )
}

pub fn Device.read(edit self, sector: Size, offset: Size, edit out: [u8]) fails Interrupted {
  spec expected = (old @contents)[sector].bytes[offset..offset + (old out).size]

  require offset + out.size <= sector_size
  proved require sector < max_sectors

  claim Flash.read.calls.size == 1 and Flash.read(sector, offset, _) called
  claim fails == Flash.read failed _
  claim @wrong_reads.count == (old @wrong_reads).count + Int(succeeds and out != expected)

  Flash.read(sector, offset, edit out)
  @wrong_reads = proof_only(Tally { count: @wrong_reads.count + Int(out != expected) })
}

pub fn Device.write(edit self, sector: Size, offset: Size, bytes: [u8]) fails Interrupted {
  require offset + bytes.size <= sector_size
  proved require sector < max_sectors

  // Nothing is written to flash that hasn't been properly erased.
  proved require if @is_accurate() { @contents[sector].is_writable(offset, offset + bytes.size) }

  claim Flash.write.calls.size == 1 and Flash.write(sector, offset, bytes) called
  claim fails == Flash.write failed _
  claim @contents == (old @contents).with_item_at(
    sector,
    (old @contents)[sector].with_bytes(
      offset,
      if succeeds { bytes } else { torn(bytes, @debris) },
      is_cut: fails,
    ),
  )

  spec was = @contents
  spec cut = was[sector].with_bytes(offset, torn(bytes, @debris), is_cut: true)
  @contents = proof_only(was.with_item_at(sector, cut))
  Flash.write(sector, offset, bytes)
  @contents =
    proof_only(was.with_item_at(sector, was[sector].with_bytes(offset, bytes, is_cut: false)))
}

pub fn Device.erase(edit self, sector: Size) fails Interrupted {
  spec half_erased = Sector {
    ..blank_sector(),
    bytes: (old @debris).erase_leaves,
    is_half_erased: true,
  }

  proved require sector < max_sectors

  claim Flash.erase.calls.size == 1 and Flash.erase(sector) called
  claim fails == Flash.erase failed _
  claim @contents
    == (old @contents).with_item_at(sector, if succeeds { blank_sector() } else { half_erased })

  spec was = @contents
  @contents = proof_only(was.with_item_at(sector, half_erased))
  Flash.erase(sector)
  @contents = proof_only(was.with_item_at(sector, blank_sector()))
}

// What's left of a write that's cut short.
pub spec fn torn(bytes: [u8], debris: Debris) -> [u8] {
  require bytes.size <= sector_size

  range_list(0, bytes.size).map(at => bytes[at] | debris.write_misses[at])
}

pub spec fn Sector.is_writable(self, from: Int, to: Int) -> Bool {
  require 0 <= from <= to <= sector_size

  not @is_half_erased and every at in from..to { @bytes[at] == erased }
}

pub spec fn Sector.with_bytes(self, offset: Int, bytes: [u8], is_cut: Bool) -> Sector {
  require 0 <= offset and offset + bytes.size <= sector_size

  claim result.is_half_erased == @is_half_erased
  claim every at in 0..sector_size {
    result.bytes[at]
      == if offset <= at < offset + bytes.size { bytes[at - offset] } else { @bytes[at] }
  }

  claim every at in 0..sector_size {
    result.was_cut[at] == if offset <= at < offset + bytes.size { is_cut } else { @was_cut[at] }
  }

  end = offset + bytes.size
  Sector {
    ..self,
    bytes: @bytes[..offset] + bytes + @bytes[end..],
    was_cut: @was_cut[..offset] + bytes.map(_ => is_cut) + @was_cut[end..],
    wrong_bit: if @wrong_bit is some(bit) and offset <= bit.at < end { none } else { @wrong_bit },
  }
}

// The flips that the proofs cover in a journal: one bit goes wrong, or the wrong one comes right.
// It can't be in a byte whose write was cut, and nor can it flip back next to one.
pub spec fn Sector.may_flip(self, bit: Bit) -> Bool {
  if @was_cut[bit.at] { return false }
  wrong = @wrong_bit else return true
  bit == wrong and @was_cut.get(bit.at - 1) != true and @was_cut.get(bit.at + 1) != true
}

pub spec fn Sector.flipped(self, bit: Bit) -> Sector {
  Sector {
    ..self,
    bytes: @bytes.with_item_at(bit.at, @bytes[bit.at] ^ bit.mask),
    wrong_bit: if @wrong_bit == bit { none } else { bit },
  }
}

// What its bytes would be if no bit had flipped.
pub spec fn Sector.unflipped(self) -> Buffer {
  opaque

  claim every at in 0..sector_size {
    result[at]
      == if @wrong_bit is some(bit) and bit.at == at { @bytes[at] ^ bit.mask } else { @bytes[at] }
  }

  if @wrong_bit is some(bit) { @flipped(bit).bytes } else { @bytes }
}

pub spec fn changes_only(sector: Int, was: Contents, now: Contents) -> Bool {
  every other in 0..max_sectors { other == sector or now[other] == was[other] }
}

pub spec fn blank_sector() -> Sector {
  Sector {
    bytes: [erased; sector_size],
    is_half_erased: false,
    was_cut: [false; sector_size],
    wrong_bit: none,
  }
}

// What's in a slot's first `count` sectors.
pub spec fn slot_sectors(
  contents: Contents,
  layout: Layout,
  slot: Slot,
  count: SectorCount,
) -> [Buffer] {
  claim result.size == count
  claim every i in 0..count { result[i] == contents[layout.sector(slot, 0) + i].bytes }

  range_list(0, count).map(i => contents[layout.sector(slot, 0) + i].bytes)
}

pub spec fn joined(sectors: [Buffer]) -> [u8] {
  claim result.size == sectors.size * sector_size

  range_list(0, sectors.size * sector_size).map(at => sectors[at / sector_size][at % sector_size])
}

pub spec fn slot_bytes(contents: Contents, layout: Layout, slot: Slot) -> [u8] {
  joined(slot_sectors(contents, layout, slot, layout.slot_sectors))
}
