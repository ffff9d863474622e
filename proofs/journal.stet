// What a journal's bytes mean, and the lemmas on how each write changes that.

part of journal

// This follows the table at the top of journal.stet.
pub spec fn entries_in(sector: Sector) -> Entries {
  opaque

  claim result.install_steps.size == max_slot_sectors
    and result.revert_steps.size == max_slot_sectors
  claim result.status != :idle

  Entries {
    generation: record_in(sector.bytes, 0),
    request: request_in(sector.bytes),
    status: status_in(sector.bytes),
    install_steps: steps_in(sector.bytes, 112),
    revert_steps: steps_in(sector.bytes, 112 + 6 * max_slot_sectors),
    is_half_erased: sector.is_half_erased,
  }
}

spec fn record_in(bytes: flash.Buffer, at: Int) -> u32? {
  opaque

  require 0 <= at <= flash.sector_size - record_size

  seal_in(bytes, at) else seal_in(bytes, at + 16)
}

spec fn seal_in(bytes: flash.Buffer, at: Int) -> u32? {
  opaque

  require 0 <= at <= flash.sector_size - seal_size

  unseal(bytes[at..at + seal_size])
}

spec fn request_in(bytes: flash.Buffer) -> Request? {
  value = Int(try (record_in(bytes, 32) else record_in(bytes, 64)))
  (new_sectors, old_sectors) = (value % 0x1_0000, value / 0x1_0000)
  if max(new_sectors, old_sectors) > max_slot_sectors { return none }
  Request { new_sectors, old_sectors }
}

// At least two bits are zero, in the two bytes from `at`.
spec fn has_mark(bytes: flash.Buffer, at: Int) -> Bool {
  require 0 <= at <= flash.sector_size - 2

  is_mark(bytes[at], bytes[at + 1])
}

spec fn is_mark(first: u8, second: u8) -> Bool {
  opaque

  (first != erased and second != erased) or has_two_zeros(first) or has_two_zeros(second)
}

spec fn has_two_zeros(byte: u8) -> Bool {
  byte is not (0xff | 0xfe | 0xfd | 0xfb | 0xf7 | 0xef | 0xdf | 0xbf | 0x7f)
}

spec fn status_in(bytes: flash.Buffer) -> Status {
  if has_mark(bytes, place_of(:stranded)) { return :stranded }
  if has_mark(bytes, place_of(:reverted)) { return :reverted }
  if has_mark(bytes, place_of(:confirmed)) { return :confirmed }
  if has_mark(bytes, place_of(:refused)) { return :refused }
  if has_mark(bytes, place_of(:restoring)) { return :restoring }
  if has_mark(bytes, place_of(:reverting)) { return :reverting }
  if has_mark(bytes, place_of(:on_trial)) { return :on_trial }
  if has_mark(bytes, place_of(:installing)) { :installing } else { :staged }
}

spec fn place_of(status: Status) -> Int {
  match status {
    :idle | :staged | :installing => 96
    :on_trial => 98
    :reverting => 100
    :restoring => 102
    :refused => 104
    :confirmed => 106
    :reverted => 108
    :stranded => 110
  }
}

spec fn steps_in(bytes: flash.Buffer, from: Int) -> [Int] {
  opaque

  require 0 <= from <= flash.sector_size - 6 * max_slot_sectors

  claim result.size == max_slot_sectors
  claim every i in 0..max_slot_sectors { result[i] == count_marks(bytes, from + 6 * i) }

  range_list(0, max_slot_sectors).map(i => count_marks(bytes, from + 6 * i))
}

spec fn count_marks(bytes: flash.Buffer, at: Int) -> Int {
  require 0 <= at <= flash.sector_size - 6

  match (has_mark(bytes, at), has_mark(bytes, at + 2), has_mark(bytes, at + 4)) {
    (false, false, false) => 0
    (true, false, false) => 1
    (true, true, false) => 2
    (true, true, true) => 3
    else => -1
  }
}

// The journal that counts, which is one that the other doesn't follow.
pub spec fn latest_in(contents: Contents) -> Journal? {
  (even, odd) = (entries_in(contents[0]).generation, entries_in(contents[1]).generation)
  if even is some(generation) and odd != generation +% 1 { return Journal { generation } }
  Journal { generation: try odd }
}

pub spec fn successor(latest: Journal?) -> Journal {
  Journal { generation: if latest is some(last) { last.generation +% 1 } else { 0 } }
}

// Each journal is in its own sector, and if there are two, one follows the other.
pub spec fn journals_take_turns(contents: Contents) -> Bool {
  match (entries_in(contents[0]).generation, entries_in(contents[1]).generation) {
    (some(even), some(odd)) => even % 2 == 0 and (odd == even +% 1 or even == odd +% 1)
    (some(even), none) => even % 2 == 0
    (none, some(odd)) => odd % 2 == 1
    (none, none) => true
  }
}

// A cut erase of the out-of-date journal would leave a valid record that wasn't there before. The
// proofs assume that it doesn't. For random bytes, the odds are 1 in 2^96.
pub spec fn forges_a_journal(debris: Debris, contents: Contents) -> Bool {
  record_in(debris.erase_leaves, 0) is some(generation)
    and successor(latest_in(contents)).entries(contents).generation != generation
}

// The same goes for a flip in what such an erase has left, which is `now` after the flip.
pub spec fn completes_a_forgery(now: Sector, contents: Contents) -> Bool {
  now.is_half_erased
    and entries_in(now).generation is some(generation)
    and latest_in(contents) != successor(Journal { generation })
}

// It has nothing but its generation.
pub spec fn Journal.is_fresh(self, contents: Contents) -> Bool {
  contents[@sector()].is_writable(request_at, flash.sector_size)
}

pub spec fn has_no_marks(steps: [Int]) -> Bool {
  every count in steps { count == 0 }
}

pub proof fn a_fresh_journal_is_empty(journal: Journal, contents: Contents) {
  spec entries = journal.entries(contents)

  require journal.is_fresh(contents)

  claim entries.request is none and entries.status == :staged and not entries.is_half_erased
  claim has_no_marks(entries.install_steps) and has_no_marks(entries.revert_steps)
}

pub proof fn blank_has_no_record(sector: Sector, at: Int) {
  require 0 <= at <= spare_request_at and sector.is_writable(at, at + record_size)

  claim record_in(sector.bytes, at) is none
}

proof fn writing_a_record(sector: Sector, at: Int, value: u32, debris: Debris) {
  spec whole = sector.with_bytes(at, record_of(value), is_cut: false)
  spec cut = sector.with_bytes(at, torn(record_of(value), debris), is_cut: true)

  require 0 <= at <= spare_request_at

  claim record_in(whole.bytes, at) == value
  claim record_in(cut.bytes, at) is none or record_in(cut.bytes, at) == value

  left = torn(seal(value), debris)
  a_whole_record_reads_back(value)

  // A cut write loses no ones, in the value or in its complement.
  tearing_keeps_ones(seal(value), debris, 0)
  tearing_keeps_ones(seal(value), debris, 4)  // The complement.
  a_torn_record_never_misleads(value, left)
}

proof fn tearing_keeps_ones(record: [u8; seal_size], debris: Debris, at: Int) {
  require 0 <= at <= 4

  claim (torn(record, debris).load_le32(at) & record.load_le32(at)) == record.load_le32(at)
}

proof fn writing_a_request(sector: Sector, at: Int, request: Request, value: u32, debris: Debris) {
  spec was = entries_in(sector)
  spec whole = sector.with_bytes(at, record_of(value), is_cut: false)
  spec cut = sector.with_bytes(at, torn(record_of(value), debris), is_cut: true)

  require sector.is_writable(request_at, flash.sector_size)
  require at == request_at or at == spare_request_at
  require value == request.new_sectors + request.old_sectors * 0x1_0000

  claim entries_in(whole) == Entries { ..was, request }
  claim entries_in(cut) == Entries { ..was, request } or entries_in(cut) == was

  writing_a_record(sector, at, value, debris)
  blank_has_no_record(sector, request_at)
  blank_has_no_record(sector, spare_request_at)
}

// All that has happened is a write to the mark at `at`, whole or cut.
spec fn is_marking(was: Sector, now: Sector, at: Int) -> Bool {
  now.is_half_erased == was.is_half_erased
    and every i in 0..flash.sector_size { at <= i < at + 2 or now.bytes[i] == was.bytes[i] }
}

proof fn marking_a_status(sector: Sector, status: Status) {
  spec was = entries_in(sector)
  spec at = place_of(status)

  require Int(was.status) < Int(status)

  claim not has_mark(sector.bytes, at)
  claim every now: Sector {
    if is_marking(sector, now, at) {
      entries_in(now) == if has_mark(now.bytes, at) { Entries { ..was, status } } else { was }
    }
  }
}

proof fn marking_a_step(sector: Sector, direction: Direction, index: SectorCount, step: Step) {
  spec was = entries_in(sector)
  spec at = step_offset(direction, index, step)

  require index < max_slot_sectors and was.steps(direction)[index] == Int(step)

  claim not has_mark(sector.bytes, at)
  claim every now: Sector {
    if is_marking(sector, now, at) {
      entries_in(now)
        == if has_mark(now.bytes, at) {
          was.with_steps(direction, was.steps(direction).with_item_at(index, Int(step) + 1))
        } else {
          was
        }
    }
  }
}
