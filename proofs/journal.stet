// What a journal's bytes mean, and the lemmas on how each write changes that.

part of journal

// This follows the table at the top of journal.stet.
pub spec fn entries_in(sector: Sector) -> Entries {
  opaque

  claim result.install_steps.size == max_slot_sectors
    and result.revert_steps.size == max_slot_sectors
  claim result.status != :idle and 0 <= result.filled_sectors <= max_slot_sectors

  Entries {
    generation: record_in(sector.bytes, 0),
    request: request_in(sector.bytes),
    status: status_in(sector.bytes),
    install_steps: steps_in(sector.bytes, 112),
    revert_steps: steps_in(sector.bytes, 112 + 6 * max_slot_sectors),
    filled_sectors: last_filled(sector.bytes, max_slot_sectors),
    is_discarded: has_mark(sector.bytes, 4088),
    is_sturdy: is_sturdy(sector),
  }
}

spec fn request_in(bytes: flash.Buffer) -> Request? {
  value = Int(try (record_in(bytes, 32) else record_in(bytes, 64) else mended_request_in(bytes)))
  (new_sectors, old_sectors) = (value % 0x1_0000, value / 0x1_0000)
  if max(new_sectors, old_sectors) > max_slot_sectors { return none }
  Request { new_sectors, old_sectors }
}

spec fn mended_request_in(bytes: flash.Buffer) -> u32? {
  if not has_mark(bytes, place_of(:installing)) { return none }
  mended_record_in(bytes, 32)
}

// At least two bits are zero, in the two bytes from `at`.
spec fn has_mark(bytes: flash.Buffer, at: Int) -> Bool {
  require 0 <= at <= flash.sector_size - 2

  is_mark(bytes[at], bytes[at + 1])
}

spec fn is_mark(first: u8, second: u8) -> Bool {
  opaque

  (first != erased and second != erased) or has_two_zeros(first) or has_two_zeros(second)
}

spec fn has_two_zeros(byte: u8) -> Bool {
  byte is not (0xff | 0xfe | 0xfd | 0xfb | 0xf7 | 0xef | 0xdf | 0xbf | 0x7f)
}

// `Journal.status` gives the reasons for this order. The two stay apart, so that one slip can't
// change both.
spec fn status_in(bytes: flash.Buffer) -> Status {
  is_reverting = has_mark(bytes, place_of(:reverting))
  if has_mark(bytes, place_of(:stranded)) { return :stranded }
  if has_mark(bytes, place_of(:restoring)) { return :restoring }
  if has_mark(bytes, place_of(:reverted)) { return :reverted }
  if has_mark(bytes, place_of(:confirmed)) and not (is_reverting and has_begun(bytes, :revert)) {
    return :confirmed
  }

  if has_mark(bytes, place_of(:refused)) { return :refused }
  if is_reverting or has_begun(bytes, :revert) { return :reverting }
  if has_mark(bytes, place_of(:on_trial)) { return :on_trial }
  if has_mark(bytes, place_of(:installing)) or has_begun(bytes, :install) { return :installing }
  :staged
}

spec fn has_begun(bytes: flash.Buffer, direction: Direction) -> Bool {
  opaque

  any index in 0..max_slot_sectors { has_first_mark(bytes, direction, index) }
}

spec fn has_first_mark(bytes: flash.Buffer, direction: Direction, index: Int) -> Bool {
  require 0 <= index < max_slot_sectors

  from = if direction == :install { 112 } else { 112 + 6 * max_slot_sectors }
  has_mark(bytes, from + 6 * index)
}

spec fn place_of(status: Status) -> Int {
  match status {
    :idle | :staged | :installing => 96
    :on_trial => 98
    :reverting => 100
    :restoring => 102
    :refused => 104
    :confirmed => 106
    :reverted => 108
    :stranded => 110
  }
}

spec fn steps_in(bytes: flash.Buffer, from: Int) -> [Int] {
  opaque

  require 0 <= from <= flash.sector_size - 6 * max_slot_sectors

  claim result.size == max_slot_sectors
  claim every i in 0..max_slot_sectors { result[i] == count_marks(bytes, from + 6 * i) }

  range_list(0, max_slot_sectors).map(i => count_marks(bytes, from + 6 * i))
}

spec fn count_marks(bytes: flash.Buffer, at: Int) -> Int {
  require 0 <= at <= flash.sector_size - 6

  match (has_mark(bytes, at), has_mark(bytes, at + 2), has_mark(bytes, at + 4)) {
    (false, false, false) => 0
    (true, false, false) => 1
    (true, true, false) => 2
    (true, true, true) => 3
    else => -1
  }
}

// The most sectors, up to `limit`, that a mark says are filled.
spec fn last_filled(bytes: flash.Buffer, limit: Int) -> Int {
  opaque

  require 0 <= limit <= max_slot_sectors

  claim result == 0 or (0 < result <= limit and has_filled_mark(bytes, result))
  claim every later in result + 1..limit + 1 { not has_filled_mark(bytes, later) }

  if limit == 0 or has_filled_mark(bytes, limit) { limit } else { last_filled(bytes, limit - 1) }
}

spec fn has_filled_mark(bytes: flash.Buffer, sectors: Int) -> Bool {
  require 0 < sectors <= max_slot_sectors

  has_mark(bytes, 3520 + 2 * (sectors - 1))
}

// The journal that counts, which is one that the other doesn't follow.
pub spec fn latest_in(contents: Contents) -> Journal? {
  (even, odd) = (entries_in(contents[0]).generation, entries_in(contents[1]).generation)
  if even is some(generation) and odd != generation +% 1 { return Journal { generation } }
  Journal { generation: try odd }
}

pub spec fn successor(latest: Journal?) -> Journal {
  Journal { generation: if latest is some(last) { last.generation +% 1 } else { 0 } }
}

// Only the journal that's out of date may be half erased.
pub spec fn journals_are_sound(contents: Contents) -> Bool {
  journals_take_turns(contents)
    and (contents[0].is_half_erased or entries_in(contents[0]).is_sturdy)
    and (contents[1].is_half_erased or entries_in(contents[1]).is_sturdy)
    and if latest_in(contents) is some(latest) { latest.entries(contents).is_sturdy }
}

// Each journal is in its own sector, and if there are two, one follows the other.
spec fn journals_take_turns(contents: Contents) -> Bool {
  match (entries_in(contents[0]).generation, entries_in(contents[1]).generation) {
    (some(even), some(odd)) => even % 2 == 0 and (odd == even +% 1 or even == odd +% 1)
    (some(even), none) => even % 2 == 0
    (none, some(odd)) => odd % 2 == 1
    (none, none) => true
  }
}

// A cut erase of the out-of-date journal would leave a valid record that wasn't there before. The
// proofs assume that it doesn't. Random bytes make a whole seal once in 2^96 tries, and either of a
// record's two will do, so the odds are 1 in 2^95.
pub spec fn forges_a_journal(debris: Debris, contents: Contents) -> Bool {
  record_in(debris.erase_leaves, 0) is some(generation)
    and successor(latest_in(contents)).entries(contents).generation != generation
}

// The same goes for a flip in what such an erase has left, which is `now` after the flip.
pub spec fn completes_a_forgery(now: Sector, contents: Contents) -> Bool {
  now.is_half_erased
    and entries_in(now).generation is some(generation)
    and latest_in(contents) != successor(Journal { generation })
}

// It has nothing but its generation, and its download's progress.
pub spec fn Journal.is_fresh(self, contents: Contents) -> Bool { is_fresh(contents[@sector()]) }

spec fn is_fresh(sector: Sector) -> Bool {
  entries_in(sector).is_sturdy and is_unwritten(sector, request_at, filled_at)
}

pub spec fn Journal.has_filled(self, contents: Contents, sectors: Int) -> Bool {
  @entries(contents).filled_sectors == sectors and not @entries(contents).is_discarded
}

pub spec fn Journal.adds_only_progress(self, was: Contents, now: Contents) -> Bool {
  differs_only_in(filled_at, flash.sector_size, was[@sector()], now[@sector()])
}

pub spec fn has_no_marks(steps: [Int]) -> Bool {
  every count in steps { count == 0 }
}

pub proof fn a_fresh_journal_is_empty(journal: Journal, contents: Contents) {
  spec entries = journal.entries(contents)

  require journal.is_fresh(contents)

  claim entries.request is none and entries.status == :staged and entries.is_sturdy
  claim has_no_marks(entries.install_steps) and has_no_marks(entries.revert_steps)

  sector = contents[journal.sector()]
  record.unwritten_has_no_record(sector, request_at)
  record.unwritten_has_no_record(sector, spare_request_at)  // A request could be in either place.
  prove every at in milestones_at..filled_at - 1 { not has_mark(sector.bytes, at) } by {
    a_sure_mark_reads_as_written(sector, at)
  }
}

pub proof fn a_blank_sector_has_no_journal() {
  claim entries_in(blank_sector()).generation is none and entries_in(blank_sector()).is_sturdy
  claim entries_in(blank_sector()).filled_sectors == 0
    and not entries_in(blank_sector()).is_discarded

  record.unwritten_has_no_record(blank_sector(), generation_at)
  prove is_sturdy(blank_sector())
}

proof fn writing_a_generation(sector: Sector, generation: u32, debris: Debris, is_cut: Bool) {
  spec now = with_record(sector, generation_at, generation, debris, is_cut)

  require is_fresh(sector)

  claim is_fresh(now)
  claim entries_in(now).filled_sectors == entries_in(sector).filled_sectors
  claim entries_in(now).is_discarded == entries_in(sector).is_discarded
  claim entries_in(now).generation == generation or (is_cut and entries_in(now).generation is none)

  record.writing_a_record(sector, generation_at, generation, debris, is_cut)
  other_entries_stay(generation_at, record_size, sector, now)
  prove is_sturdy(now)
}

proof fn starting_a_journal(was: Contents) {
  spec next = successor(latest_in(was))

  require journals_are_sound(was)

  claim every now: Contents {
    entries = next.entries(now)
    if changes_only(next.sector(), was, now) {
      if entries.generation == next.generation and entries.is_sturdy {
        journals_are_sound(now) and latest_in(now) == next
      } else if (entries.generation is none or entries.generation == next.entries(was).generation)
          and (entries.is_sturdy or now[next.sector()].is_half_erased) {
        journals_are_sound(now) and latest_in(now) == latest_in(was)
      }
    }
  }
}

// One wrong bit can't be in both of a request's places.
proof fn a_request_has_room(sector: Sector) {
  require is_fresh(sector)

  claim sector.is_writable(request_at, spare_request_at)
    or sector.is_writable(spare_request_at, milestones_at)
}

proof fn writing_a_request(sector: Sector, at: Int, request: Request, value: u32, debris: Debris) {
  spec was = entries_in(sector)

  require is_fresh(sector) and (at == request_at or at == spare_request_at)
  require value == request.new_sectors + request.old_sectors * 0x1_0000

  claim every is_cut: Bool {
    now = entries_in(with_record(sector, at, value, debris, is_cut))
    now == Entries { ..was, request } or (is_cut and now == was)
  } by {
    after = with_record(sector, at, value, debris, is_cut)
    record.writing_a_record(sector, at, value, debris, is_cut)
    record.unwritten_has_no_record(sector, request_at)
    record.unwritten_has_no_record(sector, spare_request_at)
    other_entries_stay(at, at + record_size, sector, after)
    prove is_sturdy(after)
  }
}

// All that has happened is a write to the mark at `at`, whole or cut.
spec fn is_marking(was: Sector, now: Sector, at: Int) -> Bool {
  require 0 <= at <= flash.sector_size - mark_size

  differs_only_in(at, at + mark_size, was, now) and is_sturdy_mark(now, at)
}

// `bytes` go over all of a mark's bytes that are erased, from the one at `at + from`.
proof fn writing_a_mark(was: Sector, at: Int, from: Int, bytes: [u8], is_cut: Bool) {
  spec now = was.with_bytes(at + from, bytes, is_cut)

  require 0 <= at <= flash.sector_size - mark_size
  require is_sturdy_mark(was, at) and not has_mark(was.bytes, at)
  require from == if was.bytes[at] == erased { 0 } else { 1 }
  require from + bytes.size == if was.bytes[at + 1] == erased { 2 } else { 1 }
  require is_cut or every byte in bytes { byte == 0 }

  claim is_marking(was, now, at) and (is_cut or has_mark(now.bytes, at))
}

proof fn marking_a_status(sector: Sector, status: Status) {
  spec was = entries_in(sector)
  spec at = place_of(status)

  require was.is_sturdy and was.may_reach(status)

  claim not has_mark(sector.bytes, at)
  claim every now: Sector {
    if is_marking(sector, now, at) {
      entries_in(now) == if has_mark(now.bytes, at) { Entries { ..was, status } } else { was }
    }
  } by {
    other_entries_stay(at, at + mark_size, sector, now)
    prove is_sturdy(now)
  }
}

proof fn marking_a_step(sector: Sector, direction: Direction, index: SectorCount, step: Step) {
  spec was = entries_in(sector)
  spec at = step_offset(direction, index, step)

  require was.is_sturdy and was.is_swapping(direction)
  require index < max_slot_sectors and was.steps(direction)[index] == Int(step)

  claim not has_mark(sector.bytes, at)
  claim every now: Sector {
    if is_marking(sector, now, at) {
      entries_in(now)
        == if has_mark(now.bytes, at) {
          was.with_steps(direction, was.steps(direction).with_item_at(index, Int(step) + 1))
        } else {
          was
        }
    }
  } by {
    other_entries_stay(at, at + mark_size, sector, now)
    from = step_offset(direction, 0, :save)
    prove steps_in(now.bytes, from)
      == steps_in(sector.bytes, from).with_item_at(index, Int(step) + Int(has_mark(now.bytes, at)))
    if step == :save and has_mark(now.bytes, at) {
      prove has_begun(now.bytes, direction)
    } else {
      the_same_marks_begin_a_swap(sector.bytes, now.bytes, direction)
    }
  }
}

proof fn marking_a_filled_sector(sector: Sector, sectors: SectorCount) {
  spec was = entries_in(sector)
  spec at = filled_offset(sectors)

  require was.is_sturdy and was.filled_sectors < sectors

  claim not has_mark(sector.bytes, at)
  claim every now: Sector {
    if is_marking(sector, now, at) {
      entries_in(now)
        == if has_mark(now.bytes, at) { Entries { ..was, filled_sectors: sectors } } else { was }
    }
  } by {
    other_entries_stay(at, at + mark_size, sector, now)
    prove is_sturdy(now)
    prove every other in 1..max_slot_sectors + 1 {
      other == sectors or has_filled_mark(now.bytes, other) == has_filled_mark(sector.bytes, other)
    }

    prove last_filled(now.bytes, max_slot_sectors)
      == if has_filled_mark(now.bytes, sectors) { sectors } else { was.filled_sectors }
  }
}

proof fn marking_a_discard(sector: Sector) {
  spec was = entries_in(sector)

  require was.is_sturdy and not was.is_discarded

  claim not has_mark(sector.bytes, discarded_at)
  claim every now: Sector {
    if is_marking(sector, now, discarded_at) {
      entries_in(now) == Entries { ..was, is_discarded: has_mark(now.bytes, discarded_at) }
    }
  } by {
    other_entries_stay(discarded_at, discarded_at + mark_size, sector, now)
    prove is_sturdy(now)
  }
}

proof fn the_same_marks_fill_as_many(was: flash.Buffer, now: flash.Buffer) {
  require every sectors in 1..max_slot_sectors + 1 {
    has_filled_mark(now, sectors) == has_filled_mark(was, sectors)
  }

  claim last_filled(now, max_slot_sectors) == last_filled(was, max_slot_sectors)
}

proof fn the_same_marks_begin_a_swap(was: flash.Buffer, now: flash.Buffer, direction: Direction) {
  require every index in 0..max_slot_sectors {
    has_first_mark(now, direction, index) == has_first_mark(was, direction, index)
  }

  claim has_begun(now, direction) == has_begun(was, direction)
}

// A write or a flip only changes the entries that it overlaps.
proof fn other_entries_stay(from: Int, to: Int, was: Sector, now: Sector) {
  spec revert_at = steps_at + 6 * max_slot_sectors

  require differs_only_in(from, to, was, now)

  claim every at in 0..=spare_request_at {
    if to <= at or at + record_size <= from { record_in(now.bytes, at) == record_in(was.bytes, at) }
  }

  claim every at in 0..=spare_request_at {
    if (to <= at or at + record_size <= from) and is_sturdy_record(was, at) {
      is_sturdy_record(now, at)
    }
  }

  claim every at in milestones_at..flash.sector_size - 1 {
    if (to <= at or at + mark_size <= from) and is_sturdy_mark(was, at) { is_sturdy_mark(now, at) }
  }

  claim if to <= steps_at or revert_at <= from {
    has_begun(now.bytes, :install) == has_begun(was.bytes, :install)
  } by {
    the_same_marks_begin_a_swap(was.bytes, now.bytes, :install)
  }

  claim if to <= revert_at or filled_at <= from {
    has_begun(now.bytes, :revert) == has_begun(was.bytes, :revert)
  }

  claim if to <= milestones_at or filled_at <= from { status_in(now.bytes) == status_in(was.bytes) }
  claim if to <= steps_at or revert_at <= from {
    steps_in(now.bytes, steps_at) == steps_in(was.bytes, steps_at)
  }

  claim if to <= revert_at or filled_at <= from {
    steps_in(now.bytes, revert_at) == steps_in(was.bytes, revert_at)
  }

  claim if to <= filled_at or discarded_at <= from {
    last_filled(now.bytes, max_slot_sectors) == last_filled(was.bytes, max_slot_sectors)
  } by {
    the_same_marks_fill_as_many(was.bytes, now.bytes)
  }
}
