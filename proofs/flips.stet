// Why one flipped bit can't change what the journals say.

part of journal

spec fn is_sturdy(sector: Sector) -> Bool {
  not sector.is_half_erased
    and is_sturdy_record(sector, generation_at)
    and is_sturdy_record(sector, request_at)
    and is_sturdy_record(sector, spare_request_at)
    and needs_no_mending(sector.bytes)
    and every at in milestones_at..flash.sector_size - 1 {
      at % 2 == 1 or is_sturdy_mark(sector, at)
    }
}

// An install only begins if a copy of its request is whole.
spec fn needs_no_mending(bytes: flash.Buffer) -> Bool {
  not has_mark(bytes, milestones_at)
    or record_in(bytes, request_at) is not none
    or record_in(bytes, spare_request_at) is not none
}

// It's unwritten, or one byte was written whole, or a cut write covered all but a flipped byte.
spec fn is_sturdy_mark(sector: Sector, at: Int) -> Bool {
  opaque

  require 0 <= at <= flash.sector_size - mark_size

  (first, second) = (sector.unflipped()[at], sector.unflipped()[at + 1])
  (first == erased and second == erased)
    or first == 0
    or second == 0
    or ((sector.was_cut[at] or sector.bytes[at] != first)
      and (sector.was_cut[at + 1] or sector.bytes[at + 1] != second))
}

// The same journal is the latest, and has the same entries.
pub spec fn journals_say_the_same(was: Contents, now: Contents) -> Bool {
  journals_are_sound(now)
    and latest_in(now) == latest_in(was)
    and if latest_in(was) is some(latest) {
      latest.entries(now) == latest.entries(was)
        and if latest.is_fresh(was) { latest.is_fresh(now) }
    }
}

pub proof fn a_flip_changes_no_journal(was: Contents, sector: Int, bit: Bit) {
  spec flipped = was[sector].flipped(bit)

  require journals_are_sound(was) and 0 <= sector < flash.scratch_sector
  require was[sector].may_flip(bit) and not completes_a_forgery(flipped, was)

  claim journals_say_the_same(was, was.with_item_at(sector, flipped))

  if not was[sector].is_half_erased { a_flip_changes_no_entry(was[sector], bit) }
}

proof fn a_flip_changes_no_entry(was: Sector, bit: Bit) {
  spec now = was.flipped(bit)

  require entries_in(was).is_sturdy and was.may_flip(bit)

  claim entries_in(now) == entries_in(was) and now.unflipped() == was.unflipped()

  device.a_flip_is_remembered(was, bit)
  other_entries_stay(bit.at, bit.at + 1, was, now)
  if bit.at < milestones_at {
    record.a_flip_changes_no_record(was, bit, bit.at - bit.at % record_size)
  } else {
    a_flip_changes_no_mark(was, bit, bit.at - bit.at % mark_size)
  }

  prove is_sturdy(now)
  the_same_marks_begin_a_swap(was.bytes, now.bytes, :install)
  the_same_marks_begin_a_swap(was.bytes, now.bytes, :revert)
  prove status_in(now.bytes) == status_in(was.bytes)
  prove steps_in(now.bytes, steps_at + 6 * max_slot_sectors)
    == steps_in(was.bytes, steps_at + 6 * max_slot_sectors)
  the_same_marks_fill_as_many(was.bytes, now.bytes)
}

proof fn a_flip_changes_no_mark(was: Sector, bit: Bit, at: Int) {
  spec now = was.flipped(bit)

  require 0 <= at <= bit.at < at + mark_size <= flash.sector_size
  require is_sturdy_mark(was, at) and was.may_flip(bit)

  claim is_sturdy_mark(now, at) and has_mark(now.bytes, at) == has_mark(was.bytes, at)

  device.a_flip_is_remembered(was, bit)
  a_sure_mark_reads_as_written(was, at)
  a_sure_mark_reads_as_written(now, at)
}

proof fn a_sure_mark_reads_as_written(sector: Sector, at: Int) {
  spec (first, second) = (sector.unflipped()[at], sector.unflipped()[at + 1])

  require 0 <= at <= flash.sector_size - mark_size

  claim if first == erased and second == erased { not has_mark(sector.bytes, at) }
  claim if first == 0 or second == 0 { has_mark(sector.bytes, at) }
}
