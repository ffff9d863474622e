// What clearing may change, and why the machine needs none of it.

part of fwswap

spec fn is_blank(bytes: Buffer) -> Bool {
  opaque

  every byte in bytes { byte == 0xff }
}

// Every byte of the spare slot and of the scratch sector reads as erased.
internal spec fn is_all_clear(contents: Contents, layout: Layout) -> Bool {
  (every byte in slot_bytes(contents, layout, :spare) { byte == 0xff })
    and every byte in contents[scratch_sector].bytes { byte == 0xff }
}

// It's the scratch sector, or one of the spare slot's.
spec fn is_cleared_out(sector: Int, layout: Layout) -> Bool {
  sector == scratch_sector or layout.sector(:spare, 0) <= sector < layout.sector_count()
}

// How many sectors aren't blank, of the scratch and the spare slot's first `count`.
spec fn used_sectors(contents: Contents, layout: Layout, count: Int) -> Int {
  require 0 <= count <= layout.slot_sectors

  if count == 0 { return Int(not is_blank(contents[scratch_sector].bytes)) }
  last = contents[layout.sector(:spare, count - 1)]
  used_sectors(contents, layout, count - 1) + Int(not is_blank(last.bytes))
}

spec fn changes_only_what_is_cleared(layout: Layout, was: Contents, now: Contents) -> Bool {
  every sector in 0..was.size { is_cleared_out(sector, layout) or now[sector] == was[sector] }
}

// Apart from the journals, no sector that was blank has changed.
spec fn changes_only_what_is_used(was: Contents, now: Contents) -> Bool {
  every sector in scratch_sector..was.size {
    now[sector] == was[sector] or not is_blank(was[sector].bytes)
  }
}

proof fn an_empty_journal_needs_no_spare_slot(layout: Layout, was: Contents) {
  require is_sound(was, layout) and state_of(was, layout).status == :idle
  require filled_bytes(was, layout).size == 0

  claim every now: Contents {
    if changes_only_what_is_cleared(layout, was, now) {
      is_sound(now, layout)
        and latest_in(now) == latest_in(was)
        and state_of(now, layout) == state_of(was, layout)
        and filled_bytes(now, layout).size == 0
    }
  }
}

proof fn blank_sectors_are_all_clear(contents: Contents, layout: Layout) {
  require is_blank(contents[scratch_sector].bytes)
  require every index in 0..layout.slot_sectors {
    is_blank(contents[layout.sector(:spare, index)].bytes)
  }

  claim is_all_clear(contents, layout)
}

proof fn the_same_sectors_are_used(layout: Layout, was: Contents, now: Contents, count: Int) {
  require now[scratch_sector..] == was[scratch_sector..] and 0 <= count <= layout.slot_sectors

  claim used_sectors(now, layout, count) == used_sectors(was, layout, count)

  if count > 0 { the_same_sectors_are_used(layout, was, now, count - 1) }
}
