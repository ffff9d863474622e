// What a download has put on the chip so far, and why it leaves the running firmware alone.

part of fwswap

internal spec fn Download.received(self, contents: Contents) -> [u8] {
  slot_bytes(contents, @layout, :spare)[..@written]
}

// The whole sectors that an unfinished download has left in the spare slot, with any padding.
internal spec fn filled_bytes(contents: Contents, layout: Layout) -> [u8] {
  slot_bytes(contents, layout, :spare)[..filled_sectors(contents, layout) * sector_size]
}

spec fn filled_sectors(contents: Contents, layout: Layout) -> Int {
  latest = latest_in(contents) else return 0
  if update_in(contents, layout) is not none { return 0 }
  min(latest.entries(contents).kept_sectors(), layout.slot_sectors)
}

// The progress of a download that has written these bytes. What's saved is the largest multiple of
// 4,096 that has been written, and isn't past the image's end as its header gives it.
internal spec fn progress_in(written: [u8], layout: Layout) -> Progress? {
  unfinished = try header_in(written, layout)
  saved = min(written.size, unfinished.size) / 4096 * 4096
  if saved == 0 { return none }
  Progress { version: unfinished.version, size: unfinished.size, saved }
}

// The written bytes that are saved, if they're of the image that starts with `header`.
internal spec fn saved_of(written: [u8], header: [u8], layout: Layout) -> [u8] {
  found = progress_in(written, layout) else return []
  if header.size >= 24 and written[..24] == header[..24] { written[..found.saved] } else { [] }
}

internal spec fn Download.is_open(self, contents: Contents) -> Bool {
  @is_latest(contents) and (@is_spoiled or @can_go_on(contents))
}

// Its journal is the latest, and has no request yet.
spec fn Download.is_latest(self, contents: Contents) -> Bool {
  journal.journals_are_sound(contents)
    and latest_in(contents) == @journal
    and @journal.is_fresh(contents)
}

// Its last whole sector is marked. If it has stopped partway through another, that one was properly
// erased, though any bit of it may have flipped since.
spec fn Download.can_go_on(self, contents: Contents) -> Bool {
  (index, offset) = (@written / sector_size, @written % sector_size)
  @journal.has_filled(contents, index)
    and (offset == 0 or not contents[@layout.sector(:spare, index)].is_half_erased)
}

// No bit has flipped where its next `size` bytes would go, in a sector that it has begun.
spec fn Download.has_room(self, contents: Contents, size: Int) -> Bool {
  (index, offset) = (@written / sector_size, @written % sector_size)
  offset == 0 or every at in offset..min(offset + size, sector_size) {
    contents[@layout.sector(:spare, 0) + index].bytes[at] == 0xff
  }
}

// Nothing has changed but its journal and the spare slot.
spec fn Download.changes_only_its_own(self, was: Contents, now: Contents) -> Bool {
  every sector in 0..was.size {
    sector == @journal.sector()
      or @layout.sector(:spare, 0) <= sector < @layout.sector_count()
      or now[sector] == was[sector]
  }
}

// No sector of the spare slot has changed that comes after this one.
spec fn is_untouched_after(index: Int, layout: Layout, was: Contents, now: Contents) -> Bool {
  every sector in 0..was.size {
    sector <= layout.sector(:spare, 0) + index or now[sector] == was[sector]
  }
}

internal proof fn an_open_download_is_idle(download: Download, was: Contents) {
  require download.is_open(was)

  claim every now: Contents {
    if download.changes_only_its_own(was, now) and download.is_latest(now) {
      is_sound(now, download.layout)
        and state_of(now, download.layout) == idle_state(was, download.layout)
    }
  } by {
    journal.a_fresh_journal_is_empty(download.journal, now)
  }
}

internal proof fn what_is_ahead_is_not_needed(
  download: Download,
  was: Contents,
  index: Int,
  bit: Bit,
) {
  spec layout = download.layout
  spec sector = layout.sector(:spare, 0) + index
  spec now = was.with_item_at(sector, was[sector].flipped(bit))

  require download.is_open(was) and not download.is_spoiled
  require download.received(was).size <= index * sector_size + bit.at
    and 0 <= index < layout.slot_sectors

  claim download.is_open(now) and download.received(now) == download.received(was)
  claim is_sound(now, layout) and state_of(now, layout) == state_of(was, layout)
  claim filled_bytes(now, layout) == filled_bytes(was, layout)

  prove now[0] == was[0] and now[1] == was[1]
  prove download.is_open(now) and download.changes_only_its_own(was, now)
  an_open_download_is_idle(download, was)
}

// A download that isn't spoiled has just the progress that its bytes call for.
internal proof fn whole_sectors_are_filled(download: Download, contents: Contents) {
  spec (layout, received) = (download.layout, download.received(contents))

  require download.is_open(contents)

  claim if not download.is_spoiled {
    filled_bytes(contents, layout) == received[..received.size / sector_size * sector_size]
      and progress_in(filled_bytes(contents, layout), layout) == progress_in(received, layout)
  }

  journal.a_fresh_journal_is_empty(download.journal, contents)
}

proof fn what_is_saved_has_the_same_progress(written: [u8], header: [u8], layout: Layout) {
  spec saved = saved_of(written, header, layout)

  claim saved.size == 0 or progress_in(saved, layout) == progress_in(written, layout)
}

// Whatever is left in the sector that a download is working on, the earlier ones stay saved.
proof fn the_next_sector_is_not_saved(download: Download, was: Contents) {
  spec (layout, index) = (download.layout, download.written / sector_size)

  require download.is_latest(was) and download.can_go_on(was) and index < layout.slot_sectors

  claim every now: Contents {
    if changes_only(layout.sector(:spare, index), was, now) {
      download.is_latest(now)
        and download.journal.entries(now) == download.journal.entries(was)
        and filled_bytes(now, layout) == download.received(was)[..index * sector_size]
    }
  } by {
    prove now[0] == was[0] and now[1] == was[1]
    journal.a_fresh_journal_is_empty(download.journal, now)
  }
}

proof fn progress_marks_keep_it_latest(download: Download, was: Contents) {
  spec (layout, own) = (download.layout, download.journal)

  require download.is_latest(was)

  claim every now: Contents {
    if changes_only(own.sector(), was, now) {
      slot_bytes(now, layout, :spare) == slot_bytes(was, layout, :spare)
    }
  }

  claim every now: Contents {
    if changes_only(own.sector(), was, now)
        and own.entries(now).generation == own.entries(was).generation
        and own.entries(now).is_sturdy
        and own.adds_only_progress(was, now) {
      download.is_latest(now)
        and filled_sectors(now, layout) == min(own.entries(now).kept_sectors(), layout.slot_sectors)
    }
  } by {
    journal.a_fresh_journal_is_empty(own, now)
  }
}

proof fn a_new_journal_moves_no_firmware(layout: Layout, was: Contents) {
  spec next = journal.successor(latest_in(was))

  require is_sound(was, layout)
    and state_of(was, layout).status is not (:installing | :reverting | :restoring)

  claim every now: Contents {
    if changes_only(next.sector(), was, now) and journal.journals_are_sound(now) {
      if latest_in(now) == latest_in(was) {
        is_sound(now, layout)
          and state_of(now, layout) == state_of(was, layout)
          and filled_bytes(now, layout) == filled_bytes(was, layout)
      } else if latest_in(now) == next and next.is_fresh(now) {
        is_sound(now, layout)
          and state_of(now, layout) == idle_state(was, layout)
          and slot_bytes(now, layout, :spare) == slot_bytes(was, layout, :spare)
      }
    }
  } by {
    prove if latest_in(was) is some(latest) { latest.sector() == 1 - next.sector() }
    journals_are_in_no_slot(layout, next.sector(), was, now)
    if next.is_fresh(now) { journal.a_fresh_journal_is_empty(next, now) }
  }
}

proof fn a_request_stages_what_was_received(download: Download, was: Contents, request: Request) {
  spec (layout, entries) = (download.layout, download.journal.entries(was))
  spec (state, received) = (state_of(was, layout), download.received(was))

  require download.is_open(was) and image_in(received)?.sectors() == request.new_sectors
  require request.old_sectors == (image_in(slot_bytes(was, layout, :running))?.sectors() else 0)

  claim every now: Contents {
    if changes_only(download.journal.sector(), was, now) {
      if download.journal.entries(now) == entries {
        is_sound(now, layout)
          and state_of(now, layout) == state
          and filled_bytes(now, layout) == filled_bytes(was, layout)
      } else if download.journal.entries(now) == journal.Entries { ..entries, request } {
        is_sound(now, layout)
          and state_of(now, layout)
            == State { ..state, status: :staged, new_firmware: firmware_in(received) }
      }
    }
  } by {
    sector = download.journal.sector()
    journals_are_in_no_slot(layout, sector, was, now)
    journal.a_fresh_journal_is_empty(download.journal, was)
    image.what_follows_is_ignored(slot_bytes(was, layout, :spare), download.written)
    only_its_own_sectors_matter(was, layout, :spare, request.new_sectors)
    only_its_own_sectors_matter(was, layout, :running, request.old_sectors)
  }
}
