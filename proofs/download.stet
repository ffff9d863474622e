// What a download has put on the chip so far, and why it leaves the running firmware alone.

part of fwswap

internal spec fn Download.received(self, contents: Contents) -> [u8] {
  slot_bytes(contents, @layout, :spare)[..@written]
}

// Its journal is the latest and has no request yet, and its next bytes have somewhere to go.
internal spec fn Download.is_open(self, contents: Contents) -> Bool {
  journal.journals_are_sound(contents)
    and latest_in(contents) == @journal
    and @journal.is_fresh(contents)
    and (@is_torn or @has_room(contents))
}

// If it has stopped partway through a sector, the rest of that one is erased.
spec fn Download.has_room(self, contents: Contents) -> Bool {
  offset = @written % sector_size
  offset == 0
    or contents[@layout.sector(:spare, @written / sector_size)].is_writable(offset, sector_size)
}

internal spec fn changes_only_the_spare_slot(layout: Layout, was: Contents, now: Contents) -> Bool {
  every sector in 0..was.size {
    layout.sector(:spare, 0) <= sector < layout.sector_count() or now[sector] == was[sector]
  }
}

internal proof fn an_open_download_is_idle(download: Download, was: Contents) {
  require download.is_open(was)

  claim every now: Contents {
    if changes_only_the_spare_slot(download.layout, was, now) {
      is_sound(now, download.layout)
        and state_of(now, download.layout) == idle_state(was, download.layout)
    }
  } by {
    journal.a_fresh_journal_is_empty(download.journal, now)
  }
}

proof fn a_new_journal_moves_no_firmware(layout: Layout, was: Contents) {
  spec next = journal.successor(latest_in(was))

  require is_sound(was, layout)
    and state_of(was, layout).status is not (:installing | :reverting | :restoring)

  claim every now: Contents {
    if changes_only(next.sector(), was, now) and journal.journals_are_sound(now) {
      if latest_in(now) == latest_in(was) {
        is_sound(now, layout) and state_of(now, layout) == state_of(was, layout)
      } else if latest_in(now) == next and next.is_fresh(now) {
        is_sound(now, layout) and state_of(now, layout) == idle_state(was, layout)
      }
    }
  } by {
    prove if latest_in(was) is some(latest) { latest.sector() == 1 - next.sector() }
    journals_are_in_no_slot(layout, next.sector(), was, now)
    if next.is_fresh(now) { journal.a_fresh_journal_is_empty(next, now) }
  }
}

proof fn a_request_stages_what_was_received(download: Download, was: Contents, request: Request) {
  spec (layout, entries) = (download.layout, download.journal.entries(was))
  spec (state, received) = (state_of(was, layout), download.received(was))

  require download.is_open(was) and image_in(received)?.sectors() == request.new_sectors
  require request.old_sectors == (image_in(slot_bytes(was, layout, :running))?.sectors() else 0)

  claim every now: Contents {
    if changes_only(download.journal.sector(), was, now) {
      if download.journal.entries(now) == entries {
        is_sound(now, layout) and state_of(now, layout) == state
      } else if download.journal.entries(now) == journal.Entries { ..entries, request } {
        is_sound(now, layout)
          and state_of(now, layout)
            == State { ..state, status: :staged, new_firmware: firmware_in(received) }
      }
    }
  } by {
    sector = download.journal.sector()
    journals_are_in_no_slot(layout, sector, was, now)
    journal.a_fresh_journal_is_empty(download.journal, was)
    image.what_follows_is_ignored(slot_bytes(was, layout, :spare), download.written)
    only_its_own_sectors_matter(was, layout, :spare, request.new_sectors)
    only_its_own_sectors_matter(was, layout, :running, request.old_sectors)
  }
}
