// Clears out the spare slot and the scratch sector.

part of fwswap

// Erases whatever the spare slot and the scratch sector hold, and returns how many of their sectors
// needed it. That gives up any update that's staged, partly saved or being downloaded. It's refused
// as busy while the machine may still have to run what's there. After a cut, call it again.
pub fn clear_spare(layout: Layout) -> Size fails DownloadError | Interrupted uses Flash {
  claim never uses Flash except [clear_spare_on]
  claim clear_spare_on.calls.size == 1 and clear_spare_on(_, layout) called
  claim fails == clear_spare_on failed _
  claim if succeeds { clear_spare_on returned result }
  claim if succeeds { found_not_busy() and Flash.erase.calls.size == result + 1 }

  claim if fails DownloadError(_) { has_only_read() }

  // The running slot is left alone, whatever the chip answers.
  claim before Flash.erase(sector) {
    (sector < scratch_sector or is_cleared_out(sector, layout)) and found_not_busy()
  }

  claim before Flash.write(sector, _, _) { sector < scratch_sector and found_not_busy() }

  var device = Device.unknown()
  clear_spare_on(edit device, layout)
}

internal fn clear_spare_on(edit device: Device, layout: Layout) -> Size
    fails DownloadError | Interrupted {
  spec start = old device.contents
  spec was = state_of(start, layout)

  proved require if device.is_accurate() {
    is_sound(device.contents, layout)
      and not journal.forges_a_journal(device.debris, device.contents)
  }

  claim never uses Device.new
  claim if succeeds { Flash.erase.calls.size == result + 1 }
  claim if device.is_accurate() {
    old device.is_accurate() and is_sound(device.contents, layout)
  }

  claim if device.is_accurate() and not fails Interrupted(_) { fails == was.is_busy() }
  claim slot_bytes(device.contents, layout, :running) == slot_bytes(start, layout, :running)

  // Nothing is left to read, and just the sectors that held something are changed and counted.
  claim if device.is_accurate() and succeeds {
    is_all_clear(device.contents, layout)
      and result == used_sectors(start, layout, layout.slot_sectors)
  }

  claim if device.is_accurate() { changes_only_what_is_used(start, device.contents) }

  // Any download has an earlier journal, and so it's abandoned.
  claim if device.is_accurate() and succeeds {
    latest_in(device.contents) == journal.successor(latest_in(start))
  }

  // Either nothing has been given up or erased, or nothing is left to install or resume.
  claim if device.is_accurate() {
    (now, filled) = (state_of(device.contents, layout), filled_bytes(device.contents, layout))
    (fails
        and now == was
        and filled == filled_bytes(start, layout)
        and device.contents[scratch_sector..] == start[scratch_sector..])
      or (not was.is_busy() and now == idle_state(start, layout) and filled.size == 0)
  }

  // This comes first, so that no cut leaves a journal that counts on erased bytes.
  _ = give_up_spare(edit device, layout, kept: 0)
  proof if device.is_accurate() {
    an_empty_journal_needs_no_spare_slot(layout, device.contents)
  }

  // The new journal has changed none of the sectors that are counted.
  proof the_same_sectors_are_used(layout, start, device.contents, layout.slot_sectors)
  erase_used_sectors(edit device, layout)
}

fn erase_used_sectors(edit device: Device, layout: Layout) -> Size fails Interrupted {
  spec start = old device.contents

  claim changes_only_what_is_cleared(layout, start, device.contents)
  claim if succeeds { Flash.erase.calls.size == result }
  claim if device.is_accurate() {
    old device.is_accurate() and changes_only_what_is_used(start, device.contents)
  }

  claim if device.is_accurate() and succeeds {
    is_all_clear(device.contents, layout)
      and result == used_sectors(start, layout, layout.slot_sectors)
  }

  var buffer = [u8(0); sector_size], erases: Size = 0
  if erase_unless_blank(edit device, scratch_sector, edit buffer) { erases += 1 }
  for index in 0..layout.slot_sectors {
    invariant erases <= index + 1 and Flash.erase.calls.size == erases
    invariant changes_only_what_is_cleared(layout, start, device.contents)
    invariant is_untouched_after(index - 1, layout, start, device.contents)
    invariant if device.is_accurate() {
      old device.is_accurate()
        and changes_only_what_is_used(start, device.contents)
        and erases == used_sectors(start, layout, index)
        and is_blank(device.contents[scratch_sector].bytes)
        and every done in 0..index { is_blank(device.contents[layout.sector(:spare, done)].bytes) }
    }

    if erase_unless_blank(edit device, layout.sector(:spare, index), edit buffer) { erases += 1 }
  }

  proof if device.is_accurate() { blank_sectors_are_all_clear(device.contents, layout) }
  erases
}

// Returns whether it erased the sector. One that's half erased but looks blank can stay so, since
// downloads and swaps erase each sector before they write to it.
fn erase_unless_blank(edit device: Device, sector: Size, edit buffer: Buffer) -> Bool
    fails Interrupted {
  spec was_blank = is_blank((old device.contents)[sector].bytes)

  proved require sector < device.contents.size

  claim if succeeds { Flash.erase.calls.size == Int(result) }
  claim changes_only(sector, old device.contents, device.contents)
  claim if device.is_accurate() { old device.is_accurate() }
  claim if device.is_accurate() and was_blank { device.contents == old device.contents }
  claim if device.is_accurate() and succeeds {
    result == not was_blank and is_blank(device.contents[sector].bytes)
  }

  device.read(sector, 0, edit buffer)
  if buffer.all(byte => byte == flash.erased) { return false }
  device.erase(sector)
  true
}
