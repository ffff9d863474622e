// Writes an update to the spare slot, and asks the next boot to install it.

part of fwswap

// An update that's being written to the spare slot as it arrives. Dropping it stages nothing,
// but its whole sectors stay saved for `Download.resume`.
pub unique type Download {
  internal readonly layout: Layout,
  journal: Journal,
  written: Size,
  // A chunk was cut or met a flipped bit, so it can't go on until its sector is erased again.
  internal readonly is_spoiled: Bool,
} where written <= layout.slot_size()

// Gives up whatever is in the spare slot, including an update that's staged or partly saved there.
pub fn Download.begin(layout: Layout) -> Download fails DownloadError | Interrupted uses Flash {
  claim never uses Flash except [Download.begin_on]
  claim Download.begin_on.calls.size == 1 and Download.begin_on(_, layout, 0) called
  claim fails == Download.begin_on failed _
  claim if succeeds { Download.begin_on returned result }
  claim if succeeds { found_not_busy() }
  claim before Flash.erase(sector) { sector < scratch_sector and found_not_busy() }
  claim before Flash.write(sector, _, _) { sector < scratch_sector and found_not_busy() }

  var device = Device.unknown()
  Download.begin_on(edit device, layout, kept: 0)
}

// Keeps the first `kept` sectors of the spare slot.
internal fn Download.begin_on(edit device: Device, layout: Layout, kept: SectorCount) -> Download
    fails DownloadError | Interrupted {
  spec was = state_of(old device.contents, layout)
  spec carried = slot_bytes(old device.contents, layout, :spare)[..kept * sector_size]

  require kept <= layout.slot_sectors
  proved require if device.is_accurate() {
    is_sound(device.contents, layout)
      and not journal.forges_a_journal(device.debris, device.contents)
  }

  claim never uses Device.new
  claim if device.is_accurate() {
    old device.is_accurate() and is_sound(device.contents, layout)
  }

  claim if device.is_accurate() and not fails Interrupted(_) { fails == was.is_busy() }
  claim if succeeds {
    result.layout == layout and result.written == kept * sector_size and not result.is_spoiled
  }

  claim if device.is_accurate() and succeeds {
    result.is_open(device.contents) and result.received(device.contents) == carried
  }

  // Any other download has an earlier journal, and so it's abandoned.
  claim if device.is_accurate() and succeeds {
    latest_in(device.contents) == journal.successor(latest_in(old device.contents))
  }

  claim device.contents[scratch_sector..] == (old device.contents)[scratch_sector..]

  // Either nothing has changed, or the running firmware and the kept sectors are all that count.
  claim if device.is_accurate() {
    (now, filled) = (state_of(device.contents, layout), filled_bytes(device.contents, layout))
    (fails and now == was and filled == filled_bytes(old device.contents, layout))
      or (not was.is_busy()
        and now == idle_state(old device.contents, layout)
        and filled == carried)
  }

  started = give_up_spare(edit device, layout, kept)
  Download { layout, journal: started, written: kept * sector_size, is_spoiled: false }
}

// Returns a download of the image that starts with `header`, and the byte from which to send it.
// That's the first that isn't saved, or 0 if what's saved is of some other image. Images with the
// same header count as the same, so give each build its own version.
pub fn Download.resume(layout: Layout, header: [u8]) -> (Download, Size)
    fails Damage | DownloadError | Interrupted uses Flash {
  claim never uses Flash except [Download.resume_on]
  claim Download.resume_on.calls.size == 1 and Download.resume_on(_, layout, header) called
  claim fails == Download.resume_on failed _
  claim if succeeds { Download.resume_on returned result }
  claim if header_in(header, layout) is none { fails Damage(_) and has_only_read() }
  claim if succeeds { found_not_busy() }
  claim before Flash.erase(sector) { sector < scratch_sector and found_not_busy() }
  claim before Flash.write(sector, _, _) { sector < scratch_sector and found_not_busy() }
  claim Flash.erase.calls.size <= 1 and Flash.write.calls.size <= 2

  var device = Device.unknown()
  Download.resume_on(edit device, layout, header)
}

internal fn Download.resume_on(
  edit device: Device,
  layout: Layout,
  header: [u8],
) -> (Download, Size) fails Damage | DownloadError | Interrupted {
  spec was = state_of(old device.contents, layout)
  spec filled = filled_bytes(old device.contents, layout)
  spec carried = saved_of(filled, header, layout)

  proved require if device.is_accurate() {
    is_sound(device.contents, layout)
      and not journal.forges_a_journal(device.debris, device.contents)
  }

  claim never uses Device.new
  claim if device.is_accurate() {
    old device.is_accurate() and is_sound(device.contents, layout)
  }

  claim if device.is_accurate() and not fails Interrupted(_) {
    fails == (header_in(header, layout) is none or was.is_busy())
  }

  claim if succeeds { result.0.layout == layout and not result.0.is_spoiled }

  // It carries on after just the bytes that were saved of this image.
  claim if device.is_accurate() and succeeds {
    result.0.is_open(device.contents)
      and result.0.received(device.contents) == carried
      and result.1 == carried.size
  }

  claim if device.is_accurate() and succeeds {
    latest_in(device.contents) == journal.successor(latest_in(old device.contents))
  }

  claim if device.is_accurate() {
    now = filled_bytes(device.contents, layout)
    now == carried or (fails and now == filled)
  }

  // A cut loses none of them.
  claim if device.is_accurate() and carried.size > 0 {
    progress_in(filled_bytes(device.contents, layout), layout) == progress_in(filled, layout)
  }

  claim if device.is_accurate() {
    now = state_of(device.contents, layout)
    (fails and now == was) or (not was.is_busy() and now == idle_state(old device.contents, layout))
  }

  _ = image.parse_header(header, layout)  // A bad header is refused before the chip is touched.
  from = progress_on(edit device, layout, header[..header_size])?.saved else 0
  proof what_is_saved_has_the_same_progress(filled, header, layout)

  // A new journal abandons any open download, and has no mark or request that a cut has torn.
  (Download.begin_on(edit device, layout, kept: from / sector_size), from)
}

// Adds the image's next bytes. A chunk can be any size. If it would land on a bit that has flipped
// since the last chunk, the download is abandoned, and can be resumed.
pub fn Download.write(edit self, chunk: [u8]) fails Damage | DownloadError | Interrupted
    uses Flash {
  claim never uses Flash except [Download.write_on]
  claim Download.write_on.calls.size == 1 and Download.write_on(_, _, chunk) called
  claim fails == Download.write_on failed _
  claim before Download.write_on(download, _, _) { download == old self }
  claim every Download.write_on(download, _, _) returned _ { download == self }
  claim every Download.write_on(download, _, _) failed _ { download == self }
  claim terminates
  claim if fails DownloadError(_) { has_only_read() }

  // Only its journal and the sectors that it hasn't filled change, and only while this is the
  // latest download.
  claim before Flash.erase(sector) { (old self).may_change(sector) }
  claim before Flash.write(sector, _, _) {
    (old self).may_change(sector)
      or (sector == (old self).journal.sector() and (old self).found_itself_latest())
  }

  var device = Device.unknown()
  @write_on(edit device, chunk)
}

internal fn Download.write_on(edit self, edit device: Device, chunk: [u8])
    fails Damage | DownloadError | Interrupted {
  spec earlier = (old self).received(old device.contents)

  proved require if device.is_accurate() { @is_open(device.contents) }

  claim never uses Device.new
  claim if device.is_accurate() { old device.is_accurate() and @is_open(device.contents) }
  claim @changes_only_its_own(old device.contents, device.contents)
  claim if succeeds { @received(device.contents) == earlier + chunk }
  claim if device.is_accurate() and not fails Interrupted(_) {
    succeeds
      == (not old @is_spoiled
        and earlier.size + chunk.size <= @layout.slot_size()
        and (old self).has_room(old device.contents, chunk.size))
  }

  // If a chunk that fits is refused, the download is abandoned for good, and nothing changes.
  claim if fails Damage(_) { earlier.size + chunk.size > @layout.slot_size() }
  claim if device.is_accurate() and fails DownloadError(_) {
    @is_spoiled and device.contents == old device.contents
  }

  claim if succeeds {
    not @is_spoiled
  } else {
    @is_spoiled or (@received(device.contents) == earlier and not old @is_spoiled)
  }

  // Even after a cut, it has only saved what it was sent, and has lost one sector's work at most.
  claim if old @is_spoiled or (fails and not @is_spoiled) { device.contents == old device.contents }
  claim if device.is_accurate() and not old @is_spoiled {
    filled = filled_bytes(device.contents, @layout)
    filled.is_prefix_of(earlier + chunk)
      and filled.size >= earlier.size / sector_size * sector_size
      and is_untouched_after(
        filled.size / sector_size,
        @layout,
        old device.contents,
        device.contents,
      )
  }

  proof if device.is_accurate() { whole_sectors_are_filled(self, device.contents) }
  @check_is_live(edit device)
  if chunk.size > @layout.slot_size() - @written { fail Damage.too_large }

  is_erased = @is_erased_ahead(edit device, chunk.size)
  @is_spoiled = true  // This stays set if the chunk isn't written in full.
  if not is_erased { fail DownloadError.abandoned }

  var rest = chunk
  while not rest.is_empty() {
    invariant @changes_only_its_own(old device.contents, device.contents)
    invariant @received(device.contents) + rest == earlier + chunk and @written >= earlier.size
    invariant is_untouched_after(
      @written / sector_size,
      @layout,
      old device.contents,
      device.contents,
    )
    invariant if device.is_accurate() {
      old device.is_accurate()
        and @is_latest(device.contents)
        and @can_go_on(device.contents)
        and @has_room(device.contents, rest.size)
    }

    size = min(rest.size, sector_size - @written % sector_size)
    @write_in_one_sector(edit device, rest[..size])
    rest = rest[size..]
  }

  @is_spoiled = false
  proof if device.is_accurate() { whole_sectors_are_filled(self, device.contents) }
}

// Says whether the next `size` bytes are still erased, as far as the end of a sector that an
// earlier chunk began. Any others are erased just before they're written.
fn Download.is_erased_ahead(self, edit device: Device, size: Size) -> Bool fails Interrupted {
  claim if device.is_accurate() { old device.is_accurate() }
  claim if device.is_accurate() and succeeds { result == @has_room(device.contents, size) }

  start = @written % sector_size
  if start == 0 { return true }
  sector = @layout.sector(:spare, @written / sector_size)
  end = min(start + size, sector_size)

  // A whole sector's buffer would have to be cleared for each chunk, however small.
  var piece = [u8(0); 64], offset = start
  while offset < end {
    invariant start <= offset <= end
    invariant if device.is_accurate() {
      old device.is_accurate()
        and every at in start..offset { device.contents[sector].bytes[at] == flash.erased }
    }

    count = min(end - offset, piece.size)
    device.read(sector, offset, edit piece[..count])
    if piece[..count].any(byte => byte != flash.erased) { return false }
    offset += count
  }

  true
}

fn Download.write_in_one_sector(edit self, edit device: Device, piece: [u8]) fails Interrupted {
  spec earlier = (old self).received(old device.contents)
  spec index = old @written / sector_size

  require 0 < piece.size <= sector_size - @written % sector_size
  require @written + piece.size <= @layout.slot_size()
  proved require if device.is_accurate() {
    @is_latest(device.contents)
      and @can_go_on(device.contents)
      and @has_room(device.contents, piece.size)
  }

  claim @changes_only_its_own(old device.contents, device.contents)
  claim is_untouched_after(index, @layout, old device.contents, device.contents)
  claim if device.is_accurate() { old device.is_accurate() and @is_latest(device.contents) }
  claim if device.is_accurate() and succeeds { @can_go_on(device.contents) }
  claim if succeeds { @written == old @written + piece.size }
  claim if succeeds { @received(device.contents) == earlier + piece }
  claim if device.is_accurate() {
    filled = filled_bytes(device.contents, @layout)
    filled.is_prefix_of(earlier + piece) and filled.size >= index * sector_size
  }

  sector = @layout.sector(:spare, @written / sector_size)
  offset = @written % sector_size
  proof if device.is_accurate() { the_next_sector_is_not_saved(self, device.contents) }
  if offset == 0 { device.erase(sector) }
  device.write(sector, offset, piece)
  @written += piece.size
  prove @received(device.contents) == earlier + piece
  proof if device.is_accurate() { progress_marks_keep_it_latest(self, device.contents) }
  if @written % sector_size == 0 { @journal.mark_filled(edit device, @written / sector_size) }
}

spec fn Download.may_change(self, sector: Int) -> Bool {
  @layout.sector(:spare, 0) + @written / sector_size <= sector < @layout.sector_count()
    and @found_itself_latest()
}

spec fn Download.found_itself_latest(self) -> Bool {
  last Journal.latest returned latest and latest == @journal
}

// Checks what was written, and asks the next boot to install it. A wrong checksum also ends the
// download's progress.
pub fn Download.finish(take self) -> Image fails Damage | DownloadError | Interrupted uses Flash {
  claim never uses Flash except [Download.finish_on]
  claim Download.finish_on.calls.size == 1 and Download.finish_on(old self, _) called
  claim fails == Download.finish_on failed _
  claim if succeeds { Download.finish_on returned result }
  claim Flash.erase never called
  claim before Flash.write(sector, _, _) {
    sector < scratch_sector
      and (image.check(slot: :spare) returned _
        or image.check(slot: :spare) failed Damage.wrong_checksum)
      and (old self).found_itself_latest()
  }

  claim before Journal.write_request(_, _, _) { image.check(slot: :spare) returned _ }

  var device = Device.unknown()
  @finish_on(edit device)
}

internal fn Download.finish_on(self, edit device: Device) -> Image
    fails Damage | DownloadError | Interrupted {
  spec was = state_of(old device.contents, @layout)
  spec received = @received(old device.contents)
  spec is_complete = not @is_spoiled and image_in(received) is not none
  spec has_every_byte = not @is_spoiled and image.is_all_there(received, @layout)

  proved require if device.is_accurate() { @is_open(device.contents) }

  claim never uses Device.new
  claim if device.is_accurate() {
    old device.is_accurate() and is_sound(device.contents, @layout)
  }

  // It stages every complete image, and nothing else.
  claim if device.is_accurate() and not fails Interrupted(_) { succeeds == is_complete }
  claim if device.is_accurate() and succeeds { image_in(received) == result }
  claim if device.is_accurate() {
    now = state_of(device.contents, @layout)
    (fails and now == was)
      or (is_complete
        and now == State { ..was, status: :staged, new_firmware: firmware_in(received) })
  }

  // The progress ends if the whole image was there, right or wrong. Otherwise nothing changes.
  claim if device.is_accurate() and not has_every_byte { device.contents == old device.contents }
  claim if device.is_accurate() and has_every_byte {
    filled = filled_bytes(device.contents, @layout)
    filled.size == 0
      or (fails Interrupted(_) and filled == filled_bytes(old device.contents, @layout))
  }

  @check_is_live(edit device)

  var buffer = [u8(0); sector_size]
  update = image.check(edit device, @layout, :spare, @written, edit buffer) catch Damage(damage) {
    proof if device.is_accurate() {
      progress_marks_keep_it_latest(self, device.contents)
      an_open_download_is_idle(self, device.contents)
    }

    // The bad byte may be one that was saved, so the next try has to send them all again.
    if damage == :wrong_checksum { @journal.mark_discarded(edit device) }
    fail damage
  }

  old_sectors = image.find(edit device, @layout, :running, edit buffer)?.sectors() else 0
  request = Request { new_sectors: update.sectors(), old_sectors }
  proof if device.is_accurate() {
    journal.a_fresh_journal_is_empty(@journal, device.contents)
    a_request_stages_what_was_received(self, device.contents, request)
  }

  @journal.write_request(edit device, request)
  update
}

// Once another download has begun, the spare slot may hold its image or the old firmware.
fn Download.check_is_live(self, edit device: Device) fails DownloadError | Interrupted {
  claim if device.is_accurate() { old device.is_accurate() }
  claim if device.is_accurate() and not fails Interrupted(_) {
    succeeds == (not @is_spoiled and latest_in(device.contents) == @journal)
  }

  if @is_spoiled or Journal.latest(edit device) != @journal { fail DownloadError.abandoned }
}
