// Writes an update to the spare slot, and asks the next boot to install it.

part of fwswap

// Says whether the spare slot holds something that the machine may still have to run.
table needs_spare_slot(status: Status) -> Bool {
  :installing or :on_trial or :reverting                               => true
  :idle or :staged or :refused or :confirmed or :reverted or :stranded => false
}

// Why an update can't be downloaded, however good its image is.
pub type DownloadError =
  | busy       // The last update hasn't been confirmed or reverted yet.
  | abandoned  // This download was interrupted, or another has begun since.

pub DownloadError is Shown {
  fn text(self) -> Text {
    match self {
      :busy => "the last update hasn't been confirmed or reverted"
      :abandoned => "the download was abandoned, and has to begin again"
    }
  }
}

// An update that's being written to the spare slot as it arrives. Dropping it cancels the update.
pub unique type Download { layout: Layout, journal: Journal, written: Size, is_torn: Bool }
  where written <= layout.slot_size()

// Gives up whatever is in the spare slot, including an update that's staged there.
pub fn Download.begin(layout: Layout) -> Download fails DownloadError | Interrupted uses Flash {
  claim if succeeds { found_no_unsettled_update() }
  claim before Flash.erase(sector) { sector < scratch_sector and found_no_unsettled_update() }
  claim before Flash.write(sector, _, _) { sector < scratch_sector and found_no_unsettled_update() }

  var device = Device.unknown()
  if needs_spare_slot(status(layout)) { fail DownloadError.busy }
  latest = Journal.latest(edit device)
  Download { layout, journal: Journal.start(edit device, latest), written: 0, is_torn: false }
}

spec fn found_no_unsettled_update() -> Bool {
  latest_update returned _
    and every Journal.status(_, _) returned found {
      found is not (:installing | :on_trial | :reverting)
    }
}

// Adds the image's next bytes. A chunk can be any size.
pub fn Download.write(edit self, chunk: [u8]) fails Damage | DownloadError | Interrupted
    uses Flash {
  claim terminates

  // Only the spare slot changes, and only while this is the latest download.
  claim before Flash.erase(sector) { (old self).may_change(sector) }
  claim before Flash.write(sector, _, _) { (old self).may_change(sector) }

  @check_is_live()
  if chunk.size > @layout.slot_size() - @written { fail Damage.too_large }

  @is_torn = true  // This stays set if the chip fails.
  var rest = chunk
  while not rest.is_empty() {
    sector = @layout.sector(:spare, @written / sector_size)
    offset = @written % sector_size
    size = min(rest.size, sector_size - offset)
    if offset == 0 { Flash.erase(sector) }
    Flash.write(sector, offset, rest[..size])
    @written += size
    rest = rest[size..]
  }

  @is_torn = false
}

spec fn Download.may_change(self, sector: Int) -> Bool {
  @layout.sector(:spare, 0) <= sector < @layout.sector_count()
    and last Journal.latest returned latest
    and latest == @journal
}

// Checks what was written, and asks the next boot to install it.
pub fn Download.finish(take self) -> Image fails Damage | DownloadError | Interrupted uses Flash {
  claim Flash.erase never called
  claim before Flash.write(sector, _, _) {
    sector < scratch_sector and image.check(slot: :spare) returned _
  }

  @check_is_live()

  var device = Device.unknown(), buffer = [u8(0); sector_size]
  update = image.check(edit device, @layout, :spare, @written, edit buffer)
  old_sectors = image.find(edit device, @layout, :running, edit buffer)?.sectors() else 0
  @journal.write_request(edit device, Request { new_sectors: update.sectors(), old_sectors })
  update
}

// Once another download has begun, the spare slot may hold its image or the old firmware.
fn Download.check_is_live(self) fails DownloadError | Interrupted {
  var device = Device.unknown()
  if @is_torn or Journal.latest(edit device) != @journal { fail DownloadError.abandoned }
}

// Downloads an image that's already in memory.
pub fn stage(layout: Layout, bytes: [u8]) -> Image fails Damage | DownloadError | Interrupted
    uses Flash {
  claim terminates

  var download = Download.begin(layout)
  download.write(bytes)
  download.finish()
}
