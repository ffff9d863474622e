// A firmware installer that can lose power at any moment.
//
// The running firmware puts an update in the spare slot, with `stage` or a `Download`. Every call
// reaches the chip through the Flash port, and has to be given the same layout.

pub module

import ./flash { Flash, Interrupted, Layout, sector_size }
import ./image { Damage, Image }
import ./journal { Journal, Request }

pub type Status = journal.Status

// An update that was downloaded in full.
data Update { journal: Journal, request: Request, status: Status }

fn latest_update(layout: Layout) -> Update? fails Interrupted {
  latest = try Journal.latest()
  Update { journal: latest, request: try latest.request(layout), status: latest.status() }
}

// Returns how far the latest update has got.
pub fn status(layout: Layout) -> Status fails Interrupted uses Flash {
  latest_update(layout)?.status else :idle
}

// Says whether the spare slot holds something that the machine may still have to run.
table needs_spare_slot(status: Status) -> Bool {
  :installing or :on_trial or :reverting                               => true
  :idle or :staged or :refused or :confirmed or :reverted or :stranded => false
}

// Why an update can't be downloaded, however good its image is.
pub type DownloadError =
  | busy       // The last update hasn't been confirmed or reverted yet.
  | abandoned  // This download was interrupted, or another has begun since.

pub DownloadError is Shown {
  fn text(self) -> Text {
    match self {
      :busy => "the last update hasn't been confirmed or reverted"
      :abandoned => "the download was abandoned, and has to begin again"
    }
  }
}

// An update that's being written to the spare slot as it arrives. Dropping it cancels the update.
pub unique type Download { layout: Layout, journal: Journal, written: Size, is_torn: Bool }
  where written <= layout.slot_size()

// Gives up whatever is in the spare slot, including an update that's staged there.
pub fn Download.begin(layout: Layout) -> Download fails DownloadError | Interrupted uses Flash {
  if needs_spare_slot(status(layout)) { fail DownloadError.busy }
  Download { layout, journal: Journal.start(Journal.latest()), written: 0, is_torn: false }
}

// Adds the image's next bytes. A chunk can be any size.
pub fn Download.write(edit self, chunk: [u8]) fails Damage | DownloadError | Interrupted
    uses Flash {
  @check_is_live()
  if chunk.size > @layout.slot_size() - @written { fail Damage.too_large }

  @is_torn = true  // This stays set if the chip fails.
  var rest = chunk
  while not rest.is_empty() {
    sector = @layout.sector(:spare, @written / sector_size)
    offset = @written % sector_size
    size = min(rest.size, sector_size - offset)
    if offset == 0 { Flash.erase(sector) }
    Flash.write(sector, offset, rest[..size])
    @written += size
    rest = rest[size..]
  }

  @is_torn = false
}

// Checks what was written, and asks the next boot to install it.
pub fn Download.finish(take self) -> Image fails Damage | DownloadError | Interrupted uses Flash {
  @check_is_live()

  var buffer = [u8(0); sector_size]
  update = image.check(@layout, :spare, @written, edit buffer)
  old_sectors = image.find(@layout, :running, edit buffer)?.sectors() else 0
  @journal.write_request(Request { new_sectors: update.sectors(), old_sectors })
  update
}

// Once another download has begun, the spare slot may hold its image or the old firmware.
fn Download.check_is_live(self) fails DownloadError | Interrupted {
  if @is_torn or Journal.latest() != @journal { fail DownloadError.abandoned }
}

// Downloads an image that's already in memory.
pub fn stage(layout: Layout, bytes: [u8]) -> Image fails Damage | DownloadError | Interrupted
    uses Flash {
  var download = Download.begin(layout)
  download.write(bytes)
  download.finish()
}
