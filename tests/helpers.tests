import random
import ../flash { Flash, Layout, erased, scratch_sector, sector_size }
import ../fwswap { Download, Status, boot, clear_spare, confirm, progress, stage, status }
import ../image
import ../simulator { Chip }

pub const layout = Layout { slot_sectors: 4 }

// Returns an image of `size` bytes in all, whose sectors differ from any other version's.
pub fn firmware(version: u32, size: Size = 2 * sector_size) -> List<u8> {
  var rng = random.new(version)
  image.pack(version, rng.bytes(size - image.header_size))
}

// Returns an image of three sectors, each of whose payload's bytes is its version.
pub fn plain_firmware(version: u8) -> List<u8> { image.pack(version, List.filled(10_000, version)) }

pub fn booted() -> (u32, Status) {
  started = boot(layout)
  (started.image.version, started.status)
}

// Begins a download, writes these bytes in chunks of 1,000, and drops it.
pub fn drop_after(bytes: [u8]) {
  var download = Download.begin(layout)
  for chunk in bytes.chunks(1000) { download.write(chunk) }
}

// What has become of v2, on a chip that had v1.
pub type Past = unfinished | staged | on_trial | confirmed | reverted

// Both images are `plain_firmware`. An unfinished download has saved two of its three sectors.
pub fn chip_after(past: Past) -> Chip {
  var chip = Chip(layout, plain_firmware(1))
  with Flash = edit chip {
    if past == :unfinished {
      drop_after(plain_firmware(2)[..9000])
    } else {
      _ = stage(layout, plain_firmware(2))
    }

    if past is :on_trial | :confirmed | :reverted { expect booted() == (2, :on_trial) }
    if past == :confirmed { confirm(layout) }
    if past == :reverted { expect booted() == (1, :reverted) }
  }

  chip
}

pub fn saved() -> Size { progress(layout)?.saved else 0 }

// Resumes, sends what isn't saved and finishes. Returns the byte that it sent from.
pub fn send_the_rest(bytes: [u8]) -> Size {
  var (download, from) = Download.resume(layout, bytes[..image.header_size])
  download.write(bytes[from..])
  _ = download.finish()
  from
}

// Clears the spare slot, and checks all that's promised of a clearing that succeeds.
pub fn cleared(edit chip: Chip) -> Size {
  start = copy chip
  count = with Flash = edit chip { clear_spare(start.layout) }
  with Flash = edit chip {
    expect status(start.layout) == :idle and progress(start.layout) is none
  }

  expect chip.slot(:running) == start.slot(:running)
  expect chip.erases() <= start.erases() + count + 1

  var used = 0
  spare = List.filled_by(start.layout.slot_sectors, index => start.layout.sector(:spare, index))
  for sector in spare + [scratch_sector] {
    needed = if start.sector(sector) == [erased; sector_size] { 0 } else { 1 }
    expect chip.sector(sector) == [erased; sector_size]
    expect chip.erases_of(sector) == start.erases_of(sector) + needed
    used += needed
  }

  expect count == used
  count
}
