// Clears out the spare slot and the scratch sector.

part of fwswap

// Erases whatever the spare slot and the scratch sector hold, and returns how many of their sectors
// needed it. That gives up any update that's staged, partly saved or being downloaded. It's refused
// as busy while the machine may still have to run what's there. After a cut, call it again.
pub fn clear_spare(layout: Layout) -> Size fails DownloadError | Interrupted uses Flash {
  var device = Device.unknown()
  clear_spare_on(edit device, layout)
}

internal fn clear_spare_on(edit device: Device, layout: Layout) -> Size
    fails DownloadError | Interrupted {
  // An empty download comes first, so that no cut leaves a journal that counts on erased bytes.
  _ = Download.begin_on(edit device, layout, kept: 0)

  var buffer = [u8(0); sector_size], erases: Size = 0
  if erase_unless_blank(edit device, scratch_sector, edit buffer) { erases += 1 }
  for index in 0..layout.slot_sectors {
    if erase_unless_blank(edit device, layout.sector(:spare, index), edit buffer) { erases += 1 }
  }

  erases
}

// Returns whether it erased the sector. One that's half erased but looks blank can stay so, since
// downloads and swaps erase each sector before they write to it.
fn erase_unless_blank(edit device: Device, sector: Size, edit buffer: Buffer) -> Bool
    fails Interrupted {
  proved require sector < device.contents.size

  device.read(sector, 0, edit buffer)
  if buffer.all(byte => byte == flash.erased) { return false }
  device.erase(sector)
  true
}
