// Finds how much of an unfinished download is saved on the chip.

part of fwswap

// An image whose download hasn't been finished, and how many of its first bytes are on the chip.
pub data Progress { version: u32, size: ImageSize, saved: Size }

// Returns how much of an unfinished download has been saved, if any has.
pub fn progress(layout: Layout) -> Progress? fails Interrupted uses Flash {
  claim has_only_read()
  claim progress_on.calls.size == 1 and progress_on(_, layout, none) called
  claim fails == progress_on failed _
  claim if succeeds { progress_on returned result }

  var device = Device.unknown()
  progress_on(edit device, layout, header: none)
}

// If it's given a header, it only finds the progress of an image that starts with it.
internal fn progress_on(edit device: Device, layout: Layout, header: [u8]?) -> Progress?
    fails Interrupted {
  claim never uses Device.new
  claim if device.is_accurate() { old device.is_accurate() }
  claim if succeeds and result is some(found) { found.saved <= layout.slot_size() }
  claim if device.is_accurate() and succeeds {
    result
      == if header is none or slot_bytes(device.contents, layout, :spare)[..header_size] == header {
        progress_in(filled_bytes(device.contents, layout), layout)
      } else {
        none
      }
  }

  unfinished = try saved_image(edit device, layout, header)
  saved = saved_size(edit device, layout, unfinished)
  if saved == 0 { return none }
  Progress { version: unfinished.version, size: unfinished.size, saved }
}

// Returns the image whose header is in the spare slot, unless that isn't the one that's wanted.
fn saved_image(edit device: Device, layout: Layout, wanted: [u8]?) -> Image? fails Interrupted {
  spec saved = slot_bytes(old device.contents, layout, :spare)[..header_size]
  spec expected = if wanted is none or saved == wanted { header_in(saved, layout) } else { none }

  claim if succeeds and result is some(found) { found.size <= layout.slot_size() }
  claim if device.is_accurate() { old device.is_accurate() }
  claim if device.is_accurate() and succeeds { result == expected }

  // A read may be wrong, so it takes two to give up on what's saved.
  var header = [u8(0); header_size]
  for reading in 0..2 {
    invariant if device.is_accurate() {
      old device.is_accurate() and (reading == 0 or expected is none)
    }

    device.read(layout.sector(:spare, 0), 0, edit header)
    if wanted is some(bytes) and header != bytes { continue }
    return image.parse_header(header, layout) catch Damage(_) { continue }
  }

  none
}

// Returns how many bytes are saved of the image whose header is in the spare slot.
fn saved_size(edit device: Device, layout: Layout, unfinished: Image) -> Size fails Interrupted {
  proved require unfinished.size <= layout.slot_size()

  claim if device.is_accurate() { old device.is_accurate() }
  claim if succeeds { result <= unfinished.size }
  claim if device.is_accurate() and succeeds {
    result
      == min(filled_sectors(device.contents, layout), unfinished.size / sector_size) * sector_size
  }

  latest = Journal.latest(edit device) else return 0
  if latest.request(edit device, layout) is not none { return 0 }

  // Sectors that padding has filled are marked too, since a download doesn't look at its bytes.
  min(latest.filled_sectors(edit device), unfinished.size / sector_size) * sector_size
}
