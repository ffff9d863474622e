// A whole download in one call.

part of fwswap

// Downloads an image that's already in memory. If it's damaged, nothing on the chip changes.
pub fn stage(layout: Layout, bytes: [u8]) -> Image fails Damage | DownloadError | Interrupted
    uses Flash {
  spec is_acceptable = image_in(bytes) is not none and bytes.size <= layout.slot_size()

  claim terminates

  // Nothing on the chip is given up for bytes that could never be installed.
  claim if not is_acceptable { fails Damage(_) and has_only_read() }

  // Any others are downloaded just as they are.
  claim if is_acceptable { Download.begin(layout) called }
  claim before Download.write(_, chunk) { chunk == bytes and not Download.write called }
  claim if succeeds {
    Download.write returned _ and Download.finish returned result
  }

  claim if is_acceptable and fails {
    Download.begin failed _ or Download.write failed _ or Download.finish failed _
  }

  image.check_bytes(bytes, layout)
  var download = Download.begin(layout)
  download.write(bytes)
  download.finish()
}
