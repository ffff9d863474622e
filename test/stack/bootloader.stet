// Exports each of the installer's calls to C, so that ../stack.sh can ask how much stack they need.

import fwswap { Boot, Download, DownloadError, NoFirmware, Progress, Status }
import fwswap/flash { Interrupted, Layout }
import fwswap/image { Damage, Image }

export fn boot(layout: Layout) -> Boot fails NoFirmware | Interrupted { fwswap.boot(layout) }

export fn confirm(layout: Layout) fails Damage | Interrupted { fwswap.confirm(layout) }

export fn status(layout: Layout) -> Status fails Interrupted { fwswap.status(layout) }

export fn stage(layout: Layout, bytes: [u8]) -> Image fails Damage | DownloadError | Interrupted {
  fwswap.stage(layout, bytes)
}

export fn progress(layout: Layout) -> Progress? fails Interrupted { fwswap.progress(layout) }

export fn begin(layout: Layout) -> Download fails DownloadError | Interrupted {
  Download.begin(layout)
}

export fn resume(layout: Layout, header: [u8]) -> (Download, Size)
    fails Damage | DownloadError | Interrupted {
  Download.resume(layout, header)
}

export fn write(edit download: Download, chunk: [u8]) fails Damage | DownloadError | Interrupted {
  download.write(chunk)
}

export fn finish(take download: Download) -> Image fails Damage | DownloadError | Interrupted {
  download.finish()
}

export fn clear_spare(layout: Layout) -> Size fails DownloadError | Interrupted {
  fwswap.clear_spare(layout)
}
