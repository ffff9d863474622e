// This file is only here for its proofs.

import ./flash { Flash, Layout }
import ./fwswap { Download }
import ./simulator { Chip }

pub type Call = boot | confirm | status | stage | begin | write | finish

// No call panics, whatever the chip answers. The claim isn't on the calls themselves, where it
// would also cover the simulated chip, which panics on purpose.
pub fn make_any_call(call: Call, layout: Layout, bytes: [u8], take download: Download) {
  claim never panics
  claim terminates

  match call {
    :boot => _ = fwswap.boot(layout)
    :confirm => fwswap.confirm(layout)
    :status => _ = fwswap.status(layout)
    :stage => _ = fwswap.stage(layout, bytes)
    :begin => _ = Download.begin(layout)
    :write => download.write(bytes)
    :finish => _ = download.finish()
  }
}

// Calls to a port whose provider is unknown count as allocating, so this uses the simulated chip.
pub fn update_without_a_heap(edit chip: Chip, layout: Layout, bytes: [u8]) {
  claim never allocates

  with Flash = edit chip {
    _ = fwswap.stage(layout, bytes)
    _ = fwswap.boot(layout)
    _ = fwswap.status(layout)
    fwswap.confirm(layout)
  }
}
