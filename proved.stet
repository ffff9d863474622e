// This file is only here for its proofs.

import ./flash { Flash, Layout }
import ./fwswap
import ./simulator { Chip }

// Calls to a port whose provider is unknown count as allocating, so this uses the simulated chip.
pub fn update_without_a_heap(edit chip: Chip, layout: Layout, bytes: [u8]) {
  claim never allocates

  with Flash = edit chip {
    _ = fwswap.stage(layout, bytes)
    _ = fwswap.boot(layout)
    _ = fwswap.status(layout)
    fwswap.confirm(layout)
  }
}
