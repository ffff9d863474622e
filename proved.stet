// This file is only here for its proofs.

import ./flash { Flash, Layout, scratch_sector }
import ./fwswap { Download }
import ./journal { Step }
import ./simulator { Chip }
import ./swap { Swap }

pub type Call = boot | confirm | status | stage | begin | write | finish

// No call panics, whatever the chip answers. The claim isn't on the calls themselves, where it
// would also cover the simulated chip, which panics on purpose.
pub fn make_any_call(call: Call, layout: Layout, bytes: [u8], take download: Download) {
  claim never panics
  claim terminates

  match call {
    :boot => _ = fwswap.boot(layout)
    :confirm => fwswap.confirm(layout)
    :status => _ = fwswap.status(layout)
    :stage => _ = fwswap.stage(layout, bytes)
    :begin => _ = Download.begin(layout)
    :write => download.write(bytes)
    :finish => _ = download.finish()
  }
}

// Calls to a port whose provider is unknown count as allocating, so this uses the simulated chip.
pub fn update_without_a_heap(edit chip: Chip, layout: Layout, bytes: [u8]) {
  claim never allocates

  with Flash = edit chip {
    _ = fwswap.stage(layout, bytes)
    _ = fwswap.boot(layout)
    _ = fwswap.status(layout)
    fwswap.confirm(layout)
  }
}

// What becomes of one try at a swap's next step.
pub type Attempt =
  | torn(Int)  // A cut leaves this in the sector that was being erased or written.
  | unmarked   // The copy is finished, but a cut comes before its mark.
  | marked
  | skipped  // The slots agree here, and this sector's first step has no mark.

// Follows the real plan on a chip that has a number for each sector's contents, through any series
// of cuts. Returns whether the swap has finished.
pub fn swap_through_cuts(swap: Swap, edit chip: List<Int>, attempts: [Attempt]) -> Bool {
  require chip.size == swap.layout.sector_count()

  // Wherever the swap has got to, every sector of the outgoing image is still on the chip.
  claim every i in 0..swap.outgoing {
    [chip[running(i)], chip[scratch_sector], chip[spare(swap, i)]].has((old chip)[running(i)])
  }

  // A finished swap has put each image in the other's slot.
  claim if result {
    every i in 0..swap.incoming { chip[running(i)] == (old chip)[spare(swap, i)] }
  }

  claim if result {
    every i in 0..swap.outgoing { chip[spare(swap, i)] == (old chip)[running(i)] }
  }

  // However many cuts there are, it takes three marked steps for each sector at most.
  claim if attempts.count(attempt => attempt is :marked) >= 3 * swap.sectors() { result }

  spec start = chip
  var index = 0, done = 0
  for at, attempt in attempts {
    invariant index == swap.sectors()
      or 3 * index + done >= attempts[..at].count(each => each is :marked)

    // Each part of each image is where the marks say it is.
    invariant every i in 0..swap.incoming {
      chip[incoming_home(swap, i, steps_done(i, index, done))] == start[spare(swap, i)]
    }

    invariant every i in 0..swap.outgoing {
      chip[outgoing_home(swap, i, steps_done(i, index, done))] == start[running(i)]
    }

    if index == swap.sectors() { continue }
    if attempt is :skipped {
      is_same = chip[swap.layout.sector(:running, index)] == chip[swap.layout.sector(:spare, index)]
      if done == 0 and is_same { index += 1 }
      continue
    }

    if swap.transfer(index, Step.all[done]) is some(transfer) {
      chip[transfer.to] = if attempt is :torn(junk) { junk } else { chip[transfer.from] }
    }

    if attempt is :marked {
      (index, done) = if done == 2 { (index + 1, 0) } else { (index, done + 1) }
    }
  }

  index == swap.sectors()
}

spec fn running(i: Int) -> Int { scratch_sector + 1 + i }
spec fn spare(swap: Swap, i: Int) -> Int { scratch_sector + 1 + swap.layout.slot_sectors + i }

spec fn steps_done(i: Int, index: Int, done: Int) -> Int {
  if i < index { 3 } else if i == index { done } else { 0 }
}

// Where sector i of each image is, after some of that sector's steps.
spec fn incoming_home(swap: Swap, i: Int, steps: Int) -> Int {
  if steps < 2 { spare(swap, i) } else { running(i) }
}

spec fn outgoing_home(swap: Swap, i: Int, steps: Int) -> Int {
  if steps == 3 { return spare(swap, i) }
  if steps == 0 or i >= swap.incoming { running(i) } else { scratch_sector }
}
