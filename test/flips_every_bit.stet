// Flips every bit of both journals, in five histories.

import ./flips/twin { Call, Outage, Step, Twin, journal_bytes, uncut }

fn flip_every_bit(before: [Step], after: [Call]) {
  unflipped = Twin(before + uncut(after))
  for bit in 0..8 * journal_bytes { unflipped.check([(before.size, bit)]) }
}

// The histories of tests/journal_flips.tests, which says what their answers are.
fn main() {
  // The cut is in the write that stores the first old sector in the spare slot.
  cut_boot = Step { call: :boot, outage: Outage { after: 8, tear: :head } }
  flip_every_bit(uncut([:stage(2)]), [:boot, :boot])
  flip_every_bit(uncut([:stage(2)]) + [cut_boot], [:boot, :boot])
  flip_every_bit(uncut([:stage(2), :boot]), [:boot])
  flip_every_bit(uncut([:stage(2), :stage(3), :boot, :confirm]), [:boot])
  flip_every_bit([], [:boot, :stage(2), :boot, :confirm, :stage(3), :boot, :boot])
}
