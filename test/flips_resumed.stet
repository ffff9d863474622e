// Flips bits in the journals of a download that's dropped and resumed.

import random
import ./flips/twin {
  Call, Twin, carrying_on, dropped, flip_around_every_cut, journal_bytes, uncut,
}

fn main() {
  var rng = random.new(1)
  life = dropped + carrying_on

  // A bit of every byte, between any two calls. slow/flips_resumed.stet tries every bit.
  unflipped = Twin(uncut(life))
  for at in 0..life.size {
    for byte in 0..journal_bytes { unflipped.check([(at, 8 * byte + rng.below(8))]) }
  }

  // Each cut is followed by another try. A download that's finished with other bytes than it was
  // begun with has a wrong checksum.
  retry: List<Call> = [:resume(2), :finish(2), :boot]
  for version in [2, 3] {
    resumed = copy dropped + [Call.resume(2), :finish(version)]
    for at in dropped.size..resumed.size { flip_around_every_cut(resumed, at, retry, edit rng) }
  }
}
