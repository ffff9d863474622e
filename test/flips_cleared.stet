// Flips bits in the journals of a machine whose spare slot is cleared. The journal that clearing
// replaces still asks for the update, or marks its sectors as saved, so it must never count again.

import random
import ./flips/twin { Call, Twin, dropped, flip_around_every_cut, journal_bytes, uncut }

fn main() {
  var rng = random.new(1)
  later: List<Call> = [:boot, :clear, :resume(2), :finish(2), :boot]
  pasts: List<List<Call>> = [[:stage(2)], [:stage(2), :boot, :confirm], copy dropped]
  for past in pasts {
    // A bit of every byte, just before the clearing and just after it.
    life = past + [Call.clear]
    unflipped = Twin(uncut(life + copy later))
    for at in past.size..=life.size {
      for byte in 0..journal_bytes { unflipped.check([(at, 8 * byte + rng.below(8))]) }
    }

    flip_around_every_cut(life, past.size, later, edit rng)
  }
}
