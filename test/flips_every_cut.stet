// Flips a bit of each journal byte that's in use, before and after a cut in each operation.

import random
import fwswap/simulator { Tear }
import ./flips/twin { Outage, Step, Twin, bytes_in_use, run, uncut }

fn main() {
  var rng = random.new(1)
  bytes = bytes_in_use()
  life = uncut([:begin, :finish(2), :boot, :boot, :stage(3), :boot, :confirm, :begin])
  answers = run(life)
  for at, step in life {
    operations = answers[at].operations - (answers.get(at - 1)?.operations else 0)
    for after in 0..operations {
      for tear in [none, some(Tear.all[rng.below(Tear.all.size)])] {
        cut = Step { ..step, outage: Outage { after, tear, seed: rng.next() } }
        unflipped = Twin(life[..at] + [cut] + uncut([:boot, :boot]))
        for byte in bytes {
          for flip_at in at..at + 3 { unflipped.check([(flip_at, 8 * byte + rng.below(8))]) }
        }
      }
    }
  }
}
