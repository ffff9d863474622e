// Flips a bit of each journal byte that's in use, before and after a cut in each operation of a
// machine's first update.

import random
import ./flips/twin { Call, flip_around_every_cut }

fn main() {
  var rng = random.new(1)
  life: List<Call> = [:begin, :finish(2), :boot, :boot]
  for at in 0..life.size { flip_around_every_cut(life, at, [:boot, :boot], edit rng) }
}
